# Notes
README.md explains the terms, and has the rules that a user needs first.

## Rules that must always hold
1. No letter pair, underdot or tone mark is silently dropped. A word is split as its language's alphabet
   and breaks say, or it's refused, and each part of a joined word is split as it would be alone, unless
   the whole word has its own break. The saved stories are always split by the present alphabet.
2. A child is never offered a story with more than the allowed share of words that she can't read, even
   if her adult chose it.
3. A missed word alone never takes away a letter that she reads correctly elsewhere. A check never
   takes away a sound if she reads any of its words, and it asks every word on record that she can be
   asked. It has only words that she has been taught to sound out, and none that she knows by sight.
   No other sound is in all of them, if the stories have a word without it that she could be checked on.
4. No doubt is passed over. While a sound of her alphabet is suspected, `next` gives a check or names it
   in `to_revise`. If she wholly misses two checks of a sound, and sounds out no word with it in between,
   she loses it and is taught it again.
5. She's never stuck: checks come to an end, and while a story is left, there's a step toward it or
   along the teaching order. A lesson is never something that she already knows, and a new one never
   skips something earlier in the order that she lacks.
6. Every story at or below a child's stage is within the share for her, and no story's stage is higher
   than it need be. Both kinds of stage follow the present language, and changing the order never
   changes what she knows.
7. A draft changes nothing. Its text gets the same stage, or the same refusal, as in publishing.
8. A choice always names a published story of her language. Making or clearing it changes nothing else
   in her record, and nothing in the gap report.
9. Only the adult who enrolled a child can see her name or change her record. No reply to anyone else
   depends on her name.
10. Only editors change alphabets, sight words, teaching orders and stories. Only a chief appoints or
    dismisses anyone, and nobody can dismiss a later chief.
11. What the service has acknowledged is still there after a crash.

Rules 1 and 2 cover a story that an early version split wrongly once README.md's upgrade steps are done.

## Other rules that a user would notice
**Words**
- Capitals, the order of an underdot and a tone mark, and the usual kinds of apostrophe or hyphen don't
  matter. Marks that only look alike do: an alphabet with an underdot refuses a line below. Two marks
  above a letter, as on Igbo's "ṅ" with a tone, give the same sounds in either order, but a missed word
  has to have them as they were printed.
- A hyphen inside a word joins it into one, and has no sound. So does an apostrophe, unless the alphabet
  uses it.
- A break that's listed for a joined word is for that whole word only, and not for a longer one that
  contains it.
- A story with a digit, a symbol or any letter outside the alphabet is refused, unless that word is a
  sight word. Only stops, commas, colons, dashes, brackets and quotation marks are passed over, so
  "&", "/", "*" and "_" are symbols. A title is for the adult to read out, and isn't checked or counted.
- A letter pair has to be taught even if she knows both halves, but a tone mark that she has learned can
  be read on any letter that she knows. A language that teaches "á" whole can list that as a letter.

**The library**
- A story can't be edited. One that's withdrawn and published again is new to every child.
- A new alphabet is refused if it couldn't spell a published story.
- A child keeps a sight word that the editors no longer list.

**Stages**
- A letter may also be listed as a sight word. The order needn't cover the language, but can't name
  what it lacks. The first fault in the order is the one that's reported.
- A story's stage is never 0, so with a share of 100% every story is at stage 1, and is offered at
  stage 0 too.
- A child's stage falls if she loses a sound or misses a sight word of one of her stages. With no
  stages, it's 0.
- `through_stage` takes nothing away. It leaves out a lost sound unless `sounds` names it or a correction
  has put it off. A correction that has `through_stage` gets 400.
- A stage's number gets 400 if it has a fraction, is in quotes or is beyond about 10^308. Any other that
  names no stage gets 422 `unknown_stage`, as 0 does, but a refusal of a draft's text comes first.
- A draft can be tried even if the library is full. Its `new_sounds` include those of a sight word that
  she can't read yet, if it can be split.

**Marking**
- A missed word has to be written with its dots and tone marks, and counts wherever it's printed. An
  adult may mark any story of her language, offered or not.
- A sound is suspected when she misses it in more different words of a story than she reads it in,
  and cleared when it's the other way round. Words that she read by sight don't count, nor do missed
  words with a sound that she hasn't been taught.
- A sight word that she misses in a story has to be taught again. Any other stumble is still readable.
- If she misses more than the allowed share of a story, it's offered once more.
- Her latest 200 stumbles are kept.

**Checks**
- A word goes on record when she sounds it out in a story or a check, and there the latest is the one
  whose first printing comes last. One that she gets right without having been taught all of its sounds
  only goes on an empty record. Either kind stays until three later words push it out, even if she then
  misses it. Losing the sound empties its record, and a correction doesn't.
- A check has the words on record, latest first, apart from any that she knows by sight, lacks a sound
  of, or that a new alphabet no longer gives that sound. The rest are from the stories. It has two to
  five words, and more only if rule 3 needs them.
- If she reads only some of a check's words, the verdict is `revise`. If she misses them all, it's `lost`,
  unless a word on record was left off. Then it's `revise`, and the sound is on its last chance, so the
  next check that she wholly misses gives `lost`. Only sounding out a word with the sound, or losing it,
  ends its last chance. So a sound that's taught again can be saved once more, by its new record.
- After `revise`, another check waits until a story casts doubt on the sound again.
- Of the suspects that can have a check, the next is the one that's in the most of her stumbles. Each
  stumble counts once, split by the present alphabet, and one that can't be split counts for no sound.
  Ties go by the alphabet's order.
- Marks for a list that has changed since it was fetched get 409.

**The next step**
- Checks come first, then a lost sound, then a story, and then a new lesson. To put off teaching a lost
  sound, send it as a correction.
- After her adult's choice come the unread stories, then the most stumbles, the lowest stage (those with
  none last), the fewest unreadable words, and the earliest published. A story above her stage is offered
  if it's within the share for her.
- Marks that are refused don't end a choice, and publishing a withdrawn story's text again doesn't bring
  one back.
- A new lesson is the first thing in the order that she lacks, even if no story needs it: each stage's
  sounds, and then its sight words.
- If she knows the whole order, a lesson is the sound or sight word that opens the most stories. If none
  opens any, it's for the story with the fewest sounds and sight words that she lacks. Outside the
  order, a new sound that no story needs is never suggested.
- Once she has finished every story, she gets `out_of_stories` in place of a new lesson, even if she
  lacks part of the order, has a sound to revise or has a choice that's waiting.

**Gaps**
- A child who hasn't been taught enough for any story counts as having run out.
- A gap's next lesson goes by what its children all know, and by the stories that any of them has yet
  to finish. If they have none left, or the language has none, it has no lesson and needs a new story.
- Editors see a gap even if it has only one child. It shows sounds and sight words.

**Accounts**
- A child has one adult, so a parent and a teacher can't share her record. It's deleted with that
  adult's account.
- A chief who has been dismissed, or made an ordinary editor, keeps no rank. Any chief who is left, even
  an earlier one, can then appoint or dismiss them.
- A chief may delete their own account.

**Limits**
- The press has up to 1,000 languages. Each has up to 200 letters, 20 tone marks, 1,000 sight words,
  1,000 breaks, 100 stages and 500 stories. A story has up to 1,000 words and 16,000 bytes.
