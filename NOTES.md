# Notes

## Open questions
None.

## Rules that must always hold
1. No letter pair, underdot or tone mark is silently dropped. A word is split as its language's
   alphabet says, or it's refused. The saved stories are always split by the present alphabet.
2. A child is never offered a story with more than the allowed share of words that she can't read, even
   if her adult chose it.
3. A missed word alone never takes away a letter that she reads correctly elsewhere. A check never
   takes away a sound if she reads any of its words, and it asks every word on record that she can be
   asked. It has only words that she has been taught to sound out, and none that she knows by sight.
   No other sound is in all of them, if the stories have a word without it that she could be checked on.
4. She's never stuck: checks come to an end, and while a story is left, there's a step toward it or
   along the teaching order. A lesson is never something that she already knows. If she wholly misses
   two checks of a sound, and sounds out no word with it in between, she loses it and is taught it again.
5. Only the adult who enrolled a child can see her name or change her record. No reply to anyone else
   depends on her name.
6. Only editors change alphabets, sight words, teaching orders and stories.
7. What the service has acknowledged is still there after a crash.
8. Every story at or below a child's stage is within the share for her, and no story's stage is higher
   than it need be. Both kinds of stage follow the present language, and changing the order never
   changes what she knows.
9. A new lesson never skips something earlier in the order that she lacks.
10. A draft changes nothing. Its text gets the same stage, or the same refusal, as in publishing.
11. Making or clearing a choice changes nothing else in her record, and nothing in the gap report.
12. A choice always names a published story of her language.
13. A part of a joined word is split as it would be alone, unless the whole word has its own break.
14. While a sound of her alphabet is suspected, `next` gives a check or names that sound in `to_revise`.
15. Only a chief appoints or dismisses anyone, and nobody can dismiss a later chief.

## Other rules that a user would notice
**Words**
- Capitals, the order of an underdot and a tone mark, and the usual kinds of apostrophe or hyphen don't
  matter. Marks that only look alike do: an alphabet with an underdot refuses a line below. Two marks
  above a letter, as on Igbo's "ṅ" with a tone, give the same sounds in either order, but a missed word
  has to have them as they were printed.
- A hyphen or an apostrophe inside a word joins it into one, and has no sound. If the alphabet uses
  the apostrophe, as Hausa's does, every one that touches a word is read as a letter, even if it's
  meant as a single quote.
- A story with a digit, a symbol or any letter outside the alphabet is refused, unless that word is a
  sight word. Only stops, commas, colons, dashes, brackets and quotation marks are passed over, so
  "&", "/", "*" and "_" are symbols. A title is for the adult to read out, and isn't checked or counted.
- She can read a word if she was taught it by sight, or knows all of its sounds. A letter pair has to
  be taught even if she knows both halves. A word that she stumbled over is still readable.
- A tone mark is a sound of its own: she learns "◌́" once, and can then read it on any letter that she
  knows. A language that teaches "á" whole can list that as a letter instead.

**The library**
- Editors set each language's allowed share, and it's 10% if they don't. It counts running words, so a
  word counts each time that it's printed.
- The service never withdraws a story by itself, even one that an earlier version split wrongly. Rules
  1, 2 and 13 cover those stories once README.md's upgrade steps are done.
- A story can't be edited. One that's withdrawn and published again is new to every child.
- A new alphabet is refused if it couldn't spell a published story. A language is never removed.
- Sending a language replaces all of it, so a list that's left out is emptied, and the share is 10%.
- A break that's listed for a joined word is for that whole word only, and not for a longer one that
  contains it. It's used instead of the breaks of its parts.
- A child keeps a sight word that the editors no longer list.

**Stages**
- A stage has sounds, sight words or both, and nothing is listed twice in the order. A letter may also
  be listed as a sight word. The order needn't cover the language, but can't name what it lacks. The
  first fault in the order is the one that's reported.
- A story's stage is the first at which a child who knows just the stages so far is within the share.
  It's never 0, so with a share of 100% every story is at stage 1, and is offered at stage 0 too.
- A child's stage is how many stages she wholly knows, from the first until one is incomplete. So it
  falls if she loses a sound or misses a sight word of one of them. With no stages, it's 0.
- `through_stage` teaches everything up to that stage, apart from a sound that's waiting to be taught
  again and isn't named in `sounds`. So it gives back a sight word that she has missed, and a lost sound
  that a correction put off. It takes nothing away. A correction that has it gets 400.
- A whole number that names no stage gets 422 `unknown_stage`, as 0 does. If a draft's text is refused
  too, that refusal comes first. A draft can be tried even if the library is full.
- A stage's number gets 400 if it has a fraction, is in quotes or is beyond about 10^308.
- A draft's `new_sounds` include those of a sight word that she can't read yet, if it can be split.

**Marking**
- A missed word has to be written with its dots and tone marks, and counts wherever it's printed. An
  adult may mark any story of her language, offered or not. There's no mark for help, so a word that
  isn't marked as missed counts as read.
- A sound is suspected when she misses it in more different words of a story than she reads it in,
  and cleared when it's the other way round. Words that she read by sight don't count, nor do missed
  words with a sound that she hasn't been taught. A suspected sound still counts as known.
- A sight word that she misses in a story has to be taught again.
- If she misses more than the allowed share of a story, it's offered once more.
- Her latest 200 stumbles are kept, each until she reads it.
- A sound's record has the three latest different words in which she sounded it out, in a story or a
  check. Within one of those, the latest is the word whose first printing comes last. A word stays on
  record if she later misses it. Losing the sound empties the record, and a correction doesn't.
- A word that she gets right without having been taught all of its sounds goes on a sound's record
  only if that's empty. It then stays, even once she sounds one out, until three later words push it out.
- To lose a sound, she has to miss every word of its check. If she reads only some, the verdict is
  `revise`.
- A word on record is left off a check if she knows it by sight, lacks one of its sounds, or a new
  alphabet no longer gives it that sound. Such words save the sound once: the first check that she
  wholly misses gives `revise`, and the next gives `lost`. With no word left off, the first does.
- Only sounding out a word with the sound, or losing it, starts that count again. A word that she was
  told or read by sight doesn't, and nor does a lesson or a correction. So a sound that was lost and
  taught again can be saved once more, by a word on its new record.
- After `revise`, another check waits until a story casts doubt on the sound again. If she has finished
  every story and has no choice to be offered, she gets `out_of_stories` and no lesson.

**The next step**
- Checks come first, then a sound that a check took away, then a story, and then a new lesson. To put
  off teaching a lost sound, send it as a correction.
- Of the suspects that can have a check, the next is the one that's in the most of her stumbles. Each
  stumble counts once, split by the present alphabet, and one that can't be split counts for no sound.
  Ties go by the alphabet's order.
- A check begins with the words on record that she can be asked, latest first, published or not. The
  rest are from the stories. It has two to five words, and more only if rule 3 needs them. A suspect
  without two such words stays suspected and known, and is named in `to_revise` while she goes on. Marks
  for a list that has changed since it was fetched get 409.
- Among the stories within the share, her adult's choice comes first, even if she has finished it. Then
  come unread ones, the most stumbles, the lowest stage (those with none last), the fewest unreadable
  words, and the earliest published. A story above her stage is offered if it's within the share for her.
- A choice lasts until it's replaced or cleared, a reading of that story is marked, or the story is
  withdrawn. Marks that are refused don't end it, and publishing the text again doesn't bring it back.
- A choice that's over the share is accepted and waits, and never changes a lesson. So if she has
  finished every story, she gets `out_of_stories`, with `choice_waits_for`.
- A new lesson is the first thing in the order that she lacks, even if no story needs it: each stage's
  sounds, and then its sight words. There's none once she has finished every story.
- If she knows the whole order, a lesson is the sound or sight word that opens the most stories. If none
  opens any, it's for the story with the fewest sounds and sight words that she lacks. Outside the
  order, a new sound that no story needs is never suggested.
- A child who hasn't been taught enough for any story counts as having run out.
- A gap's next lesson goes by what its children all know, and by the stories that any of them has yet
  to finish. There's none once they have finished every story, even if they lack part of the order, or
  in a language with no stories. A gap without one needs a new story.
- Editors see a gap even if it has only one child. It shows sounds and sight words, and no name.

**Editors and chiefs**
- A chief who has been dismissed, or made an ordinary editor, keeps no rank. Any chief who is left, even
  an earlier one, can then appoint or dismiss them.

**Limits**
- The press has up to 1,000 languages. Each has up to 200 letters, 20 tone marks, 1,000 sight words,
  1,000 breaks, 100 stages and 500 stories. A story has up to 1,000 words and 16,000 bytes.
- Anyone may sign up as an adult, and can then fetch any story. A child has one adult, so a parent and
  a teacher can't share her record.
- An adult has up to 500 children, whose records are deleted with the adult's account.
- A chief may delete their own account. A new chief then takes a new `ADMIN_NAME`.
