# Notes

## Open questions
SPEC.md is a brief, so these were decided without the press. Each is worth a teacher's look.
- **What is the allowed share, and who sets it?** Editors set it for each language, and it's 10% if
  they don't. It counts running words, so a word counts each time that it's printed.
- **Is a tone mark a sound of its own?** Here it is: she learns "◌́" once, and can then read it on
  any letter that she knows. A language that teaches "á" whole can list that as a letter instead.
- **How much evidence takes a sound away?** She has to miss every word of a check, which has at
  least two. A child who guesses one right keeps the sound, and the adult is told to revise it.
- **Is a word that she stumbled over unreadable?** Not if she knows its sounds. Stories that have it
  come first, so that she meets it again.

## Rules that must always hold
1. No letter pair, underdot or tone mark is silently dropped. A word is split as its language's
   alphabet says, or it's refused.
2. A child is never offered a story with more than the allowed share of words that she can't read.
3. A missed word alone never takes away a letter that she reads correctly elsewhere.
4. She's never stuck: checks come to an end, and while a story is left, there's a step toward it.
5. Only the adult who enrolled a child can see her name or change her record.
6. Only editors change alphabets, sight words and stories.
7. What the service has acknowledged is still there after a crash.
