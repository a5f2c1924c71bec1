# Reviews

## 2027-01-08, at 6f86f8c
**No bug was found.** All of this was tried through the built server:
- 30,000 drawn steps in 150 languages, beside a separate model of NOTES.md's rules: lessons, corrections,
  readings, checks, choices, withdrawals, and new alphabets, orders and shares, with 15 kills and restarts.
  Records, next steps, verdicts, stages and gap reports all agreed. The model left open which words fill
  up a check, and ties between lessons outside the order.
- Choices by a stranger and an editor, bad bodies, and retries with an `Idempotency-Key`. 150 races of
  a choice, a withdrawal, two lessons and a new share. Dismissing editors, and deleting accounts.
- Yorùbá, Hausa and Igbo words with capitals, reordered marks, look-alikes and invisible characters.
- Data from the last version and from the first saved layout. It opened with the same record, and
  neither old build would start on it after a choice.
- Libraries of 500 stories of 1,000 words, or of one 16,000-byte word. A next step or a check took under
  0.4 s, a new alphabet 2 s, and the gaps among 500 children 16 s.

### For the owner to decide
README.md or NOTES.md allows each of these, but each could hurt a user. The first two are still open
in NOTES.md. They use the language, stories and child of the choice ticket.

1. **A choice that's too hard gets 200, and nothing says why it isn't offered.** A child placed at
   stage 1 has "Bàbá gbé ọmọ." chosen, and is offered "Àbá bàbá." So a teacher's group can be split
   without warning. Should the choice be refused, or the reply say that it's waiting?
2. **One missed sight word can shut her out of her favourite.** She finishes all four stories, reads
   "Bàbá àti màmá." again, and misses "àti". Her adult chooses it once more: 200. `next` gives
   `out_of_stories`, and no lesson on "àti", which alone would open it. Should a choice lead to a lesson?
3. **She can lose a letter that she still reads in a published story.** She knows a, b, i, o and u. The
   stories are "baba", "bo bu obo", "bo bu" and "bi ibi". She reads the first two, and misses all of the
   third. Her check of "b" is "obo bu bo bi ibi", without "baba". If her trouble is with those vowels,
   she misses all five and loses "b". One vowel is enough once "baba" is withdrawn: after "baba",
   "bo obo bob" and a missed "bo obo", the check is "bob obo bo". Are three words on record enough?
4. **A sound that's in only one word is never checked or taught again.** She knows a, b, e and gb. The
   stories are "ba gbe" and "gbe gbe gbe". She misses "gbe" in the first, and is offered the second,
   with nothing `unreadable`. Should such a suspect get a lesson?
5. **Two kinds of wrong split give no warning, and can hide an unreadable word.** With the letter "ọn"
   and the break "ọ̀|nà", "Ojú-ọ̀nà" is offered to a child who lacks "n". In Hausa, "Ta ce, ‘Ya zo’." is
   offered to one who knows "'y" and "'" but lacks "y". Should publishing warn the editor?
6. **A reading that's sent twice without an `Idempotency-Key` counts twice.** A story that was too hard
   is then finished, and she loses her second try. Should the key be required?
7. **An upgrade leaves a wrongly split story on offer.** "ba & ba", published by the first build, is
   offered as two words with nothing `unreadable`. README.md's upgrade steps do find it. Should the
   server warn of such stories?
8. **Anyone can skew and slow the gap report.** One new account's 500 made-up children are all counted,
   and with the largest library the report took 16 s. Should accounts need approval?
