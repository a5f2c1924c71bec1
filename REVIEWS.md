# Reviews
These describe the program as it was. A ticket has since dealt with the bug, points 1, 2, 4 and 9, and the
joined word in point 5. The owner chose to leave the rest as built.

## 2027-01-08, at 6f86f8c
**No bug was found.** All of this was tried through the built server:
- 30,000 drawn steps in 150 languages, beside a separate model of NOTES.md's rules: lessons, corrections,
  readings, checks, choices, withdrawals, and new alphabets, orders and shares, with 15 kills and restarts.
  Records, next steps, verdicts, stages and gap reports all agreed. The model left open which words fill
  up a check, and ties between lessons outside the order.
- Choices by a stranger and an editor, bad bodies, and retries with an `Idempotency-Key`. 150 races of
  a choice, a withdrawal, two lessons and a new share. Dismissing editors, and deleting accounts.
- Yorùbá, Hausa and Igbo words with capitals, reordered marks, look-alikes and invisible characters.
- Data from the last version and from the first saved layout. It opened with the same record, and
  neither old build would start on it after a choice.
- Libraries of 500 stories of 1,000 words, or of one 16,000-byte word. A next step or a check took under
  0.4 s, a new alphabet 2 s, and the gaps among 500 children 16 s.

### For the owner to decide
README.md or NOTES.md allows each of these, but each could hurt a user. The first two are still open
in NOTES.md. They use the language, stories and child of the choice ticket.

1. **A choice that's too hard gets 200, and nothing says why it isn't offered.** A child placed at
   stage 1 has "Bàbá gbé ọmọ." chosen, and is offered "Àbá bàbá." So a teacher's group can be split
   without warning. Should the choice be refused, or the reply say that it's waiting?
2. **One missed sight word can shut her out of her favourite.** She finishes all four stories, reads
   "Bàbá àti màmá." again, and misses "àti". Her adult chooses it once more: 200. `next` gives
   `out_of_stories`, and no lesson on "àti", which alone would open it. Should a choice lead to a lesson?
3. **She can lose a letter that she still reads in a published story.** She knows a, b, i, o and u. The
   stories are "baba", "bo bu obo", "bo bu" and "bi ibi". She reads the first two, and misses all of the
   third. Her check of "b" is "obo bu bo bi ibi", without "baba". If her trouble is with those vowels,
   she misses all five and loses "b". One vowel is enough once "baba" is withdrawn: after "baba",
   "bo obo bob" and a missed "bo obo", the check is "bob obo bo". Are three words on record enough?
4. **A sound that's in only one word is never checked or taught again.** She knows a, b, e and gb. The
   stories are "ba gbe" and "gbe gbe gbe". She misses "gbe" in the first, and is offered the second,
   with nothing `unreadable`. Should such a suspect get a lesson?
5. **Two kinds of wrong split give no warning, and can hide an unreadable word.** With the letter "ọn"
   and the break "ọ̀|nà", "Ojú-ọ̀nà" is offered to a child who lacks "n". In Hausa, "Ta ce, ‘Ya zo’." is
   offered to one who knows "'y" and "'" but lacks "y". Should publishing warn the editor?
6. **A reading that's sent twice without an `Idempotency-Key` counts twice.** A story that was too hard
   is then finished, and she loses her second try. Should the key be required?
7. **An upgrade leaves a wrongly split story on offer.** "ba & ba", published by the first build, is
   offered as two words with nothing `unreadable`. README.md's upgrade steps do find it. Should the
   server warn of such stories?
8. **Anyone can skew and slow the gap report.** One new account's 500 made-up children are all counted,
   and with the largest library the report took 16 s. Should accounts need approval?

## 2027-01-08, second review, at 9df632f
**One bug was found.** This review looked at accounts, storage and load, all through the built server:
- Account names with tone marks, apostrophes, spaces and "@". Changing a password, taking the name of
  someone who has left, replacing the chief, and deleting an account with 500 large records just before
  a kill. An `Idempotency-Key` reused by another adult, for another child and after a kill.
- Eight kills among eight writers, a second server on the same data, and a limit on file size. Each data
  file was cut short, changed by a bit and removed. Nothing acknowledged was lost, or it refused to start.
- Each Unicode mark, sign, space and cased letter inside a word, and marks on punctuation. None of the
  marks was dropped. Reordering a language's lists, the codes "yo" and "yo-ng", and 1,001 languages.
- The largest library with the suspected sound in every word, also in Ajami. Marking a check took up to
  0.6 s, and 30 at once took 17 s, with none refused. Two new alphabets raced 20 withdrawals and stories.

### Bugs
1. **Someone who joins with an email address as their name can never be made an editor.**
   - Input: `POST /join` with `{"name": "ada@example.com", "password": "her long password"}`, which gets
     200. She can log in and enrol children. The chief then sends `PUT /editors/ada@example.com`.
   - Right answer: 204, and she can publish. README.md says that this route appoints "someone who has
     joined", and neither it nor NOTES.md leaves any name out.
   - What it did: 404 `not_found`, as if she had never joined, and her story got 403. It's the same with
     "%40" for the "@", with her id in place of her name, and for the name "Ade@School". The reply to
     joining has `"unconfirmed": true`, but no route confirms or renames an account. She has to make
     another, and her children's records can't move to it.

### For the owner to decide
The docs allow each of these, or don't speak of it. The numbers go on from the last review's.

9. **A chief can't be dismissed, even by a new one.** Restarting with another `ADMIN_PASSWORD` doesn't
   change the password. With another `ADMIN_NAME`, the new chief gets 403 `outranked` from
   `DELETE /editors/chief`, and the old one can still withdraw stories. How should the press shut out
   a chief who has left, or whose password was stolen?
10. **Dismissing a look-alike name succeeds, and leaves the editor in place.** "Sa'adatu" and "Sa’adatu"
    can both join. With the second as an editor, dismissing the first gets 204. No route lists the
    editors, so the chief can't see the slip. Should such names count as one, or editors be listed?
11. **Leaving out `breaks` splits published stories wrongly, with no warning.** With the letter "ọn" and
    the break "ọ̀|nà", a child who lacks only "n" is given a lesson on it before "Ọ̀nà bàbá." An editor
    sends the language without `breaks`, and gets 200. She's then offered the story, with nothing
    `unreadable`. README.md warns of this only for `stages`. Should the reply name the stories it changed?
12. **Mending a misprint makes a story new to every child.** A child has finished "baba". It's withdrawn
    and published as "Baba.", and she's offered it again. Should a mended story keep its readers?
