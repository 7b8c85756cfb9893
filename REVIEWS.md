# Reviews
Bugs 1, 2, 5 and 7 have since been fixed, as have question 1 and the apostrophe in question 18. For the rest, the owner has decided that the program stays as it is.

## 2027-01-08, of d977f34
Four bugs were found. Below, the cutover is 2027-01-10T00:00:00Z, and a time is 09:00Z in January 2027 unless it says otherwise.

### What was tried
- A separate model of the old service, on 4,000 generated sets of up to three automations with 30 readers each. Each ran plainly, with guesses, and with a start time too. New readers followed report.md through 4,000 more automations. The program only differed where a click had the very time of its email's sending.
- The edges of the 14 days, of a click's deadline and of `--start-time`, and odd addresses, names, interests, waits, times, CSV and JSON.
- A history that's doubled, cut short, piped or reached by a link, and an `--out` that's taken, a link or inside another plan.
- 100,000 readers of 52 emails, 10,000 of 365, deep nesting, and long courses that ask about each click twice.

### Bugs, worst first
**1. An unsubscribe is lost if its address is in curly quotes.**
- Input: the files in example/, with the row `“ann@example.com”,unsubscribed,` added to subscribers.csv.
- Right answer: exit 1 with that row's line, since NOTES.md refuses an address with "anything around it, such as a name, quotes or a full stop". By SPEC.md, Ann mustn't be enrolled.
- The program: exit 0. Ann is enrolled for dialogue on the 11th, and unsubscribed.csv has `“ann@example.com”` as another reader.
- The history's rows have the same fault, and so do `‘…’`, `«…»`, `「…」`, `ann@example.com’`, `.ann@example.com` and `•ann@example.com`. A broadcast's `sent` row with curly quotes lets Ann be booked for that email again.

**2. A no-break space inside a name repeats an email, or picks the wrong side.**
- Input: send `hello`, wait 2d, send `reading list`. Ann got hello on the 9th, and `reading list` by broadcast on the 1st. In that row the space is U+00A0, as in a title that was pasted from a web page.
- Right answer: Ann is finished, since SPEC.md allows no repeat. NOTES.md doesn't mention this space, but it ignores other differences in a name that can't be seen.
- The program: she's enrolled for `reading list` on the 11th, with no warning.
- Likewise, a reader whose interest `science fiction` has that space is sent down the other side. Her next email came on the 11th, where it was due on the 16th.

**3. A course of 22 lessons takes 6 minutes, to write one sequence.**
- Input: for each N from 1 to 22, send `lN`, wait 2d, send `lN` again unless it was clicked, and wait 5d. Then, for each N, send `lN` again unless it was clicked. No readers are needed.
- Right answer: one sequence and no click lines, within seconds. Without that last round of resends, it takes under 0.01 s.
- The program: that answer, after 354 s. It took 3 s for 16 lessons and 52 s for 20, so 26 would take over an hour. README.md warns that the time can double, but this is an ordinary half-year course with a tiny plan.
- Interests do it too. "Send `offer` for any of 24 interests, wait 2d, and send `last-call` for any of them", with a branch for each, was stopped after 100 s. With 20 it takes 5 s, for two sequences.

**4. A reason leaves out a branch that decides the next email.**
- Input: both sides of a branch on `fiction` send `intro` and wait 2d. The fiction side then sends `offer` if they're interested in `beginner`, and the other side if they clicked on `intro`. Otherwise each sends `bye`. Ann's interests are blank, and she got intro on the 9th.
- Right answer: a reason that names fiction too, since by NOTES.md it "names every branch that decides that email, behind or ahead".
- The program: `it depends on an interest in beginner or a click on intro`. After the decision `interested in beginner; hadn't clicked on intro`, which answers both, she's held again over the same email, now for `an interest in fiction`.

### For the owner to decide
Each of these was seen, and may be deliberate, but could hurt a reader.

**An email can come early.**
1. *Should a near copy of a row hold the reader?* A course resends hello after 2d unless it was clicked, and sends tips 3d later. Ann has `sent` rows for hello at 09:00:00 and 09:00:01 on the 9th. The second is taken for the resend, even if she clicked, so tips is booked for the 12th and not the 14th.
2. *Should the report list interests that no branch asks about?* `fiction|poetry`, `["fiction"]`, `N/A` and `NULL` all silently mean "not interested in fiction". An export in such a form sends the whole list down the other side, at that side's times.
3. *Should a click with a blank automation hold the reader?* It counts as no click, even if only one automation sent her that email. Ann got nudge on the 11th in place of offer on the 16th. So did a reader who clicked a minute after the wait ended.
4. *Should a history that's just on time for the other side count against an interest?* Ann got l1 on the 2nd and l2 on the 9th, at the weekly pace, but is listed as daily. She gets l3 on the 10th.
5. *Should `resume at` wait after "they may be on another branch"?* It doesn't count as a hold for an unknown branch. `resume at plot` sent plot at the cutover, where the other branch had nothing until the 19th.
6. *Should a guess's delay allow for shared emails?* If Ann likes fiction, another automation keeps her tips, and this one starts on the 17th. A guess that she doesn't starts it on the 10th, when tips was due.

**A reader can get too much or too little.**

7. *Should the report count readers with no history?* They're listed as finished, so a history that's cut at the end of a row, even after its header, passes without warning. A reader who lost only later rows is booked for those emails again.
8. *Should a `hold` row with an address win even if its reason doesn't match?* With `ann@example.com,w,asked for a break,hold` and `,w,,resume at tips`, Ann is enrolled. Only the report's list of unmatched rows hints at it.
9. *Should a reason that remains be matched again?* A decision that's added to the held.csv of a run with `--decisions` doesn't apply if the reason has changed, so that reader stays held.
10. *May a shared email come out of order?* If another automation sends part2 first, the reader gets it before part1, and not again. A new reader in both gets it twice, as the report warns.

**With `--start-time 17:00`,** an email that's due at 18:00 waits for the next day, which is NOTES.md's open question. A reader's two automations can start at the same moment, though they were 6 hours apart.

**A certificate can make the report unusable.** Take bug 3's lessons, and end with a certificate for those who clicked on all of them. 8 lessons make 2,558 click lines, and 12 make 57,342 in about 1 GB. 14 were stopped at 5 GB, so current readers get no plan either. Should such a course be refused, or its lines be left out?

## 2027-01-08, a second review, of e159e1d
Three more bugs were found. The code hasn't changed since the review above, so its four are still open. Times are written as they are there.

### What was tried
- 2,000 generated plans of 25 readers, played through sequences.json. No reader's emails, times or outcome changed with `--no-chaining`, with shuffled rows in mixed time zones, or with half the readers left out. A sequence's name meant the same emails in each run, and held.csv with `finish` added released everyone, by the right lines.
- 8,116 `resume at` decisions, which all agreed with a separate model. It didn't check the length of the delay after an unknown branch.
- Case outside English, cells that look like formulas, byte-order marks, other encodings and line ends, stray quotes, and repeated columns, JSON keys and options.
- Six runs into one `--out` at once, a write that fails, the files' permissions, and running again days later.
- 300 automations, 500,000 clicks by one reader, 500 broadcasts to each of 5,000 readers, and many emails with one time.

### Bugs, worst first
**5. Turkish capitals lose an unsubscribe, repeat an email, or pick the wrong side.**
- Input: send `hello`, wait 2d, send `tips`. `ipek@example.com` is active, and got hello on the 9th. Another row says that `İpek@example.com` unsubscribed. İ (U+0130) is the capital of i on a Turkish keyboard.
- Right answer: one reader, who is unsubscribed, since NOTES.md says that addresses and names ignore case. Its only exception is ß in an address.
- The program: exit 0. She's enrolled for tips on the 11th, and unsubscribed.csv has `İpek@example.com` as another reader. `ANN@GMAİL.COM` and `ann@gmail.com` are two readers too.
- Likewise for names. A reader who got `YAZI` or `ilk ders` by broadcast is booked for `Yazı` or `İlk ders`. One who lists `iş` takes the other side of a branch on `İş`, so her next email came on the 11th, where it was due on the 16th. And `İlk ders` is written with a stray combining dot after its i.

**6. Twelve emails that go out together take 3 minutes for 10,000 readers.**
- Input: send `hello`. For each N from 1 to 12, send `gN` if they're interested in `tN`. Then wait 2d, and send `bye`. Each of 10,000 readers got hello and all twelve at 09:00:00 on the 9th, and now lists t1 to t11.
- Right answer: all are enrolled, within seconds. With each reader's rows a second apart, that takes 1.2 s.
- The program: that answer, after 183 s. Each further topic more than doubles the time for each reader. This isn't the doubling of sequences that README.md warns of, since both runs write the same number.
- A mixed list of 100,000 took 146 s, against 3 s with the rows a second apart. In it, 30% chose every topic, the rest chose at random, and 20% had since changed one. Blank interests and an overdue email are slow in the same way, but less so.

**7. A stray quote in the header hides rows, even an unsubscribe.**
- Input: bug 5's course, with Ann active, and this history:

      address,event,automation,email,at,"note
      ann@example.com,unsubscribed,,,2027-01-09T09:00:00Z,bye"
      ann@example.com,sent,w,hello,2027-01-09T09:00:00Z,

- Right answer: exit 1, since NOTES.md refuses a cell that has a line break and a whole row's worth of commas. Without the two quotes, Ann is unsubscribed.
- The program: exit 0, and Ann is enrolled for tips on the 11th. The subscribers file has the same fault.

### For the owner to decide
Each of these was seen, and may be deliberate, but could hurt a reader.

**Releasing held readers.**

11. *Which cutover should a later run use?* README.md says to run again once you've decided. With the first cutover, released readers can get a `send_at` that has passed. With a later one, a click whose deadline fell during the pause counts as not made. And Ann, whom the first plan enrolled for tips on the 11th, is too late by the 26th. So `,w,,resume at tips` books tips again and lists her in released.csv, as one to import.
12. *Should a second `--decisions` be refused?* Only the last is read, with no warning. With Cy's `hold` in the first file and a guess for everyone in the second, Cy is enrolled. The last `--cutover` and `--start-time` win too.
13. *Should a reason name the guess that would release the reader?* Ann took the fiction side, but now lists only poetry. She's past a later branch on poetry, whose sides both open with `intro` and then differ. She's held for `an interest in poetry`, but neither guess about poetry changes that, and the report doesn't say that the guess was ignored. `interested in fiction` releases her.
14. *Should `resume at` for everyone pass over a reader's known interests?* A course stops for those interested in `customer`, and sends the rest `offer`. `,w,,resume at offer` books it for a held customer too.

**Mistakes in the files that pass without warning.**

15. *Should the report list a branch's interest that no reader has?* With `fictoin` in the branch, a fiction reader who had plot to come is listed as finished.
16. *Should a click be asked about before any route has sent its email?* That's accepted, and counts as no click.
17. *Should an `entered` row long after the cutover be refused?* One with 2072 for 2027 books hello for 2072.
18. *Are `what’s next` and `what's next` one email, and `ａｎｎ@` and `ann@` one reader?* They're taken as two, which repeated that email and lost an unsubscribe.
19. *Is counting commas enough to catch stray quotes?* Two of them in a column that isn't read still hide an unsubscribe, if its row is one cell short. Yet a well-quoted postal address, of two lines and three commas, gets a file of four columns refused.

**More work than the writer may expect.**

20. *Should the 2 hours' allowance cover the order of emails?* A course sends hello and gift with no wait between. If gift is stamped one second before hello, the reader is held, since "no route sends gift".
21. *Should the report warn of many catch-ups?* One straight course of 52 emails made 1,015 sequences, when each of 5,000 readers had got a random half of 10 of them by broadcast.
22. *Is a renamed email allowed to be slow?* 50,000 readers finished 40 lessons, each with a reminder unless it was clicked. That takes 6 s, but 104 s once the last email is renamed and a decision resumes them at it.
