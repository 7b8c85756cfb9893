# Reviews

## 2027-01-08, of d977f34
Four bugs were found. Below, the cutover is 2027-01-10T00:00:00Z, and a time is 09:00Z in January 2027 unless it says otherwise.

### What was tried
- A separate model of the old service, on 4,000 generated sets of up to three automations with 30 readers each. Each ran plainly, with guesses, and with a start time too. New readers followed report.md through 4,000 more automations. The program only differed where a click had the very time of its email's sending.
- The edges of the 14 days, of a click's deadline and of `--start-time`, and odd addresses, names, interests, waits, times, CSV and JSON.
- A history that's doubled, cut short, piped or reached by a link, and an `--out` that's taken, a link or inside another plan.
- 100,000 readers of 52 emails, 10,000 of 365, deep nesting, and long courses that ask about each click twice.

### Bugs, worst first
**1. An unsubscribe is lost if its address is in curly quotes.**
- Input: the files in example/, with the row `“ann@example.com”,unsubscribed,` added to subscribers.csv.
- Right answer: exit 1 with that row's line, since NOTES.md refuses an address with "anything around it, such as a name, quotes or a full stop". By SPEC.md, Ann mustn't be enrolled.
- The program: exit 0. Ann is enrolled for dialogue on the 11th, and unsubscribed.csv has `“ann@example.com”` as another reader.
- The history's rows have the same fault, and so do `‘…’`, `«…»`, `「…」`, `ann@example.com’`, `.ann@example.com` and `•ann@example.com`. A broadcast's `sent` row with curly quotes lets Ann be booked for that email again.

**2. A no-break space inside a name repeats an email, or picks the wrong side.**
- Input: send `hello`, wait 2d, send `reading list`. Ann got hello on the 9th, and `reading list` by broadcast on the 1st. In that row the space is U+00A0, as in a title that was pasted from a web page.
- Right answer: Ann is finished, since SPEC.md allows no repeat. NOTES.md doesn't mention this space, but it ignores other differences in a name that can't be seen.
- The program: she's enrolled for `reading list` on the 11th, with no warning.
- Likewise, a reader whose interest `science fiction` has that space is sent down the other side. Her next email came on the 11th, where it was due on the 16th.

**3. A course of 22 lessons takes 6 minutes, to write one sequence.**
- Input: for each N from 1 to 22, send `lN`, wait 2d, send `lN` again unless it was clicked, and wait 5d. Then, for each N, send `lN` again unless it was clicked. No readers are needed.
- Right answer: one sequence and no click lines, within seconds. Without that last round of resends, it takes under 0.01 s.
- The program: that answer, after 354 s. It took 3 s for 16 lessons and 52 s for 20, so 26 would take over an hour. README.md warns that the time can double, but this is an ordinary half-year course with a tiny plan.
- Interests do it too. "Send `offer` for any of 24 interests, wait 2d, and send `last-call` for any of them", with a branch for each, was stopped after 100 s. With 20 it takes 5 s, for two sequences.

**4. A reason leaves out a branch that decides the next email.**
- Input: both sides of a branch on `fiction` send `intro` and wait 2d. The fiction side then sends `offer` if they're interested in `beginner`, and the other side if they clicked on `intro`. Otherwise each sends `bye`. Ann's interests are blank, and she got intro on the 9th.
- Right answer: a reason that names fiction too, since by NOTES.md it "names every branch that decides that email, behind or ahead".
- The program: `it depends on an interest in beginner or a click on intro`. After the decision `interested in beginner; hadn't clicked on intro`, which answers both, she's held again over the same email, now for `an interest in fiction`.

### For the owner to decide
Each of these was seen, and may be deliberate, but could hurt a reader.

**An email can come early.**
1. *Should a near copy of a row hold the reader?* A course resends hello after 2d unless it was clicked, and sends tips 3d later. Ann has `sent` rows for hello at 09:00:00 and 09:00:01 on the 9th. The second is taken for the resend, even if she clicked, so tips is booked for the 12th and not the 14th.
2. *Should the report list interests that no branch asks about?* `fiction|poetry`, `["fiction"]`, `N/A` and `NULL` all silently mean "not interested in fiction". An export in such a form sends the whole list down the other side, at that side's times.
3. *Should a click with a blank automation hold the reader?* It counts as no click, even if only one automation sent her that email. Ann got nudge on the 11th in place of offer on the 16th. So did a reader who clicked a minute after the wait ended.
4. *Should a history that's just on time for the other side count against an interest?* Ann got l1 on the 2nd and l2 on the 9th, at the weekly pace, but is listed as daily. She gets l3 on the 10th.
5. *Should `resume at` wait after "they may be on another branch"?* It doesn't count as a hold for an unknown branch. `resume at plot` sent plot at the cutover, where the other branch had nothing until the 19th.
6. *Should a guess's delay allow for shared emails?* If Ann likes fiction, another automation keeps her tips, and this one starts on the 17th. A guess that she doesn't starts it on the 10th, when tips was due.

**A reader can get too much or too little.**

7. *Should the report count readers with no history?* They're listed as finished, so a history that's cut at the end of a row, even after its header, passes without warning. A reader who lost only later rows is booked for those emails again.
8. *Should a `hold` row with an address win even if its reason doesn't match?* With `ann@example.com,w,asked for a break,hold` and `,w,,resume at tips`, Ann is enrolled. Only the report's list of unmatched rows hints at it.
9. *Should a reason that remains be matched again?* A decision that's added to the held.csv of a run with `--decisions` doesn't apply if the reason has changed, so that reader stays held.
10. *May a shared email come out of order?* If another automation sends part2 first, the reader gets it before part1, and not again. A new reader in both gets it twice, as the report warns.

**With `--start-time 17:00`,** an email that's due at 18:00 waits for the next day, which is NOTES.md's open question. A reader's two automations can start at the same moment, though they were 6 hours apart.

**A certificate can make the report unusable.** Take bug 3's lessons, and end with a certificate for those who clicked on all of them. 8 lessons make 2,558 click lines, and 12 make 57,342 in about 1 GB. 14 were stopped at 5 GB, so current readers get no plan either. Should such a course be refused, or its lines be left out?
