# Notes

## Rules that must always hold
These go by the exports as they're read. A missing row isn't noticed, and nor is a misspelled interest, or an earlier plan that has since been imported.

1. Nobody is scheduled to receive an email they already got, or the same email twice.
2. Anyone who unsubscribed stays unsubscribed.
3. No reader's next email comes earlier than it would have, and nor does any later one. Where the history can't show which side they took, that goes by today's interests. In an automation where a decision releases them, rule 12 holds instead.
4. A reader whose branch can't be determined, from their rows or a decision, is held, and isn't enrolled in anything.
5. An enrolled reader gets every email that was still to come and that they haven't had, and no other. A decision can change what's to come.
6. Nobody is lost: every reader is enrolled, held, finished or unsubscribed, and only one of those.
7. Nobody is enrolled whose next email was due more than 14 days before the cutover, unless a decision finishes or resumes that automation.
8. When a reader is held for an unknown branch, the reason names an interest or click that it depends on.
9. A new reader who stops at a click fits exactly one of the report's lines for that stop, and gets the emails that the old service would have sent, at the same times.
10. Decisions change no email or time for a reader who wasn't held.
11. Nobody is released without a row for each of their holds.
12. No decision about an unknown branch brings a reader's next email forward, and nor does a guess, whatever the hold. Only `resume at` can, after a hold for another reason, even "they may be on another branch". That's judged for each automation alone, before emails that two of them share are dropped.
13. With `--start-time`, every enrollment starts at the chosen time of day.
14. `--start-time` changes nobody's outcome, and each enrollment has the same emails, in the same order, with the same waits between them.
15. A `sent` row that's copied, up to 10 minutes later, is never taken for a resend that follows a wait.

## Other rules
- Addresses ignore case, outer spaces and the form of a domain (`bücher.de` is `xn--bcher-kva.de`). `ann+news@` and `ann@` are different readers, and so are `weiß@` and `weiss@`, and `ａｎｎ@` and `ann@`. İ is a capital i, even in a domain or its `xn--` form, and a dot above an i is ignored. An address is written as it was first spelled.
- An address is refused if it begins with `.` or `'`, or has a malformed domain, an invisible character, a space, any of `<>()",;:`, or any character outside ASCII but a letter, a decimal digit or a combining mark. Other marks are part of it, so `*ann@` and `ann@` are different readers.
- Names ignore case, outer spaces and invisible characters. They're written without those and in lower case, with ss for ß, `'` for `‘` and `’`, and i for İ, ı and an i with a dot above. Any run of white space inside one is one ordinary space, but `readinglist` isn't `reading list`. Reasons and decisions are read in the same way.
- A CSV cell with a line break is refused, since stray quotes could hide rows in it. In the header, or a column that isn't read, that's only if it has a whole row's worth of commas. So a row that's a cell short can still be hidden, and so can a file's only row.
- An unsubscribe in either file wins over any other row, even a later one. Bounced and complained count as unsubscribed.
- Two active rows for one reader that list different interests make those interests unknown.
- A click shows that its email was received. It answers a branch only if it's in the same automation, and no later than the moment that the reader reaches the branch.
- With no `entered` row, or one that's ignored for being late, no click answers a branch that comes before the reader's first email.
- At a branch from the cutover on, a click that hasn't been made is unknown if the reader has had that email from anywhere, or this automation will have sent it by then. Otherwise the answer is no.
- An email that came too soon only counts against a reader's interests if some other route had it due. It doesn't rule a route out, since a wait may have been edited.
- Emails with the same time can have gone out in any order, but only on a route that waits 2 hours or less from each to the next.
- An interest or click is disproved if the history contradicts it whatever the other answers were. Where clicks are believed, an interest is disproved if the history contradicts it given those clicks, whatever the other interests were. It's then unknown at every branch before the cutover, and believed from the cutover on.
- Once the history contradicts a reader's answers, none of their interests is believed before their last email, so they can be held for one that their row gives.
- An unknown answer doesn't hold a reader if both sides send them the same emails at the same times.
- A reason for an unknown branch is about the first email on which the reader's routes differ. It names at least one branch that decides that email, behind or ahead, but can leave out others. If those that it finds are all ahead, it may also name other unknown branches on the way there. So a decision that answers all that it names can still leave the reader held.
- An unknown interest isn't guessed from the side that the reader took at an earlier branch.
- A skipped repeat keeps its wait, so the emails after it stay where they were.
- If two of a reader's automations would send the same email, the earlier sending is kept, or in a tie the first automation's.
- A new reader's route never repeats an email. Two automations' routes can, so the report lists each email that they share, even one that follows a click. Those are sorted character by character, so l10 comes before l2.
- A click line leaves out an earlier click or interest if both answers lead to the same lines from that stop to the end, with the same times and tags. An answer stays if it changes any of those lines, or decides whether the reader gets there.
- In each automation, click lines that leave out more answers come later, so a course reads lesson by lesson.
- If a click is looked for more than once, a line gives the answers from the first look on, and can leave out the later ones. A report says so if it has such a click and leaves out any answer.
- A wait counts from when the email before it really went out, even if that was late. For an overdue email, that's the cutover.
- Lateness is only given as the reason if that automation has no other. If several routes are too late, the email that was due first is named.
- An email that another automation has yet to send still counts as left to get in the late one, so the reader is held.
- Rows can be in any order. Equal `sent` rows count once, except on a route that sends that email again at once, or straight after another email that has the same time. So they never show which side a reader took.
- Near copies take their last time before anything else is judged, including a click's deadline, a late `entered` row and the order of emails.
- Where a reader's rows for different emails overlap in time, they're held if another order of those emails leaves something else. `finish` or `resume at` releases them, and a guess doesn't.
- A history has to fit its automation as it's written now. A reader of an older version is held if it doesn't fit, or by rule 7.
- If no route sends several emails that have the same time, the reason names the one whose row comes first. So take reasons from a held.csv for the same exports.
- A row that matches a hold but loses to another row isn't listed as matching no hold. A row for someone who unsubscribed, or who isn't in the subscribers file, is.
- Rows are matched once, against the holds without the file. A reason that remains isn't matched again, and held.csv leaves out the holds that were settled.
- In the decisions file, the `'` that held.csv puts before a cell that looks like a formula is ignored. Any other at the start of a cell counts.
- A decision may give the same answer twice. An empty part, as after a final `;`, is malformed, and an email with `;` in its name can't be named.
- A guess that the history contradicts is disproved, as a row's interest would be.
- For `resume at`, a route can take either side of every branch. A step that no route reaches still counts as sending its email, and has no wait before it.
- If an option is given twice, only the last counts, even for `--decisions`.
- `--start-time` can move an email that's due on the last day of 9999 to the day after, which is written as 10000-01-01. By rule 14, that reader isn't held.
- The routes' sequences and their names depend only on the automations file and `--no-chaining`. A catch-up is named by its emails and waits.
- Only their owner can read the written files, since they hold addresses.
