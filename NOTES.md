# Notes

## Rules that must always hold
These go by the exports as they're read.

1. Nobody is scheduled for an email they already got, or for one email twice. Apart from those, an enrolled reader gets just the emails that were still to come, or that a decision leaves.
2. Anyone who unsubscribed stays unsubscribed.
3. No email comes earlier than it would have. Where the history can't show which side a reader took, that goes by today's interests, and in an automation where a decision releases them, rule 8 holds instead. A `sent` row that's copied, up to 10 minutes later, is never taken for a resend that follows a wait.
4. A reader whose branch can't be determined, from their rows or a decision, is held and isn't enrolled in anything. The reason for an unknown branch names an interest or click that it depends on.
5. Nobody is lost: every reader is enrolled, held, finished or unsubscribed, and only one of those.
6. Nobody is enrolled whose next email was due more than 14 days before the cutover, unless a decision finishes or resumes that automation.
7. Decisions only change the emails or times of held readers, and release nobody without a row for each of their holds.
8. No decision about an unknown branch brings a reader's next email forward, and nor does a guess, whatever the hold. Only `resume at` can, after a hold for another reason, even "they may be on another branch". That's judged for each automation alone, before emails that two of them share are dropped.
9. `--start-time` starts every enrollment at the chosen time of day, and changes no outcome, email, order or wait between an enrollment's emails.
10. A new reader who stops at a click fits exactly one of the report's lines for that stop, and gets the emails that the old service would have sent, at the same times.

## Other rules
### Reading the files
- Addresses ignore the form of a domain (`bücher.de` is `xn--bcher-kva.de`). İ is a capital i, even in a domain or its `xn--` form, and a dot above an i is ignored. But `ann+news@`, `*ann@`, `ａｎｎ@` and `ann@` are four readers, and `weiß@` isn't `weiss@`. An address is written as it was first spelled.
- An address is refused if it begins with `.` or `'`, or has a malformed domain, an invisible character, a space, any of `<>()",;:`, or any character outside ASCII but a letter, a decimal digit or a combining mark.
- Names, reasons and decisions ignore invisible characters. They're read in lower case, with ss for ß, `'` for `‘` and `’`, and i for İ, ı and an i with a dot above, and names are written that way. Any run of white space inside one is one ordinary space, but `readinglist` isn't `reading list`.
- A CSV cell with a line break is refused. In the header, or a column that isn't read, that's only if it has a whole row's worth of commas.
- Rows can be in any order, and an unsubscribe in either file wins over any other row, even a later one.
- Two active rows for one reader that list different interests make those interests unknown.

### Fitting a history
- A history has to fit its automation as it's written now. A reader of an older version is held if it doesn't fit, or by rule 6.
- Near copies take their last time before anything else is judged, including a late `entered` row and the order of emails.
- Equal `sent` rows count once, except on a route that sends that email again at once, or straight after another email that has the same time. So they never show which side a reader took.
- Emails with the same time can have gone out in any order, but only on a route that waits 2 hours or less from each to the next.
- A reader's only `entered` row in an automation is ignored if it comes up to 2 hours after their earliest row there. A later one, or two at different times, means that they entered more than once.
- A click shows that its email was received. It answers a branch only if it's in the same automation, and no later than the moment that the reader reaches the branch. With no `entered` row that counts, no click answers a branch before the reader's first email.
- Whether an email came too soon counts from the email before it, or the `entered` row. It only counts against a reader's answers if some other route had it due, and it rules no route out, since a wait may have been edited. A late email shows nothing.
- Once the history contradicts a reader's answers, none of their interests is believed before their last email, so they can be held for one that their row gives. Their clicks and missing clicks are believed there only if the history agrees with all of them, with the interests unknown.
- An interest or click is disproved if the history contradicts it whatever the other answers were, though believed clicks are taken as given. It's unknown at every branch before the cutover, and believed from the cutover on. At a branch since the last email, any other answer is believed.

### What's left, and why a reader is held
- A wait counts from the time that the history gives the email before it, even if that was late or is off. The 2 hours' allowance moves no booked time, no click's deadline and no limit on lateness.
- At a branch from the cutover on, a click that hasn't been made is unknown if the reader has had that email from anywhere, or this automation will have sent it by then. Otherwise the answer is no.
- An unknown interest isn't guessed from the side that the reader took at an earlier branch.
- A skipped repeat keeps its wait, so the emails after it stay where they were.
- If two of a reader's automations would send the same email, the earlier sending is kept, or in a tie the first automation's.
- The 14 days apply to the next email on any route that the reader may be on, even if it's their first, one that they'd skip, or one that another automation has yet to send. They don't apply if nothing is left in that automation.
- Lateness is only given as the reason if that automation has no other. If several routes are too late, the email that was due first is named.
- A reason for an unknown branch is about the first email on which the reader's routes differ. It names at least one branch that decides that email, behind or ahead. If those that it finds are all ahead, it may also name other unknown branches on the way there.
- If no route sends several emails that have the same time, the reason names the one whose row comes first, which may not be at fault. So take reasons from a held.csv for the same exports.

### Decisions
- Rows are matched once, against the holds without the file. A reason that remains isn't matched again, and held.csv leaves out the holds that were settled.
- A row that matches a hold but loses to another row isn't listed as matching no hold. A row for someone who unsubscribed, or who isn't in the subscribers file, is.
- The `'` that held.csv puts before a cell that looks like a formula is ignored. Any other at the start of a cell counts.
- A row is refused if its automation is blank or unknown, if its address is in neither export, or if it repeats an earlier row's address, automation and reason.
- A decision is refused if it's malformed, gives both answers to a question, answers one that the automation never asks, or resumes at an email that isn't sent by exactly one step there. It may give the same answer twice. An empty part, as after a final `;`, is malformed, and an email with `;` in its name can't be named.
- The summary's count of released readers includes those who are finished.
- A guess that the history contradicts is disproved, as a row's interest would be. A history that fits no route doesn't let a guess replace an interest that the row gives.
- For `resume at`, a route can take either side of every branch, and its wait counts from the email before or the start. A step that no route reaches still counts as sending its email, and has no wait before it.

### The written plan
- A new reader's route never repeats an email. Two automations' routes can, so the report lists each email that they share, even one that follows a click. Those are sorted character by character, so l10 comes before l2.
- A click line leaves out an earlier click or interest just if both answers get the reader to that stop, and lead to the same lines from there to the end, with the same times and tags. So an interest that only changes later lines stays, and can keep earlier clicks with it. In each automation, lines that leave out more come later, so a course reads lesson by lesson.
- If a click is looked for more than once, a line gives the answers from the first look on, and can leave out the later ones. So someone who clicked late fits "hadn't clicked". A report says so if it has such a click and leaves out any answer.
- The routes' sequences and their names depend only on the automations file and `--no-chaining`. A catch-up is named by its emails and waits.
- `--start-time` can move an email that's due on the last day of 9999 to the day after, which is written as 10000-01-01. By rule 9, that reader isn't held.
- Only their owner can read the written files, since they hold addresses.
