# midstream

Moves branching email courses to a service that has only straight sequences and entry tags. It unfolds the branches, writes shared endings once, and uses each reader's history to find their place and their remaining wait. It sends nothing itself.

Pause the old service, export from it, and give the time of the pause as the cutover:

    stet build
    tmp/main example/automations.json example/subscribers.csv example/history.csv \
      --cutover 2027-01-10T00:00:00Z --out tmp/plan

That prints:

    - Sequences: 7
    - Routes that stop at a future click: 1
    - Readers: 3 enrolled, 2 held, 1 finished, 1 unsubscribed

The plan starts each reader at a given step and time, and reaches a shared ending by adding a tag when a sequence ends. To copy shared endings instead, add `--no-chaining`. To release held readers, add [`--decisions FILE`](#releasing-held-readers). To import a day's readers together, add [`--start-time HH:MM`](#starting-a-days-readers-together).

The exit code is 0 for a plan, even with held readers, 1 for a mistake in a file, 2 for a wrong option or an unreadable file, and 3 if the plan couldn't be written. If only the summary couldn't be printed, it's 101, or 141 for a closed pipe, and the plan is whole.

## What it reads
[example/](example) has one of each file.

**Automations** are JSON. Each has a `name` and `steps`. An email has the same name wherever it's sent.

| Step | Meaning |
|-|-|
| `{"send": "hello"}` | Send that email. |
| `{"wait": "2d"}` | Wait, as in `1w`, `36h` or `1h30m`. A day is 24 hours. |
| `{"if": {"interest": "fiction", "then": […], "else": […]}}` | Branch, and then go on with the next step. Either side can be left out. |
| `{"if": {"clicked": "hello", "then": […], "else": […]}}` | The same, on whether that email has been clicked by now. |
| `"stop"` | Leave the automation. |

**Subscribers** are CSV with the columns `address`, `status` (active, unsubscribed, bounced or complained) and `interests` (separated by `;` or `,`). Blank interests are unknown, so write `none` for a reader who has none.

**The history** is CSV with the columns `address`, `event` (entered, sent, clicked or unsubscribed), `automation`, `email` and `at` (a time with its zone, as in the cutover). Leave `automation` blank for an email from a broadcast or a retired automation. An `entered` row is only needed until the reader's first email. If a reader's only one in an automation comes up to 2 hours after their earliest row there, it's ignored. A later one, or two at different times, holds them as having entered more than once. An automation that sent after the cutover is refused, since the export may be out of date.

**An address is refused** if it begins with `.` or `'`, or has a character outside ASCII that isn't a letter, a digit or a combining mark, such as a curly quote.

**Addresses ignore case,** and İ is a capital i. But dotless ı is a different letter from i, as ß is from ss. So `ılgın@example.com` and `ILGIN@example.com` are two readers, and an unsubscribe by one doesn't count for the other.

**Names ignore case and outer spaces.** In a name, İ, I, ı and i are all one letter, `‘` and `’` are `'`, and any run of white space is one ordinary space.

## What it writes
The `--out` folder has to be new or empty, and appears whole or not at all.

| File | Contents |
|-|-|
| report.md | What to set up, the entry tags for new readers, any emails that automations share, the branches that depend on future clicks, and why readers are held ([example](example/report.md)). |
| sequences.json | Each sequence's entry tag, its waits and emails, and any tag to add at its end. A *catch-up* sequence is for readers who have to skip an email that they've had. |
| enrollments.csv | For each reader and automation: the sequence, the step (from 1), and when to send it. That time replaces the step's own wait. |
| held.csv | Readers who need a manual decision, and why. |
| finished.csv | Active readers with nothing left to get. |
| unsubscribed.csv | Addresses to suppress. |
| released.csv | Only with `--decisions`: each hold of a released reader, and the line of the row that decided it. |

A reader is held if what's left depends on an unknown interest or a future click, if their history doesn't fit the automation or leaves their branch or their emails' order in doubt, if their next email is too late, or if they aren't in the subscribers file. A held reader is enrolled in nothing, in any automation. Once you've corrected their rows or decided about them, run it again into another folder, and import only those readers, since the others will have moved on.

A new reader who stops at a click fits just one of the report's lines for that stop. A line only names the earlier clicks and interests that change what follows, or that decide whether the reader gets there. Where a click is looked for more than once, a line's answers start with the first look, so someone who clicked late fits "hadn't clicked". A line keeps an earlier interest even if that only changes later lines. So if each reminder depends on an interest, the lines also keep the clicks up to the first reminder, and 10 such lessons take 210 lines where 30 would do.

**Too late means more than 14 days.** The exports can't tell a late email from one that was added after the reader finished. So a reader is held if the next email on any route that they may be on was due more than 14 days before the cutover. That counts even if it's their first email, or one that they'd skip, but not if they have nothing left to get in that automation. At 14 days or less it goes out at the cutover, so someone who finished just before you extended a course can still get the new emails.

**Interests have no dates.** Where the history can't show which side of a branch a reader took, today's interests are believed, unless the history contradicts them. It does if it has an email that their side doesn't send, or one that came too soon for that side. A late email shows nothing. At a branch since the reader's last email, only a contradiction of that branch's own interest counts. So someone whose interests changed after a branch can still get the other side's emails, at that side's times.

**A changed interest doesn't put clicks in doubt.** A reader's clicks and missing clicks are still believed if the history agrees with all of them once interests are taken as unknown. If it doesn't, none is believed before their last email. Where clicks are believed, an interest is *disproved* if the history contradicts it given those clicks, whatever the other interests were. It's then unknown at every branch before the cutover.

**Times may be off by 2 hours.** An email came too soon for a route only if it was more than 2 hours early, counting from the email before it or the `entered` row. Otherwise that route had it due. So times can't tell apart two sides whose waits are within 2 hours of each other, and an email that's over 2 hours early for every side shows nothing. The allowance moves no booked time, no click's deadline and no limit on lateness: the next wait counts from the time in the history, even if that time is off.

**A copied row may be up to 10 minutes late.** A reader's `sent` rows for one email in one automation, each at most 10 minutes after the one before, count as equal rows that have the last one's time. Those are one sending, unless the route sends it twice at once. Rows further apart are separate sendings, so a later copy holds the reader, or passes for a resend and brings their next email forward. A real resend within 10 minutes is read as a copy, which can hold them too, or make their history fit another side. A copy's time can also put its email after the next one. The reader is then held if that order fits no route, or if another order would leave them something else, and no guess releases them.

**A click is looked for just when the wait ends.** If the old service really looked later, a click in between isn't counted, and if it looked sooner, one in between is. That reader can get the other side's emails, at that side's times.

100,000 readers with 1.5 million rows of history take about 2 seconds and 400 MB, or about 7 seconds and 600 MB if every row has a near copy. Each independent interest can double the number of sequences, and the time and memory that they take: 16 in one automation made 131,071. A reminder after each of 40 lessons makes 80 lines about clicks, in a few milliseconds. But each click that still matters later can double those lines, and each that's asked about again much later can double the time.

## Releasing held readers
`--decisions FILE` is CSV with the columns `address`, `automation`, `reason` and `decision`. Rows with a blank decision are skipped, so held.csv with one more column will do.

    address,automation,reason,decision
    ,welcome,no route sends tips at that point in their history,finish
    cy@example.com,welcome,,interested in fiction
    ,editing,,hadn't clicked on checklist

A row only applies where a reader would be held in that automation without the file. A blank address matches everyone, and a blank reason any reason. Otherwise the reason has to be held.csv's, whole. Reasons and decisions are read as names are. One row decides each hold: a row with an address wins, and then one with a reason.

| Decision | Meaning |
|-|-|
| `hold` | No change. |
| `finish` | Nothing more from that automation. |
| `interested in X`, `not interested in X` | Replaces an unknown or disproved interest, in that automation, as though their row gave it. A history that fits no route disproves none. |
| `clicked on X`, `hadn't clicked on X` | Answers the branches, from the cutover on, where that click is unknown. |
| `resume at X` | Goes on from the step that sends X, whatever their history or lateness. Take the longest wait that any route has between X and the email before it, or the start. X is due that long after their latest `sent` or `entered` row there, or at the cutover if that's later or there's no such row. |

The last three can be combined, with `;` between them, and `resume at` once at most. The usual rules then apply, including those on repeats, and a reader who's still in doubt is held with the reason that remains. A reader is released once no automation holds them. Unsubscribed readers, and those missing from the subscribers file, never are.

**A guess hurries nobody.** Take the first email left on each route that the reader may be on without the file. Their first email from that automation comes no sooner than the latest of those, and if need be all its emails move later by the same amount. The one exception is `resume at`, for a hold that wasn't for an unknown branch.

The summary then ends with `- Released by decisions: N`, which counts readers, whether enrolled or finished. report.md lists the lines of the rows that matched no hold. 100,000 held readers, with a row for each, take about 5 seconds.

The file is refused, with exit code 1 and the row's line, if a row:
- has an unknown or blank automation, or an address in neither export;
- has a malformed decision, both answers to a question, or a question that the automation never asks;
- resumes at an email that isn't sent by exactly one step there;
- repeats an earlier row's address, automation and reason.

## Starting a day's readers together
`--start-time HH:MM` is a time of day in UTC, from `00:00` to `23:59`. Each enrollment starts at that time on the day that its email is due, and its later emails keep their waits. An overdue email counts as due at the cutover. That goes for released readers too, and for each of a reader's automations alone.

**An email that's due after that time waits for the next day,** since no email may come early. With `17:00`, one that's due at 18:00 on Monday goes out at 17:00 on Tuesday. So the delay is always under 24 hours, and nothing starts before the cutover.

All else on this page is settled first, just as without the option: who is held and why, which clicks count, which automation keeps a shared email, and the sequences.

enrollments.csv then has the new `send_at`, and the `remaining_wait` up to it. The summary has `- Imports: N` after the line about readers, which counts the different combinations of sequence, step and `send_at`.

## How sure it is
The proofs cover runs that finish. They don't show that a run can't crash or go on forever. They also take the exports to be complete, and each address and name to have been recognized. So a row that's missing, or a spelling that's taken for another reader or email, can still cause a repeat or lose an unsubscribe.

**Proved of the exports' rows,** once they've been read:
- A history row that's accepted is kept, and a subscriber row that's accepted lists its reader. No later row drops a reader or an event, or undoes an unsubscribe.
- An active row never unsubscribes its reader.
- A row that says an automation sent an email after the cutover is never accepted.
- Every reader comes out of the rows once, with all that was recorded for them.

**Proved of the forecast,** before any decision. A forecast says what one automation had left for one reader, or else is *in doubt*, which holds them. The routes that a reader *may be on* are those that fit their history and whichever of their interests and clicks are believed, as described above. Their real route may not be among them, for example if an interest has changed, and then an email can come early. [src/forecast/route_rules.stet](src/forecast/route_rules.stet) says how the old service is taken to work.
- Each `sent` row is read at the last time of its near copies, and no other row is moved or lost by that. So two rows for one email are read as either equal or over 10 minutes apart. The rest of this list goes by those times.
- A forecast has exactly the emails and times that are left, apart from repeats, on every route that the reader may be on. So no email comes earlier than it would on those routes, and if two of them differ, the forecast is in doubt. An overdue email goes out at the cutover, and the rest count from then.
- An email in the history counts as too soon only if it was over 2 hours early.
- Clicks are believed unless the history contradicts them whatever the reader's interests were. An interest is disproved exactly when the history contradicts it, given any believed clicks.
- A reader with emails left is held if the next one is over 14 days late on any route that they may be on. They're also held if it's late at all, and another route that fits their history had nothing due.
- A forecast is only in doubt for a cause that's in the reader's rows. For example, a branch is only called unknown if routes that they may be on really differ.
- A reader is held for having "entered more than once" exactly when two `entered` rows have different times, or one is over 2 hours later than another of their rows in that automation.
- A reason for an unknown branch names at least one interest or click, and only ones that the automation asks about.

**Proved of the decisions,** once they've been read:
- A reader who wasn't held is booked for the same emails at the same times, or stays finished or unsubscribed.
- Nobody is released unless a row decides each of their holds, and none of those rows says `hold`. Of the rows that match a hold, one with an address wins, and then one with a reason.
- After a hold because "their branch isn't known", no email from that automation comes sooner than its next one would have, on any route that the reader may be on without the file. Only that next email's time is protected: after a wrong guess, later ones can come sooner than they would have.
- A guess only replaces an unknown or disproved interest, or an unknown click from the cutover on.
- After a guess or `resume at`, a forecast has exactly the emails that are left on every route that the decision allows. If they're delayed, it's all by the same amount, and only as far as is needed not to hurry the reader.

**Proved of the plan,** after any decisions and before any start time:
- No reader is booked for an email that their history shows they got, or for one email twice.
- An unsubscribed reader comes out as unsubscribed and is never enrolled.
- Each email is booked for exactly the time that was forecast for it, and never before the cutover. A forecast email is only left out if it would be a repeat.
- An active reader is held, with no enrollment, exactly when one of their forecasts is in doubt. They get the reason of each such forecast.
- Each reader gets exactly one outcome.

**Proved of a start time,** once it's been read:
- Every enrollment starts at that time of day, no sooner than it would have, and less than 24 hours later.
- Each reader keeps their outcome, reasons, sequences and steps, and the sequences don't change.
- Each enrollment sends the same emails in the same order, and none of them sooner. Emails from two of a reader's automations can change places.

**Checked on every run,** before any start time is applied or anything is written: each reader's enrollments, played through the sequences, send exactly what was booked, at the booked times.

**Where the proofs stop.** These are only tested, and [REVIEWS.md](REVIEWS.md) has the faults that were found in them:
- **What a reason names.** It isn't proved that the interests and clicks that it names matter, or that it names all that do. And if several emails have the same time, "no route sends" names the first row's, which may not be the one at fault.
- **Telling an equal `sent` row from a resend.** Rows that are taken for copies are dropped first, and the proofs cover the rest.
- **Holding a reader because a copy leaves the order of their emails in doubt.** That covers finding the rows that overlap, and whether another order leaves something else.
- **Which automation keeps an email** that two of them would send.
- **Carrying out a decision.** That covers reading its words, acting on `finish`, handing its guesses and its step to the forecast, and finding the longest wait for `resume at`. It also covers released.csv, the count of released readers and the list of rows that matched no hold.
- **The `--start-time` option.** That covers reading it, handing it to the plan, writing the new times and counting the imports.
- **The files.** That covers reading them, accepting and handing on every valid row, refusing a malformed address, turning the JSON's nested steps into routes, telling which spellings are the same address or name, wording the reasons, and writing the folder.
- **New readers.** Nothing is proved of their routes, their entry tags, the lines about clicks or the list of shared emails.

The tests compare the written files with a separate model of the old service, and with one that lists every route that a reader may be on. They generate up to two automations, and readers with early and late emails, clicks on any email, missing clicks, missing or late `entered` rows, rows copied up to 10 minutes apart, and changed interests. A third model applies generated decisions to the held readers. Plans with a generated start time are compared with those without, by waiting a minute at a time for the clock to show it. New readers are tagged as report.md says, through each click to the end.
