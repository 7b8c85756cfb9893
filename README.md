# midstream

midstream is for a writer who is moving a newsletter to another service. The old service runs *automations*, such as welcome emails and short courses, which branch on a reader's interests and clicks. The new one has only straight *sequences*, which a tag starts. Some readers are halfway through a course, and they shouldn't have to start again.

You give midstream the automations, the subscribers and the sending history. It writes a plan, with the sequences to set up and the step and time at which each reader carries on. The plan aims to repeat no email, to send none early, and to keep everyone unsubscribed who has left. If the files can't show where a reader is, that reader is *held* for you to decide about. midstream sends nothing itself.

This page goes through [a move](#making-a-move), and then gives [the reference](#reference), [the limits](#limits) and [what is proved](#what-is-proved-and-what-is-only-tested). [NOTES.md](NOTES.md) has the finer rules.

## Making a move
These steps use the files in [example/](example), and run from the top of this project.

**1. Pause the old service, and export from it.** The time of the pause is the *cutover*. You need [three files](#the-files-that-it-reads), like the example's automations.json, subscribers.csv and history.csv.

**2. Make a plan.**

    stet build
    tmp/main example/automations.json example/subscribers.csv example/history.csv \
      --cutover 2027-01-10T00:00:00Z --out tmp/plan

That writes the folder tmp/plan, and prints a summary:

    - Sequences: 7
    - Routes that stop at a future click: 1
    - Readers: 3 enrolled, 2 held, 1 finished, 1 unsubscribed

**3. See who is held.** tmp/plan/held.csv names two readers. Cy's interests are blank, and Fay still has time to click.

    address,automation,reason
    "cy@example.com","welcome","their branch isn't known: it depends on an interest in fiction"
    "fay@example.com","editing","their branch isn't known: it depends on a click on checklist"

**4. Release those you can decide about.** You can correct a reader's rows, or write down a [decision](#decisions). Suppose that you know that Cy writes fiction. example/decisions.csv says so:

    address,automation,reason,decision
    cy@example.com,welcome,,interested in fiction

Run the command again with that file, the same cutover and a new folder:

    tmp/main example/automations.json example/subscribers.csv example/history.csv \
      --cutover 2027-01-10T00:00:00Z --out tmp/final --decisions example/decisions.csv

Fay is still held, but Cy is released:

    - Sequences: 7
    - Routes that stop at a future click: 1
    - Readers: 4 enrolled, 1 held, 1 finished, 1 unsubscribed
    - Released by decisions: 1

tmp/final/enrollments.csv now has this row, which starts Cy at the second step of a sequence, two days after the first email:

    address,automation,sequence,step,email,send_at,remaining_wait
    cy@example.com,welcome,welcome-1,2,plot,2027-01-11T10:00:00.000Z,1d10h

**5. Set up the new service,** as the plan's report.md says ([here is the first plan's](example/report.md)). Import unsubscribed.csv as its suppression list, create the sequences in sequences.json, and start each reader in enrollments.csv at their step and time. Keep the old service paused. If you release more readers later, import only those, since the others will have moved on.

**6. Tag new readers.** The report says which entry tag each new reader gets. A sequence can't wait for a click, so a new reader stops at such a branch, and the report says when to look for the click and which tag to add then.

## Reference
    tmp/main AUTOMATIONS SUBSCRIBERS HISTORY --cutover TIME --out FOLDER [OPTIONS]

| Option | Meaning |
|-|-|
| `--cutover TIME` | The old service was paused at this time, which needs its zone. |
| `--out FOLDER` | The plan goes here. The folder has to be new or empty, and it appears whole or not at all. |
| `--no-chaining` | An ending that routes share is copied into each. Otherwise it's written once, and a sequence leads to it by adding a tag when it ends. |
| `--decisions FILE` | Held readers are released as [this file](#decisions) says. |
| `--start-time HH:MM` | A day's readers [start together](#a-start-time). |

The exit code is 0 for a plan, even with held readers. It's 1 for a mistake in a file, 2 for a wrong option or an unreadable file, and 3 if the plan couldn't be written. If only the summary couldn't be printed, it's 101, or 141 for a closed pipe, and the plan is whole.

### The files that it reads
**The automations** are JSON, and each has a `name` and `steps`. An email has the same name wherever it's sent.

| Step | Meaning |
|-|-|
| `{"send": "hello"}` | Send that email. |
| `{"wait": "2d"}` | Wait, as in `1w`, `36h` or `1h30m`. A day is 24 hours. |
| `{"if": {"interest": "fiction", "then": […], "else": […]}}` | Branch, and then go on with the next step. Either side can be left out. |
| `{"if": {"clicked": "hello", "then": […], "else": […]}}` | Branch in the same way, on whether that email has been clicked by now. |
| `"stop"` | Leave the automation. |

**The subscribers** are CSV with the columns `address`, `status` and `interests`. The status is active, unsubscribed, bounced or complained, and the last three all count as unsubscribed. Interests are separated by `;` or `,`. Blank interests are unknown, so write `none` for a reader who has none.

**The history** is CSV with the columns `address`, `event`, `automation`, `email` and `at`. The event is entered, sent, clicked or unsubscribed, and the time is written like the cutover. Leave `automation` blank for an email from a broadcast or a retired automation. A reader only needs an `entered` row until their first email. The file is refused if an automation sent an email after the cutover, since the export may be out of date.

Addresses and names ignore case and outer spaces. An address is refused if it has a name, quotes or a full stop around it.

### The files that it writes
| File | Contents |
|-|-|
| report.md | What to set up, how to tag new readers, which emails automations share, and why readers are held. |
| sequences.json | Each sequence's entry tag, waits and emails, and any tag to add at its end. A *catch-up* is for readers who have to skip an email that they've had. |
| enrollments.csv | Each reader's sequence, step (from 1) and time, for each automation. The time replaces the step's own wait. |
| held.csv | The readers who need a decision, and why. |
| finished.csv | The active readers who have nothing left to get. |
| unsubscribed.csv | The addresses to suppress. |
| released.csv | With `--decisions`, each hold of a released reader, and the line of the row that decided it. |

### How a reader is placed
A *route* is one way through an automation's branches. midstream finds the routes that fit a reader's history, interests and clicks, which are the ones that the reader *may be on*. If those all have the same emails left, at the same times, the reader is enrolled for them. An overdue email goes out at the cutover, and the later waits count from then.

Interests change, so today's are only believed if the history doesn't contradict them. It does if it has an email that their side doesn't send, or one that came too soon for that side. Times may be a little off, so an email only came too soon if it was over 2 hours early. An interest that the history contradicts, whatever the other interests were, is *disproved*, and counts as unknown before the cutover. Clicks are still believed, unless the history contradicts them too.

An export may have a row twice. So a reader's `sent` rows for one email in one automation, each at most 10 minutes after the one before, are read as *copies* that have the last one's time. They count as one sending, unless the route sends that email twice at once.

A reader is held, and enrolled in no automation at all, if any of these is true:
- What's left depends on an unknown interest or a future click.
- Their history fits no route, or has a click on an email that it never sends.
- They entered an automation more than once.
- A copied row leaves the order of their emails in doubt, and another order would leave them something else. `finish` or `resume at` releases them, but a guess doesn't.
- An email is overdue, and another branch would explain why it never came.
- Their next email was due more than 14 days before the cutover, so it may have been added after they finished.
- An email is due after the year 9999.
- They aren't in the subscribers file.

### Decisions
The decisions are CSV with the columns `address`, `automation`, `reason` and `decision`. Rows with a blank decision are skipped, so held.csv with one more column will do.

A row only applies where a reader would be held in that automation without the file. A blank address matches everyone, and a blank reason matches any reason. Otherwise the reason has to be the whole of held.csv's. One row decides each hold: a row with an address wins, and then one with a reason.

| Decision | Meaning |
|-|-|
| `hold` | The reader stays held. |
| `finish` | They get nothing more from that automation. |
| `interested in X`, `not interested in X` | This guess replaces an unknown or disproved interest in that automation, as though their row gave it. |
| `clicked on X`, `hadn't clicked on X` | This guess answers the branches, from the cutover on, where that click is unknown. |
| `resume at X` | They go on from the step that sends X, whatever their history or lateness. X is due after the longest wait that any route has just before it, counted from their latest `sent` or `entered` row there. It's due at the cutover if that's later, or if there's no such row. |

Guesses and one `resume at` can be combined, with `;` between them. The usual rules then apply, so nothing is repeated, and a reader who's still in doubt is held with the reason that remains. A reader is released once no automation holds them. Those who unsubscribed, or who are missing from the subscribers file, never are.

A guess may be wrong, so it doesn't bring the next email forward. If need be, that automation's emails all move later by the same amount, until the first is no sooner than on any route that the reader may be on without the file. The same goes for `resume at`, but only after a hold because "their branch isn't known".

report.md lists the rows that matched no hold. A row with a mistake, such as an unknown reader or a question that the automation never asks, gets the file refused with its line.

### A start time
`--start-time` takes a time of day in UTC, from `00:00` to `23:59`. Each enrollment then starts at that time on the day that its email is due, and its later emails keep their waits. An email that's due after that time waits for the next day, since none may come early. So with `17:00`, one that's due at 18:00 on Monday goes out at 17:00 on Tuesday. An overdue email counts as due at the cutover.

Everything else is settled first, just as without the option. The summary gains the line `- Imports: N`, which counts the different combinations of sequence, step and `send_at`.

## Limits
**It trusts the exports.**
- There's no warning of an interest that's misspelled, in a branch or in a reader's row, or of interests that are oddly separated, as in `fiction|poetry`. The reader counts as not interested.
- There's no warning of a click with no automation, which answers no branch.
- There's no warning of a history that's cut short. A reader who lost all their rows is listed as finished, and one who lost the later ones is booked for those emails again.
- A spelling that's taken for another reader or email can lose an unsubscribe or cause a repeat. For example, `ılgın@example.com` and `ILGIN@example.com` are two readers.
- Stray quotes in a CSV file are refused, but they can still hide a row that's a cell short, or a file's only row.

**It can put a reader on the wrong side of a branch,** where they get the other side's emails at that side's times, which may be sooner.
- Interests have no dates, so the history may not show that one changed after its branch. Times can't tell apart two sides whose waits are within 2 hours of each other.
- A click is looked for just when the wait ends. If the old service really looked earlier or later, a click in between is misjudged.
- A copy moves a click's deadline. So a click counts if it missed its branch by no more than the copy's lag.
- A copy that's over 10 minutes late holds the reader, or passes for a resend and brings their next email forward. A real resend within 10 minutes is read as a copy, which can hold them too, or make their history fit another side.

**It can't tell a late email from a new one.** Someone who finished just before you extended a course gets the new emails, if the first was due at most 14 days before the cutover.

**Decisions need care.**
- Only the last `--decisions` is read, as with any option that's given twice.
- A `hold` row whose reason doesn't match is passed over, so a row for everyone can still release that reader.
- `resume at` can pass a branch that would have stopped the reader.
- A reason can leave out a branch that matters, so a reader can still be held after you've answered all that it names.
- A run knows nothing of earlier plans. With a later cutover, readers whom the first plan enrolled can count as too late, and a decision can then release them for the same emails again. With the same cutover, a released reader's `send_at` may have passed.

**Some courses are large or slow.** 100,000 readers with 1.5 million rows of history take about 2 seconds and 400 MB, or about 7 seconds and 600 MB if every row has a near copy. Releasing them, with a row for each, takes about 5 seconds.
- Each independent interest can double the sequences, the time and the memory. 16 in one automation made 131,071 sequences.
- Each click that still matters later can double the report's lines, and each that's asked about again much later can double the time.
- A certificate for clicking on every lesson can be very slow. With 14 lessons, a run was stopped at 5 GB.
- Many emails with one time can be very slow. Twelve that each depend on an interest took 3 minutes for 10,000 readers.
- Resuming after a rename can be very slow. It took 104 seconds for 50,000 readers of 40 lessons.

## What is proved and what is only tested
The proofs cover runs that finish, and don't show that a run can't crash or go on forever. They start from rows that have been read, and take the exports to be complete. They speak of the routes that a reader may be on, and the [limits](#limits) say when their real route isn't among those. [route_rules.stet](src/forecast/route_rules.stet) says how the old service is taken to work.

**These are proved:**
- Nobody is booked for an email that their history shows they got, or for one email twice.
- No later row undoes an unsubscribe or drops a reader or an event. An unsubscribed reader is never enrolled, and each reader gets exactly one outcome.
- Without a decision or a start time, a reader is booked for exactly the emails and times that are left, apart from repeats, on every route that they may be on. If two of those differ, the reader is held. Near copies are read at their last time, and nothing is booked before the cutover.
- Interests and clicks are believed or disproved as described above. A reader is held if they entered twice, or if emails are left and the next is too late. Nobody is held without a cause in their rows.
- Decisions change no email or time for a reader who wasn't held. Nobody is released unless a row decides each of their holds, and none of those says `hold`. A row with an address wins, and then one with a reason.
- A guess only replaces an unknown or disproved interest, or an unknown click. After a guess or `resume at`, an automation has just the emails left that the decision allows, delayed no more than is needed.
- After a hold for an unknown branch, no decision brings that automation's next email forward. After a wrong guess, later ones can still come sooner than they would have.
- With a start time, every enrollment starts at that time of day, no sooner than it would have and less than 24 hours later. Nothing else changes, though emails from two of a reader's automations can change places.

**This is checked on every run,** before a start time is applied or anything is written: each reader's enrollments, played through the sequences, send exactly what was booked.

**These are only tested:**
- Reading and writing the files and options, which includes telling spellings apart, turning the JSON into steps, and the summary's counts.
- Telling an equal `sent` row from a resend, and holding a reader whose order a copy leaves in doubt.
- How a reason is worded, and that the branches it names matter.
- Which automation keeps an email that two of them would send.
- Carrying out a decision, which is acting on `finish`, handing on its guesses and its step, and finding the wait for `resume at`.
- Everything about new readers, from their routes and tags to the report's lines.

The tests in [src/command](src/command) run the whole command on cases that were written by hand. Those in [src/model_checks](src/model_checks) generate courses, readers and decisions, and compare the written files with the slow models in [src/models](src/models). To check it all, run `stet prove --thorough` and `stet test --thorough --scripts`.
