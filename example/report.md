# The move at 2027-01-10T00:00:00.000Z

- Sequences: 7
- Routes that stop at a future click: 1
- Readers: 3 enrolled, 2 held, 1 finished, 1 unsubscribed

## What to do

1. Keep the old service paused.
2. Import unsubscribed.csv as the new service's suppression list.
3. Set up the sequences in sequences.json.
4. Start each reader in enrollments.csv at their step and time. Don't give them an entry tag,
   which would start them from the top.
5. Decide about each reader in held.csv.

## Entry tags for new readers

- welcome (interested in fiction): add the tag `start-welcome-1`.
- welcome (not interested in fiction): add the tag `start-welcome-3`.
- editing (everyone): add the tag `start-editing-1`. What follows depends on a click on checklist.

## Branches that depend on future clicks

A sequence can't wait for a click, so a new reader stops there until you tag them.

- editing (clicked on checklist): 3d after checklist, add the tag `start-editing-2`.
- editing (hadn't clicked on checklist): 3d after checklist, add the tag `start-editing-3`.

## Readers who need a manual decision

They aren't enrolled in anything, and held.csv names them.

- 1 reader in welcome: their branch isn't known: it depends on an interest in fiction.
- 1 reader in editing: their branch isn't known: it depends on a click on checklist.
