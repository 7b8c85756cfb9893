// An export can have a `sent` row more than once, at the same time or a little later. A copy
// mustn't pass for a resend, which would bring the next email forward. That takes four steps:
// 1. `at_last_times` gives near copies one time, so that from then on a copy is an equal row.
// 2. `without_surplus` drops the equal rows that no route can have sent.
// 3. Any that are left are copies on some routes and resends on others, so the forecast judges them
//    for each route as it fits the history, in `Journey.after_rest_or_copies`.
// 4. Step 1 can move an email past the next one. `with_overlaps_joined` finds such emails, and
//    `Journey.has_misleading_copy` says whether their order matters. If so, the reader is held.
//
// A *run* is rows for one email, each at most `max_gap` after the one before.
import ./automations { Automation }
import ./readers { Delivery, Event }

const max_gap = 10m  // The owner chose this limit, which README.md gives.

// Gives each of a reader's rows in one automation the last time of its run.
pub fn at_last_times(take rows: List<Event>) -> List<Event> {
  claim result.size == old rows.size and every index, row in old rows {
    result[index] == Event { ..row, at: result[index].at }
      and ends_run(old rows, row, result[index].at)
  }

  claim has_no_near_copy(result)

  lasts = last_times(rows)
  if lasts.is_empty() { return rows }
  rows.map(row => Event { ..row, at: lasts.get(row) else row.at })
}

// Equal rows that no route can have sent are one email that was exported twice.
pub fn without_surplus(automation: Automation, rows: [Delivery]) -> List<Delivery> {
  claim every row: Delivery { result.has(row) == rows.has(row) }
  claim if rows.all_distinct(row => row) { result == rows }

  var kept = List<Delivery>(), counts = Map<Delivery, Int>()
  for row in rows {
    invariant every other, _ in counts { kept.has(other) }

    count = counts.get(row) else 0
    if count > 0 and count >= automation.most_at_once(row.email) { continue }
    counts[row] = count + 1
    kept.push(row)
  }

  kept
}

// Where runs for different emails overlap, their rows don't show which went out first. This gives
// them all their last time, so that they fit in any order. It returns none if that moves no run.
pub fn with_overlaps_joined(rows: [Event]) -> List<Event>? {
  lasts = last_times(rows)
  if lasts.is_empty() { return none }

  var ends = List<Moment>()  // This has the last time of each group of runs, oldest first.
  for row in sent_oldest_first(rows) {
    last = lasts.get(row) else row.at
    if edit ends.last() is some(end) and row.at <= end {
      end = max(end, last)
    } else {
      ends.push(last)
    }
  }

  joined = rows.map(row => {
    if row.action is not :sent(_) { return row }
    Event { ..row, at: ends[ends.partition_point(end => end < row.at)] }
  })

  if joined == at_last_times(rows) { none } else { joined }
}

// Returns the last time of the run, for each row that another follows.
fn last_times(rows: [Event]) -> Map<Event, Moment> {
  claim every row in rows { ends_run(rows, row, result.get(row) else row.at) }

  if not has_near_times(rows) { return Map() }

  oldest_first = sent_oldest_first(rows)
  var lasts = Map<Event, Moment>()
  for index, row in reverse oldest_first {
    invariant every done in oldest_first[index..] {
      ends_run(rows, done, lasts.get(done) else done.at)
    }

    invariant every moved, _ in lasts { oldest_first[index..].has(moved) }

    later = oldest_first[index + 1..]
    found = later.find_where(other => other.action == row.action or other.at - row.at > max_gap)
    next = later[found else continue]
    if next.at - row.at <= max_gap { lasts[row] = lasts.get(next) else next.at }
  }

  lasts
}

// Most readers have no two rows so close, which is quicker to see without their emails' names.
fn has_near_times(rows: [Event]) -> Bool {
  claim result or has_no_near_copy(rows)

  var times = rows.filter_map(row => if row.action is :sent(_) { row.at } else { none })
  times.sort()
  for index, at in times {
    invariant every early in times[..index] {
      every late in times[..index] { not (0s < late - early <= max_gap) }
    }

    if index > 0 and 0s < at - times[index - 1] <= max_gap { return true }
  }

  false
}

fn sent_oldest_first(rows: [Event]) -> List<Event> {
  var sent = rows.filter(row => row.action is :sent(_))
  sent.sort_by(row => row.at)
  sent
}

// Says that `other` sends the same email as this row, later by no more than 10 minutes.
spec fn is_followed_by(row: Event, other: Event) -> Bool {
  row.action is :sent(_) and other.action == row.action and 0s < other.at - row.at <= 10m
}

// Says that the rows for this email go on, from this one, until just that time.
spec fn ends_run(rows: [Event], first: Event, last: Moment) -> Bool {
  if first.action is not :sent(_) { return last == first.at }
  first.at <= last
    and (any row in rows { row.action == first.action and row.at == last })
    and every row in rows {
      if row.action == first.action and first.at <= row.at <= last {
        (row.at < last) == any other in rows { is_followed_by(row, other) }
      }
    }
}

// Says that no row is just after another for its email, where it could pass for a resend.
pub spec fn has_no_near_copy(rows: [Event]) -> Bool {
  every row in rows {
    every other in rows { not is_followed_by(row, other) }
  }
}
