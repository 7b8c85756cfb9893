// One reader's rows in one automation, read once for the forecast. *Exported* rows have the times
// that the file gives. In *retimed* rows, near copies have been moved to their last time.
import ./automations { Automation }
import ./copies
import ./names { Name }
import ./readers { Delivery, Event, Reader }

pub const max_time_error = 2h  // The owner takes the old service's times to be right within this.
const long_ago = Moment.from_seconds(-500_000_000_000)  // This is far before any time in a file.

pub type History {
  pub readonly retimed_rows: List<Event>,
  pub readonly entered_at: Moment,
  pub readonly sent: List<Delivery>,  // These are retimed too, and come oldest first.
}

pub fn exported_rows(automation: Automation, reader: Reader) -> List<Event> {
  reader.events.filter(event => event.automation == automation.name)
}

pub fn History.new(automation: Automation, take rows: List<Event>) -> History {
  claim result.retimed_rows == copies.at_last_times(old rows)
  claim copies.has_no_near_copy(result.retimed_rows)
  claim result.entered_at == known_entry(result.retimed_rows)
  claim result.sent
    == oldest_first(copies.without_surplus(automation, sent_rows(result.retimed_rows)))

  retimed_rows = copies.at_last_times(rows)
  entered_at = entry_time(retimed_rows)
  sent = retimed_rows.filter_map(row => {
    if row.action is :sent(email) { Delivery { email, at: row.at } } else { none }
  })

  History { retimed_rows, entered_at, sent: oldest_first(copies.without_surplus(automation, sent)) }
}

// Without a row for it, all that's known of their entry is that it came before any click. A row
// that was stamped late is ignored.
fn entry_time(rows: [Event]) -> Moment {
  stamped = rows.first_where(row => row.action is :entered)?.at else long_ago
  if rows.any(row => row.at < stamped) { long_ago } else { stamped }
}

fn oldest_first(take rows: List<Delivery>) -> List<Delivery> {
  claim is_permutation(result, old rows)
  claim every index in 1..result.size { result[index - 1].at <= result[index].at }

  rows.sort_by(row => row.at)
  rows
}

// Returns this history with its overlapping emails at one time, so that they fit in any order. It
// returns none if that moves no email.
pub fn History.in_any_order(self, automation: Automation, exported: [Event]) -> History? {
  claim (result is none) == (copies.with_overlaps_joined(exported) is none)

  var joined = try copies.with_overlaps_joined(exported)

  // An `entered` row that was ignored for being late mustn't count now that others are later.
  joined.retain(row => row.action is not :entered or row.at == @entered_at)
  History(automation, joined)
}

pub fn History.has_restarted(self) -> Bool {
  entry = @retimed_rows.first_where(row => row.action is :entered) else return false
  @retimed_rows.any(row => {
    if row.action is :entered { row.at != entry.at } else { entry.at - row.at > max_time_error }
  })
}

// Returns an email that was clicked on but never sent, if there is one.
pub fn History.unsent_click(self) -> Name? {
  claim if result is some(email) { has_unsent_click(@retimed_rows, email) }

  sent = @retimed_rows.filter(row => row.action is :sent(_))
  for row in @retimed_rows {
    :clicked(email) = row.action else continue
    if not sent.any(other => other.action == :sent(email)) { return email }
  }

  none
}

// An `entered` row only says when they entered if no row comes before it.
spec fn known_entry(events: [Event]) -> Moment {
  if events.first_where(event => event.action is :entered) is some(row)
      and every event in events { row.at <= event.at } {
    return row.at
  }

  long_ago
}

spec fn sent_rows(events: [Event]) -> [Delivery] {
  events.filter_map(event => {
    if event.action is :sent(email) { Delivery { email, at: event.at } } else { none }
  })
}

pub spec fn has_unsent_click(events: [Event], email: Name) -> Bool {
  (any event in events { event.action == :clicked(email) })
    and every event in events { event.action != :sent(email) }
}
