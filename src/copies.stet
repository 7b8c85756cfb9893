// Tells which `sent` rows are one sending that was exported more than once, a little apart.
import ./readers { Event }

// Says that `other` sends the same email as this row, later by no more than 10 minutes.
spec fn is_followed_by(row: Event, other: Event) -> Bool {
  row.action is :sent(_) and other.action == row.action and 0s < other.at - row.at <= 10m
}

// Says that no row is just after another for its email, where it could pass for a resend.
pub spec fn has_no_near_copy(rows: [Event]) -> Bool {
  every row in rows {
    every other in rows { not is_followed_by(row, other) }
  }
}
