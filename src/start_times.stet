// The time of day, in UTC, at which the writer starts a day's enrollments together.
import time { TimeOfDay }

// Accepts only HH:MM, where the library would also take seconds.
pub fn parse(text: Str) -> TimeOfDay? {
  if text.size == "HH:MM".size { TimeOfDay.parse(text) } else { none }
}

// Returns the start time on the day that an email is due. If that would send it early, it returns
// the next day's.
pub fn first_from(due: Moment, start_time: TimeOfDay) -> Moment {
  // A reader is held if an email is due after the year 9999.
  require time.min_millis <= due.ms() <= time.max_millis
  claim is_at(result, start_time)
  claim 0s <= result - due < 24h

  same_day = due.round_down(24h) + Duration.from_ms(start_time.ms_since_midnight())
  if same_day >= due { same_day } else { same_day + 24h }
}

pub spec fn is_at(moment: Moment, start_time: TimeOfDay) -> Bool {
  moment.micros().floor_mod(24h.micros()) == start_time.ms_since_midnight() * 1000
}
