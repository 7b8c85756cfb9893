// What came of the writer's decisions: who was released by which rows, and which rows had no use.
import ./automations { Automation }
import ./decisions { Decisions }
import ./names { Name }
import ./placement { Placement }
import ./readers { Reader }

// One of a released reader's holds, and the line of the row that decided it.
pub data SettledHold { automation: Name, line: Size }
pub data Release { address: Text, holds: List<SettledHold> }
pub data Tally { releases: List<Release>, unmatched_lines: List<Size> }

// Compares where each reader was placed with where they'd have been without the decisions.
pub fn tally(
  decisions: Decisions,
  courses: [Automation],
  everyone: [Reader],
  placements: [Placement],
  cutover: Moment,
) -> Tally {
  var releases = List<Release>(), matched = Set<Size>()
  for index, reader in everyone {
    :held(holds) = placement.place(reader, courses, cutover) else continue
    var settled = List<SettledHold>()
    for hold in holds {
      :doubt(automation, doubt) = hold else continue
      matched.extend(decisions.matching_lines(reader.address, automation, doubt))
      if decisions.deciding_row(reader.address, automation, doubt) is some(row) {
        settled.push(SettledHold { automation, line: row.line })
      }
    }

    if placements[index] is :booked(_) {
      releases.push(Release { address: reader.address, holds: settled })
    }
  }

  Tally { releases, unmatched_lines: decisions.lines().filter(line => not matched.has(line)) }
}
