// The files that a plan is written to.
import csv
import json { Json }
import time
import ./plan { Outcome, Plan }
import ./releases { Tally }
import ./report
import ./wording

pub data File { name: Text, contents: Text }

pub fn files(move: Plan) -> List<File> {
  var all: List<File> = [
    File { name: "report.md", contents: report.markdown(move) },
    File { name: "sequences.json", contents: sequences_json(move) },
    File { name: "enrollments.csv", contents: enrollments_csv(move) },
    File { name: "held.csv", contents: held_csv(move) },
    File { name: "finished.csv", contents: addresses_csv(move, :finished) },
    File { name: "unsubscribed.csv", contents: addresses_csv(move, :unsubscribed) },
  ]

  if move.tally is some(tally) {
    all.push(File { name: "released.csv", contents: released_csv(tally) })
  }

  all
}

data WrittenFile { sequences: List<WrittenSequence> }
data WrittenSequence { name: Text, entry_tag: Text, steps: List<WrittenStep>, then_add_tag: Text? }
data WrittenStep { wait: Text, send: Text }

WrittenFile is Json

fn sequences_json(move: Plan) -> Text {
  sequences = move.sequences.map(sequence => WrittenSequence {
    name: sequence.name,
    entry_tag: sequence.entry_tag(),
    steps: sequence.drips.map(drip => WrittenStep {
      wait: wording.wait(drip.wait),
      send: drip.email,
    }),
    then_add_tag: sequence.next.map(next => move.sequences[next].entry_tag()),
  })

  "{json.pretty(json.encode(WrittenFile { sequences }))}\n"
}

fn enrollments_csv(move: Plan) -> Text {
  var rows = csv.Writer.for_programs(',', line_ending: :lf)
  rows.write_row([
    "address", "automation", "sequence", "step", "email", "send_at", "remaining_wait",
  ])
  for verdict in move.verdicts {
    :enrolled(enrollments) = verdict.outcome else continue
    for enrollment in enrollments {
      sequence = move.sequences[enrollment.place.sequence]
      rows.write_row([
        verdict.address,
        enrollment.automation,
        sequence.name,
        "{enrollment.place.position + 1}",
        sequence.drips[enrollment.place.position].email,
        send_at(enrollment.at),
        wording.wait(enrollment.at - move.cutover),
      ])
    }
  }

  rows.take_text()
}

// A start time can put an email off until the day after 9999 ends, which time.format would clamp.
fn send_at(at: Moment) -> Text {
  require (at - 24h).ms() <= time.max_millis

  if at.ms() <= time.max_millis { return time.format(at) }
  time.format(at - 24h).replace("9999-12-31", "10000-01-01")
}

// The writer works through this one in a spreadsheet, which mustn't run an address as a formula.
fn held_csv(move: Plan) -> Text {
  var rows = csv.Writer.for_people(',', line_ending: :lf)
  rows.write_row(["address", "automation", "reason"])
  for verdict in move.verdicts {
    :held(holds) = verdict.outcome else continue
    for hold in holds {
      automation = if hold is :doubt(name, _) { name } else { "" }
      rows.write_row([verdict.address, automation, wording.hold(hold)])
    }
  }

  rows.take_text()
}

fn released_csv(tally: Tally) -> Text {
  var rows = csv.Writer.for_programs(',', line_ending: :lf)
  rows.write_row(["address", "automation", "line"])
  for release in tally.releases {
    for hold in release.holds {
      rows.write_row([release.address, hold.automation, "{hold.line}"])
    }
  }

  rows.take_text()
}

fn addresses_csv(move: Plan, outcome: Outcome) -> Text {
  var rows = csv.Writer.for_programs(',', line_ending: :lf)
  rows.write_row(["address"])
  for verdict in move.verdicts {
    if verdict.outcome == outcome { rows.write_row([verdict.address]) }
  }

  rows.take_text()
}
