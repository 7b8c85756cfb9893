// Turns routes into the new service's sequences. Routes that end alike share that ending. They
// can't share a beginning, since a sequence sends everyone on to the same next one.
import codec
import sha256
import ./names { Name }
import ./routes { Drip }

pub type SequenceId = Size  // A position in a catalog's sequences.

// After the last email, the reader gets the entry tag of `next`.
pub data Sequence { name: Text, drips: List<Drip>, next: SequenceId? = none }

pub fn Sequence.entry_tag(self) -> Text { "start-{@name}" }

// One email of one sequence, counted from 0.
pub data Place { sequence: SequenceId, position: Size }

// A run of emails is stored as its first one and the run that follows. Equal runs have one id.
type RunId = Size
data Run { first: Drip, rest: RunId? }

pub type Catalog {
  pub readonly sequences: List<Sequence> = [],
  runs: List<Run> = [],
  run_ids: Map<Run, RunId> = Map(),
  shared_runs: Set<RunId> = Set(),  // Sequences hand over to these, and don't copy them.
  starts: Map<RunId, SequenceId> = Map(),
  // An enrollment sets the time of its first email, so that email's wait isn't part of the key.
  places: Map<(Name, RunId?), Place> = Map(),
  name_counts: Map<Name, Int> = Map(),
}

// Sequences are named after the first automation whose route needs them.
pub fn Catalog.new(named_routes: [(Name, List<Drip>)], can_chain: Bool) -> Catalog {
  var catalog = Catalog {}, entries = List<(Name, RunId)>()
  for (name, drips) in named_routes {
    if catalog.store(drips) is some(run) { entries.push((name, run)) }
  }

  if can_chain {
    catalog.shared_runs = Set.of(entries.map(((_, run)) => run))
    var followed = Set<RunId>()
    for run in catalog.runs {
      if run.rest is some(rest) and not followed.add(rest) { catalog.shared_runs.add(rest) }
    }
  }

  for (name, run) in entries { _ = catalog.sequence_for(run, name) }
  catalog
}

// Returns the sequence that begins one of the catalog's routes, or none if that sends nothing.
pub fn Catalog.start_of(self, drips: [Drip]) -> SequenceId? { @starts.get(try @id_of(drips)) }

// Returns where to enroll a reader who is due just these emails, if there is such a place.
pub fn Catalog.place_of(self, drips: [Drip]) -> Place? {
  first = try drips.first()
  rest: RunId? = if drips.size == 1 { none } else { try @id_of(drips[1..]) }
  @places.get((first.email, rest))
}

// Adds catch-up sequences until each of these runs has a place. The routes' own sequences don't
// change, so the writer can set those up before the last export of readers.
pub fn Catalog.add_catch_ups(edit self, needed: [List<Drip>]) {
  // The longest come first, since shorter ones may fit inside them.
  for drips in needed.sorted_by(drips => -drips.size) {
    if @place_of(drips) is none and @store(drips) is some(run) {
      _ = @sequence_for(run, catch_up_name(drips))
    }
  }
}

// A catch-up is named by what it sends. If they were just numbered, a second run with other readers
// could give the name of one that's already set up to one with different emails.
fn catch_up_name(drips: [Drip]) -> Name {
  contents = drips.map(drip => "{drip.wait.micros()} {drip.email}").join("\n")
  "catch-up-{codec.hex(sha256.sha256(contents)[..5])}"
}

fn Catalog.id_of(self, drips: [Drip]) -> RunId? {
  var rest: RunId? = none
  for _, first in reverse drips { rest = try @run_ids.get(Run { first, rest }) }
  rest
}

fn Catalog.store(edit self, drips: [Drip]) -> RunId? {
  var rest: RunId? = none
  for _, first in reverse drips {
    run = Run { first, rest }
    if not @run_ids.has(run) {
      @run_ids[run] = @runs.size
      @runs.push(run)
    }

    rest = @run_ids.get(run)
  }

  rest
}

fn Catalog.sequence_for(edit self, start: RunId, name: Name) -> SequenceId {
  if @starts.get(start) is some(known) { return known }

  id = @sequences.size
  edit number = @name_counts.get_or_insert(name, 0)
  number += 1
  @sequences.push(Sequence { name: "{name}-{number}", drips: [] })
  @starts[start] = id

  var at = start
  loop {
    run = @runs[at]
    place = Place { sequence: id, position: @sequences[id].drips.size }
    _ = @places.get_or_insert((run.first.email, run.rest), place)
    @sequences[id].drips.push(run.first)

    at = run.rest else return id
    if @shared_runs.has(at) {
      next = @sequence_for(at, name)
      @sequences[id].next = next
      return id
    }
  }
}
