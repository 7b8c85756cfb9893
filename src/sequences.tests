// Reads "1a 2b" as a wait of one day, the email a, a wait of two days and the email b.
fn drips_of(text: Str) -> List<Drip> {
  text.words().map(word => Drip { wait: 24h * (word[0] - '0'), email: word[1..] })
}

fn catalog_of(texts: [Str], can_chain: Bool = true) -> Catalog {
  Catalog.new(texts.map(text => (Name("c"), drips_of(text))), can_chain)
}

fn Catalog.shown(self) -> List<Text> {
  @sequences.map(sequence => {
    emails = sequence.drips.map(drip => "{drip.wait / 24h}{drip.email}").join(" ")
    ending = if sequence.next is some(next) { " > {@sequences[next].name}" } else { "" }
    "{sequence.name}: {emails}{ending}"
  })
}

fn Catalog.sent_from(self, id: SequenceId) -> List<Drip> {
  sequence = @sequences[id]
  if sequence.next is some(next) { sequence.drips + @sent_from(next) } else { sequence.drips }
}

test "a shared ending is written once, and a shared beginning is copied" {
  expect catalog_of(["0a 1b 2y 3z", "0a 1c 2y 3z"]).shown()
    == ["c-1: 0a 1b > c-2", "c-2: 2y 3z", "c-3: 0a 1c > c-2"]
}

test "equal routes are one sequence, and different waits keep routes apart" {
  expect catalog_of(["0a 1b", "0a 1b", "0a 2b", ""]).shown() == ["c-1: 0a 1b", "c-2: 0a 2b"]
}

test "without chaining, each sequence runs to the end" {
  expect catalog_of(["0a 2z", "0b 2z", "0a 2z"], can_chain: false).shown()
    == ["c-1: 0a 2z", "c-2: 0b 2z"]
}

test "a catch-up is only added where no sequence fits, and rejoins a shared ending" {
  var catalog = catalog_of(["0a 1b 1c 1d 2z", "0e 2z"])
  catalog.add_catch_ups(["0c 1d 2z", "0b 2d 2z", "0a 1b 2d 2z"].map(drips_of))
  expect catalog.shown()[3..] == ["catch-up-fb398a031b-1: 0a 1b 2d > c-2"]
  expect catalog.place_of(drips_of("0b 2d 2z")) == Place { sequence: 3, position: 1 }
}

test "a catch-up keeps its name when a later run needs more of them" {
  var first = catalog_of([]), second = catalog_of([])
  first.add_catch_ups([drips_of("0a 2c")])
  second.add_catch_ups([drips_of("0a 1b 2d"), drips_of("0a 2c")])
  expect second.sequences[1] == first.sequences[0]
  expect second.sequences[0].name != first.sequences[0].name
}

table Sample | text: Str {
  a_soon     | "1a"
  a_late     | "2a"
  b          | "1b"
}

fn text_of(samples: [Sample]) -> Text { samples.map(sample => sample.text).join(" ") }

test "sequences send exactly their routes and their catch-ups" (
  planned: List<List<Sample>>,
  needed: List<List<Sample>>,
  can_chain: Bool,
) {
  var catalog = Catalog.new(planned.map(route => (Name("c"), drips_of(text_of(route)))), can_chain)
  before = copy catalog.sequences
  runs = needed.filter(run => not run.is_empty()).map(run => drips_of(text_of(run)))
  catalog.add_catch_ups(runs)
  expect catalog.sequences[..before.size] == before

  for route in planned {
    drips = drips_of(text_of(route))
    expect (catalog.start_of(drips).map(id => catalog.sent_from(id)) else []) == drips
  }

  for drips in runs {
    place = catalog.place_of(drips) else panic("every run that's needed has a place")
    sent = catalog.sent_from(place.sequence)
    expect sent[place.position].email == drips[0].email
    expect sent[place.position + 1..] == drips[1..]
  }
}
