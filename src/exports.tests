import ./fixtures { pick }
import ./readers { Reader }

fn load(subscribers: [Text], history: [Text] = []) -> List<Reader> {
  var roster = Roster.new()
  add_subscribers(edit roster, "address,status,interests\n{subscribers.join("\n")}")
  add_history(
    edit roster,
    "address,event,automation,email,at\n{history.join("\n")}",
    [fixtures.automation("c", [])],
    Moment.epoch() + 24h,
  )
  roster.into_readers()
}

fn refusal(subscribers: [Text], history: [Text] = []) -> Text {
  _ = load(subscribers, history) catch e { return e.message }
  "accepted"
}

test "an unsubscribe wins in any order, under any spelling and from either file" {
  active = "ann@x.org,active,a"
  gone = " ANN@X.org\u{a0},{each("Unsubscribed", "bounced", "complained")},"
  for found in [
    load([active, gone]),
    load([gone, active]),
    load([active], ["Ann@x.org,unsubscribed,,,"]),
  ] {
    expect found.map(reader => reader.status) == [:unsubscribed]
  }
}

test "an unsubscribe isn't missed for an invisible character, or a domain's other spelling" {
  expect refusal(["ann@x.org,active,a", "ann@x.org\u{200b},unsubscribed,"])
    == "line 3: the address has an invisible character"
  expect load(["ann@bücher.de,active,a", "ann@xn--bcher-kva.de,unsubscribed,"])
      .map(reader => reader.status)
    == [:unsubscribed]
}

test "an address with ß isn't the one with ss" {
  expect load(["ann@straße.de,active,a", "ann@strasse.de,active,a"]).size == 2
}

test "interests are unknown if they're blank, or if two rows disagree" {
  expect load([`a@x,active,"Poetry; b,c"`])[0].interests?.keys() == ["poetry", "b", "c"]
  expect load(["a@x,active,none"])[0].interests?.size == 0
  expect load(["a@x,active, "])[0].interests is none
  expect load(["a@x,active,a;b", "a@x,active,b;a"])[0].interests?.size == 2
  expect load(["a@x,active,a", "a@x,active,b", "a@x,active,b"])[0].interests is none
}

test "an email was received if it was sent or clicked, even in a broadcast after the cutover" {
  reader = load([], ["a@x,{each("sent", "clicked")},,Hello,1970-01-03T01:00:00+01:00"])[0]
  expect reader.status is :unlisted
  expect reader.events[0].at == Moment.epoch() + 48h
  expect reader.has_received("hello") and not reader.has_received("other")
}

test "an email was received even if its name has an invisible character" {
  expect load([], ["a@x,sent,,tips\u{200b},1970-01-01T00:00:00Z"])[0].has_received("tips")
}

test "a wrong subscriber row is refused with its line" {
  expect refusal(["a@x,active,", "b@x,{each("", "paused")},"])
    == "line 3: the status must be active, unsubscribed, bounced or complained"
  expect refusal(["{each("", "ann", "@x", "a@", "a@b@c", "Ann <a@x>", "mailto:a@x")},active,"])
    == "line 2: the address must look like ann@example.com"
}

test "a wrong history row is refused with its line" {
  at = "1970-01-02T00:00:00Z"
  expect refusal([], ["a@x,sent,c,a,{at}"]) == "accepted"
  expect refusal([], ["a@x,sent,c,a,1970-01-02T00:00:01Z"])
    == `line 2: "c" was still sending after the cutover`
  expect refusal([], ["a@x,sent,d,a,{at}"]) == `line 2: there's no automation named "d"`
  expect refusal([], ["a@x,sent,c,,{at}"]) == "line 2: the email is blank"
  expect refusal([], ["a@x,entered,,,{at}"]) == "line 2: the automation is blank"
  expect refusal([], ["a@x,opened,c,a,{at}"])
    == "line 2: the event must be entered, sent, clicked or unsubscribed"
  expect refusal([], ["a@x,sent,c,a,{each("", "1970-01-01", "1970-01-01T00:00:00")}"])
    == "line 2: the time must look like 2027-01-31T09:00:00Z"
}

test "two stray quotes don't swallow the unsubscribe between them" {
  expect refusal(["a@x,active,x", `b@x,active,"x`, "a@x,unsubscribed,", `c@x,active,y"`])
    == "line 3: a cell runs on to the next line, so look for a stray quote"
}

// Returns how many readers a file of either kind has, or none if it's refused.
fn reader_count(rows: [List<Text>]) -> Size? {
  text = rows.map(row => row.join(",")).join("\n")
  var roster = Roster.new()
  if rows[0].has("status") {
    add_subscribers(edit roster, text) catch _ { return none }
  } else {
    add_history(edit roster, text, [], Moment.epoch()) catch _ { return none }
  }

  roster.into_readers().size
}

fn files_with_notes() -> List<List<List<Text>>> {
  [
    ("status,interests", "active,a"),
    ("event,automation,email,at", "unsubscribed,,,"),
    ("event,automation,email,at", "sent,,a,1970-01-01T00:00:00Z"),
  ].map(((names, cells)) => {
    lines = ["address,{names},note"] + List.filled_by(3, number => "p{number}@x,{cells},hi")
    lines.map(line => line.split(',').map(cell => Text(cell)))
  })
}

test "no row is lost to a quote that opens on one line and closes on another" {
  (first_row, last_row) = each((0, 1), (0, 2), (0, 3), (1, 2), (1, 3), (2, 3))
  for file in files_with_notes() {
    for opening in 0..file[0].size {
      for closing in 0..file[0].size {
        var rows = copy file
        rows[first_row][opening].insert(0, "\"")
        rows[last_row][closing].push('"')
        expect reader_count(rows) is none
      }
    }
  }
}

test "only a column that isn't read may have several lines" {
  var rows = copy files_with_notes()[each(0..3)]
  note = rows[0].size - 1
  rows[0][note] = "\"Notes,\nif any\""
  rows[1][note] = "\"Met at the fair,\nand is @ann there\""
  expect reader_count(rows) == 3

  rows[1][note - 1] = "\"a\nb\""
  expect reader_count(rows) is none
}

test "columns are found by name, and a file without them is refused" {
  var roster = Roster.new()
  add_subscribers(edit roster, "\u{feff}name,interests,status,address\r\nAnn,,active,a@x\r\n")
  expect add_subscribers(edit roster, "") fails csv_files.InvalidFile {
    message: `there's no column named "address"`,
  }

  expect roster.into_readers() == [Reader { address: "a@x", status: :active }]
}

table Spelling | address: Str | owner: Str {
  ann          | "ann@x"      | "ann"
  loud_ann     | "ANN@X"      | "ann"
  tagged_ann   | "ann+news@x" | "ann+news"
  bo           | "bo@x"       | "bo"
}

table Listing | cells: Str {
  likes_a     | "active,a"
  likes_b     | "active,b"
  blank       | "active,"
  bounced     | "bounced,a"
}

table Happening | cells: Str       | action: Action? {
  entry         | "entered,c,"     | :entered
  sending       | "sent,c,a"       | :sent("a")
  broadcast     | "sent,,b"        | :sent("b")
  click         | "clicked,c,a"    | :clicked("a")
  leaving       | "unsubscribed,," | none
}

test "each reader comes out once, with all of their rows and nobody else's" (
  listings: List<(Spelling, Listing)>,
  happenings: List<(Spelling, Happening, u8)>,
) {
  found = load(
    listings.map(((who, listing)) => "{who.address},{listing.cells}"),
    happenings.map(((who, what, minute)) => {
      "{who.address},{what.cells},{Moment.epoch() + 1m * minute}"
    }),
  )

  var firsts = Map<Text, Spelling>()
  for who in listings.map(row => row.0) + happenings.map(row => row.0) {
    _ = firsts.get_or_insert(who.owner, who)
  }

  expect found.map(reader => reader.address) == firsts.values().map(who => Text(who.address))
  for index, owner in firsts.keys() {
    reader = found[index]
    listed = Set.of(listings.filter(row => row.0.owner == owner).map(row => row.1))
    history = happenings.filter(row => row.0.owner == owner)
    expect reader.events == history.filter_map(((_, what, minute)) => Event {
      action: try what.action,
      automation: if what is :broadcast { none } else { "c" },
      at: Moment.epoch() + 1m * minute,
    })

    if listed.has(:bounced) or history.any(row => row.1 is :leaving) {
      expect reader.status is :unsubscribed
      continue
    }

    expect reader.status == if listed.is_empty() { :unlisted } else { :active }
    expect reader.interests?.keys() == match listed.keys() {
      [:likes_a] => ["a"]
      [:likes_b] => ["b"]
      else => none
    }
  }
}

// Each list has the spellings of one name, or of one domain.
const local_parts: List<List<Text>> = [
  ["ann", "ANN"],
  ["ann+news"],
  ["o'neil", "O'Neil"],
  ["zoë", "ZOË", "zoe\u{308}"],
  ["zoe"],
  ["weiß", "Weiß"],
  ["weiss", "WEISS"],
  ["ipek", "IPEK", "İpek", "I\u{307}PEK", "i\u{307}pek", "İ\u{307}pek"],
  ["ıpek", "ıPEK"],
  ["ịpek", "İ\u{323}pek", "i\u{323}\u{307}pek"],
  ["ipeż", "İPEZ\u{307}"],
  ["ipez"],
]

const domains: List<List<Text>> = [
  ["x.org", "X.ORG", "\u{ff58}.org"],
  ["bücher.de", "BU\u{308}CHER.de", "xn--bcher-kva.de", "XN--BCHER-KVA.DE"],
  ["bucher.de"],
  ["straße.de", "xn--strae-oqa.de"],
  ["strasse.de"],
  ["mail.tr", "MAİL.TR", "mai\u{307}l.tr", "MA\u{ff29}\u{307}L.tr", "xn--mail-swc.tr"],
  ["maıl.tr", "xn--mal-kua.tr"],
  ["a.iş.tr", "A.İŞ.TR", "a.xn--i-1ma.tr", "a.XN--I-1MA58J.tr"],
]

test "rows are about one reader just when they're about one mailbox" (
  rows: List<(u8, u8, u8, u8)>,
) {
  var mailboxes = Set<(Text, Text)>(), subscribers = List<Text>()
  for (name, host, name_spelling, host_spelling) in rows {
    (names, hosts) = (pick(local_parts, name), pick(domains, host))
    mailboxes.add((names[0], hosts[0]))
    subscribers.push("{pick(names, name_spelling)}@{pick(hosts, host_spelling)},active,")
    expect load(subscribers).size == mailboxes.size
  }
}

test "each spelling of a name or of a domain is the same reader" {
  for names in local_parts { expect load(names.map(name => "{name}@x,active,")).size == 1 }
  for hosts in domains { expect load(hosts.map(host => "a@{host},active,")).size == 1 }
}

test "an address that only looks like another, or that mail would take for it, is refused" {
  plain = "ann@x.org"
  invisible = each("\u{ad}", "\u{200b}", "\u{200d}", "\u{2060}", "\u{fe0f}", "\u{feff}")
  hidden = List.filled_by(plain.size + 1, at => "{plain[..at]}{invisible}{plain[at..]}")
  dressed: List<Text> = [
    "ann@x.org.",
    "ann@x\u{3002}org",
    "'ann@x.org'",
    "[ann@x.org]",
    "ann@x.org(Ann)",
    "(Ann)ann@x.org",
  ]

  for address in hidden + dressed { expect is_refused(address) }
}

fn is_refused(address: Str) -> Bool {
  refusal(["{address},unsubscribed,"]).starts_with("line 2: the address ")
    and refusal([], ["{address},unsubscribed,,,"]).starts_with("line 2: the address ")
}

// Returns the first and last character of each of Unicode's ranges of this kind, outside ASCII.
fn characters(category: Str) -> List<Char> {
  bounds = unicode.category_ranges(category) else panic("it's a category")
  bounds.filter(code => code > 127).filter_map(code => Char.of(u32(code)))
}

test "outside ASCII, an address has only letters, digits and combining marks, of any script" {
  allowed = ["L", "Nd", "M"].flat_map(characters).filter(c => not unicode.is_default_ignorable(c))
  expect allowed.filter(c => is_refused("a{c}@x.org")) == []

  for c in ["P", "S", "Nl", "No", "Cf", "Co", "Cn"].flat_map(characters) {
    marked: List<Text> = ["{c}ann@x.org", "a{c}nn@x.org", "ann@x{c}.org", "ann@x.org{c}"]
    expect marked.filter(address => not is_refused(address)) == []
  }
}

test "an address may have a full stop or an apostrophe, but not at its start" {
  mark = each(".", "'")
  expect is_refused("{each("", " ")}{mark}{each("ann", "zoë", "1", "+a", "")}@x.org")
  expect not is_refused("o{mark}neil@x.org")
}
