// A model of the old service, which runs made-up automations for made-up people. It knows their
// real interests and their future clicks, and calls nothing of the program's. Times are in minutes.
import random { Rng }
import ../fixtures

pub const minutes_per_day = 24 * 60
pub const cutover = 5 * minutes_per_day
const emails: List<Text> = ["a", "b", "c", "d", "e", "f", "g", "h"]
const topics: List<Text> = ["x", "y"]

pub type Sends = List<(Int, Text)>  // Each is a minute and an email.

pub fn moment(minute: Int) -> Moment { Moment.epoch() + 1m * minute }

pub type Node =
  | email(Text)
  | pause(minutes: Int)
  | on_interest(Text, List<Node>, List<Node>)
  | on_click(Text, List<Node>, List<Node>)
  | halt

pub data Course { name: Text, nodes: List<Node> }

fn pick(edit rng: Rng, names: [Text]) -> Text { names[rng.below(names.size)] }

// Some courses choose among just a few emails, so that their routes often look alike.
data Palette { emails: List<Text>, drawn: List<Text> = [] }

fn Palette.draw(edit self, edit rng: Rng) -> Node {
  email = pick(edit rng, @emails)
  @drawn.push(email)
  :email(email)
}

pub fn random_course(edit rng: Rng, name: Str) -> Course {
  var palette = Palette { emails: emails[..if rng.chance(0.3) { 3 } else { emails.size }] }
  var opening: List<Node> = [:pause(minutes_per_day * rng.below(2))]
  if rng.chance(0.5) { opening.push(palette.draw(edit rng)) }
  Course { name, nodes: opening + random_nodes(edit rng, 9, edit palette) }
}

// Each side sends a few of the same emails, most of them at once, and a last email follows.
pub fn random_reordering_course(edit rng: Rng, name: Str) -> Course {
  var nodes = List<Node>()
  for topic in topics {
    nodes.push(:on_interest(topic, random_burst(edit rng), random_burst(edit rng)))
  }

  Course { name, nodes: nodes + [:pause(2 * minutes_per_day), :email("h")] }
}

fn random_burst(edit rng: Rng) -> List<Node> {
  List.filled_by(rng.below(4), _ => {
    if rng.chance(0.25) { :pause(minutes_per_day) } else { :email(pick(edit rng, emails[..3])) }
  })
}

// A branch can ask about a click on any email that's been drawn, even on a side that it isn't on.
fn random_nodes(edit rng: Rng, count: Int, edit palette: Palette) -> List<Node> {
  var nodes = List<Node>()
  for _ in 0..count {
    nodes.push(match rng.below(22) {
      0..=7 => palette.draw(edit rng)
      8..=13 =>
        :pause([0, 120, minutes_per_day, 2 * minutes_per_day, 3 * minutes_per_day][rng.below(5)])
      14..=17 => :on_interest(
        pick(edit rng, topics),
        random_side(edit rng, count, edit palette),
        random_side(edit rng, count, edit palette),
      )
      18..=20 => {
        yes = random_side(edit rng, count, edit palette)
        no = random_side(edit rng, count, edit palette)
        if palette.drawn.is_empty() { continue }
        :on_click(pick(edit rng, palette.drawn), yes, no)
      }
      else => :halt
    })
  }

  nodes
}

fn random_side(edit rng: Rng, outer_count: Int, edit palette: Palette) -> List<Node> {
  count = rng.below(min(outer_count, 4))
  random_nodes(edit rng, count, edit palette)
}

// Has both sides of each branch open with the same email, so a history can stop before they differ.
pub fn with_alike_openings(edit rng: Rng, nodes: [Node]) -> List<Node> {
  nodes.map(node => {
    opening: List<Node> = [:email(pick(edit rng, emails)), :pause(minutes_per_day * rng.below(3))]
    match node {
      :on_interest(topic, yes, no) => {
        yes_side = random_lead(edit rng) + opening + with_alike_openings(edit rng, yes)
        no_side = random_lead(edit rng) + opening + with_alike_openings(edit rng, no)
        :on_interest(topic, yes_side, no_side)
      }
      :on_click(email, yes, no) => :on_click(email, opening + yes, opening + no)
      else => node
    }
  })
}

// One side may wait before that email, so that only its time tells the two apart.
fn random_lead(edit rng: Rng) -> List<Node> {
  if rng.chance(0.25) { [:pause(minutes_per_day)] } else { [] }
}

pub fn Course.written(self) -> Text { fixtures.named(@name, @written_steps(@nodes)) }

fn Course.written_steps(self, nodes: [Node]) -> List<Text> {
  nodes.map(node => match node {
    :email(email) => fixtures.send(email)
    :pause(minutes) => fixtures.wait_minutes(minutes)
    :on_interest(topic, yes, no) =>
      fixtures.if_interest(topic, @written_steps(yes), @written_steps(no))
    :on_click(email, yes, no) => fixtures.if_clicked(email, @written_steps(yes), @written_steps(no))
    :halt => fixtures.stop()
  })
}

pub data Person {
  address: Text,
  has_left: Bool,
  interests: List<Text>,
  former_interests: List<Text> = [],
  changed_at: Int? = none,  // They had their former interests until this minute.
  are_interests_exported: Bool,
  keeps_entry_rows: Bool,      // If not, the export drops such a row once an email has been sent.
  entry_row_delay: Int?,       // Or else it stamps the row this long after the first email.
  copied: List<Text>,          // The export copies the row for the last sending of each of these.
  copy_lags: List<Int> = [0],  // Each copy is stamped this long after that row.
  broadcasts: List<Text>,
  clicks_after: Map<Text, Int>,  // They click these emails, this long after first getting each.
  stalls_at: Int,                // From this minute, their emails are stuck until the cutover.
  delays: List<Int>,             // Before the cutover, their emails go out this late, in turn.
}

pub fn random_person(edit rng: Rng, address: Str) -> Person {
  clicked = emails.filter(_ => rng.chance(0.6))
  Person {
    address,
    has_left: rng.chance(0.1),
    interests: topics.filter(_ => rng.chance(0.5)),
    are_interests_exported: rng.chance(0.7),
    keeps_entry_rows: rng.chance(0.5),
    entry_row_delay: if rng.chance(0.5) { [1, 120][rng.below(2)] } else { none },
    copied: emails.filter(_ => rng.chance(0.15)),
    broadcasts: emails.filter(_ => rng.chance(0.1)),
    clicks_after: Map.of(
      clicked,
      email => (email, [1, 60, minutes_per_day][rng.below(3)] + minutes_per_day * rng.below(3)),
    ),
    stalls_at: if rng.chance(0.2) { 3 * minutes_per_day } else { cutover },
    delays: if rng.chance(0.5) { [0] } else { List.filled_by(5, _ => random_delay(edit rng)) },
  }
}

fn random_delay(edit rng: Rng) -> Int { [0, 3, 6, -2, -120][rng.below(5)] }

const copy_lag_choices: List<List<Int>> = [[0], [1], [3], [10], [10, 20], [0, 6]]
const longest_copy_lag = copy_lag_choices.flat_map(lags => lags).max() else panic("there are some")

pub fn random_copy_lags(edit rng: Rng) -> List<Int> {
  copy_lag_choices[rng.below(copy_lag_choices.size)]
}

// Some enter just before the cutover's time of day, so that a short delay carries an email past it.
pub fn random_entry(edit rng: Rng, days_ago: Int) -> Int {
  cutover - minutes_per_day * days_ago - [0, 0, 4, 60][rng.below(4)]
}

// One person's whole way through one automation, as if it had never been moved.
pub data Trip {
  minute: Int,
  sent: List<(Int, Text)> = [],
  sent_before_wait: Size = 0,  // This many of those came before the latest wait.
  clicks: Map<Text, Int> = Map(),
  has_future_click_branch: Bool = false,
  has_just_missed_click: Bool = false,  // It came no later after its branch than a copy can.
  was_stalled: Bool = false,
  // At these branches, today's interests give the other side. Each has the count of emails that
  // were sent before it, and its topic.
  outdated_turns: List<(Int, Text)> = [],
  has_halted: Bool = false,
}

pub fn Course.trip(self, person: Person, entry_minute: Int) -> Trip {
  var trip = Trip { minute: entry_minute }
  trip.follow(@nodes, person)
  trip
}

fn Trip.follow(edit self, nodes: [Node], person: Person) {
  for node in nodes {
    if @has_halted { return }
    match node {
      :email(email) => @send(email, person)
      :pause(minutes) => {
        @minute += minutes
        if minutes > 0 { @sent_before_wait = @sent.size }
      }
      :on_interest(topic, yes, no) => {
        is_former = person.changed_at is some(at) and @minute < at
        interests = if is_former { person.former_interests } else { person.interests }
        is_yes = interests.has(topic)
        if is_yes != person.interests.has(topic) { @outdated_turns.push((@sent.size, topic)) }
        @follow(if is_yes { yes } else { no }, person)
      }
      :on_click(email, yes, no) => {
        if @minute >= cutover { @has_future_click_branch = true }
        has_clicked = @clicks.get(email) is some(at) and at <= @minute
        if @clicks.get(email) is some(at) and 0 < at - @minute <= longest_copy_lag {
          @has_just_missed_click = true
        }

        @follow(if has_clicked { yes } else { no }, person)
      }
      :halt => @has_halted = true
    }
  }
}

// The next wait counts from when the email really goes out. A negative delay cuts a wait short.
fn Trip.send(edit self, email: Text, person: Person) {
  if @minute < cutover {
    delay = person.delays[@sent.size % person.delays.size]
    @minute = max(@minute + delay, @sent.last()?.0 else @minute)

    // A resend after a wait never comes within 10 minutes, since that reads as a copy.
    if @sent[..@sent_before_wait].last_where(row => row.1 == email) is some((earlier, _)) {
      @minute = max(@minute, earlier + 11)
    }

    if @minute >= min(person.stalls_at, cutover) {
      @minute = cutover
      @was_stalled = true
    }
  }

  if person.clicks_after.get(email) is some(delay) {
    _ = @clicks.get_or_insert(email, @minute + delay)
  }

  @sent.push((@minute, email))
}
