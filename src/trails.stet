// Records where a reader's possible routes split and meet, to tell which branches matter.
import ./automations { Question }

// A leg is a stretch of one route, up to where it splits or meets another.
pub type LegId = Size
pub const first_leg: LegId = 0

// A leg is open while it's being followed, and stays so if the history rules it out.
type LegEnd = open | splits(Question, yes: LegId, no: LegId) | joins(LegId)

pub type Trail { legs: List<LegEnd> }

pub fn Trail.new() -> Trail { Trail { legs: [:open] } }

// Ends a leg at a branch whose answer isn't known, and returns the legs for yes and no.
pub fn Trail.split(edit self, leg: LegId, question: Question) -> (LegId, LegId) {
  yes = @legs.size
  no = yes + 1
  @legs.grow_by(2, :open)
  @legs[leg] = :splits(question, yes, no)
  (yes, no)
}

pub fn Trail.join(edit self, leg: LegId, other: LegId) { @legs[leg] = :joins(other) }

// Forgets how a leg ended, so that it can be followed again.
pub fn Trail.reopen(edit self, leg: LegId) { @legs[leg] = :open }

// Given what comes of each leg that's still possible, lists the questions of the branches whose two
// sides are both possible and can come to different things. Earlier branches come first.
pub fn Trail.deciding_questions<T: Key + Copy>(self, outcomes: Map<LegId, T>) -> List<Question> {
  var known = Map<LegId, Set<T>>(), deciding = List<Question>()
  for leg, outcome in outcomes { known[leg] = Set.of([outcome]) }
  _ = @outcomes_of(first_leg, edit known, edit deciding)
  Set.of(deciding.reversed()).keys()
}

fn Trail.outcomes_of<T: Key + Copy>(
  self,
  leg: LegId,
  edit known: Map<LegId, Set<T>>,
  edit deciding: List<Question>,
) -> Set<T> {
  if known.get(leg) is some(outcomes) { return outcomes }

  outcomes = match @legs[leg] {
    :open => Set<T>()
    :joins(other) => @outcomes_of(other, edit known, edit deciding)
    :splits(question, yes, no) => {
      if_yes = @outcomes_of(yes, edit known, edit deciding)
      if_no = @outcomes_of(no, edit known, edit deciding)
      if not if_yes.is_empty() and not if_no.is_empty() and if_yes != if_no {
        deciding.push(question)
      }

      if_yes.union(if_no)
    }
  }

  known[leg] = outcomes
  outcomes
}
