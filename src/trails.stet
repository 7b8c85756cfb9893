// Records where a reader's possible routes split and meet, to tell which branches matter.
part proofs/trails

import ./automations { Question }

// A leg is a stretch of one route, up to where it splits or meets another.
pub type LegId = Size
pub const first_leg: LegId = 0

// A leg is open while it's being followed, and stays so if the history rules it out.
type LegEnd = open | splits(Question, yes: LegId, no: LegId) | joins(LegId)

pub type Trail { legs: List<LegEnd> }
  // Every leg but the first starts where an earlier one splits.
  claim @legs.size > 0 and every leg in 1..@legs.size {
    any earlier in 0..leg {
      @legs[earlier] is :splits(_, yes, no) and (leg == yes or leg == no)
    }
  }

pub spec fn Trail.is_open(self, leg: LegId) -> Bool { @legs.get(leg) is some(:open) }

pub spec fn Trail.asks(self, question: Question) -> Bool {
  any end in @legs { end is :splits(asked, _, _) and asked == question }
}

pub fn Trail.new() -> Trail { Trail { legs: [:open] } }

// Ends a leg at a branch whose answer isn't known, and returns the legs for yes and no.
pub fn Trail.split(edit self, leg: LegId, question: Question) -> (LegId, LegId) {
  proved require @is_open(leg)

  yes = @legs.size
  no = yes + 1
  @legs.grow_by(2, :open)
  @legs[leg] = :splits(question, yes, no)
  (yes, no)
}

pub fn Trail.join(edit self, leg: LegId, other: LegId) {
  proved require @is_open(leg)

  @legs[leg] = :joins(other)
}

// Given what comes of each leg that's still possible, lists the questions of the branches whose two
// sides are both possible and can come to different things. Earlier branches come first.
pub fn Trail.deciding_questions<T: Key + Copy>(self, outcomes: Map<LegId, T>) -> List<Question> {
  proved require every leg, _ in outcomes { @is_open(leg) }
  claim every question in result { @asks(question) }

  // If two legs come to different things, some question is to blame.
  claim if result.is_empty() {
    every _, one in outcomes {
      every _, other in outcomes { one == other }
    }
  }

  var known = Map<LegId, Set<T>>(), deciding = List<Question>()
  for leg, outcome in outcomes { known[leg] = Set.of([outcome]) }
  prove every leg, outcome in outcomes { known.has(leg) and known[leg].has(outcome) }
  _ = @outcomes_of(first_leg, edit known, edit deciding)
  prove every leg, outcome in outcomes { known[first_leg].has(outcome) } by {
    comes_of_first_leg(self, known, deciding, leg)
  }

  Set.of(deciding.reversed()).keys()
}

fn Trail.outcomes_of<T: Key + Copy>(
  self,
  leg: LegId,
  edit known: Map<LegId, Set<T>>,
  edit deciding: List<Question>,
) -> Set<T> {
  proved require @is_gathered(known, deciding)
  claim @is_gathered(known, deciding) and identical(known.get(leg), result)
  claim every earlier, outcomes in old known { identical(known.get(earlier), outcomes) }
  claim deciding.size >= old deciding.size

  if known.get(leg) is some(outcomes) { return outcomes }

  outcomes = match @legs[leg] {
    :open => Set<T>()
    :joins(other) => @outcomes_of(other, edit known, edit deciding)
    :splits(question, yes, no) => {
      if_yes = @outcomes_of(yes, edit known, edit deciding)
      if_no = @outcomes_of(no, edit known, edit deciding)
      if not if_yes.is_empty() and not if_no.is_empty() and if_yes != if_no {
        deciding.push(question)
      }

      if_yes.union(if_no)
    }
  }

  copy known.get_or_insert(leg, outcomes)
}
