// Terms and a lemma for the proofs in trails.stet.
part of trails

// What comes of a leg includes what comes of its sides. Until a question decides, that's one thing.
spec fn Trail.is_gathered<T: Key + Copy>(
  self,
  known: Map<LegId, Set<T>>,
  deciding: [Question],
) -> Bool {
  has_sides = every leg, outcomes in known {
    if @legs.get(leg) is some(:splits(_, yes, no)) {
      includes(outcomes, known.get(yes)) and includes(outcomes, known.get(no))
    }
  }

  is_unanimous = every _, outcomes in known {
    every one in outcomes {
      every other in outcomes { one == other }
    }
  }

  has_sides
    and (is_unanimous or not deciding.is_empty())
    and every question in deciding { @asks(question) }
}

spec fn includes<T: Key + Copy>(outcomes: Set<T>, side: Set<T>?) -> Bool {
  side is some(listed) and every outcome in listed { outcomes.has(outcome) }
}

proof fn comes_of_first_leg<T: Key + Copy>(
  trail: Trail,
  known: Map<LegId, Set<T>>,
  deciding: [Question],
  leg: LegId,
) {
  require trail.is_gathered(known, deciding) and known.has(first_leg) and leg < trail.legs.size
  claim includes(known[first_leg], known.get(leg))
  decreases leg

  prove every earlier in 0..leg { includes(known[first_leg], known.get(earlier)) } by {
    comes_of_first_leg(trail, known, deciding, earlier)
  }
}
