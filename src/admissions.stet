// Holds each unit until all of its prerequisites have been accepted.
//
// A held unit waits for one prerequisite at a time, and is only looked at again when that one is
// accepted. So the work grows with the number of prerequisites, in whatever order the units come.

// A unit that has been offered. Its first `met` prerequisites are known to be accepted.
pub data Offer { prerequisites: List<Text>, met: Size = 0 }

pub type Admissions {
  pub readonly offers: Map<Text, Offer> = Map(),
  // The accepted units, each with the number that were accepted before it.
  pub readonly turns: Map<Text, Int> = Map(),
  // The held units, by the prerequisite that they're waiting for.
  waiting: Map<Text, Set<Text>> = Map(),
}
  // A unit is only accepted after all of its prerequisites.
  claim follows_prerequisites(@offers, @turns)

  // A unit is only held while one of its prerequisites hasn't been accepted.
  claim every code, offer in @offers {
    @turns.has(code) or any other in offer.prerequisites { not @turns.has(other) }
  }

  // These say that the lines of waiting units are kept correctly.
  claim every code, _ in @offers { @turns.has(code) or is_waiting(@offers, @waiting, code) }
  claim waits_are_needed(@offers, @turns, @waiting)
  claim met_are_accepted(@offers, @turns)

spec fn follows_prerequisites(offers: Map<Text, Offer>, turns: Map<Text, Int>) -> Bool {
  every code, turn in turns {
    0 <= turn < turns.size
      and offers.has(code)
      and every other in offers[code].prerequisites { turns.has(other) and turns[other] < turn }
  }
}

spec fn met_are_accepted(offers: Map<Text, Offer>, turns: Map<Text, Int>) -> Bool {
  every _, offer in offers {
    offer.met <= offer.prerequisites.size
      and every i in 0..offer.met { turns.has(offer.prerequisites[i]) }
  }
}

// Whether the unit is in line for its next prerequisite.
spec fn is_waiting(offers: Map<Text, Offer>, waiting: Map<Text, Set<Text>>, code: Str) -> Bool {
  offers.get(code) is some(offer)
    and offer.prerequisites.get(offer.met) is some(next)
    and waiting.has(next)
    and waiting[next].has(code)
}

// Whoever is in line for a prerequisite needs it next, and neither has been accepted.
spec fn waits_are_needed(
  offers: Map<Text, Offer>,
  turns: Map<Text, Int>,
  waiting: Map<Text, Set<Text>>,
) -> Bool {
  every prerequisite, held in waiting {
    not turns.has(prerequisite) and every code in held {
      not turns.has(code)
        and offers.get(code) is some(offer)
        and offer.prerequisites.get(offer.met) == prerequisite
    }
  }
}

// Whether the later turns are the earlier ones, followed by just these units in this order.
pub spec fn adds_turns(earlier: Map<Text, Int>, added: [Text], later: Map<Text, Int>) -> Bool {
  later.size == earlier.size + added.size
    and (every code, turn in earlier { later.get(code) == turn })
    and (every i, code in added { later.get(code) == earlier.size + i })
    and every code, turn in later { earlier.has(code) or added.get(turn - earlier.size) == code }
}

pub fn Admissions.new() -> Admissions { Admissions {} }

pub fn Admissions.is_accepted(self, code: Str) -> Bool { @turns.has(code) }

// Offers a unit, and returns the units that this lets through, each after its prerequisites.
pub fn Admissions.offer(edit self, code: Str, prerequisites: [Text]) -> List<Text> {
  require not @offers.has(code)

  // The offer is recorded, and no other changes.
  claim @offers.get(code)?.prerequisites == prerequisites
  claim every other: Text {
    other == code or @offers.get(other)?.prerequisites == (old @offers).get(other)?.prerequisites
  }

  // No accepted unit is taken back, and the result is the new ones in their order.
  claim adds_turns(old @turns, result, @turns)

  @offers[code] = Offer { prerequisites }
  var accepted = List<Text>(), to_check = Set<Text>()
  to_check.add(code)
  while not to_check.is_empty() {
    invariant follows_prerequisites(@offers, @turns)
    invariant met_are_accepted(@offers, @turns)
    invariant waits_are_needed(@offers, @turns, @waiting)
    invariant every other, _ in @offers {
      @turns.has(other) or to_check.has(other) or is_waiting(@offers, @waiting, other)
    }

    invariant every other in to_check {
      @offers.has(other) and not @turns.has(other) and not is_waiting(@offers, @waiting, other)
    }

    invariant @offers.get(code)?.prerequisites == prerequisites
    invariant every other: Text {
      other == code or @offers.get(other)?.prerequisites == (old @offers).get(other)?.prerequisites
    }

    invariant adds_turns(old @turns, accepted, @turns)

    next = copy to_check.key_at(to_check.size - 1)
    to_check.swap_remove(next)
    if @offers[next].next_unmet(@turns) is some(prerequisite) {
      @waiting.get_or_insert(prerequisite, Set()).add(next)
    } else {
      turn = @turns.size
      @turns[next] = turn
      if @waiting.swap_remove(next) is some(released) { to_check.add_all(released) }
      accepted.push(next)
    }
  }

  accepted
}

// Moves past the prerequisites that have been accepted, and returns the first that hasn't.
fn Offer.next_unmet(edit self, turns: Map<Text, Int>) -> Text? {
  proved require @met <= @prerequisites.size
  proved require every i in 0..@met { turns.has(@prerequisites[i]) }

  claim @prerequisites == old @prerequisites and @met <= @prerequisites.size
  claim every i in 0..@met { turns.has(@prerequisites[i]) }
  claim result == @prerequisites.get(@met)
  claim if result is some(code) { not turns.has(code) }

  while @met < @prerequisites.size {
    if not turns.has(@prerequisites[@met]) { return @prerequisites[@met] }
    @met += 1
  }

  none
}

// Which units are accepted doesn't depend on the order of the offers, and further offers can only
// add to them. So a unit that's missing, or in a circle, costs nothing but what depends on it.
pub proof fn order_is_ignored(some_units: Admissions, more_units: Admissions) {
  require has_every_offer(more_units, some_units)
  claim every code, _ in some_units.turns { more_units.turns.has(code) }

  first_turns_are_kept(some_units, more_units, some_units.turns.size)
}

pub spec fn has_every_offer(whole: Admissions, part: Admissions) -> Bool {
  every code, offer in part.offers { whole.offers.get(code)?.prerequisites == offer.prerequisites }
}

proof fn first_turns_are_kept(some_units: Admissions, more_units: Admissions, count: Int) {
  require has_every_offer(more_units, some_units)
  claim every code, turn in some_units.turns { turn >= count or more_units.turns.has(code) }

  if count > 0 { first_turns_are_kept(some_units, more_units, count - 1) }
}
