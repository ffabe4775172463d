// Holds each unit until its prerequisites have been accepted, and an option of each of its choices.
//
// A held unit waits for one requirement at a time, and is only looked at again when that one is
// met. So the work grows with the number of prerequisites and options, in whatever order the units
// come.
import ./requirements { Requirements }

// A unit that has been offered. Its first `met` requirements are known to be met.
pub data Offer { requirements: Requirements, met: Size = 0 }

// The units that are in line for another, each with the number of the requirement that it would
// meet.
type WaitingLine = Map<Text, Size>

pub type Admissions {
  pub readonly offers: Map<Text, Offer> = Map(),
  // The accepted units, each with the number that were accepted before it.
  pub readonly turns: Map<Text, Int> = Map(),
  // The lines, by the unit that they're waiting for. A unit that's held by a choice joins every
  // option's line, and is left in the others when one is accepted.
  waiting: Map<Text, WaitingLine> = Map(),
}
  // A unit is only accepted after all of its prerequisites, and an option of each choice.
  claim follows_requirements(@offers, @turns)

  // A unit is only held while a prerequisite, or every option of a choice, hasn't been accepted.
  claim every code, offer in @offers { @turns.has(code) or not offer.requirements.are_met(@turns) }

  // These say that the lines of waiting units are kept correctly.
  claim every code, offer in @offers {
    @turns.has(code) or is_waiting(offer, @turns, @waiting, code)
  }
  claim met_are_accepted(@offers, @turns)

spec fn follows_requirements(offers: Map<Text, Offer>, turns: Map<Text, Int>) -> Bool {
  every code, turn in turns {
    0 <= turn < turns.size
      and offers.has(code)
      and offers[code].requirements.are_met_before(turns, turn)
  }
}

spec fn met_are_accepted(offers: Map<Text, Offer>, turns: Map<Text, Int>) -> Bool {
  every _, offer in offers { offer.has_met_so_far(turns) }
}

spec fn Offer.has_met_so_far(self, turns: Map<Text, Int>) -> Bool {
  @met <= @requirements.count() and every number in 0..@met {
    any option in @requirements.options(number) { turns.has(option) }
  }
}

// Whether the unit is in line for all that could meet its next requirement, and none is accepted.
spec fn is_waiting(
  offer: Offer,
  turns: Map<Text, Int>,
  waiting: Map<Text, WaitingLine>,
  code: Str,
) -> Bool {
  offer.met < offer.requirements.count() and every option in offer.requirements.options(offer.met) {
    not turns.has(option) and place_in(waiting, option, code) == offer.met
  }
}

// The number of the requirement for which the unit is in that line, if it's there.
spec fn place_in(waiting: Map<Text, WaitingLine>, awaited: Str, code: Str) -> Size? {
  (try waiting.get(awaited)).get(code)
}

// Whether the later turns are the earlier ones, followed by just these units in this order.
pub spec fn adds_turns(earlier: Map<Text, Int>, added: [Text], later: Map<Text, Int>) -> Bool {
  later.size == earlier.size + added.size
    and (every code, turn in earlier { later.get(code) == turn })
    and (every i, code in added { later.get(code) == earlier.size + i })
    and every code, turn in later { earlier.has(code) or added.get(turn - earlier.size) == code }
}

pub fn Admissions.new() -> Admissions { Admissions {} }

pub fn Admissions.is_accepted(self, code: Str) -> Bool { @turns.has(code) }

// Offers a unit, and returns the units that this lets through, each after its requirements are met.
pub fn Admissions.offer(edit self, code: Str, needs: Requirements) -> List<Text> {
  require not @offers.has(code)

  // The offer is recorded, and no other changes.
  claim @offers.get(code)?.requirements == needs
  claim every other: Text {
    other == code or @offers.get(other)?.requirements == (old @offers).get(other)?.requirements
  }

  // No accepted unit is taken back, and the result is the new ones in their order.
  claim adds_turns(old @turns, result, @turns)

  @offers[code] = Offer { requirements: needs }
  var accepted = List<Text>(), to_check = Set<Text>()
  to_check.add(code)
  while not to_check.is_empty() {
    invariant follows_requirements(@offers, @turns)
    invariant met_are_accepted(@offers, @turns)
    invariant every other, offer in @offers {
      @turns.has(other) or to_check.has(other) or is_waiting(offer, @turns, @waiting, other)
    }

    invariant every other in to_check { @offers.has(other) and not @turns.has(other) }
    invariant @offers.get(code)?.requirements == needs
    invariant every other: Text {
      other == code or @offers.get(other)?.requirements == (old @offers).get(other)?.requirements
    }

    invariant adds_turns(old @turns, accepted, @turns)

    next = copy to_check.key_at(to_check.size - 1)
    to_check.swap_remove(next)
    if @offers[next].next_unmet(@turns) is some(number) {
      join_lines(edit @waiting, @offers[next].requirements.options(number), next, number)
    } else {
      turn = @turns.size
      @turns[next] = turn
      if @waiting.swap_remove(next) is some(line) { release(edit to_check, line, @offers, @turns) }
      accepted.push(next)
    }
  }

  accepted
}

fn join_lines(edit waiting: Map<Text, WaitingLine>, options: [Text], code: Str, number: Size) {
  claim every option in options { place_in(waiting, option, code) == number }
  claim every awaited: Text {
    every other: Text {
      other == code or place_in(waiting, awaited, other) == place_in(old waiting, awaited, other)
    }
  }

  for at, option in options {
    invariant every joined in options[..at] { place_in(waiting, joined, code) == number }
    invariant every awaited: Text {
      every other: Text {
        other == code or place_in(waiting, awaited, other) == place_in(old waiting, awaited, other)
      }
    }

    waiting.get_or_insert(option, Map()).put(code, number)
  }
}

// A unit whose choice was met by another option has moved on, and is passed over. To look at it
// again could mean going through a long choice once for each of those options.
fn release(
  edit to_check: Set<Text>,
  line: WaitingLine,
  offers: Map<Text, Offer>,
  turns: Map<Text, Int>,
) {
  claim every code: Text {
    to_check.has(code)
      == ((old to_check).has(code)
        or (offers.has(code) and line.get(code) == offers[code].met and not turns.has(code)))
  }

  for code, number in line {
    if offers[code].met == number and not turns.has(code) { to_check.add(code) }
  }
}

// Moves past the requirements that are met, and returns the number of the first that isn't.
fn Offer.next_unmet(edit self, turns: Map<Text, Int>) -> Size? {
  proved require @has_met_so_far(turns)

  claim @requirements == old @requirements and @has_met_so_far(turns)
  claim result == if @met < @requirements.count() { @met } else { none }
  claim if result is some(number) {
    every option in @requirements.options(number) { not turns.has(option) }
  }

  while @met < @requirements.count() {
    if not @requirements.options(@met).any(option => turns.has(option)) { return @met }
    @met += 1
  }

  none
}

// Which units are accepted doesn't depend on the order of the offers, and further offers can only
// add to them. So a unit that's missing, or in a circle, costs nothing but what depends on it.
pub proof fn order_is_ignored(some_units: Admissions, more_units: Admissions) {
  require has_every_offer(more_units, some_units)
  claim every code, _ in some_units.turns { more_units.turns.has(code) }

  first_turns_are_kept(some_units, more_units, some_units.turns.size)
}

pub spec fn has_every_offer(whole: Admissions, part: Admissions) -> Bool {
  every code, offer in part.offers { whole.offers.get(code)?.requirements == offer.requirements }
}

proof fn first_turns_are_kept(some_units: Admissions, more_units: Admissions, count: Int) {
  require has_every_offer(more_units, some_units)
  claim every code, turn in some_units.turns { turn >= count or more_units.turns.has(code) }

  if count > 0 { first_turns_are_kept(some_units, more_units, count - 1) }
}
