// Holds each unit until all of its prerequisites have been accepted.
//
// A held unit waits for one prerequisite at a time, and is only looked at again when that one is
// accepted. So the work grows with the number of prerequisites, in whatever order the units come.

// A unit that has been offered. Its first `met` prerequisites are known to be accepted.
pub data Offer { prerequisites: List<Text>, met: Size = 0 }

pub type Admissions {
  pub readonly offers: Map<Text, Offer> = Map(),
  // The accepted units, each with the number that were accepted before it.
  pub readonly turns: Map<Text, Int> = Map(),
  // The held units, by the prerequisite that they're waiting for.
  waiting: Map<Text, Set<Text>> = Map(),
}

pub fn Admissions.new() -> Admissions { Admissions {} }

pub fn Admissions.is_accepted(self, code: Str) -> Bool { @turns.has(code) }

// Offers a unit, and returns the units that this lets through, each after its prerequisites.
pub fn Admissions.offer(edit self, code: Str, prerequisites: [Text]) -> List<Text> {
  require not @offers.has(code)

  @offers[code] = Offer { prerequisites }
  var accepted = List<Text>(), to_check = Set<Text>()
  to_check.add(code)
  while not to_check.is_empty() {
    next = copy to_check.key_at(to_check.size - 1)
    to_check.swap_remove(next)
    if @offers[next].next_unmet(@turns) is some(prerequisite) {
      @waiting.get_or_insert(prerequisite, Set()).add(next)
    } else {
      turn = @turns.size
      @turns[next] = turn
      if @waiting.swap_remove(next) is some(released) { to_check.add_all(released) }
      accepted.push(next)
    }
  }

  accepted
}

// Moves past the prerequisites that have been accepted, and returns the first that hasn't.
fn Offer.next_unmet(edit self, turns: Map<Text, Int>) -> Text? {
  while @met < @prerequisites.size {
    if not turns.has(@prerequisites[@met]) { return @prerequisites[@met] }
    @met += 1
  }

  none
}
