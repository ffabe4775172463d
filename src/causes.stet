// Works out why units and options weren't accepted, once every file has been received or given up
// on.
import graph { Components, Graph }
import ./requirements { Requirements }
import ./term { Problem, Term }

// A narrowed unit was accepted, but lost options.
pub type Verdict = withdrawn | rejected | narrowed

pub type Cause =
  | file_failed(department: Text, Problem)
  | not_described(department: Text)
  | prerequisite(Text, Fate)
  | unmet_choice(options: List<Text>)
  | option(Text, Fate)
  // These options' own lines were replaced by this one, to shorten the report.
  | more_options(options: List<Text>)
  // Another unit in its circle depends on one of that department's.
  | withdrawn_circle(department: Text)

// What became of a unit that another one requires, if it wasn't accepted.
pub type Fate =
  | unknown
  // It leads back to the unit that requires it, or is that unit.
  | circle
  // It belongs to that department, or depends on a unit that does.
  | withdrawn(department: Text)
  // The fault is the origin's, which is this unit or one that it depends on.
  | rejected(origin: Text)

// Whether a unit that wasn't accepted and has this cause is withdrawn, whatever others it has.
pub fn Cause.withdraws(self) -> Bool {
  match self {
    :file_failed(_, _) | :withdrawn_circle(_) => true
    :prerequisite(_, fate) | :option(_, fate) => fate is :withdrawn(_)
    :not_described(_) | :unmet_choice(_) | :more_options(_) => false
  }
}

// What's known of the whole graph of dependencies. A unit's node is its position in the catalog.
pub type Analysis {
  // Two units have the same label if each depends on the other.
  circles: Components,
  // For each unit, the one whose own fault it's traced to. It's none for an accepted unit.
  origins: List<Int?>,
}

pub fn Analysis.new(settled: Term) -> Analysis {
  owners = settled.catalog.owners
  needs = Graph.filled_by(owners.size, (edges, node) => {
    if settled.admissions.offers.get(owners.key_at(node)) is some(offer) {
      edges.add_all(offer.requirements.prerequisites.filter_map(code => owners.position(code)))
      edges.add_all(
        needed_options(settled, offer.requirements).filter_map(code => owners.position(code))
      )
    }
  })

  circles = needs.strongly_connected_components()
  var with_failed_file = List<Int>(), with_other_fault = List<Int>()
  for node in 0..owners.size {
    code = owners.key_at(node)
    if has_failed_file(settled, code) {
      with_failed_file.push(node)
    } else if needs.is_on_cycle(circles, node) or not is_fully_known(settled, code) {
      with_other_fault.push(node)
    }
  }

  // Failed files come first, so that whatever depends on one counts as withdrawn.
  suspects = with_failed_file + with_other_fault

  // allow(slow-guard): it's one pass over the suspects, once in a run.
  origins = needs.first_goal(suspects).map(first => first.map(at => suspects[at]))
  Analysis { circles, origins }
}

// The options that a unit depends on. A choice that's met counts for nothing, whatever became of
// its other options.
fn needed_options(settled: Term, needs: Requirements) -> List<Text> {
  needs.choices.filter(choice => not is_met(settled, choice)).flat_map(choice => copy choice)
}

fn is_met(settled: Term, choice: [Text]) -> Bool {
  choice.any(option => settled.admissions.is_accepted(option))
}

fn has_failed_file(settled: Term, code: Str) -> Bool {
  settled.deliveries[settled.catalog.owners[code]] is :failed(_)
}

// Whether the unit was described, and all that it directly depends on is in the catalog.
fn is_fully_known(settled: Term, code: Str) -> Bool {
  offer = settled.admissions.offers.get(code) else return false
  owners = settled.catalog.owners
  offer.requirements.prerequisites.all(other => owners.has(other))
    and needed_options(settled, offer.requirements).all(other => owners.has(other))
}

fn Analysis.origin(self, settled: Term, code: Str) -> Text {
  origin = @origins[node_of(settled, code)] else panic("a unit is only held because of a fault")
  settled.catalog.owners.key_at(origin)
}

fn node_of(settled: Term, code: Str) -> Int {
  settled.catalog.owners.position(code) else panic("the unit is in the catalog")
}

// Returns why a unit of the catalog wasn't accepted. If it was described, there's a cause for each
// prerequisite that wasn't accepted, then those of its unmet choices, and one more if it's
// withdrawn and none of those says why.
pub fn Analysis.causes(self, settled: Term, code: Str) -> List<Cause> {
  claim result.is_empty() == settled.admissions.is_accepted(code)
  claim every cause in result { cause.is_borne_out(settled, code) }

  offer = settled.admissions.offers.get(code) else {
    department = settled.catalog.owners[code]
    return match settled.deliveries[department] {
      :failed(problem) => [:file_failed(department, problem)]
      :received(_) => [:not_described(department)]
    }
  }

  if settled.admissions.is_accepted(code) { return [] }
  var found = @unmet_prerequisites(settled, code, offer.requirements.prerequisites)
  found.append(@unmet_choices(settled, code, offer.requirements.choices))
  if @withdrawn_circle(settled, code, found) is some(cause) { found.push(cause) }
  found
}

fn Analysis.unmet_prerequisites(
  self,
  settled: Term,
  code: Str,
  prerequisites: [Text],
) -> List<Cause> {
  prerequisites
    .filter(other => not settled.admissions.is_accepted(other))
    .map(other => Cause.prerequisite(other, @fate(settled, code, other)))
}

// Returns a cause for each unmet choice, followed by one for each of its options. None is repeated.
fn Analysis.unmet_choices(self, settled: Term, code: Str, choices: [List<Text>]) -> List<Cause> {
  proved require settled.admissions.offers.get(code) is some(offer)
    and offer.requirements.choices == choices
  proved require not settled.admissions.turns.has(code)

  claim result.is_empty() == every choice in choices {
    any option in choice { settled.admissions.turns.has(option) }
  }

  claim every cause in result { cause.is_borne_out(settled, code) }

  var found = List<Cause>(), seen_choices = Set<List<Text>>(), seen_options = Set<Text>()
  for at, choice in choices {
    invariant found.is_empty() == every earlier in choices[..at] {
      any option in earlier { settled.admissions.turns.has(option) }
    }

    invariant if found.is_empty() { seen_choices.is_empty() }
    invariant every cause in found { cause.is_borne_out(settled, code) }

    if is_met(settled, choice) or not seen_choices.add(choice) { continue }
    found.push(:unmet_choice(choice))
    for option in choice {
      if seen_options.add(option) { found.push(:option(option, @fate(settled, code, option))) }
    }
  }

  found
}

// If a unit depends on a failed file, but none of its other causes names one, then that file is
// behind another unit in its circle.
fn Analysis.withdrawn_circle(self, settled: Term, code: Str, others: [Cause]) -> Cause? {
  if others.any(cause => cause.withdraws()) { return none }
  origin = @origin(settled, code)
  if not has_failed_file(settled, origin) { return none }
  :withdrawn_circle(settled.catalog.owners[origin])
}

// An accepted unit has lost those of its options that weren't accepted. This returns each once, in
// its file's order.
pub fn lost_options(settled: Term, code: Str) -> List<Text> {
  claim every option: Text { result.has(option) == has_lost(settled, code, option) }

  options = settled.admissions.offers[code].requirements.choices.flat_map(choice => copy choice)
  Set.of(options.filter(option => not settled.admissions.is_accepted(option))).into_list()
}

// Returns a cause for each option that an accepted unit lost.
pub fn Analysis.losses(self, settled: Term, code: Str) -> List<Cause> {
  lost_options(settled, code).map(option => Cause.option(option, @fate(settled, code, option)))
}

fn Analysis.fate(self, settled: Term, code: Str, required: Str) -> Fate {
  claim result.is_borne_out(settled, required)

  owners = settled.catalog.owners
  node = owners.position(required) else return :unknown
  if @circles.labels[node] == @circles.labels[node_of(settled, code)] { return :circle }
  origin = @origin(settled, required)
  if has_failed_file(settled, origin) { :withdrawn(owners[origin]) } else { :rejected(origin) }
}

// --- The terms that claims use, here and in the report. None of them runs. ---

// Whether the term bears the cause out. This doesn't follow chains of prerequisites, so it leaves
// out whether there's a circle, and whether the origin or the failed file is the one to blame.
pub spec fn Cause.is_borne_out(self, settled: Term, code: Str) -> Bool {
  owners = settled.catalog.owners
  match self {
    :file_failed(department, problem) => owners.get(code) == department
      and settled.deliveries.get(department) is some(:failed(recorded))
      and recorded == problem
    :not_described(department) => owners.get(code) == department
      and settled.deliveries.get(department) is some(:received(described))
      and not described.units.has(code)
    :prerequisite(other, fate) =>
      is_held_by(settled, code, other) and fate.is_borne_out(settled, other)
    :unmet_choice(options) => is_held_by_choice(settled, code, options)
    :option(other, fate) => lacks_option(settled, code, other) and fate.is_borne_out(settled, other)
    :more_options(options) => every other in options {
      lacks_option(settled, code, other) and owners.has(other)
    }
    :withdrawn_circle(department) => settled.deliveries.get(department) is some(:failed(_))
  }
}

spec fn Fate.is_borne_out(self, settled: Term, code: Str) -> Bool {
  match self {
    :unknown => not settled.catalog.owners.has(code)
    :circle | :rejected(_) => settled.catalog.owners.has(code)
    :withdrawn(department) =>
      settled.catalog.owners.has(code) and settled.deliveries.get(department) is some(:failed(_))
  }
}

// Whether the cause tells the registrar of a file that did fail.
pub spec fn Cause.names_failed_file(self, settled: Term) -> Bool {
  self is :file_failed(owner, _)
      | :prerequisite(_, :withdrawn(owner))
      | :option(_, :withdrawn(owner))
      | :withdrawn_circle(owner)
    and settled.deliveries.get(owner) is some(:failed(_))
}

spec fn is_held_by(settled: Term, code: Str, prerequisite: Str) -> Bool {
  settled.admissions.offers.get(code) is some(offer)
    and offer.requirements.prerequisites.has(prerequisite)
    and not settled.admissions.turns.has(prerequisite)
}

spec fn is_held_by_choice(settled: Term, code: Str, options: [Text]) -> Bool {
  settled.admissions.offers.get(code) is some(offer)
    and (any choice in offer.requirements.choices { choice == options })
    and every option in options { not settled.admissions.turns.has(option) }
}

// Whether it's an option that the unit lost, or if that wasn't accepted, one of an unmet choice.
spec fn lacks_option(settled: Term, code: Str, option: Str) -> Bool {
  turns = settled.admissions.turns
  settled.admissions.offers.get(code) is some(offer) and any choice in offer.requirements.choices {
    choice.has(option)
      and if turns.has(code) {
        not turns.has(option)
      } else {
        every other in choice { not turns.has(other) }
      }
  }
}

// Whether it's an option of one of the unit's choices, and wasn't accepted.
pub spec fn has_lost(settled: Term, code: Str, option: Str) -> Bool {
  settled.admissions.offers.get(code) is some(offer)
    and (any choice in offer.requirements.choices { choice.has(option) })
    and not settled.admissions.turns.has(option)
}

pub spec fn names_every_loss(found: [Cause], settled: Term, code: Str) -> Bool {
  every option: Text {
    if has_lost(settled, code, option) {
      any cause in found { cause.tells_of(option) }
    }
  }
}

// Whether it's that option's own line, or the one that replaced it.
pub spec fn Cause.tells_of(self, option: Str) -> Bool {
  match self {
    :option(named, _) => named == option
    :more_options(options) => options.has(option)
    else => false
  }
}
