// The state of one term's import: what has become of each department's file, and of its units.
import ./admissions { Admissions, adds_turns }
import ./catalog { Catalog }
import ./outline { Flaw, Outline, Unit }

// Why a department's file couldn't be used.
pub type Problem = missing | unreadable(reason: Text) | hung(Duration) | flawed(Flaw)

// The last word on a department's file.
pub type Delivery = received(Outline) | failed(Problem)

pub fn Problem.describe(self, department: Str) -> Text {
  file = catalog.file_name(department)
  match self {
    :missing => "{file} is missing"
    :unreadable(reason) => "{file} is unreadable ({reason})"
    :hung(timeout) => "{file} is unreadable (no answer in {timeout})"
    :flawed(:half_written) => "{file} is half written (it has no 'end' line)"
    :flawed(:invalid(mistake)) => "{file} is invalid ({mistake.describe()})"
  }
}

pub type Term {
  pub readonly catalog: Catalog,
  pub readonly deliveries: Map<Text, Delivery> = Map(),
  pub readonly admissions: Admissions = Admissions.new(),
}
  // The units on offer are those of the catalog that their own department's file describes, with
  // the requirements that it gives them.
  claim every code: Text {
    @admissions.offers.get(code)?.requirements
      == own_description(@catalog, @deliveries, code)?.requirements
  }

// What the unit's own department has said of it, if anything.
spec fn own_description(units: Catalog, deliveries: Map<Text, Delivery>, code: Str) -> Unit? {
  department = try units.owners.get(code)
  :received(described) = try deliveries.get(department) else return none
  described.units.get(code)
}

pub fn Term.new(units: Catalog) -> Term { Term { catalog: units } }

// Records a department's delivery, and returns the units that it lets through, each after its
// requirements are met.
pub fn Term.record(edit self, department: Str, take delivery: Delivery) -> List<Text> {
  require not @deliveries.has(department)

  claim identical(@catalog, old @catalog)
  claim @deliveries.get(department) == old delivery
  claim every other: Text {
    other == department or @deliveries.get(other) == (old @deliveries).get(other)
  }

  // No accepted unit is taken back.
  claim every code, _ in old @admissions.turns { @admissions.turns.has(code) }

  // The result has each newly accepted unit once, and no other.
  claim every code: Text {
    result.has(code) == (@admissions.turns.has(code) and not (old @admissions.turns).has(code))
  }

  claim every i, code in result { not result[..i].has(code) }

  // Each of a unit's prerequisites comes before it, here or in an earlier result, and so does an
  // option of each choice.
  claim every i, code in result {
    own_description(@catalog, @deliveries, code) is some(unit)
      and every other in unit.requirements.prerequisites {
        (old @admissions.turns).has(other) or result[..i].has(other)
      }
  }

  claim every i, code in result {
    own_description(@catalog, @deliveries, code) is some(unit)
      and every choice in unit.requirements.choices {
        any option in choice {
          (old @admissions.turns).has(option) or result[..i].has(option)
        }
      }
  }

  accepted = match delivery {
    :received(described) => offer_own_units(edit @admissions, @catalog, department, described)
    :failed(_) => List<Text>()
  }

  @deliveries[department] = delivery
  accepted
}

// Offers the units of an outline that the catalog gives to its department.
fn offer_own_units(
  edit pool: Admissions,
  units: Catalog,
  department: Str,
  described: Outline,
) -> List<Text> {
  proved require every code, _ in pool.offers { units.owners.get(code) != department }

  claim every code: Text {
    pool.offers.get(code)?.requirements
      == if units.owners.get(code) == department {
        described.units.get(code)?.requirements
      } else {
        (old pool).offers.get(code)?.requirements
      }
  }

  claim adds_turns((old pool).turns, result, pool.turns)

  var accepted = List<Text>()
  for code, unit in described.units {
    invariant every other: Text {
      is_done = units.owners.get(other) == department and not _rest.has(other)
      pool.offers.get(other)?.requirements
        == if is_done {
          described.units.get(other)?.requirements
        } else {
          (old pool).offers.get(other)?.requirements
        }
    }

    invariant adds_turns((old pool).turns, accepted, pool.turns)

    if units.owners.get(code) == department { accepted.append(pool.offer(code, unit.requirements)) }
  }

  accepted
}

// Whether every department's file has been received or given up on.
pub fn Term.is_settled(self) -> Bool {
  @catalog.owners.all((_, department) => @deliveries.has(department))
}

// The accepted units, in catalog order, without the options that they lost.
pub fn Term.accepted(self) -> Outline {
  claim result.units.keys() == @catalog.owners.keys().filter(code => @admissions.turns.has(code))

  // Each has the title, the prerequisites and the choices that its own department gave it.
  claim every code, unit in result.units {
    own_description(@catalog, @deliveries, code) is some(given)
      and unit.title == given.title
      and unit.requirements.is_narrowed_from(given.requirements, @admissions.turns)
  }

  // No student is sent to a prerequisite or an option that isn't there, or has nothing to choose.
  claim every _, unit in result.units {
    every other in unit.requirements.prerequisites { result.units.has(other) }
  }

  claim every _, unit in result.units {
    every choice in unit.requirements.choices {
      choice.size > 0 and every option in choice { result.units.has(option) }
    }
  }

  var units = Map<Text, Unit>()
  for code, department in @catalog.owners {
    invariant every other, _ in @admissions.turns { _rest.has(other) or units.has(other) }

    if not @admissions.is_accepted(code) { continue }
    :received(described) = @deliveries[department] else panic("an accepted unit was received")
    var unit = described.units[code]
    unit.requirements.narrow(@admissions.turns)
    units[code] = unit
  }

  prove every code, _ in @admissions.turns { @catalog.owners.has(code) and units.has(code) }
  Outline { units }
}
