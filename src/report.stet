// The rejection report.
import ./catalog
import ./causes { Analysis, Cause, Fate }
import ./term { Term }

pub data Rejection { code: Text, is_withdrawn: Bool, causes: List<Cause> }

// A description of a unit that the catalog gives to another department, or doesn't have.
pub data Stray { code: Text, department: Text }

pub data Report { rejections: List<Rejection>, strays: List<Stray> }

pub fn Report.of(settled: Term) -> Report {
  // A report that came sooner would reject units whose files may still arrive.
  require settled.is_settled()

  // It has exactly the units that weren't accepted, in catalog order, and each has a cause.
  claim result.rejections.map(rejection => rejection.code)
    == settled.catalog.owners.keys().filter(code => not settled.admissions.is_accepted(code))
  claim every rejection in result.rejections { not rejection.causes.is_empty() }

  // A file is only blamed for what happened to it, and a prerequisite only if it wasn't accepted.
  claim every rejection in result.rejections {
    every cause in rejection.causes { cause.is_borne_out(settled, rejection.code) }
  }

  // The registrar can tell whom to chase from a withdrawn unit's own lines.
  claim every rejection in result.rejections {
    if rejection.is_withdrawn {
      any cause in rejection.causes { cause.names_failed_file(settled) }
    }
  }

  analysis = Analysis.new(settled)
  codes = settled.catalog.owners.keys().filter(code => not settled.admissions.is_accepted(code))
  rejections = codes.map(code => {
    found = analysis.causes(settled, code)
    Rejection { code, is_withdrawn: found.any(cause => cause.withdraws()), causes: found }
  })

  Report { rejections, strays: strays_of(settled) }
}

// Strays have no place in the catalog, so they go by their departments' order there.
fn strays_of(settled: Term) -> List<Stray> {
  var strays = List<Stray>()
  for department in settled.catalog.departments() {
    :received(described) = settled.deliveries[department] else continue
    for code, _ in described.units {
      if settled.catalog.owners.get(code) != department { strays.push(Stray { code, department }) }
    }
  }

  strays
}

// Returns the report as text, with a line for each cause.
pub fn Report.format(self) -> Text {
  var text = ""
  for rejection in @rejections {
    verdict = if rejection.is_withdrawn { "withdrawn" } else { "rejected" }
    for cause in rejection.causes {
      text.add("{verdict} {rejection.code}: {describe(cause, rejection.code)}\n")
    }
  }

  for stray in @strays {
    file = catalog.file_name(stray.department)
    text.add("ignored {stray.code} in {file}: the catalog doesn't give it to that department\n")
  }

  text
}

fn describe(cause: Cause, code: Str) -> Text {
  match cause {
    :file_failed(department, problem) => problem.describe(department)
    :not_described(department) => "{catalog.file_name(department)} doesn't describe it"
    :prerequisite(other, :circle) if other == code => "requires itself"
    :prerequisite(other, fate) => "requires {other}, which {describe_fate(fate, other)}"
    :unmet_choice(options) => "requires {options.join(" or ")}, and none was accepted"
    :option(other, fate) => "option {other} {describe_fate(fate, other)}"
    :withdrawn_circle(department) =>
      "its circle depends on {catalog.file_name(department)}, which failed"
  }
}

fn describe_fate(fate: Fate, code: Str) -> Text {
  match fate {
    :unknown => "isn't in the catalog"
    :circle => "leads back to it in a circle"
    :withdrawn(department) => "is withdrawn because {catalog.file_name(department)} failed"
    :rejected(origin) if origin == code => "is rejected"
    :rejected(origin) => "is rejected because of {origin}"
  }
}
