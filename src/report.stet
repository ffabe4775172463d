// The rejection report.
import ./catalog
import ./causes { Analysis, Cause, Fate, Verdict, has_lost, lost_options, names_every_loss }
import ./shortening { shorten }
import ./term { Term }

pub data Entry { code: Text, verdict: Verdict, causes: List<Cause> }

// A description of a unit that the catalog gives to another department, or doesn't have.
pub data Stray { code: Text, department: Text }

pub data Report { entries: List<Entry>, strays: List<Stray> }

pub fn Report.of(settled: Term) -> Report {
  // A report that came sooner would reject units whose files may still arrive.
  require settled.is_settled()

  // It has exactly the units that weren't accepted and those that lost an option, in catalog order,
  // and each has a cause.
  claim result.entries.map(entry => entry.code)
    == settled.catalog.owners.keys().filter(code => is_reported(settled, code))
  claim every entry in result.entries { not entry.causes.is_empty() }

  // A unit is called narrowed if it was accepted, and then every option that it lost is named.
  claim every entry in result.entries {
    (entry.verdict is :narrowed) == settled.admissions.turns.has(entry.code)
  }

  claim every entry in result.entries {
    if entry.verdict is :narrowed { names_every_loss(entry.causes, settled, entry.code) }
  }

  // A file is only blamed for what happened to it, and another unit only if it wasn't accepted.
  claim every entry in result.entries {
    every cause in entry.causes { cause.is_borne_out(settled, entry.code) }
  }

  // The registrar can tell whom to chase from a withdrawn unit's own lines.
  claim every entry in result.entries {
    if entry.verdict is :withdrawn {
      any cause in entry.causes { cause.names_failed_file(settled) }
    }
  }

  analysis = Analysis.new(settled)
  codes = settled.catalog.owners.keys().filter(code => is_reported(settled, code))
  Report {
    entries: codes.map(code => entry_for(settled, analysis, code)),
    strays: strays_of(settled),
  }
}

fn is_reported(settled: Term, code: Str) -> Bool {
  claim result
    == (not settled.admissions.turns.has(code)
      or any option: Text { has_lost(settled, code, option) })

  not settled.admissions.is_accepted(code) or not lost_options(settled, code).is_empty()
}

fn entry_for(settled: Term, analysis: Analysis, code: Str) -> Entry {
  claim result.code == code
  claim every cause in result.causes { cause.is_borne_out(settled, code) }
  claim if result.verdict is :narrowed { names_every_loss(result.causes, settled, code) }
  claim if result.verdict is :withdrawn { result.causes.any(cause => cause.withdraws()) }

  is_accepted = settled.admissions.is_accepted(code)
  found = if is_accepted { analysis.losses(settled, code) } else { analysis.causes(settled, code) }
  verdict = verdict_for(is_accepted, found)
  Entry { code, verdict, causes: shorten(found, verdict) }
}

fn verdict_for(is_accepted: Bool, found: [Cause]) -> Verdict {
  if is_accepted { return :narrowed }
  if found.any(cause => cause.withdraws()) { :withdrawn } else { :rejected }
}

// Strays have no place in the catalog, so they go by their departments' order there.
fn strays_of(settled: Term) -> List<Stray> {
  var strays = List<Stray>()
  for department in settled.catalog.departments() {
    :received(described) = settled.deliveries[department] else continue
    for code, _ in described.units {
      if settled.catalog.owners.get(code) != department { strays.push(Stray { code, department }) }
    }
  }

  strays
}

// Returns the report as text, with a line for each cause.
pub fn Report.format(self) -> Text {
  var text = ""
  for entry in @entries {
    for cause in entry.causes {
      text.add("{entry.verdict.name} {entry.code}: {describe(cause, entry.code)}\n")
    }
  }

  for stray in @strays {
    file = catalog.file_name(stray.department)
    text.add("ignored {stray.code} in {file}: the catalog doesn't give it to that department\n")
  }

  text
}

fn describe(cause: Cause, code: Str) -> Text {
  match cause {
    :file_failed(department, problem) => problem.describe(department)
    :not_described(department) => "{catalog.file_name(department)} doesn't describe it"
    :prerequisite(other, :circle) if other == code => "requires itself"
    :prerequisite(other, fate) => "requires {other}, which {describe_fate(fate, other)}"
    :unmet_choice(options) => "requires {options.join(" or ")}, and none was accepted"
    :option(other, fate) => "option {other} {describe_fate(fate, other)}"
    :more_options(options) => "{options.size} more options weren't accepted: {options.join(" ")}"
    :withdrawn_circle(department) =>
      "its circle depends on {catalog.file_name(department)}, which failed"
  }
}

fn describe_fate(fate: Fate, code: Str) -> Text {
  match fate {
    :unknown => "isn't in the catalog"
    :circle => "leads back to it in a circle"
    :withdrawn(department) => "is withdrawn because {catalog.file_name(department)} failed"
    :rejected(origin) if origin == code => "is rejected"
    :rejected(origin) => "is rejected because of {origin}"
  }
}
