import random
import ./outline
import ./term { Problem }

test "the report follows the catalog, and has a line for each cause" {
  var settled = Term.new(catalog.parse("Z1 z\nA1 a\nM1 m\nZ2 z\nA2 a\nZ3 z\nA3 a\nA4 a\nZ4 z"))
  a = "unit A4 t\nunit A2 t\nrequires Z2\nunit A1 t\nrequires A1 X9\nunit M1 t\nend"
  z = "unit Z1 t\nrequires M1 Z3\nunit Z2 t\nrequires A2 A4\nunit Z3 t\nrequires A3\nunit Z9 t\n"
    + "unit Z4 t\nrequires A4\nend"
  _ = settled.record("m", :failed(:flawed(:half_written)))
  _ = settled.record("a", :received(outline.parse(a)))
  _ = settled.record("z", :received(outline.parse(z)))
  expect Report.of(settled).format() == """
    withdrawn Z1: requires M1, which is withdrawn because m.outline failed
    withdrawn Z1: requires Z3, which is rejected because of A3
    rejected A1: requires itself
    rejected A1: requires X9, which isn't in the catalog
    withdrawn M1: m.outline is half written (it has no 'end' line)
    rejected Z2: requires A2, which leads back to it in a circle
    rejected A2: requires Z2, which leads back to it in a circle
    rejected Z3: requires A3, which is rejected
    rejected A3: a.outline doesn't describe it
    ignored Z9 in z.outline: the catalog doesn't give it to that department
    ignored M1 in a.outline: the catalog doesn't give it to that department

    """
}

// The model's college. Unit n is "Un", and one past the last unit isn't in the catalog.
data College {
  units: List<ModelUnit>,
  // Why each department's file failed, if it did.
  problems: List<Problem?>,
  accepted: List<Int> = [],
}

data ModelUnit {
  department: Int,
  is_described: Bool,
  needs: List<Int>,
  choices: List<List<Int>>,
  // Another department that describes it too, as needing nothing.
  intruder: Int?,
}

const department_count = 4

// Each department fails in its own way, so that one's problem can't pass for another's.
const possible_problems: List<Problem> = [
  :missing,
  :unreadable("access is denied"),
  :hung(30s),
  :flawed(:half_written),
]

fn random_college(edit rng: random.Rng, max_options: Int = 4) -> College {
  size = 1 + rng.below(9)
  max_choices = rng.below(4)
  var units = List<ModelUnit>()
  for _ in 0..size {
    var needs = List<Int>()
    for _ in 0..rng.below(3) { needs.push_unique(rng.below(size + 1)) }
    var choices = List<List<Int>>()
    for _ in 0..rng.below(max_choices + 1) {
      var options = List<Int>()
      for _ in 0..2 + rng.below(max_options - 1) { options.push_unique(rng.below(size + 1)) }
      if options.size > 1 { choices.push(options) }
    }

    (department, other) = (rng.below(department_count), rng.below(department_count))
    units.push(ModelUnit {
      department,
      is_described: rng.below(10) > 0,
      needs,
      choices,
      intruder: if other != department and rng.below(3) == 0 { other } else { none },
    })
  }

  var problems = List<Problem?>()
  for problem in possible_problems {
    problems.push(if rng.below(4) == 0 { problem } else { none })
  }

  var college = College { units, problems }
  for _ in 0..size {
    for unit in 0..size {
      if college.is_heard_of(unit)
          and college.dependencies(unit).all(other => college.goes_through(other)) {
        college.accepted.push_unique(unit)
      }
    }
  }

  college
}

fn College.problem(self, unit: Int) -> Problem? { @problems[try @units.get(unit)?.department] }
fn College.has_failed_file(self, unit: Int) -> Bool { @problem(unit) is not none }

// The prerequisites that the importer gets to hear of.
fn College.needs(self, unit: Int) -> List<Int> {
  if @is_heard_of(unit) { @units[unit].needs } else { [] }
}

fn College.unmet_choices(self, unit: Int) -> List<List<Int>> {
  if not @is_heard_of(unit) { return [] }
  @units[unit].choices.filter(options => not options.any(option => @goes_through(option)))
}

fn College.dependencies(self, unit: Int) -> List<Int> {
  @needs(unit) + @unmet_choices(unit).flat_map(options => copy options)
}

fn College.is_heard_of(self, unit: Int) -> Bool {
  unit < @units.size and @units[unit].is_described and not @has_failed_file(unit)
}

// The unit, and all that it depends on.
fn College.chain(self, unit: Int) -> List<Int> {
  var chain: List<Int> = [unit]
  for _ in @units {
    for other in copy chain {
      for needed in @dependencies(other) { chain.push_unique(needed) }
    }
  }

  chain
}

fn College.is_at_fault(self, unit: Int) -> Bool {
  not @is_heard_of(unit)
    or @dependencies(unit).any(other => other == @units.size or @chain(other).has(unit))
}

fn College.goes_through(self, unit: Int) -> Bool { @accepted.has(unit) }

fn College.is_withdrawn(self, unit: Int) -> Bool {
  @chain(unit).any(other => @has_failed_file(other))
}

fn College.causes(self, unit: Int) -> List<Cause> {
  department = "d{@units[unit].department}"
  if @problem(unit) is some(problem) { return [:file_failed(department, problem)] }
  if not @is_heard_of(unit) { return [:not_described(department)] }
  var found = @needs(unit)
    .filter(other => not @goes_through(other))
    .map(other => Cause.prerequisite("U{other}", @fate(unit, other)))
  for options in @unmet_choices(unit) {
    found.push_unique(:unmet_choice(options.map(option => "U{option}")))
    for option in options { found.push_unique(:option("U{option}", @fate(unit, option))) }
  }

  if @chain(unit).filter(other => @has_failed_file(other)).min() is some(first) {
    if not found.any(
      cause => cause is :prerequisite(_, :withdrawn(_)) | :option(_, :withdrawn(_))
    ) {
      found.push(:withdrawn_circle("d{@units[first].department}"))
    }
  }

  found
}

fn College.fate(self, unit: Int, needed: Int) -> Fate {
  if needed == @units.size { return :unknown }
  if @chain(needed).has(unit) and @dependencies(unit).has(needed) { return :circle }
  if @chain(needed).filter(other => @has_failed_file(other)).min() is some(first) {
    return :withdrawn("d{@units[first].department}")
  }

  origin = @chain(needed).filter(other => @is_at_fault(other)).min() else panic("it was rejected")
  :rejected("U{origin}")
}

fn College.losses(self, unit: Int) -> List<Cause> {
  var found = List<Cause>()
  for options in @units[unit].choices {
    for option in options.filter(option => not @goes_through(option)) {
      found.push_unique(:option("U{option}", @fate(unit, option)))
    }
  }

  found
}

fn shortened(lines: [Cause], verdict: Verdict) -> List<Cause> {
  places = List.filled_by(lines.size, at => at)
  counted = places.filter(at => lines[at] is :option(_, :circle | :withdrawn(_) | :rejected(_)))
  if counted.size <= 4 { return copy lines }
  var gone = copy counted[3..]
  naming_files = places.filter(at => {
    lines[at] is :prerequisite(_, :withdrawn(_)) | :option(_, :withdrawn(_)) | :withdrawn_circle(_)
  })

  if verdict is :withdrawn and naming_files.all(at => gone.has(at)) {
    gone.retain(at => at != naming_files[0])
  }

  if gone.size == 1 { return copy lines }
  codes = gone.filter_map(at => if lines[at] is :option(code, _) { copy code } else { none })
  places
    .filter(at => not gone.has(at) or gone.last() == at)
    .map(at => if gone.has(at) { Cause.more_options(codes) } else { lines[at] })
}

fn College.entries(self) -> List<Entry> {
  var entries = List<Entry>()
  for unit in 0..@units.size {
    code = "U{unit}"
    if not @goes_through(unit) {
      verdict: Verdict = if @is_withdrawn(unit) { :withdrawn } else { :rejected }
      entries.push(Entry { code, verdict, causes: shortened(@causes(unit), verdict) })
    } else if not @losses(unit).is_empty() {
      entries.push(Entry { code, verdict: :narrowed, causes: shortened(@losses(unit), :narrowed) })
    }
  }

  entries
}

fn College.strays(self) -> List<Stray> {
  var departments = List<Int>(), strays = List<Stray>()
  for unit in @units { departments.push_unique(unit.department) }
  for d in departments.filter(department => @problems[department] is none) {
    for n, unit in @units {
      if unit.intruder == d { strays.push(Stray { code: "U{n}", department: "d{d}" }) }
    }
  }

  strays
}

fn College.import_in_random_order(self, edit rng: random.Rng) -> Term {
  var listing = "", files = List.filled(department_count, Text())
  for n, unit in @units {
    listing.add("U{n} d{unit.department}\n")
    if unit.intruder is some(d) { files[d].add("unit U{n} Forged\n") }
    if not unit.is_described { continue }
    files[unit.department].add("unit U{n} Title\n")
    for other in unit.needs { files[unit.department].add("requires U{other}\n") }
    for options in unit.choices {
      files[unit.department].add("requires {options.map(option => "U{option}").join(" or ")}\n")
    }
  }

  var settled = Term.new(catalog.parse(listing)), order = List.filled_by(department_count, d => d)
  rng.shuffle(edit order)
  for d in order {
    described = outline.parse("{files[d]}end")
    _ = settled.record(
      "d{d}",
      if @problems[d] is some(problem) { :failed(problem) } else { :received(described) },
    )
  }

  settled
}

test "the report matches a plain model, whichever file finishes first" {
  var rng = random.new(1)
  for _ in 0..12_000 {
    college = random_college(edit rng)
    expect Report.of(college.import_in_random_order(edit rng))
      == Report { entries: college.entries(), strays: college.strays() }
  }
}

// This reads the text as the registrar would, and doesn't use the model's causes.
test "every withdrawn unit has a line that names a failed file, its own or one that it depends on" {
  var rng = random.new(2)
  for _ in 0..12_000 {
    college = random_college(edit rng)
    text = Report.of(college.import_in_random_order(edit rng)).format()
    for unit in 0..college.units.size {
      own_lines = text.lines().filter(line => line.starts_with("withdrawn U{unit}: "))
      failed_files = college.chain(unit)
        .filter(other => college.has_failed_file(other))
        .map(other => "d{college.units[other].department}.outline")
      if failed_files.is_empty() {
        expect own_lines.is_empty()
      } else {
        expect own_lines.any(line => failed_files.any(file => line.contains(file)))
      }
    }
  }
}

// The options that the lines with this beginning tell of, singly or together.
fn options_named(lines: [Text], beginning: Str) -> List<Text> {
  var named = List<Text>()
  for line in lines.filter_map(line => line.strip_prefix(beginning)) {
    match line.words().list() {
      ["option", code, ..] => named.push(code)
      [count, "more", "options", "weren't", "accepted:", ..] => {
        codes = line.words().list()[5..].map(code => copy code)
        expect count.to_int() == codes.size
        named.append(codes)
      }
      else => {}
    }
  }

  named
}

// This reads both texts, and doesn't use the model's causes.
test "the result has every choice, with its accepted options, and the report has the rest" {
  var rng = random.new(3)
  for _ in 0..12_000 {
    college = random_college(edit rng)
    settled = college.import_in_random_order(edit rng)
    report = Report.of(settled).format().lines().map(line => copy line)
    var expected = ""
    for n, unit in college.units {
      if not college.goes_through(n) { continue }
      expected.add("unit U{n} Title\n")
      if not unit.needs.is_empty() {
        expected.add("  requires {unit.needs.map(other => "U{other}").join(" ")}\n")
      }

      for options in unit.choices {
        kept = options.filter(option => college.goes_through(option))
        expected.add("  requires {kept.map(option => "U{option}").join(" or ")}\n")
        for option in options.filter(option => not kept.has(option)) {
          expect options_named(report, "narrowed U{n}: ").has("U{option}")
        }
      }
    }

    expect settled.accepted().format() == "{expected}end\n"
    expect Set.of(report).size == report.size
  }
}

test "long choices are shortened as the model says, and no option or failed file goes unnamed" {
  var rng = random.new(4), shortened_count = 0, extra_line_count = 0
  for _ in 0..6_000 {
    college = random_college(edit rng, max_options: 14)
    report = Report.of(college.import_in_random_order(edit rng))
    expect report.entries == college.entries()

    // The rest reads the text, and doesn't use the model's shortening.
    lines = report.format().lines().map(line => copy line)
    for entry in report.entries {
      unit = entry.code[1..].to_int() else panic("a code is U and a number")
      beginning = "{entry.verdict.name} {entry.code}: "
      own = lines.filter(line => line.starts_with(beginning))
      full = if college.goes_through(unit) { college.losses(unit) } else { college.causes(unit) }
      options = full.filter_map(cause => if cause is :option(code, _) { copy code } else { none })
      expect options_named(own, beginning).sorted() == options.sorted()
      if entry.verdict is :withdrawn { expect own.any(line => line.contains(".outline")) }

      if not own.any(line => line.contains(" more options ")) { continue }
      shortened_count += 1
      kept = own.count(line => line.contains(": option ") and not line.ends_with("the catalog"))
      if kept > 3 { extra_line_count += 1 }
    }
  }

  // The colleges do reach those cases.
  expect shortened_count > 1_000 and extra_line_count > 10
}
