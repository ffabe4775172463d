// Shortens a unit's causes for the report, where it has many options that weren't accepted.
part proofs/shortening

import ./causes { Cause, Verdict }

// A unit with this many counted lines is shortened, and keeps the first few.
const min_counted = 5
const kept_count = 3

// The option whose line this is, if the line counts. An unknown one's doesn't, since nothing else
// tells of that mistake.
fn counted_option(cause: Cause) -> Str? {
  if cause is :option(code, fate) and fate is not :unknown { code } else { none }
}

// A withdrawn unit has to name a failed file. If only counted lines do, this is the position of the
// first, which then has to stay.
fn needed_file_line(found: [Cause], verdict: Verdict) -> Int? {
  if verdict is not :withdrawn { return none }
  if found.any(cause => cause.withdraws() and counted_option(cause) is none) { return none }
  found.find_where(cause => cause.withdraws())
}

// The lines that stay are those that don't count, the first few that do, and one that's needed to
// name a failed file. The rest share one line, which stands where the last of them stood.
pub fn shorten(take found: List<Cause>, verdict: Verdict) -> List<Cause> {
  // Each option keeps its line or is named once in the new one, and never both.
  claim every option: Text { times_named(result, option) == times_named(found, option) }
  claim every cause in found {
    if cause is :option(option, _) {
      any line in result { line.tells_of(option) }
    }
  }

  // The other lines stay, in their order. With four or fewer that count, all do.
  claim result.filter(cause => not is_about_known_options(cause))
    == found.filter(cause => not is_about_known_options(cause))
  claim if counted_lines(found) <= 4 { result == found }

  // Otherwise three are left, unless a withdrawn unit needs more.
  claim if counted_lines(found) >= 5 {
    counted_lines(result) == 3 or (verdict is :withdrawn and 3 < counted_lines(result) <= 5)
  }

  // A withdrawn unit still names a failed file.
  claim if verdict is :withdrawn and found.any(cause => cause.withdraws()) {
    result.any(cause => cause.withdraws())
  }

  // Nothing is made up.
  claim result.is_empty() == found.is_empty()
  claim every cause in result { comes_from(cause, found) }

  if found.count(cause => counted_option(cause) is not none) < min_counted { return found }

  file_line = needed_file_line(found, verdict)
  var kept = List<Cause>(), replaced = List<Text>(), counted = 0
  var shared_line_at = 0  // Where the last line to be replaced would have stood in `kept`.
  for at, cause in found {
    invariant 0 <= shared_line_at <= kept.size
    invariant accounts_for_lines(found, at, kept, replaced)
    invariant keeps_few_lines(found, at, kept, replaced, counted, file_line)

    option = counted_option(cause) else {
      kept.push(cause)
      continue
    }

    counted += 1
    if counted <= kept_count or at == file_line {
      kept.push(cause)
    } else {
      replaced.push(option)
      shared_line_at = kept.size
    }
  }

  // Keeping a failed file's line can leave just one to replace, which would save nothing.
  if replaced.size == 1 { return found }
  kept.insert(shared_line_at, :more_options(replaced))
  kept
}

spec fn is_about_known_options(cause: Cause) -> Bool {
  cause is :option(_, :circle | :withdrawn(_) | :rejected(_)) | :more_options(_)
}

spec fn counted_lines(lines: [Cause]) -> Int {
  lines.count(cause => cause is :option(_, :circle | :withdrawn(_) | :rejected(_)))
}

spec fn times_named(lines: [Cause], option: Str) -> Int {
  lines.sum(cause => match cause {
    :option(named, _) => if named == option { 1 } else { 0 }
    :more_options(options) => options.count(named => named == option)
    else => 0
  })
}

spec fn comes_from(cause: Cause, found: [Cause]) -> Bool {
  found.has(cause)
    or (cause is :more_options(options)
      and every option in options { has_counted_line(found, option) })
}

spec fn has_counted_line(found: [Cause], option: Str) -> Bool {
  any cause in found {
    cause is :option(named, fate) and named == option and fate is not :unknown
  }
}
