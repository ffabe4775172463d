// Shortens a unit's causes for the report, where it has many options that weren't accepted.
import ./causes { Cause }

// A unit with this many counted lines is shortened, and keeps the first few.
const min_counted = 5
const kept_count = 3

// The option whose line this is, if the line counts. An unknown one's doesn't, since nothing else
// tells of that mistake.
fn counted_option(cause: Cause) -> Str? {
  if cause is :option(code, fate) and fate is not :unknown { code } else { none }
}

// Replaces all but the first few counted lines with one, which stands where the last of them stood.
// A withdrawn unit also keeps the first that names a failed file, if no other line would name one.
pub fn shorten(take found: List<Cause>, is_withdrawn: Bool) -> List<Cause> {
  // Each option keeps its line or is named once in the new one, and never both.
  claim every option: Text { times_named(result, option) == times_named(found, option) }
  claim every cause in found {
    if cause is :option(option, _) {
      any line in result { line.tells_of(option) }
    }
  }

  // The other lines stay, in their order. With four or fewer that count, all do.
  claim result.filter(cause => not is_about_known_options(cause))
    == found.filter(cause => not is_about_known_options(cause))
  claim if counted_lines(found) <= 4 { result == found }

  // Otherwise three are left, unless a withdrawn unit needs more.
  claim if counted_lines(found) >= 5 {
    counted_lines(result) == 3 or (is_withdrawn and 3 < counted_lines(result) <= 5)
  }

  // A withdrawn unit still names a failed file.
  claim if is_withdrawn and found.any(cause => cause.withdraws()) {
    result.any(cause => cause.withdraws())
  }

  // Nothing is made up.
  claim result.is_empty() == found.is_empty()
  claim every cause in result { comes_from(cause, found) }

  if found.count(cause => counted_option(cause) is not none) < min_counted { return found }

  var needs_file =
    is_withdrawn and not found.any(cause => cause.withdraws() and counted_option(cause) is none)
  var kept = List<Cause>(), replaced = List<Text>(), counted = 0, place = 0
  spec lacked_file = needs_file
  for at, cause in found {
    invariant 0 <= place <= kept.size

    // How many counted lines are kept.
    invariant counted == found[..at].count(line => counted_option(line) is not none)
    invariant counted == counted_lines(found[..at]) == counted_lines(kept) + replaced.size
    invariant min(counted, 3)
      <= counted_lines(kept)
      <= if lacked_file and not needs_file { 4 } else { 3 }

    // Each line so far is either kept or replaced.
    invariant every option: Text {
      times_named(kept, option) + replaced.count(named => named == option)
        == times_named(found[..at], option)
    }

    invariant kept.filter(line => not is_about_known_options(line))
      == found[..at].filter(line => not is_about_known_options(line))
    invariant every line in found[..at] { counted_option(line) is not none or kept.has(line) }
    invariant every line in found[..at] {
      kept.has(line) or (line is :option(option, _) and replaced.has(option))
    }

    invariant every line in kept { found.has(line) }
    invariant every option in replaced { has_counted_line(found, option) }

    // The first line that names a failed file is kept, if one is needed.
    invariant needs_file == (lacked_file and not found[..at].any(line => line.withdraws()))
    invariant if lacked_file and not needs_file { kept.any(line => line.withdraws()) }

    if counted_option(cause) is some(code) {
      counted += 1
      if counted > kept_count and not (needs_file and cause.withdraws()) {
        replaced.push(code)
        place = kept.size
        continue
      }
    }

    if cause.withdraws() { needs_file = false }
    kept.push(cause)
  }

  // Keeping a failed file's line can leave just one to replace, which would save nothing.
  if replaced.size == 1 { return found }
  kept.insert(place, :more_options(replaced))
  kept
}

spec fn is_about_known_options(cause: Cause) -> Bool {
  cause is :option(_, :circle | :withdrawn(_) | :rejected(_)) | :more_options(_)
}

spec fn counted_lines(lines: [Cause]) -> Int {
  lines.count(cause => cause is :option(_, :circle | :withdrawn(_) | :rejected(_)))
}

spec fn times_named(lines: [Cause], option: Str) -> Int {
  lines.sum(cause => match cause {
    :option(named, _) => if named == option { 1 } else { 0 }
    :more_options(options) => options.count(named => named == option)
    else => 0
  })
}

spec fn comes_from(cause: Cause, found: [Cause]) -> Bool {
  found.has(cause)
    or (cause is :more_options(options)
      and every option in options { has_counted_line(found, option) })
}

spec fn has_counted_line(found: [Cause], option: Str) -> Bool {
  any cause in found {
    cause is :option(named, fate) and named == option and fate is not :unknown
  }
}
