// Shortens a unit's causes for the report, where it has many options that weren't accepted.
import ./causes { Cause }

// A unit with this many counted lines is shortened, and keeps the first few.
const min_counted = 5
const kept_count = 3

// The option whose line this is, if the line counts. An unknown one's doesn't, since nothing else
// tells of that mistake.
fn counted_option(cause: Cause) -> Str? {
  if cause is :option(code, fate) and fate is not :unknown { code } else { none }
}

// Replaces all but the first few counted lines with one, which stands where the last of them stood.
// A withdrawn unit also keeps the first that names a failed file, if no other line would name one.
pub fn shorten(take found: List<Cause>, is_withdrawn: Bool) -> List<Cause> {
  if found.count(cause => counted_option(cause) is not none) < min_counted { return found }

  var needs_file =
    is_withdrawn and not found.any(cause => cause.withdraws() and counted_option(cause) is none)
  var kept = List<Cause>(), replaced = List<Text>(), counted = 0, place = 0
  for cause in found {
    if counted_option(cause) is some(code) {
      counted += 1
      if counted > kept_count and not (needs_file and cause.withdraws()) {
        replaced.push(code)
        place = kept.size
        continue
      }
    }

    if cause.withdraws() { needs_file = false }
    kept.push(cause)
  }

  // Keeping a failed file's line can leave just one to replace, which would save nothing.
  if replaced.size == 1 { return found }
  kept.insert(place, :more_options(replaced))
  kept
}
