// What holds in `shorten` once it has gone through the lines before `at`.
part of shortening

// Each line so far is either kept or replaced, and nothing else is.
spec fn accounts_for_lines(found: [Cause], at: Int, kept: [Cause], replaced: [Text]) -> Bool {
  require 0 <= at <= found.size

  done = found[..at]
  (every option: Text {
    times_named(kept, option) + replaced.count(named => named == option)
      == times_named(done, option)
  })
    and kept.filter(line => not is_about_known_options(line))
      == done.filter(line => not is_about_known_options(line))
    and (every line in done { counted_option(line) is not none or kept.has(line) })
    and (every line in done {
      kept.has(line) or (line is :option(option, _) and replaced.has(option))
    })
    and (every line in kept { found.has(line) })
    and every option in replaced { has_counted_line(found, option) }
}

// The counted lines that are kept are the first three, and the failed file's once it's reached.
spec fn keeps_few_lines(
  found: [Cause],
  at: Int,
  kept: [Cause],
  replaced: [Text],
  counted: Int,
  file_line: Int?,
) -> Bool {
  require 0 <= at <= found.size

  has_file_line = file_line is some(position) and position < at
  counted == found[..at].count(line => counted_option(line) is not none)
    and counted == counted_lines(found[..at]) == counted_lines(kept) + replaced.size
    and min(counted, 3) <= counted_lines(kept) <= (if has_file_line { 4 } else { 3 })
    and if has_file_line { kept.any(line => line.withdraws()) }
}
