// Files that are rewritten while they're read.
import file_details
import io
import system { FileTime }
import tasks
import server/scenarios { read_file, wait, write_file }
import ../main {
  Department, as_another_program, at_each_operation, run_import, start_at_once, start_import,
  with_college,
}

with scenarios

// Empties math's file and writes it again, as `cp` does, so that a read that's under way sees it.
fn rewrite_math(contents: Str) {
  as_another_program(() => {
    file = io.open_to_write("inbox/math.outline")
    file.resize(0)
    file.add(contents)
  })
}

// Gives math's file the same date every time, as `cp -p` does with versions of one date.
fn put_back_date() {
  date = FileTime.from_seconds(1_700_000_000)
  as_another_program(() => file_details.set_times("inbox/math.outline", date, date))
}

// The comment makes it too long to be read in one piece.
fn long_outline(title: Str, ending: Str) -> Text {
  "unit MATH1 {title}\n#{"x".repeat(300_000)}\nunit MATH2 {title}\n{ending}"
}

fn expect_one_version() {
  expect ["Old", "New"].any(
    title => read_file("out/accepted.outline") == "unit MATH1 {title}\nunit MATH2 {title}\nend\n"
  )
}

// What a department does to its file, after a pause of so many milliseconds.
type Rewrite { pause: Milliseconds, is_new: Bool, is_longer: Bool, keeps_date: Bool }
type Milliseconds = Int where 0 <= it <= 20

test "a file that's rewritten at any file operation is imported as one version or the other" {
  (old_ending, new_ending) =
    each(("end\n", "end\n"), ("end\n", "end\n# Longer"), ("end\n# Longer", "end\n"))
  with_college(() => {
    write_file("catalog", "MATH1 math\nMATH2 math\n")
    write_file(Department.math.path(), long_outline("Old", old_ending))
    process = start_import()
    (exit_code, _) = at_each_operation(process, () => rewrite_math(long_outline("New", new_ending)))
    expect exit_code == 0
    expect_one_version()
  })
}

test "two versions of the same date aren't mixed, even if they have the same size" {
  new_ending = each("end\n", "# Longer\nend\n")
  with_college(() => {
    write_file("catalog", "MATH1 math\nMATH2 math\n")
    write_file(Department.math.path(), long_outline("Old", "end\n"))
    put_back_date()
    process = start_at_once()
    (exit_code, _) = at_each_operation(process, () => {
      rewrite_math(long_outline("New", new_ending))
      put_back_date()
    })

    expect exit_code == 0
    expect_one_version()
  })
}

test "however a department switches between versions, one of them is imported" (
  rewrites: [Rewrite; 6],
) {
  with_college(() => {
    write_file("catalog", "MATH1 math\nMATH2 math\n")
    write_file(Department.math.path(), long_outline("Old", "end\n"))
    put_back_date()
    (result, _) = simulate(
      only: [],
      () => tasks.all(
        () => run_import(),
        () => for rewrite in rewrites {
          wait(1ms * rewrite.pause)
          title = if rewrite.is_new { "New" } else { "Old" }
          rewrite_math(long_outline(title, if rewrite.is_longer { "end\n#" } else { "end\n" }))
          if rewrite.keeps_date { put_back_date() }
        },
      ),
    )
    expect result.exit_code == 0
    expect_one_version()
  })
}
