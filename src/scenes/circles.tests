// Units whose plain prerequisites go round in a circle.
import server/scenarios { write_file }
import ../main {
  Department, announced, deliver, import_at_once, printed_report, start_import, with_college,
}

with scenarios

test "a circle is rejected without waiting for the deadline" {
  with_college(() => {
    deliver([:art, :chemistry, :physics])
    write_file(Department.math.path(), "unit MATH1 A\nunit MATH2 B\n requires MATH1 PHYS1\nend")
    process = start_import()
    expect process.wait_for_exit(1s) == 1
    expect announced(process.stdout()).sorted() == ["ART1", "MATH1"]
    expect printed_report(process.stdout()) == """
      rejected CHEM1: requires PHYS1, which is rejected
      rejected PHYS1: requires MATH2, which leads back to it in a circle
      rejected MATH2: requires PHYS1, which leads back to it in a circle

      """
  })
}

test "a unit that only depends on a failed file through its circle is told which file" {
  m = "unit A Algebra\n  requires B\nunit B Biology\n  requires A C\n"
    + "unit D Design\n  requires A\nunit E Ethics\nend\n"
  with_college(() => {
    result = import_at_once("A m\nB m\nC x\nD m\nE m\n", [("m", m)])
    expect result.exit_code == 1
    expect result.stdout == """
      accepted E
      withdrawn A: requires B, which leads back to it in a circle
      withdrawn A: its circle depends on x.outline, which failed
      withdrawn B: requires A, which leads back to it in a circle
      withdrawn B: requires C, which is withdrawn because x.outline failed
      withdrawn C: x.outline is missing
      withdrawn D: requires A, which is withdrawn because x.outline failed

      """
  })
}

test "of several failed files behind a circle, the one whose unit is first in the catalog is named" {
  m = "unit A Algebra\n  requires B TYPO C\nunit B Biology\n  requires X A\n"
    + "unit C Civics\n  requires A Y\nend\n"
  with_college(() => {
    result = import_at_once("A m\nB m\nC m\nY y\nX x\n", [("m", m), ("y", "unit Y Yoga\n")])
    expect result.exit_code == 1
    expect result.stdout == """
      withdrawn A: requires B, which leads back to it in a circle
      withdrawn A: requires TYPO, which isn't in the catalog
      withdrawn A: requires C, which leads back to it in a circle
      withdrawn A: its circle depends on y.outline, which failed
      withdrawn B: requires X, which is withdrawn because x.outline failed
      withdrawn B: requires A, which leads back to it in a circle
      withdrawn C: requires A, which leads back to it in a circle
      withdrawn C: requires Y, which is withdrawn because y.outline failed
      withdrawn Y: y.outline is half written (it has no 'end' line)
      withdrawn X: x.outline is missing

      """
  })
}

test "a circle gets no line for a failed file that it doesn't need, or that's already named" {
  m = "unit A Algebra\n  requires B\nunit B Biology\n  requires A\n"
    + "unit S Statics\n  requires S X\nend\n"
  with_college(() => {
    result = import_at_once("A m\nB m\nS m\nX x\n", [("m", m)])
    expect result.exit_code == 1
    expect result.stdout == """
      rejected A: requires B, which leads back to it in a circle
      rejected B: requires A, which leads back to it in a circle
      withdrawn S: requires itself
      withdrawn S: requires X, which is withdrawn because x.outline failed
      withdrawn X: x.outline is missing

      """
  })
}
