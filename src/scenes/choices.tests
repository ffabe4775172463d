// Choices, whether they're met or not, and the units that are narrowed.
import tasks
import server/scenarios { power_loss, read_file, remove_file, wait, write_file }
import ../main {
  Department, accepted_without_physics, deliver, finish_import, import_at_once, play,
  printed_report, refusal, run_import, start_import, with_college,
}

with scenarios

// Chemistry can follow math or art. Physics, which it could also follow, never delivers.
const chemistry_with_choices = """
  unit CHEM1 Bonds
    requires PHYS1 or MATH2 or ART1
    requires ART1 or TYPO or MATH1 or PHYS1
    requires CHEM9 or MATH1 or ART1
  end

  """

fn expect_chemistry_narrowed() {
  expect read_file("out/accepted.outline") == """
    unit CHEM1 Bonds
      requires MATH2 or ART1
      requires ART1 or MATH1
      requires MATH1 or ART1
    {accepted_without_physics}
    """
  expect read_file("out/report.txt") == """
    narrowed CHEM1: option PHYS1 is withdrawn because physics.outline failed
    narrowed CHEM1: option TYPO isn't in the catalog
    narrowed CHEM1: option CHEM9 isn't in the catalog
    withdrawn PHYS1: physics.outline is missing

    """
}

test "a catalog that lists a unit coded 'or' is refused" {
  with_college(() => {
    expect import_at_once("A m\nor m\n", [("m", "unit A Algebra\nend\n")])
      == refusal("catalog: line 2: 'or' can't be a unit's code")
  })
}

test "a choice that's badly written makes its file invalid" {
  outlines: [(Str, [u8])] = [
    ("a", "unit A Algebra\n  requires B or\nend\n"),
    ("b", "unit B Biology\n  requires A, C or D\nend\n"),
    ("c", "unit C Civics\n  requires A or or or B\nend\n"),
    ("d", "unit D Design\nunit or Operations Research\nend\n"),
    ("e", "unit E Ethics\n  requires A or B,\nend\n"),
    ("f", "unit F French\n  requires OR\nend\n"),
  ]
  with_college(() => {
    result = import_at_once("A a\nB b\nC c\nD d\nE e\nF f\n", outlines)
    expect result.exit_code == 1
    expect result.stdout == """
      withdrawn A: a.outline is invalid (line 2: expected 'requires CODE or CODE...')
      withdrawn B: b.outline is invalid (line 2: expected 'requires CODE or CODE...')
      withdrawn C: c.outline is invalid (line 2: expected 'requires CODE or CODE...')
      withdrawn D: d.outline is invalid (line 2: 'or' can't be a unit's code)
      withdrawn E: e.outline is invalid (line 2: a unit's code can only have ASCII letters, digits, '-', '_' and '.')
      rejected F: requires OR, which isn't in the catalog

      """
  })
}

test "an option can be the way out of a circle" {
  outlines: [(Str, [u8])] = [
    ("m", "unit A Sink or Swim\n  requires B or C\nend\n"),
    ("n", "unit B Biology\n  requires A\nend\n"),
    ("o", "unit C Civics\nend\n"),
  ]
  with_college(() => {
    result = import_at_once("A m\nB n\nC o\n", outlines)
    expect result.exit_code == 0
    expect result.stdout == "accepted C\naccepted A\naccepted B\n"
  })
}

test "each unmet choice and each of its options gets a line, but only once" {
  m = """
    unit A Algebra
      requires X or TYPO or X
      requires R or R
      requires R or X or Y
      requires X or TYPO
    unit D Design
      requires A
    end

    """
  with_college(() => {
    result = import_at_once("A m\nD m\nR m\nY y\nX x\n", [("m", m), ("y", "unit Y Yoga\n")])
    expect result.exit_code == 1
    expect result.stdout == """
      withdrawn A: requires R, which is rejected
      withdrawn A: requires X or TYPO, and none was accepted
      withdrawn A: option X is withdrawn because x.outline failed
      withdrawn A: option TYPO isn't in the catalog
      withdrawn A: requires R or X or Y, and none was accepted
      withdrawn A: option R is rejected
      withdrawn A: option Y is withdrawn because y.outline failed
      withdrawn D: requires A, which is withdrawn because y.outline failed
      rejected R: m.outline doesn't describe it
      withdrawn Y: y.outline is half written (it has no 'end' line)
      withdrawn X: x.outline is missing

      """
  })
}

test "a met choice makes no circle, and withdraws nothing" {
  m = """
    unit K Knots
    unit A Algebra
      requires X or B or TYPO or K
      requires R
    unit B Biology
      requires A
    unit D Design
      requires B
    end

    """
  with_college(() => {
    result = import_at_once("A m\nB m\nD m\nK m\nR m\nX x\n", [("m", m)])
    expect result.exit_code == 1
    expect result.stdout == """
      accepted K
      rejected A: requires R, which is rejected
      rejected B: requires A, which is rejected because of R
      rejected D: requires B, which is rejected because of R
      rejected R: m.outline doesn't describe it
      withdrawn X: x.outline is missing

      """
  })
}

test "a circle of choices with no way out is rejected, or withdrawn" {
  m = """
    unit A Algebra
      requires A or B
    unit B Biology
      requires A
    unit P Poetry
      requires Q or R
    unit Q Quanta
      requires P
    unit R Rhetoric
      requires P or X
    end

    """
  with_college(() => {
    result = import_at_once("A m\nB m\nP m\nQ m\nR m\nX x\n", [("m", m)])
    expect result.exit_code == 1
    expect result.stdout == """
      rejected A: requires A or B, and none was accepted
      rejected A: option A leads back to it in a circle
      rejected A: option B leads back to it in a circle
      rejected B: requires A, which leads back to it in a circle
      withdrawn P: requires Q or R, and none was accepted
      withdrawn P: option Q leads back to it in a circle
      withdrawn P: option R leads back to it in a circle
      withdrawn P: its circle depends on x.outline, which failed
      withdrawn Q: requires P, which leads back to it in a circle
      withdrawn Q: its circle depends on x.outline, which failed
      withdrawn R: requires P or X, and none was accepted
      withdrawn R: option P leads back to it in a circle
      withdrawn R: option X is withdrawn because x.outline failed
      withdrawn X: x.outline is missing

      """
  })
}

test "a narrowed unit gets a line for each lost option, in its place among the rejections" {
  m = """
    unit B Biology
    unit A Algebra
      requires TYPO or X or B
      requires S or B or X or A
    unit D Design
      requires A
    unit S Statics
      requires R
    end

    """
  with_college(() => {
    result = import_at_once("X x\nA m\nR m\nS m\nB m\nD m\n", [("m", m)])
    expect result.exit_code == 1
    expect result.stdout == """
      accepted B
      accepted A
      accepted D
      withdrawn X: x.outline is missing
      narrowed A: option TYPO isn't in the catalog
      narrowed A: option X is withdrawn because x.outline failed
      narrowed A: option S is rejected because of R
      rejected R: m.outline doesn't describe it
      rejected S: requires R, which is rejected

      """
  })
}

test "a lost option alone makes the exit code 1" {
  with_college(() => {
    result = import_at_once("A m\nB m\n", [
      ("m", "unit A Algebra\n  requires B or MATH11\nunit B Biology\nend\n"),
    ])
    expect result.exit_code == 1
    expect result.stdout
      == "accepted B\naccepted A\nnarrowed A: option MATH11 isn't in the catalog\n"
  })
}

test "an option that requires a narrowed unit isn't in a circle with it" {
  m = "unit K Knots\nunit A Algebra\n  requires B or K\nunit B Biology\n  requires A TYPO\nend\n"
  with_college(() => {
    expect printed_report(import_at_once("A m\nB m\nK m\n", [("m", m)]).stdout) == """
      narrowed A: option B is rejected
      rejected B: requires TYPO, which isn't in the catalog

      """
  })
}

test "a unit doesn't wait for its other options, and they're only lost at the end" {
  with_college(() => {
    write_file(Department.chemistry.path(), chemistry_with_choices)
    deliver([:art])
    process = start_import()
    wait(59s)
    expect process.stdout() == "accepted ART1\naccepted CHEM1\n"
    deliver([:math])
    expect process.wait_for_exit(2s) == 1
    expect_chemistry_narrowed()
  })
}

test "choices give the same results whichever file finishes first" {
  (art, chemistry, math) = (each(0, 10, 20), each(0, 10, 20), each(0, 10, 20))
  with_college(() => {
    (result, _, _, _) = tasks.all(
      () => run_import(),
      () => play(:art, :late(art)),
      () => play(:math, :late(math)),
      () => {
        wait(1s * chemistry)
        write_file(Department.chemistry.path(), chemistry_with_choices)
      },
    )
    expect result.exit_code == 1
    expect_chemistry_narrowed()
  })
}

test "an interrupted run keeps the options that haven't been accepted yet" {
  with_college(() => {
    write_file(Department.chemistry.path(), chemistry_with_choices)
    deliver([:art])
    process = start_import()
    wait(50s)
    if each(true, false) {
      power_loss()
    } else {
      process.signal(:term)
      expect process.wait_for_exit(1s) == 143
    }

    remove_file(Department.chemistry.path())
    deliver([:math])
    expect run_import().exit_code == 1
    expect_chemistry_narrowed()
  })
}

// This leaves out disk errors, which can rightly make a missing file unreadable.
test "a crash doesn't change what's narrowed" {
  with_college(() => {
    write_file(Department.chemistry.path(), chemistry_with_choices)
    deliver([:art, :math])
    _ = simulate(except: [:error], () => run_import())
    finish_import()
    expect_chemistry_narrowed()
  })
}
