// Units that have so many options that their lines are shortened.
import server/scenarios { read_file }
import ../main { import_at_once, printed_report, with_college }

with scenarios

// Imports a college in which only department m delivers, and which has something to report.
fn expect_printed_and_saved(units: Str, m: Str, printed: Str) {
  with_college(() => {
    result = import_at_once(units, [("m", m)])
    expect result.exit_code == 1
    expect result.stdout == printed
    expect read_file("out/report.txt") == printed_report(printed)
  })
}

test "of five lost options, three keep their lines and the rest share one" {
  m = """
    unit A Algebra
      requires C or D or B or E or F or G
    unit B Biology
    end

    """
  expect_printed_and_saved("A m\nB m\nC x\nD x\nE x\nF x\nG x\n", m, """
    accepted B
    accepted A
    narrowed A: option C is withdrawn because x.outline failed
    narrowed A: option D is withdrawn because x.outline failed
    narrowed A: option E is withdrawn because x.outline failed
    narrowed A: 2 more options weren't accepted: F G
    withdrawn C: x.outline is missing
    withdrawn D: x.outline is missing
    withdrawn E: x.outline is missing
    withdrawn F: x.outline is missing
    withdrawn G: x.outline is missing

    """)
}

test "four lines aren't shortened, and an unknown or repeated option doesn't count" {
  m = """
    unit A Algebra
      requires B or C or D or TYPO
      requires F or E or D or C or B
    unit B Biology
    end

    """
  expect_printed_and_saved("A m\nB m\nC m\nD m\nE m\nF m\n", m, """
    accepted B
    accepted A
    narrowed A: option C is rejected
    narrowed A: option D is rejected
    narrowed A: option TYPO isn't in the catalog
    narrowed A: option F is rejected
    narrowed A: option E is rejected
    rejected C: m.outline doesn't describe it
    rejected D: m.outline doesn't describe it
    rejected E: m.outline doesn't describe it
    rejected F: m.outline doesn't describe it

    """)
}

test "the shared line stands where the last that it replaces stood, and unknown options stay" {
  m = """
    unit A Algebra
      requires G or T1 or F or E or D or T2
      requires D or B or C or T3
    end

    """
  expect_printed_and_saved("A m\nB m\nC m\nD m\nE m\nF m\nG m\n", m, """
    rejected A: requires G or T1 or F or E or D or T2, and none was accepted
    rejected A: option G is rejected
    rejected A: option T1 isn't in the catalog
    rejected A: option F is rejected
    rejected A: option E is rejected
    rejected A: option T2 isn't in the catalog
    rejected A: requires D or B or C or T3, and none was accepted
    rejected A: 3 more options weren't accepted: D B C
    rejected A: option T3 isn't in the catalog
    rejected B: m.outline doesn't describe it
    rejected C: m.outline doesn't describe it
    rejected D: m.outline doesn't describe it
    rejected E: m.outline doesn't describe it
    rejected F: m.outline doesn't describe it
    rejected G: m.outline doesn't describe it

    """)
}

test "plain prerequisites' lines aren't counted or replaced" {
  m = """
    unit A Algebra
      requires C or D or E or F or G
    unit B Biology
      requires C D E F G
      requires A or C
    end

    """
  expect_printed_and_saved("A m\nB m\nC x\nD x\nE x\nF x\nG x\n", m, """
    withdrawn A: requires C or D or E or F or G, and none was accepted
    withdrawn A: option C is withdrawn because x.outline failed
    withdrawn A: option D is withdrawn because x.outline failed
    withdrawn A: option E is withdrawn because x.outline failed
    withdrawn A: 2 more options weren't accepted: F G
    withdrawn B: requires C, which is withdrawn because x.outline failed
    withdrawn B: requires D, which is withdrawn because x.outline failed
    withdrawn B: requires E, which is withdrawn because x.outline failed
    withdrawn B: requires F, which is withdrawn because x.outline failed
    withdrawn B: requires G, which is withdrawn because x.outline failed
    withdrawn B: requires A or C, and none was accepted
    withdrawn B: option A is withdrawn because x.outline failed
    withdrawn B: option C is withdrawn because x.outline failed
    withdrawn C: x.outline is missing
    withdrawn D: x.outline is missing
    withdrawn E: x.outline is missing
    withdrawn F: x.outline is missing
    withdrawn G: x.outline is missing

    """)
}

test "a met choice's options aren't counted for a unit that wasn't accepted" {
  m = """
    unit K Knots
    unit A Algebra
      requires F or E or K
      requires B or C or D or A or E
      requires B or C
    unit B Biology
      requires A
    end

    """
  expect_printed_and_saved("A m\nB m\nC m\nD m\nE m\nF m\nK m\n", m, """
    accepted K
    rejected A: requires B or C or D or A or E, and none was accepted
    rejected A: option B leads back to it in a circle
    rejected A: option C is rejected
    rejected A: option D is rejected
    rejected A: 2 more options weren't accepted: A E
    rejected A: requires B or C, and none was accepted
    rejected B: requires A, which leads back to it in a circle
    rejected C: m.outline doesn't describe it
    rejected D: m.outline doesn't describe it
    rejected E: m.outline doesn't describe it
    rejected F: m.outline doesn't describe it

    """)
}

test "options are shortened in the file's order, for each unit by itself" {
  m = """
    unit K Knots
    unit A Algebra
      requires K or H or G
      requires F or K or E or H
      requires D or C or K
    unit B Biology
      requires A or C or D
    end

    """
  expect_printed_and_saved("C m\nD m\nE m\nA m\nB m\nK m\nF m\nG m\nH m\n", m, """
    accepted K
    accepted A
    accepted B
    rejected C: m.outline doesn't describe it
    rejected D: m.outline doesn't describe it
    rejected E: m.outline doesn't describe it
    narrowed A: option H is rejected
    narrowed A: option G is rejected
    narrowed A: option F is rejected
    narrowed A: 3 more options weren't accepted: E D C
    narrowed B: option C is rejected
    narrowed B: option D is rejected
    rejected F: m.outline doesn't describe it
    rejected G: m.outline doesn't describe it
    rejected H: m.outline doesn't describe it

    """)
}

test "a withdrawn unit keeps the first line that names a failed file, if it would have no other" {
  m = """
    unit A Algebra
      requires B or C or D or E or Y or X
    unit F Finance
      requires B or C or D or X or E
    unit K Knots
    unit N Narrowed
      requires B or C or D or X or E or K
    end

    """
  expect_printed_and_saved("A m\nB m\nC m\nD m\nE m\nF m\nK m\nN m\nX x\nY y\n", m, """
    accepted K
    accepted N
    withdrawn A: requires B or C or D or E or Y or X, and none was accepted
    withdrawn A: option B is rejected
    withdrawn A: option C is rejected
    withdrawn A: option D is rejected
    withdrawn A: option Y is withdrawn because y.outline failed
    withdrawn A: 2 more options weren't accepted: E X
    rejected B: m.outline doesn't describe it
    rejected C: m.outline doesn't describe it
    rejected D: m.outline doesn't describe it
    rejected E: m.outline doesn't describe it
    withdrawn F: requires B or C or D or X or E, and none was accepted
    withdrawn F: option B is rejected
    withdrawn F: option C is rejected
    withdrawn F: option D is rejected
    withdrawn F: option X is withdrawn because x.outline failed
    withdrawn F: option E is rejected
    narrowed N: option B is rejected
    narrowed N: option C is rejected
    narrowed N: option D is rejected
    narrowed N: 2 more options weren't accepted: X E
    withdrawn X: x.outline is missing
    withdrawn Y: y.outline is missing

    """)
}
