import ./catalog
import ./outline

// Returns a term in which the absent department's file is missing, and the other's has these units.
fn settled_term(units: Str) -> Term {
  var settled = Term.new(catalog.parse("A present\nB present\nC present\nD present\nABSENT absent"))
  _ = settled.record("absent", :failed(:missing))
  _ = settled.record("present", :received(outline.parse("{units}\nend")))
  settled
}

fn causes_of(settled: Term, code: Str) -> List<Cause> {
  Analysis.new(settled).causes(settled, code)
}

fn is_withdrawn(settled: Term, code: Str) -> Bool {
  causes_of(settled, code).any(cause => cause.withdraws())
}

test "a failed file is blamed all along a chain" {
  settled = settled_term("unit A a\nrequires B C\nunit B b\nrequires ABSENT\nunit C c")
  expect causes_of(settled, "ABSENT") == [:file_failed("absent", :missing)]
  expect causes_of(settled, "B") == [:prerequisite("ABSENT", :withdrawn("absent"))]
  expect causes_of(settled, "A") == [:prerequisite("B", :withdrawn("absent"))]
  expect causes_of(settled, "C").is_empty()
  expect is_withdrawn(settled, each("A", "B", "ABSENT"))
}

test "a unit that only depends on a circle isn't said to be in it" {
  settled = settled_term(
    "unit A a\nrequires B\nunit B b\nrequires C\nunit C c\nrequires B\nunit D d\nrequires D"
  )
  expect causes_of(settled, "A") == [:prerequisite("B", :rejected("B"))]
  expect causes_of(settled, "B") == [:prerequisite("C", :circle)]
  expect causes_of(settled, "C") == [:prerequisite("B", :circle)]
  expect causes_of(settled, "D") == [:prerequisite("D", :circle)]
  expect not is_withdrawn(settled, each("A", "B", "C", "D"))
}

test "a unit that's left out or unknown is blamed all along a chain" {
  settled = settled_term("unit A a\nrequires B\nunit B b\nrequires C\nunit C c\nrequires X")
  expect causes_of(settled, "A") == [:prerequisite("B", :rejected("C"))]
  expect causes_of(settled, "C") == [:prerequisite("X", :unknown)]
  expect causes_of(settled, "D") == [:not_described("present")]
}

test "a unit with several causes gets them all" {
  settled = settled_term("unit A a\nrequires X A B ABSENT C\nunit B b")
  expect causes_of(settled, "A") == [
    :prerequisite("X", :unknown),
    :prerequisite("A", :circle),
    :prerequisite("ABSENT", :withdrawn("absent")),
    :prerequisite("C", :rejected("C")),
  ]
  expect is_withdrawn(settled, "A")
}

// Of the units whose files failed, ZOO1 is before ART1 in the catalog, though it's further along
// the chain, and its department comes later, fails later and sorts later. BAD is before both, but
// its file didn't fail.
test "of several faults behind a prerequisite, the first unit whose file failed is blamed" {
  var settled = Term.new(
    catalog.parse("ART0 art\nBAD present\nZOO1 zoology\nART1 art\nA present\nB present\nC present")
  )
  present = "unit A a\nrequires B\nunit B b\nrequires BAD ART1 C\nunit C c\nrequires ZOO1\nend"
  _ = settled.record("art", :failed(:missing))
  _ = settled.record("zoology", :failed(:missing))
  _ = settled.record("present", :received(outline.parse(present)))
  expect causes_of(settled, "A") == [:prerequisite("B", :withdrawn("zoology"))]
}
