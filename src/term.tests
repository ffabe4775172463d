fn new_term() -> Term {
  Term.new(catalog.parse("PHYS1 physics\nMATH2 math\nMATH1 math\nART1 art"))
}

fn Term.receive(edit self, department: Str, contents: Str) -> List<Text> {
  @record(department, :received(outline.parse(contents)))
}

test "a unit is held for a prerequisite in another department's file" {
  var term = new_term()
  expect term.receive("physics", "unit PHYS1 Mechanics\nrequires MATH1\nend").is_empty()
  expect term.receive("math", "unit MATH1 Calculus\nend") == ["MATH1", "PHYS1"]
  expect term.accepted().format()
    == "unit PHYS1 Mechanics\n  requires MATH1\nunit MATH1 Calculus\nend\n"
}

test "a department can't describe a unit that isn't its own" {
  var term = new_term()
  expect term.receive("art", "unit MATH1 Forged\nunit ART9 Unlisted\nunit ART1 Drawing\nend")
    == ["ART1"]
  expect term.receive("math", "unit MATH1 Calculus\nunit MATH2 Algebra\nrequires ART9\nend")
    == ["MATH1"]
  expect term.accepted().format() == "unit MATH1 Calculus\nunit ART1 Drawing\nend\n"
}

test "a term is settled once every file has been received or has failed" {
  var term = new_term()
  _ = term.receive("art", "end")
  _ = term.receive("physics", "end")
  expect not term.is_settled()
  expect term.record("math", :failed(:missing)).is_empty()
  expect term.is_settled()
}

test "the result has the options that were accepted by the end, and its lines aren't merged" {
  var term = new_term()
  physics = """
    unit PHYS1 Mechanics
      requires MATH2 or ART1 or MATH1
      requires MATH1
      requires MATH1 or TYPO
      requires MATH2 or MATH1
      requires PHYS1 or MATH1
    end
    """
  expect term.receive("physics", physics).is_empty()
  expect term.receive("math", "unit MATH1 Calculus\nend") == ["MATH1", "PHYS1"]
  expect term.receive("art", "unit ART1 Drawing\nend") == ["ART1"]
  expect term.accepted().format() == """
    unit PHYS1 Mechanics
      requires MATH1
      requires ART1 or MATH1
      requires MATH1
      requires MATH1
      requires PHYS1 or MATH1
    unit MATH1 Calculus
    unit ART1 Drawing
    end

    """
}
