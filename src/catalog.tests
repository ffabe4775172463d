fn mistake_in(text: Str) -> Text {
  _ = parse(text) catch mistake { return mistake.describe() }
  "none"
}

test "units and departments keep the registrar's order" {
  catalog = parse("# Spring\nZOO1 zoology\nART1\tart\n\nZOO2   zoology\n")
  expect catalog.owners.keys() == ["ZOO1", "ART1", "ZOO2"]
  expect catalog.owners["ART1"] == "art"
  expect catalog.departments() == ["zoology", "art"]
}

test "a mistake is reported with its line" {
  expect mistake_in("A a\nB") == "line 2: expected a unit's code and its department"
  expect mistake_in("A a b") == "line 1: expected a unit's code and its department"
  expect mistake_in("A a\n\nA b") == "line 3: A is listed twice"
  expect mistake_in("A, a")
    == "line 1: a unit's code can only have ASCII letters, digits, '-', '_' and '.'"
}

test "a department's name can't lead to another file" {
  name = each("../math", ".", "Math")
  expect mistake_in("A {name}")
    == "line 1: a department's name can only have a to z, digits, '-' and '_'"
}

test "'or' can't be a unit's code, though it can be a department's name" {
  expect mistake_in("A m\nor m") == "line 2: 'or' can't be a unit's code"
  expect mistake_in("OR or\nore or") == "none"
}
