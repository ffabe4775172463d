test "a unit is held until its last prerequisite is accepted" {
  var admissions = Admissions.new()
  expect admissions.offer("D", ["C"]).is_empty()
  expect admissions.offer("C", ["A", "B"]).is_empty()
  expect admissions.offer("A", []) == ["A"]
  expect not admissions.is_accepted("C")
  expect admissions.offer("B", ["A"]) == ["B", "C", "D"]
}

test "a circle holds up only the units that depend on it" {
  var admissions = Admissions.new()
  expect admissions.offer("A", ["B"]).is_empty() and admissions.offer("B", ["A"]).is_empty()
  expect admissions.offer("C", ["C"]).is_empty() and admissions.offer("D", ["A"]).is_empty()
  expect admissions.offer("E", []) == ["E"]
}

type Code = a | b | c | d | e

// Goes over all the units again and again, until no more can be accepted.
fn model(offered: Map<Code, List<Code>>) -> Set<Text> {
  var accepted = Set<Text>()
  for _ in Code.all {
    for code, prerequisites in offered {
      if prerequisites.all(other => accepted.has(other.name)) { accepted.add(code.name) }
    }
  }

  accepted
}

test "each unit is accepted once, as soon as a plain model accepts it" (
  offers: List<(Code, List<Code>)>,
) {
  var admissions = Admissions.new(), offered = Map<Code, List<Code>>(), accepted = Set<Text>()
  for (code, all_prerequisites) in offers {
    if offered.has(code) { continue }
    prerequisites = all_prerequisites.first_items(2)  // With more, nearly all would be circles.
    offered[code] = prerequisites
    for name in admissions.offer(code.name, prerequisites.map(other => copy other.name)) {
      unit = Code.from_name(name) else panic("it was offered")
      expect offered[unit].all(other => accepted.has(other.name))
      expect accepted.add(name)
    }

    expect accepted == model(offered)
  }
}
