fn all_of(prerequisites: [Text]) -> Requirements { Requirements { prerequisites } }
fn one_of_each(choices: [List<Text>]) -> Requirements { Requirements { choices } }

test "a unit is held until its last prerequisite is accepted" {
  var admissions = Admissions.new()
  expect admissions.offer("D", all_of(["C"])).is_empty()
  expect admissions.offer("C", all_of(["A", "B"])).is_empty()
  expect admissions.offer("A", all_of([])) == ["A"]
  expect not admissions.is_accepted("C")
  expect admissions.offer("B", all_of(["A"])) == ["B", "C", "D"]
}

test "a circle holds up only the units that depend on it" {
  var admissions = Admissions.new()
  expect admissions.offer("A", all_of(["B"])).is_empty()
    and admissions.offer("B", all_of(["A"])).is_empty()
  expect admissions.offer("C", all_of(["C"])).is_empty()
    and admissions.offer("D", all_of(["A"])).is_empty()
  expect admissions.offer("E", all_of([])) == ["E"]
}

test "a choice is met by whichever option is accepted first, and only once" {
  (first, second) = each(("B", "C"), ("C", "B"))
  var admissions = Admissions.new()
  expect admissions.offer("A", one_of_each([["B", "C"]])).is_empty()
  expect admissions.offer(first, all_of([])) == [first, "A"]
  expect admissions.offer(second, all_of([])) == [second]
}

test "a second option of one choice doesn't meet another" {
  var admissions = Admissions.new()
  expect admissions.offer("A", one_of_each([["B", "C"], ["D", "E"]])).is_empty()
  expect admissions.offer("B", all_of([])) == ["B"] and admissions.offer("C", all_of([])) == ["C"]
  expect admissions.offer("E", all_of([])) == ["E", "A"]
}

test "an option can be the way out of a circle" {
  var admissions = Admissions.new()
  expect admissions.offer("A", one_of_each([["A", "B", "C"]])).is_empty()
  expect admissions.offer("B", all_of(["A"])).is_empty()
  expect admissions.offer("C", all_of([])) == ["C", "A", "B"]
}

type Code = a | b | c | d | e

fn names(codes: [Code]) -> List<Text> { codes.map(code => copy code.name) }

fn can_follow(needs: Requirements, accepted: Set<Text>) -> Bool {
  needs.prerequisites.all(other => accepted.has(other))
    and needs.choices.all(choice => choice.any(option => accepted.has(option)))
}

// Goes over all the units again and again, until no more can be accepted.
fn model(offered: Map<Text, Requirements>) -> Set<Text> {
  var accepted = Set<Text>()
  for _ in Code.all {
    for code, needs in offered {
      if can_follow(needs, accepted) { accepted.add(code) }
    }
  }

  accepted
}

test "each unit is accepted once, as soon as a plain model accepts it" (
  offers: List<(Code, List<Code>, List<(Code, List<Code>)>)>,
) {
  max_choices = each(0, 1, 3)
  var admissions = Admissions.new(), offered = Map<Text, Requirements>(), accepted = Set<Text>()
  for (code, prerequisites, choices) in offers {
    if offered.has(code.name) { continue }

    // With more, nearly all would be circles.
    needs = Requirements {
      prerequisites: names(prerequisites.first_items(2)),
      choices: choices.first_items(max_choices)
        .map(((first, rest)) => names([first]) + names(rest)),
    }

    offered[code.name] = needs
    for name in admissions.offer(code.name, needs) {
      expect can_follow(offered[name], accepted)
      expect accepted.add(name)
    }

    expect accepted == model(offered)
  }
}
