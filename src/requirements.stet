// What a student has to take before a unit.

pub data Requirements {
  // All of these are needed.
  prerequisites: List<Text> = [],
  // One option of each of these is needed.
  choices: List<List<Text>> = [],
}

pub fn Requirements.count(self) -> Size { @prerequisites.size + @choices.size }

// The units that can meet a requirement. The prerequisites are numbered first, and then the
// choices.
pub fn Requirements.options(self, number: Size) -> [Text] {
  require number < @count()

  if number < @prerequisites.size {
    @prerequisites[number..number + 1]
  } else {
    @choices[number - @prerequisites.size]
  }
}

// Whether they're met if just the units that have turns are accepted.
pub spec fn Requirements.are_met(self, turns: Map<Text, Int>) -> Bool {
  (every code in @prerequisites { turns.has(code) }) and every choice in @choices {
    any code in choice { turns.has(code) }
  }
}

// Whether they were met before that turn.
pub spec fn Requirements.are_met_before(self, turns: Map<Text, Int>, turn: Int) -> Bool {
  (every code in @prerequisites { turns.has(code) and turns[code] < turn })
    and every choice in @choices {
      any code in choice { turns.has(code) and turns[code] < turn }
    }
}

// Drops the options that have no turn.
pub fn Requirements.narrow(edit self, turns: Map<Text, Int>) {
  claim @is_narrowed_from(old self, turns)

  @choices = @choices.map(choice => choice.filter(option => turns.has(option)))
}

// Whether these are the given ones, but each choice has just its accepted options, in their order.
pub spec fn Requirements.is_narrowed_from(
  self,
  given: Requirements,
  turns: Map<Text, Int>,
) -> Bool {
  @prerequisites == given.prerequisites
    and @choices.size == given.choices.size
    and every i, choice in @choices {
      choice == given.choices[i].filter(option => turns.has(option))
    }
}
