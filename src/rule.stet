// Rules as their author wrote them, and what's derived from them.

import ./condition { Condition, Joiner, join }

pub data Rule { name: Text, condition: Condition }

// A condition that follows from the rules with these names.
pub data Derived { condition: Condition, sources: Set<Text> }

pub fn Derived.source_names(self) -> List<Text> { @sources.keys().sorted() }

// Splits "a and b" in two, so that each half can be combined or dropped by itself.
pub fn Derived.pieces(self) -> List<Derived> {
  @condition.parts(:all).map(part => Derived { condition: part, sources: @sources })
}

// Returns the one rule that says that all of these hold, or that any does.
pub fn joined(joiner: Joiner, rules: [Derived]) -> Derived {
  var sources = Set<Text>()
  for each in rules { sources.add_all(each.sources) }
  Derived { condition: join(joiner, rules.map(each => each.condition)), sources }
}
