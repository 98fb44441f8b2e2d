// Rules as their author wrote them, and what's derived from them.

import ./condition { Condition }

pub data Rule { name: Text, condition: Condition }

// A condition that follows from the rules with these names.
pub data Derived { condition: Condition, sources: Set<Text> }

// Splits "a and b" in two, so that each half can be combined or dropped by itself.
pub fn Derived.pieces(self) -> List<Derived> {
  @condition.parts(:all).map(part => Derived { condition: part, sources: @sources })
}
