// Rules as their author wrote them, and what's derived from them.

import ./condition { Condition, Joiner, join }
import ./point { Fields }
import ./valuation { Valuation }

pub data Rule { name: Text, condition: Condition }

// A condition that follows from the rules with these names.
pub data Derived { condition: Condition, sources: Set<Text> }

// Some values, and the names of some rules that they're supposed to pass. Claims about every
// scenario cover both a derived rule's condition and its sources.
pub spec data Scenario { point: Valuation, passed: Set<Text> }

pub spec fn Derived.is_right(self, scenario: Scenario) -> Bool {
  not scenario.passed.has_all(@sources) or @condition.holds(scenario.point)
}

pub spec fn all_right(rules: [Derived], scenario: Scenario) -> Bool {
  every each in rules { each.is_right(scenario) }
}

pub spec fn entails(fields: Fields, premises: [Derived], conclusions: [Derived]) -> Bool {
  every scenario: Scenario {
    if scenario.point.fits(fields) and all_right(premises, scenario) {
      all_right(conclusions, scenario)
    }
  }
}

pub fn Derived.source_names(self) -> List<Text> { @sources.keys().sorted() }

// Splits "a and b" in two, so that each half can be combined or dropped by itself.
pub fn Derived.pieces(self) -> List<Derived> {
  claim every scenario: Scenario {
    if @is_right(scenario) { all_right(result, scenario) }
  }

  @condition.parts(:all).map(part => Derived { condition: part, sources: @sources })
}

// Returns the one rule that says that all of these hold, or that any does.
pub fn joined(joiner: Joiner, rules: [Derived]) -> Derived {
  claim every each in rules { result.sources.has_all(each.sources) }
  claim every scenario: Scenario {
    if joiner == :all and all_right(rules, scenario) { result.is_right(scenario) }
  }

  claim every scenario: Scenario {
    if joiner == :any and (any each in rules { each.is_right(scenario) }) {
      result.is_right(scenario)
    }
  }

  var sources = Set<Text>()
  for each in rules { sources.add_all(each.sources) }
  Derived { condition: join(joiner, rules.map(each => each.condition)), sources }
}
