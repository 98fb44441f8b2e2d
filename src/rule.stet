// Rules as their author wrote them, and what's derived from them.

import ./condition { Condition, Joiner, join }
import ./point { FieldId, Fields, Mention }
import ./valuation { Valuation }

pub data Rule { name: Text, condition: Condition }

// A condition that follows from the rules with these names.
pub data Derived { condition: Condition, sources: Set<Text> }

// Some values, and the names of some rules that they're supposed to pass. Claims about every
// scenario cover both a derived rule's condition and its sources.
pub spec data Scenario { point: Valuation, passed: Set<Text> }

pub spec fn Derived.is_right(self, scenario: Scenario) -> Bool {
  not scenario.passed.has_all(@sources) or @condition.holds(scenario.point)
}

pub spec fn all_right(rules: [Derived], scenario: Scenario) -> Bool {
  every each in rules { each.is_right(scenario) }
}

pub spec fn entails(fields: Fields, premises: [Derived], conclusions: [Derived]) -> Bool {
  every scenario: Scenario {
    if scenario.point.fits(fields) and all_right(premises, scenario) {
      all_right(conclusions, scenario)
    }
  }
}

pub spec fn all_accept(rules: [Derived], point: Valuation) -> Bool {
  every each in rules { each.condition.holds(point) }
}

// Whether the results reject all that the inputs do. This is the converse of `entails`.
pub spec fn is_as_strict(fields: Fields, inputs: [Derived], results: [Derived]) -> Bool {
  every point: Valuation {
    if point.fits(fields) and all_accept(results, point) { all_accept(inputs, point) }
  }
}

// Whether some value of this field makes the point pass the rules.
pub spec fn can_pass(fields: Fields, rules: [Derived], point: Valuation, field: FieldId) -> Bool {
  any other: Valuation {
    other.fits(fields) and other.differs_only_in(point, field) and all_accept(rules, other)
  }
}

// Whether the results reject all that the inputs do for every value of this field.
pub spec fn loses_nothing(
  fields: Fields,
  inputs: [Derived],
  field: FieldId,
  results: [Derived],
) -> Bool {
  every point: Valuation {
    if point.fits(fields) and all_accept(results, point) { can_pass(fields, inputs, point, field) }
  }
}

// Something that went into a derived rule.
pub type Ingredient = source(Text) | mention(Mention)

pub spec fn Derived.lacks(self, ingredient: Ingredient) -> Bool {
  match ingredient {
    :source(name) => not @sources.has(name)
    :mention(mention) => @condition.lacks(mention)
  }
}

pub spec fn none_has(rules: [Derived], ingredient: Ingredient) -> Bool {
  every each in rules { each.lacks(ingredient) }
}

// Whether the results have no source or mention but those that the inputs have.
pub spec fn adds_nothing(inputs: [Derived], results: [Derived]) -> Bool {
  every ingredient: Ingredient {
    if none_has(inputs, ingredient) { none_has(results, ingredient) }
  }
}

// Whether no rule has both ingredients.
pub spec fn none_has_both(rules: [Derived], a: Ingredient, b: Ingredient) -> Bool {
  every each in rules { each.lacks(a) or each.lacks(b) }
}

// Whether the results add nothing, and don't bring two of the inputs' ingredients together either.
pub spec fn mixes_nothing(inputs: [Derived], results: [Derived]) -> Bool {
  adds_nothing(inputs, results) and every a: Ingredient {
    every b: Ingredient {
      if none_has_both(inputs, a, b) { none_has_both(results, a, b) }
    }
  }
}

pub fn Derived.source_names(self) -> List<Text> {
  claim every name: Text { result.has(name) == @sources.has(name) }

  @sources.keys().sorted()
}

// The steps that it takes to copy.
pub fn Derived.steps(self) -> Int { @condition.steps() + @sources.size }

// Splits "a and b" in two, so that each half can be combined or dropped by itself.
pub fn Derived.pieces(self) -> List<Derived> {
  claim every scenario: Scenario {
    if @is_right(scenario) { all_right(result, scenario) }
  }

  claim every ingredient: Ingredient {
    if @lacks(ingredient) { none_has(result, ingredient) }
  }

  claim every point: Valuation { all_accept(result, point) == @condition.holds(point) }

  @condition.parts(:all).map(part => Derived { condition: part, sources: @sources })
}

// Returns the one rule that says that all of these hold, or that any does.
pub fn joined(joiner: Joiner, rules: [Derived]) -> Derived {
  claim every each in rules { result.sources.has_all(each.sources) }
  claim every scenario: Scenario {
    if joiner == :all and all_right(rules, scenario) { result.is_right(scenario) }
  }

  claim every scenario: Scenario {
    if joiner == :any and (any each in rules { each.is_right(scenario) }) {
      result.is_right(scenario)
    }
  }

  claim every ingredient: Ingredient {
    if none_has(rules, ingredient) { result.lacks(ingredient) }
  }

  claim every point: Valuation {
    if result.condition.holds(point) {
      if joiner == :all {
        all_accept(rules, point)
      } else {
        any each in rules { each.condition.holds(point) }
      }
    }
  }

  var sources = Set<Text>()
  for each in rules {
    invariant every name in sources { not none_has(rules, :source(name)) }

    sources.add_all(each.sources)
  }

  Derived { condition: join(joiner, rules.map(each => each.condition)), sources }
}
