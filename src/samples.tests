// Short ways for tests to write conditions, expressions and rules.

import big { Integer }
import ./condition { Condition }
import ./fraction { one }
import ./linear { Linear, weighted_sum }
import ./parser { parse_rules }
import ./point { Fields }
import ./printer { condition_text }
import ./rule { Derived }

const declarations = `public x: number public y: number public z: number `
  + `public plan: [basic, pro, "15"" (wide"] public size: [small, large]`

pub fn condition_of(text: Str) -> Condition {
  (_, rules, _) = parse_rules("{declarations} rule sample:\n{text}")
  rules[0].condition
}

pub fn sample_fields() -> Fields { parse_rules(declarations).0 }

// The coefficients are those of the fields 0, 1, 2 and so on.
pub fn expression(coefficients: [Int], constant: Int) -> Linear {
  var total = Linear.of_constant(Integer.from_int(constant))
  for field, number in coefficients {
    total = weighted_sum(one, total, Integer.from_int(number), Linear.of_term(field, one))
  }

  total
}

// Each rule's source is its position.
pub fn numbered_rules(texts: [Str]) -> List<Derived> {
  var rules = List<Derived>()
  for at, text in texts {
    rules.push(Derived { condition: condition_of(text), sources: Set.of(["{at}"]) })
  }

  rules
}

// Writes each rule after its sources, as in "0,2: x < 1".
pub fn rule_lines(rules: [Derived]) -> List<Text> {
  rules.map(
    each => "{each.source_names().join(",")}: {condition_text(sample_fields(), each.condition)}"
  )
}
