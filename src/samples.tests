// A few fields, for tests that write their conditions as text.

import ./condition { Condition }
import ./parser { parse_rules }
import ./point { Fields }

const declarations = `public x: number public y: number public z: number `
  + `public plan: [basic, pro, "15"" (wide"] public size: [small, large]`

pub fn condition_of(text: Str) -> Condition {
  (_, rules) = parse_rules("{declarations} rule sample:\n{text}")
  rules[0].condition
}

pub fn sample_fields() -> Fields { parse_rules(declarations).0 }
