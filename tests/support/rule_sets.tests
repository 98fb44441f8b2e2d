// Draws random sets of the model's rules, and values for their fields.

import random { Rng }
import saferules { Rules, Values }
import ../../src/model { Formula, World, draw_formula, draw_link, unit }

// Draws the public and the known values, mostly in halves so that ties are common.
pub fn draw_visible(edit rng: Rng, known: World? = none) -> World {
  var world = World {}
  for i in 0..3 { world.numbers[i] = draw_number(edit rng) }
  for i in 0..2 { world.options[i] = rng.below(3) }
  if known is some(kept) {
    (world.numbers[2], world.options[1]) = (kept.numbers[2], kept.options[1])
  }

  world
}

pub fn draw_secrets(edit rng: Rng, take world: World) -> World {
  for i in 3..6 { world.numbers[i] = draw_number(edit rng) }
  for i in 2..4 { world.options[i] = rng.below(3) }
  world
}

fn draw_number(edit rng: Rng) -> Int {
  (rng.below(13) - 6) * unit / if rng.below(8) == 0 { 3 } else { 2 }
}

pub fn values_in(world: World) -> Values {
  var values = Values()
  for i, name in model.number_names { values[name] = "{world.numbers[i]}/{unit}" }
  for i, name in model.category_names { values[name] = model.option_names[world.options[i]] }
  values
}

pub data RuleSet { formulas: Map<Text, Formula>, text: Text, rules: Rules, known: World }

// Rules that are drawn freely tend to conflict, or to imply nothing together. So most samples keep
// only those that one set of values passes, and half begin by linking x to y through p, q and s.
pub fn draw_rule_set(edit rng: Rng) -> RuleSet {
  known = draw_visible(edit rng)
  planted = draw_secrets(edit rng, known)
  may_conflict = rng.below(6) == 0
  path = [0, 3, 4, 5, 1]
  links = rng.below(2) * 4
  count = links + 1 + rng.below(9 - links)

  var formulas = Map<Text, Formula>(), text = "{model.declarations}"
  while formulas.size < count {
    at = formulas.size
    formula = if at < links and rng.below(20) > 0 {
      draw_link(edit rng, path[at], path[at + 1])
    } else {
      draw_formula(edit rng, rng.below(4))
    }

    if not may_conflict and not formula.is_true(planted) { continue }
    text += "\nrule r{at}: {formula.source()}"
    formulas["r{at}"] = formula
  }

  RuleSet { formulas, text, rules: Rules.parse(text), known }
}
