// Removes a number from some rules, and keeps exactly what they imply about the other fields.
//
// This is Fourier-Motzkin elimination, extended to rules with "or" in them. Call a rule a *floor*
// if it has no upper bound on the number, so that raising the number never breaks it. Picture the
// number starting far below zero, and rising whenever a rule is broken. Asking what a rule needs of
// a number that's already above some floor gives a new floor. Once no new one is higher than the
// others, the lowest number that they allow meets every rule. So the rules can be met just where
// the floors can, and the best way to meet a floor is with a huge number.

import ./condition { Condition, comparison, constant, group_holds, join, weaker_parts }
import ./linear { Inequality, room_between }
import ./point { FieldId, Mention, Point }
import ./rule { Derived, Ingredient, Scenario, adds_nothing, all_right, entails, none_has }
import ./simplify { additions, minimized }
import ./solver { Solver }
import ./valuation { Valuation, values_at }

pub fn without_number(solver: Solver, rules: [Derived], field: FieldId) -> List<Derived> {
  claim entails(solver.fields, rules, result) and adds_nothing(rules, result)

  ceilings =
    rules.filter(each => each.condition.comparisons().any(bound => bound.is_upper_bound(field)))
  no_floor = Derived { condition: constant(true), sources: Set() }

  var floors = List<Derived>(), candidates = rules.map(each => raised(no_floor, each, field))
  while not candidates.is_empty() {
    invariant entails(solver.fields, rules, floors) and entails(solver.fields, rules, candidates)
    invariant adds_nothing(rules, floors) and adds_nothing(rules, candidates)

    added = additions(solver, floors, candidates)
    candidates = added.flat_map(floor => next_floors(solver, floor, ceilings, field))
    floors.append(added)
  }

  limits = floors.map(each => Derived { ..each, condition: when_huge(each.condition, field) })
  minimized(solver, limits)
}

// A rule can't raise a floor if it already holds everywhere above the floor's bounds. Skipping
// those saves most of the work on a table of bands.
fn next_floors(solver: Solver, floor: Derived, rules: [Derived], field: FieldId) -> List<Derived> {
  claim every scenario: Scenario {
    if floor.is_right(scenario) and all_right(rules, scenario) { all_right(result, scenario) }
  }

  claim every ingredient: Ingredient {
    if floor.lacks(ingredient) and none_has(rules, ingredient) { none_has(result, ingredient) }
  }

  bounds = floor.condition.comparisons().filter(bound => bound.is_lower_bound(field))
  var above: List<Condition> = [join(:any, bounds.map(bound => comparison(bound)))]
  var floors = List<Derived>()
  for each in rules {
    if not solver.implies(edit above, each.condition) { floors.push(raised(floor, each, field)) }
  }

  floors
}

fn raised(floor: Derived, by_rule: Derived, field: FieldId) -> Derived {
  claim every scenario: Scenario {
    if floor.is_right(scenario) and by_rule.is_right(scenario) { result.is_right(scenario) }
  }

  claim every ingredient: Ingredient {
    if floor.lacks(ingredient) and by_rule.lacks(ingredient) { result.lacks(ingredient) }
  }

  Derived {
    condition: above_floor(by_rule.condition, floor.condition, field),
    sources: floor.sources.union(by_rule.sources),
  }
}

// Replaces each upper bound with the condition that the floor can be met beneath it.
fn above_floor(condition: Condition, floor: Condition, field: FieldId) -> Condition {
  claim every point: Valuation {
    if condition.holds(point) and floor.holds(point) { result.holds(point) }
  }

  claim every mention: Mention {
    if condition.lacks(mention) and floor.lacks(mention) { result.lacks(mention) }
  }

  match condition {
    :compare(upper) if upper.is_upper_bound(field) => beneath(floor, upper, field)
    :group(joiner, parts) => {
      weaker = parts.map(part => above_floor(part, floor, field))

      // Each new part follows from the old one, so the group does too.
      prove every point: Valuation {
        if floor.holds(point) and group_holds(joiner, parts, point) {
          group_holds(joiner, weaker, point)
        }
      } by {
        weaker_parts(joiner, parts, weaker, point)
      }

      join(joiner, weaker)
    }
    else => condition
  }
}

fn beneath(floor: Condition, upper: Inequality, field: FieldId) -> Condition {
  claim every point: Valuation {
    if floor.holds(point) and upper.holds(point) { result.holds(point) }
  }

  claim every mention: Mention {
    if floor.lacks(mention) and upper.lacks(mention) { result.lacks(mention) }
  }

  match floor {
    :compare(lower) if lower.is_lower_bound(field) => comparison(room_between(lower, upper, field))
    :group(joiner, parts) => {
      weaker = parts.map(part => beneath(part, upper, field))

      // Each new part follows from the old one, so the group does too.
      prove every point: Valuation {
        if upper.holds(point) and group_holds(joiner, parts, point) {
          group_holds(joiner, weaker, point)
        }
      } by {
        weaker_parts(joiner, parts, weaker, point)
      }

      join(joiner, weaker)
    }
    else => floor
  }
}

fn when_huge(floor: Condition, field: FieldId) -> Condition {
  claim result.is_within(floor)
  claim every point: Valuation {
    if floor.holds(point) { result.holds(point) }
  }

  match floor {
    :compare(lower) if lower.is_lower_bound(field) => constant(true)
    :group(joiner, parts) => {
      weaker = parts.map(part => when_huge(part, field))

      // Each new part follows from the old one, so the group does too.
      prove every point: Valuation {
        if group_holds(joiner, parts, point) { group_holds(joiner, weaker, point) }
      } by {
        weaker_parts(joiner, parts, weaker, point)
      }

      join(joiner, weaker)
    }
    else => floor
  }
}
