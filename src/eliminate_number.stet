// Removes a number from some rules, and keeps exactly what they imply about the other fields.
//
// This is Fourier-Motzkin elimination, extended to rules with "or" in them. Call a rule a *floor*
// if it has no upper bound on the number, so that raising the number never breaks it. Picture the
// number starting far below zero, and rising whenever a rule is broken. Asking what a rule needs of
// a number that's already above some floor gives a new floor. Once no new one is higher than the
// others, the lowest number that they allow meets every rule. So the rules can be met just where
// the floors can, and the best way to meet a floor is with a huge number.

part proofs/eliminate_number

import ./budget { Budget }
import ./condition {
  Condition, Joiner, all_hold, comparison, constant, group_holds, join, weaker_parts,
}
import ./line {
  Line, bound_can_be_met, bound_is_one_sided, floor_holds_above, is_at_most, is_floor, is_unbounded,
  start_is_the_point, unbounded_is_level,
}
import ./linear { Inequality, room_between }
import ./point { FieldId, Mention }
import ./rule {
  Derived, Ingredient, Scenario, adds_nothing, all_accept, all_right, can_pass, entails,
  loses_nothing, none_has,
}
import ./simplify { additions, minimized }
import ./solver { Solver }
import ./valuation { Ratio, Valuation }

// If the budget is spent, the result still follows from the rules, but may say less.
pub fn without_number(
  solver: Solver,
  edit budget: Budget,
  rules: [Derived],
  field: FieldId,
) -> List<Derived> {
  claim entails(solver.fields, rules, result) and adds_nothing(rules, result)
  claim budget.is_spent() or loses_nothing(solver.fields, rules, field, result)

  ceilings =
    rules.filter(each => each.condition.comparisons().any(bound => bound.is_upper_bound(field)))
  no_floor = Derived { condition: constant(true), sources: Set() }

  var floors = List<Derived>(), candidates = rules.map(each => raised(no_floor, each, field))
  while not candidates.is_empty() {
    invariant entails(solver.fields, rules, floors) and entails(solver.fields, rules, candidates)
    invariant adds_nothing(rules, floors) and adds_nothing(rules, candidates)
    invariant are_floors(floors, field) and are_floors(candidates, field)

    // Each floor has been raised by each rule, and the other floors or the candidates imply that.
    invariant every line: Line {
      every number: Ratio {
        if line.field == field
            and line.point.fits(solver.fields)
            and all_accept(floors, line.at(number))
            and all_accept(candidates, line.at(number)) {
          passes_if_low(number, rules, no_floor.condition, line)
            and passes_above_each(number, ceilings, floors, line)
        }
      }
    }

    added = additions(solver, edit budget, floors, candidates)
    candidates = all_next_floors(solver, edit budget, added, ceilings, field)
    if budget.is_spent() { return [] }
    floors.append(added)
  }

  limits = floors.map(each => Derived { ..each, condition: when_huge(each.condition, field) })
  prove every point: Valuation {
    if point.fits(solver.fields) and all_accept(limits, point) {
      can_pass(solver.fields, rules, point, field)
    }
  } by {
    line = Line { point, field }
    prove every at, floor in floors {
      limits[at].condition.holds(line.point) and can_hold(floor.condition, line)
    }

    floors_are_enough(rules, ceilings, no_floor.condition, floors, line)
  }

  minimized(solver, edit budget, limits)
}

fn all_next_floors(
  solver: Solver,
  edit budget: Budget,
  floors: [Derived],
  rules: [Derived],
  field: FieldId,
) -> List<Derived> {
  proved require are_floors(floors, field)
  claim are_floors(result, field)
  claim every line: Line {
    every number: Ratio {
      if not budget.is_spent()
          and line.field == field
          and line.point.fits(solver.fields)
          and all_accept(floors, line.at(number))
          and all_accept(result, line.at(number)) {
        passes_above_each(number, rules, floors, line)
      }
    }
  }

  claim every scenario: Scenario {
    if all_right(floors, scenario) and all_right(rules, scenario) { all_right(result, scenario) }
  }

  claim every ingredient: Ingredient {
    if none_has(floors, ingredient) and none_has(rules, ingredient) { none_has(result, ingredient) }
  }

  var next = List<Derived>()
  for floor in floors {
    next.append(next_floors(solver, edit budget, floor, rules, field))
    if budget.is_spent() { return [] }
  }

  next
}

// A rule can't raise a floor if it already holds everywhere above the floor's bounds. Skipping
// those saves most of the work on a table of bands.
fn next_floors(
  solver: Solver,
  edit budget: Budget,
  floor: Derived,
  rules: [Derived],
  field: FieldId,
) -> List<Derived> {
  claim if is_floor(floor.condition, field) { are_floors(result, field) }
  claim every line: Line {
    every number: Ratio {
      if not budget.is_spent()
          and rises_along(floor.condition, field, line)
          and line.point.fits(solver.fields)
          and all_accept(result, line.at(number)) {
        if floor.condition.holds(line.at(number)) and can_break(floor.condition, line) {
          passes_if_low(number, rules, floor.condition, line)
        }
      }
    }
  }

  claim every scenario: Scenario {
    if floor.is_right(scenario) and all_right(rules, scenario) { all_right(result, scenario) }
  }

  claim every ingredient: Ingredient {
    if floor.lacks(ingredient) and none_has(rules, ingredient) { none_has(result, ingredient) }
  }

  bounds = floor.condition.comparisons().filter(bound => bound.is_lower_bound(field))
  var above: List<Condition> = [join(:any, bounds.map(bound => comparison(bound)))]
  prove every line: Line {
    every number: Ratio {
      every broken: Ratio {
        if rises_along(floor.condition, field, line)
            and floor.condition.holds(line.at(number))
            and not floor.condition.holds(line.at(broken)) {
          all_hold(above, line.at(number))
        }
      }
    }
  } by {
    floor_needs_a_bound(floor.condition, line, number, broken)
  }

  var floors = List<Derived>()
  for each in rules {
    if solver.implies(edit budget, edit above, each.condition) { continue }
    if not budget.spend(() => raising_steps(floor, each, field)) { return [] }
    floors.push(raised(floor, each, field))
  }

  floors
}

// Each upper bound becomes a copy of the floor. The copies' tests may all end up in one group, and
// then `join` takes a quick look at each pair of them.
fn raising_steps(floor: Derived, by_rule: Derived, field: FieldId) -> i128 {
  copies = i128(by_rule.condition.comparisons().count(bound => bound.is_upper_bound(field)))
  floor_tests = i128(floor.condition.test_count())
  tests = copies * floor_tests
  copies * floor.steps() + floor_tests * by_rule.steps() + tests * tests / 8
}

fn raised(floor: Derived, by_rule: Derived, field: FieldId) -> Derived {
  claim if is_floor(floor.condition, field) { is_floor(result.condition, field) }
  claim every line: Line {
    every number: Ratio {
      if rises_along(floor.condition, field, line)
          and result.condition.holds(line.at(number))
          and is_low_enough(number, by_rule.condition.inequalities(), floor.condition, line) {
        by_rule.condition.holds(line.at(number))
      }
    }
  }

  claim every scenario: Scenario {
    if floor.is_right(scenario) and by_rule.is_right(scenario) { result.is_right(scenario) }
  }

  claim every ingredient: Ingredient {
    if floor.lacks(ingredient) and by_rule.lacks(ingredient) { result.lacks(ingredient) }
  }

  Derived {
    condition: above_floor(by_rule.condition, floor.condition, field),
    sources: floor.sources.union(by_rule.sources),
  }
}

// Replaces each upper bound with the condition that the floor can be met beneath it.
fn above_floor(condition: Condition, floor: Condition, field: FieldId) -> Condition {
  claim if is_floor(floor, field) { is_floor(result, field) }
  claim every line: Line {
    every number: Ratio {
      if rises_along(floor, field, line)
          and result.holds(line.at(number))
          and is_low_enough(number, condition.inequalities(), floor, line) {
        condition.holds(line.at(number))
      }
    }
  }

  claim every point: Valuation {
    if condition.holds(point) and floor.holds(point) { result.holds(point) }
  }

  claim every mention: Mention {
    if condition.lacks(mention) and floor.lacks(mention) { result.lacks(mention) }
  }

  match condition {
    :compare(upper) if upper.is_upper_bound(field) => {
      room = beneath(floor, upper, field)
      prove every line: Line {
        every number: Ratio {
          if rises_along(floor, field, line) {
            room.holds(line.at(number)) == room.holds(line.point)
          }
        }
      } by {
        unbounded_is_level(room, line, number)
      }

      room
    }
    :group(joiner, parts) => {
      weaker = parts.map(part => above_floor(part, floor, field))

      // Each new part follows from the old one, so the group does too.
      prove every point: Valuation {
        if floor.holds(point) and group_holds(joiner, parts, point) {
          group_holds(joiner, weaker, point)
        }
      } by {
        weaker_parts(joiner, parts, weaker, point)
      }

      join(joiner, weaker)
    }
    else => condition
  }
}

fn beneath(floor: Condition, upper: Inequality, field: FieldId) -> Condition {
  require upper.is_upper_bound(field)
  claim if is_floor(floor, field) { is_unbounded(result, field) }
  claim every line: Line {
    if rises_along(floor, field, line) and result.holds(line.point) {
      can_hold_with(floor, :compare(upper), line)
    }
  }

  claim every point: Valuation {
    if floor.holds(point) and upper.holds(point) { result.holds(point) }
  }

  claim every mention: Mention {
    if floor.lacks(mention) and upper.lacks(mention) { result.lacks(mention) }
  }

  match floor {
    :compare(lower) if lower.is_lower_bound(field) => comparison(room_between(lower, upper, field))
    :group(joiner, parts) => {
      weaker = parts.map(part => beneath(part, upper, field))

      // Each new part follows from the old one, so the group does too.
      prove every point: Valuation {
        if upper.holds(point) and group_holds(joiner, parts, point) {
          group_holds(joiner, weaker, point)
        }
      }

      prove every line: Line {
        if rises_along(floor, field, line) and group_holds(joiner, weaker, line.point) {
          can_hold_with(floor, :compare(upper), line)
        }
      } by {
        bound_can_be_met(upper, line)
        group_can_hold_with(joiner, parts, weaker, :compare(upper), line)
      }

      join(joiner, weaker)
    }
    else => {
      prove every line: Line {
        if rises_along(floor, field, line) and floor.holds(line.point) {
          can_hold_with(floor, :compare(upper), line)
        }
      } by {
        bound_can_be_met(upper, line)
        prove every number: Ratio { floor.holds(line.at(number)) } by {
          unbounded_is_level(floor, line, number)
        }
      }

      floor
    }
  }
}

fn when_huge(floor: Condition, field: FieldId) -> Condition {
  claim every line: Line {
    if rises_along(floor, field, line) and result.holds(line.point) { can_hold(floor, line) }
  }

  claim result.is_within(floor)
  claim every point: Valuation {
    if floor.holds(point) { result.holds(point) }
  }

  match floor {
    :compare(lower) if lower.is_lower_bound(field) => {
      prove every line: Line {
        if rises_along(floor, field, line) { can_hold(floor, line) }
      } by {
        bound_can_be_met(lower, line)
      }

      constant(true)
    }
    :group(joiner, parts) => {
      weaker = parts.map(part => when_huge(part, field))

      // Each new part follows from the old one, so the group does too.
      prove every point: Valuation {
        if group_holds(joiner, parts, point) { group_holds(joiner, weaker, point) }
      } by {
        weaker_parts(joiner, parts, weaker, point)
      }

      prove every line: Line {
        if rises_along(floor, field, line) and group_holds(joiner, weaker, line.point) {
          can_hold(floor, line)
        }
      } by {
        anything: Condition = :group(:all, [])
        group_can_hold_with(joiner, parts, weaker, anything, line)
      }

      join(joiner, weaker)
    }
    else => {
      prove every line: Line {
        if floor.holds(line.point) { can_hold(floor, line) }
      } by {
        start_is_the_point(floor, line)
      }

      floor
    }
  }
}
