// Removes a number from some rules, and keeps exactly what they imply about the other fields.
//
// This is Fourier-Motzkin elimination, extended to rules with "or" in them. Call a rule a *floor*
// if it has no upper bound on the number, so that raising the number never breaks it. Picture the
// number starting far below zero, and rising whenever a rule is broken. Asking what a rule needs of
// a number that's already above some floor gives a new floor. Once no new one is higher than the
// others, the lowest number that they allow meets every rule. So the rules can be met just where
// the floors can, and the best way to meet a floor is with a huge number.

import ./condition { Condition, comparison, constant, join }
import ./linear { Inequality, room_between }
import ./point { FieldId }
import ./rule { Derived }
import ./simplify { additions, minimized }
import ./solver { Solver }

pub fn without_number(solver: Solver, rules: [Derived], field: FieldId) -> List<Derived> {
  ceilings =
    rules.filter(each => each.condition.comparisons().any(bound => bound.is_upper_bound(field)))
  no_floor = Derived { condition: constant(true), sources: Set() }

  var floors = List<Derived>(), candidates = rules.map(each => raised(no_floor, each, field))
  while not candidates.is_empty() {
    added = additions(solver, floors, candidates)
    candidates = added.flat_map(floor => next_floors(solver, floor, ceilings, field))
    floors.append(added)
  }

  limits = floors.map(each => Derived { ..each, condition: when_huge(each.condition, field) })
  minimized(solver, limits)
}

// A rule can't raise a floor if it already holds everywhere above the floor's bounds. Skipping
// those saves most of the work on a table of bands.
fn next_floors(solver: Solver, floor: Derived, rules: [Derived], field: FieldId) -> List<Derived> {
  bounds = floor.condition.comparisons().filter(bound => bound.is_lower_bound(field))
  var above: List<Condition> = [join(:any, bounds.map(bound => comparison(bound)))]
  var floors = List<Derived>()
  for each in rules {
    if not solver.implies(edit above, each.condition) { floors.push(raised(floor, each, field)) }
  }

  floors
}

fn raised(floor: Derived, by_rule: Derived, field: FieldId) -> Derived {
  Derived {
    condition: above_floor(by_rule.condition, floor.condition, field),
    sources: floor.sources.union(by_rule.sources),
  }
}

// Replaces each upper bound with the condition that the floor can be met beneath it.
fn above_floor(condition: Condition, floor: Condition, field: FieldId) -> Condition {
  match condition {
    :compare(upper) if upper.is_upper_bound(field) => beneath(floor, upper, field)
    :group(joiner, parts) => join(joiner, parts.map(part => above_floor(part, floor, field)))
    else => condition
  }
}

fn beneath(floor: Condition, upper: Inequality, field: FieldId) -> Condition {
  match floor {
    :compare(lower) if lower.is_lower_bound(field) => comparison(room_between(lower, upper, field))
    :group(joiner, parts) => join(joiner, parts.map(part => beneath(part, upper, field)))
    else => floor
  }
}

fn when_huge(floor: Condition, field: FieldId) -> Condition {
  match floor {
    :compare(lower) if lower.is_lower_bound(field) => constant(true)
    :group(joiner, parts) => join(joiner, parts.map(part => when_huge(part, field)))
    else => floor
  }
}
