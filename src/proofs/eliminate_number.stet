// Why eliminating a number loses nothing. Where the floors can be met, one of them is the highest.
// Take a number that meets it, and is beneath every upper bound that it could be beneath. Each rule
// that was raised from that floor then says the same as the rule itself, so the number passes.

part of eliminate_number

// Whether the line is that of this field, on which the condition is a floor.
spec fn rises_along(floor: Condition, field: FieldId, line: Line) -> Bool {
  line.field == field and is_floor(floor, field)
}

spec fn can_hold(floor: Condition, line: Line) -> Bool {
  any number: Ratio { floor.holds(line.at(number)) }
}

spec fn can_break(floor: Condition, line: Line) -> Bool {
  any number: Ratio { not floor.holds(line.at(number)) }
}

spec fn can_hold_with(floor: Condition, other: Condition, line: Line) -> Bool {
  any number: Ratio {
    floor.holds(line.at(number)) and other.holds(line.at(number))
  }
}

// Whether the number meets each of these upper bounds that the floor leaves room for.
spec fn is_low_enough(number: Ratio, bounds: [Inequality], floor: Condition, line: Line) -> Bool {
  every bound in bounds {
    if bound.excess.slope(line.field) < 0 and can_hold_with(floor, :compare(bound), line) {
      bound.holds(line.at(number))
    }
  }
}

// Whether the number passes each rule for which it's low enough.
spec fn passes_if_low(number: Ratio, rules: [Derived], floor: Condition, line: Line) -> Bool {
  every each in rules {
    if is_low_enough(number, each.condition.inequalities(), floor, line) {
      each.condition.holds(line.at(number))
    }
  }
}

// The same for each of these floors, unless every number meets it.
spec fn passes_above_each(number: Ratio, rules: [Derived], floors: [Derived], line: Line) -> Bool {
  every floor in floors {
    if can_break(floor.condition, line) { passes_if_low(number, rules, floor.condition, line) }
  }
}

spec fn are_floors(rules: [Derived], field: FieldId) -> Bool {
  none_has(rules, :mention(Mention { field, role: :upper_bound }))
}

// If each floor can be met along with the other condition, the highest such number meets them all.
proof fn floors_hold_together(floors: [Condition], other: Condition, line: Line) {
  require any number: Ratio { other.holds(line.at(number)) }
  require every floor in floors {
    is_floor(floor, line.field) and can_hold_with(floor, other, line)
  }

  claim any number: Ratio {
    all_hold(floors, line.at(number)) and other.holds(line.at(number))
  }

  if floors.last() is some(last) {
    rest = floors[..floors.size - 1]
    floors_hold_together(rest, other, line)
    prove every a: Ratio {
      every b: Ratio {
        if all_hold(rest, line.at(a)) and last.holds(line.at(b)) {
          all_hold(floors, line.at(a)) or all_hold(floors, line.at(b))
        }
      }
    } by {
      // The higher of the two numbers meets the other's floors too.
      if is_at_most(a, b) {
        prove every floor in rest { floor.holds(line.at(b)) } by {
          floor_holds_above(floor, line, a, b)
        }
      } else {
        floor_holds_above(last, line, b, a)
      }
    }
  }
}

proof fn group_can_hold_with(
  joiner: Joiner,
  floors: [Condition],
  weaker: [Condition],
  other: Condition,
  line: Line,
) {
  require any number: Ratio { other.holds(line.at(number)) }
  require weaker.size == floors.size, group_holds(joiner, weaker, line.point)
  require every at, floor in floors {
    is_floor(floor, line.field)
      and if weaker[at].holds(line.point) { can_hold_with(floor, other, line) }
  }

  claim any number: Ratio {
    group_holds(joiner, floors, line.at(number)) and other.holds(line.at(number))
  }

  if joiner == :all { floors_hold_together(floors, other, line) }
}

// The highest of some floors is met only where they all are.
proof fn some_floor_is_highest(floors: [Derived], line: Line) {
  require floors.size > 0, are_floors(floors, line.field)
  claim any floor in floors { is_highest(floor.condition, floors, line) }

  last = floors[floors.size - 1]
  rest = floors[..floors.size - 1]
  if rest.size > 0 {
    some_floor_is_highest(rest, line)
    prove every floor in rest {
      if is_highest(floor.condition, rest, line) {
        is_highest(floor.condition, floors, line) or is_highest(last.condition, floors, line)
      }
    } by {
      one_floor_is_higher(floor.condition, last.condition, line)
    }
  }
}

spec fn is_highest(floor: Condition, floors: [Derived], line: Line) -> Bool {
  every number: Ratio {
    if floor.holds(line.at(number)) { all_accept(floors, line.at(number)) }
  }
}

spec fn is_as_high(floor: Condition, other: Condition, line: Line) -> Bool {
  every number: Ratio {
    if floor.holds(line.at(number)) { other.holds(line.at(number)) }
  }
}

proof fn one_floor_is_higher(a: Condition, b: Condition, line: Line) {
  require is_floor(a, line.field), is_floor(b, line.field)
  claim is_as_high(a, b, line) or is_as_high(b, a, line)

  prove every m: Ratio {
    every n: Ratio {
      if a.holds(line.at(m)) and b.holds(line.at(n)) { a.holds(line.at(n)) or b.holds(line.at(m)) }
    }
  } by {
    // The higher of the two numbers meets both floors.
    if is_at_most(m, n) {
      floor_holds_above(a, line, m, n)
    } else {
      floor_holds_above(b, line, n, m)
    }
  }
}

// Each bound has a number that meets both it and the floor, and the lowest of those meets them all.
proof fn some_number_is_low_enough(bounds: [Inequality], floor: Condition, line: Line) {
  require can_hold(floor, line)
  claim any number: Ratio {
    floor.holds(line.at(number)) and is_low_enough(number, bounds, floor, line)
  }

  if bounds.last() is some(last) {
    rest = bounds[..bounds.size - 1]
    some_number_is_low_enough(rest, floor, line)
    if last.excess.slope(line.field) < 0 and can_hold_with(floor, :compare(last), line) {
      prove every a: Ratio {
        every b: Ratio {
          if is_low_enough(a, rest, floor, line) and last.holds(line.at(b)) {
            is_low_enough(a, bounds, floor, line) or is_low_enough(b, bounds, floor, line)
          }
        }
      } by {
        if is_at_most(a, b) {
          bound_is_one_sided(last, line, a, b)
        } else {
          prove every bound in rest {
            if bound.excess.slope(line.field) < 0 and bound.holds(line.at(a)) {
              bound.holds(line.at(b))
            }
          } by {
            bound_is_one_sided(bound, line, b, a)
          }
        }
      }
    }
  }
}

spec fn is_low_for_all(number: Ratio, rules: [Derived], floor: Condition, line: Line) -> Bool {
  every each in rules {
    is_low_enough(number, each.condition.inequalities(), floor, line)
  }
}

proof fn some_number_is_low_for_all(rules: [Derived], floor: Condition, line: Line) {
  require can_hold(floor, line)
  claim any number: Ratio {
    floor.holds(line.at(number)) and is_low_for_all(number, rules, floor, line)
  }

  bounds = rules.flat_map(each => each.condition.inequalities())
  some_number_is_low_enough(bounds, floor, line)
  prove every number: Ratio {
    if is_low_enough(number, bounds, floor, line) { is_low_for_all(number, rules, floor, line) }
  }
}

// Once every floor has been raised by every rule, the rules can be met wherever the floors can.
proof fn floors_are_enough(
  rules: [Derived],
  ceilings: [Derived],
  no_floor: Condition,
  floors: [Derived],
  line: Line,
) {
  require every each in rules {
    (any ceiling in ceilings { identical(ceiling, each) }) or is_floor(each.condition, line.field)
  }

  require every point: Valuation { no_floor.holds(point) }
  require are_floors(floors, line.field), every floor in floors { can_hold(floor.condition, line) }
  require every number: Ratio {
    if all_accept(floors, line.at(number)) {
      passes_if_low(number, rules, no_floor, line)
        and passes_above_each(number, ceilings, floors, line)
    }
  }

  claim any number: Ratio { all_accept(rules, line.at(number)) }

  if every floor in floors { not can_break(floor.condition, line) } {
    prove no_floor.holds(line.at(line.start()))
    some_number_is_low_for_all(rules, no_floor, line)
  } else {
    some_floor_is_highest(floors, line)
    prove every floor in floors {
      if is_highest(floor.condition, floors, line) {
        any number: Ratio { all_accept(rules, line.at(number)) }
      }
    } by {
      some_number_is_low_for_all(ceilings, floor.condition, line)
      prove every number: Ratio {
        if floor.condition.holds(line.at(number))
            and is_low_for_all(number, ceilings, floor.condition, line) {
          all_accept(rules, line.at(number))
        }
      } by {
        prove all_accept(floors, line.at(number))
        prove all_accept(ceilings, line.at(number))
      }
    }
  }
}

// A floor that can be broken only holds where one of its lower bounds does.
proof fn floor_needs_a_bound(floor: Condition, line: Line, met: Ratio, broken: Ratio) {
  require is_floor(floor, line.field), floor.holds(line.at(met)), not floor.holds(line.at(broken))
  claim any bound in floor.inequalities() {
    bound.excess.slope(line.field) > 0 and bound.holds(line.at(met))
  }

  match floor {
    :compare(bound) => {
      if is_at_most(met, broken) {
        bound_is_one_sided(bound, line, met, broken)
      } else {
        bound_is_one_sided(bound, line, broken, met)
      }
    }
    :member(_) => {}
    :group(_, parts) => {
      if parts.first_where(part => part.holds(line.at(met)) and not part.holds(line.at(broken)))
          is some(part) {
        floor_needs_a_bound(part, line, met, broken)
      }
    }
  }
}
