// Puts a value in place of a field.

import ./condition { Condition, comparison, constant, group_holds, join }
import ./fraction { Fraction }
import ./line { is_unbounded }
import ./linear { Inequality, Linear }
import ./point { FieldId, Mention, Point }
import ./valuation { Valuation }

pub fn with_option(condition: Condition, field: FieldId, option: Size) -> Condition {
  claim result.is_within(condition) and result.lacks(Mention { field, role: :category })
  claim every point: Valuation {
    if point.option(field) == option { result.holds(point) == condition.holds(point) }
  }

  match condition {
    :member(membership) if membership.field == field => constant(membership.allows(option))
    :group(joiner, parts) => {
      settled = parts.map(part => with_option(part, field, option))

      // Each part keeps its meaning, so the group does too.
      prove every point: Valuation {
        if point.option(field) == option {
          group_holds(joiner, settled, point) == group_holds(joiner, parts, point)
        }
      }

      join(joiner, settled)
    }
    else => condition
  }
}

pub fn with_number(condition: Condition, field: FieldId, number: Fraction) -> Condition {
  claim result.is_within(condition) and is_unbounded(result, field)
  claim every point: Valuation {
    if point.has_number(field, number) { result.holds(point) == condition.holds(point) }
  }

  equation = Linear.of_term(field, number.denominator).with_constant(number.numerator.neg())
  with_equation(condition, field, equation)
}

// The equation is an expression that mentions just this field, and equals 0.
fn with_equation(condition: Condition, field: FieldId, equation: Linear) -> Condition {
  proved require every each: FieldId { (equation.slope(each) != 0) == (each == field) }
  claim result.is_within(condition) and is_unbounded(result, field)
  claim every point: Valuation {
    if equation.value(point) == 0 { result.holds(point) == condition.holds(point) }
  }

  match condition {
    :compare(inequality) if inequality.excess.mentions(field) => {
      comparison(Inequality { ..inequality, excess: inequality.excess.cancel(field, equation) })
    }
    :group(joiner, parts) => {
      settled = parts.map(part => with_equation(part, field, equation))

      // Each part keeps its meaning, so the group does too.
      prove every point: Valuation {
        if equation.value(point) == 0 {
          group_holds(joiner, settled, point) == group_holds(joiner, parts, point)
        }
      }

      join(joiner, settled)
    }
    else => condition
  }
}

// Puts the point's values in place of all of these fields. That takes one pass, where doing them
// one at a time would be quadratic in the length of a sum.
pub fn with_values(condition: Condition, point: Point, fixed: Set<FieldId>) -> Condition {
  claim result.is_within(condition) and result.ignores_all(fixed)
  claim every other: Valuation {
    if other.has_values_of(point, fixed) { result.holds(other) == condition.holds(other) }
  }

  match condition {
    :compare(inequality) => comparison(Inequality {
      ..inequality,
      excess: inequality.excess.with_values(point, fixed).reduced(),
    })
    :member(membership) if fixed.has(membership.field) =>
      constant(membership.allows(point.option(membership.field)))
    :member(_) => condition
    :group(joiner, parts) => {
      settled = parts.map(part => with_values(part, point, fixed))

      // Each part keeps its meaning, so the group does too.
      prove every other: Valuation {
        if other.has_values_of(point, fixed) {
          group_holds(joiner, settled, other) == group_holds(joiner, parts, other)
        }
      }

      join(joiner, settled)
    }
  }
}

// Does the same, but changes just the tests, and leaves every group as it is. Joining the groups
// again would lose the marks of a long table (tables.stet).
pub fn with_values_in_tests(condition: Condition, point: Point, fixed: Set<FieldId>) -> Condition {
  claim result.is_within(condition) and result.ignores_all(fixed)
  claim every other: Valuation {
    if other.has_values_of(point, fixed) { result.holds(other) == condition.holds(other) }
  }

  :group(joiner, parts) = condition else return with_values(condition, point, fixed)
  :group(joiner, parts.map(part => with_values_in_tests(part, point, fixed)))
}
