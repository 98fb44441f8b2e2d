// Puts a value in place of a field.

import ./condition { Condition, comparison, constant, join }
import ./fraction { Fraction }
import ./linear { Inequality, Linear, Term }
import ./point { FieldId }

pub fn with_option(condition: Condition, field: FieldId, option: Size) -> Condition {
  match condition {
    :member(membership) if membership.field == field => constant(membership.allows(option))
    :group(joiner, parts) => join(joiner, parts.map(part => with_option(part, field, option)))
    else => condition
  }
}

pub fn with_number(condition: Condition, field: FieldId, number: Fraction) -> Condition {
  equation = Linear {
    terms: [Term { field, coefficient: number.denominator }],
    constant: number.numerator.neg(),
  }

  with_equation(condition, field, equation)
}

// The equation is an expression that mentions the field, and equals 0.
fn with_equation(condition: Condition, field: FieldId, equation: Linear) -> Condition {
  match condition {
    :compare(inequality) if inequality.excess.mentions(field) => {
      comparison(Inequality { ..inequality, excess: inequality.excess.cancel(field, equation) })
    }
    :group(joiner, parts) => join(joiner, parts.map(part => with_equation(part, field, equation)))
    else => condition
  }
}
