// For proofs: what happens to a condition as one number moves, and the other fields stay put.

import ./condition { Condition, ignored_fields_dont_matter }
import ./linear { Inequality, Linear, Term, room_at, total_of }
import ./point { FieldId, Mention }
import ./valuation { Ratio, Valuation, unit }

// The values that differ from this point only in the field's number.
pub spec data Line { point: Valuation, field: FieldId }
  where Int.min_value() <= field <= Int.max_value()

pub spec fn Line.at(self, number: Ratio) -> Valuation { @point.with_number(@field, number) }

pub spec fn Line.start(self) -> Ratio {
  Ratio { numerator: @point.numerator(@field), denominator: @point.denominator() }
}

pub spec fn is_at_most(a: Ratio, b: Ratio) -> Bool {
  a.numerator * b.denominator <= b.numerator * a.denominator
}

// The expression's value where the number is 0.
spec fn Line.intercept(self, expression: Linear) -> Int {
  opaque

  expression.value(@point) - expression.slope(@field) * @point.numerator(@field)
}

// How much that value rises with the number.
spec fn Line.rate(self, expression: Linear) -> Int {
  opaque

  claim result.sign() == expression.slope(@field).sign()

  expression.slope(@field) * @point.denominator()
}

// The sign of rate * number + intercept.
spec fn sign_at(rate: Int, intercept: Int, number: Ratio) -> Int {
  (rate * number.numerator + intercept * number.denominator).sign()
}

proof fn is_straight(expression: Linear, line: Line, number: Ratio) {
  claim expression.value(line.at(number)).sign()
    == sign_at(line.rate(expression), line.intercept(expression), number)

  total_is_straight(expression.terms, line, number)
  prove expression.slope(line.field) == total_of(expression.terms, unit(line.field))
}

proof fn total_is_straight(terms: [Term], line: Line, number: Ratio) {
  spec change = number.numerator * line.point.denominator()
    - line.point.numerator(line.field) * number.denominator
  claim total_of(terms, line.at(number))
    == total_of(terms, line.point) * number.denominator + total_of(terms, unit(line.field)) * change

  if terms.last() is some(last) {
    total_is_straight(terms[..terms.size - 1], line, number)
    prove last.value(line.at(number))
      == last.value(line.point) * number.denominator + last.value(unit(line.field)) * change
  }
}

// Raising the number can only break an upper bound, and lowering it a lower one.
pub proof fn bound_is_one_sided(bound: Inequality, line: Line, low: Ratio, high: Ratio) {
  require is_at_most(low, high)
  claim if bound.excess.slope(line.field) >= 0 and bound.holds(line.at(low)) {
    bound.holds(line.at(high))
  }

  claim if bound.excess.slope(line.field) <= 0 and bound.holds(line.at(high)) {
    bound.holds(line.at(low))
  }

  is_straight(bound.excess, line, low)
  is_straight(bound.excess, line, high)
}

pub proof fn bound_can_be_met(bound: Inequality, line: Line) {
  require bound.excess.slope(line.field) != 0
  claim any number: Ratio { bound.holds(line.at(number)) }

  rate = line.rate(bound.excess)
  intercept = line.intercept(bound.excess)
  number = Ratio {
    numerator: if rate > 0 { 1 - intercept } else { intercept - 1 },
    denominator: rate.abs(),
  }

  is_straight(bound.excess, line, number)
}

pub spec fn can_meet_both(lower: Inequality, upper: Inequality, line: Line) -> Bool {
  any number: Ratio {
    lower.holds(line.at(number)) and upper.holds(line.at(number))
  }
}

// If two bounds leave any room, the number halfway between them meets both.
pub proof fn room_is_enough(lower: Inequality, upper: Inequality, line: Line) {
  spec room = room_at(lower.excess, upper.excess, line.field, line.point)

  require lower.excess.slope(line.field) > 0, upper.excess.slope(line.field) < 0
  require room > 0 or (room == 0 and not lower.is_strict and not upper.is_strict)

  claim can_meet_both(lower, upper, line)

  (rise, fall) = (line.rate(lower.excess), -line.rate(upper.excess))
  (low, high) = (line.intercept(lower.excess), line.intercept(upper.excess))
  prove rise * high + fall * low == room * line.point.denominator()

  middle = halfway(rise, low, fall, high)
  is_straight(lower.excess, line, middle)
  is_straight(upper.excess, line, middle)
}

spec fn halfway(rise: Int, low: Int, fall: Int, high: Int) -> Ratio {
  opaque

  require rise > 0, fall > 0
  claim sign_at(rise, low, result) == (rise * high + fall * low).sign()
  claim sign_at(-fall, high, result) == (rise * high + fall * low).sign()

  middle = Ratio { numerator: rise * high - fall * low, denominator: 2 * rise * fall }
  prove rise * middle.numerator + low * middle.denominator == rise * (rise * high + fall * low)
  prove -fall * middle.numerator + high * middle.denominator == fall * (rise * high + fall * low)
  middle
}

// Whether the condition has no upper bound on the number.
pub spec fn is_floor(condition: Condition, field: FieldId) -> Bool {
  condition.lacks(Mention { field, role: :upper_bound })
}

pub spec fn is_unbounded(condition: Condition, field: FieldId) -> Bool {
  is_floor(condition, field) and condition.lacks(Mention { field, role: :lower_bound })
}

pub proof fn floor_holds_above(floor: Condition, line: Line, low: Ratio, high: Ratio) {
  require is_floor(floor, line.field), is_at_most(low, high)
  claim if floor.holds(line.at(low)) { floor.holds(line.at(high)) }

  match floor {
    :compare(bound) => bound_is_one_sided(bound, line, low, high)
    :member(_) => {}
    :group(_, parts) => {
      prove every part in parts {
        if part.holds(line.at(low)) { part.holds(line.at(high)) }
      } by {
        floor_holds_above(part, line, low, high)
      }
    }
  }
}

pub proof fn unbounded_is_level(condition: Condition, line: Line, number: Ratio) {
  require is_unbounded(condition, line.field)
  claim condition.holds(line.at(number)) == condition.holds(line.point)

  ignored_fields_dont_matter(condition, line.at(number), line.point)
}

pub proof fn start_is_the_point(condition: Condition, line: Line) {
  claim condition.holds(line.at(line.start())) == condition.holds(line.point)

  ignored_fields_dont_matter(condition, line.at(line.start()), line.point)
}
