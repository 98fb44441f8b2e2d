// Linear expressions with whole coefficients, and inequalities between them.

part proofs/linear

import big { Integer }
import ./fraction { Positive, divide_exactly, gcd, one, steps_for, zero }
import ./line { Line, can_meet_both, room_is_enough }
import ./point { FieldId, Mention, Point }
import ./valuation { Valuation, unit, values_at }

pub data Term { field: FieldId, coefficient: Integer }

pub spec fn Term.value(self, point: Valuation) -> Int {
  @coefficient.value() * point.numerator(@field)
}

// The sum of some terms and a constant.
pub type Linear { pub readonly terms: List<Term>, pub readonly constant: Integer }
  claim are_tidy(@terms)

// The terms are in order of their fields, and none is zero.
spec fn are_tidy(terms: [Term]) -> Bool {
  opaque

  every j, term in terms {
    term.coefficient.value() != 0 and every i in 0..j { terms[i].field < term.field }
  }
}

// How much the expression rises when a field rises by 1.
pub spec fn Linear.slope(self, field: FieldId) -> Int {
  opaque

  total_of(@terms, unit(field))
}

// The expression's value at a point, times the point's denominator, which doesn't change its sign.
pub spec fn Linear.value(self, point: Valuation) -> Int {
  total_of(@terms, point) + @constant.value() * point.denominator()
}

pub spec fn total_of(terms: [Term], point: Valuation) -> Int {
  terms.sum(term => term.value(point))
}

pub fn Linear.of_constant(take constant: Integer) -> Linear { Linear { terms: [], constant } }

pub fn Linear.of_term(field: FieldId, take coefficient: Positive) -> Linear {
  claim every other: FieldId {
    result.slope(other) == if other == field { (old coefficient).value() } else { 0 }
  }

  Linear { terms: [Term { field, coefficient }], constant: zero }
}

pub fn Linear.with_constant(take self, take constant: Integer) -> Linear {
  claim every field: FieldId { result.slope(field) == (old self).slope(field) }

  Linear { ..self, constant }
}

pub fn Linear.mentions(self, field: FieldId) -> Bool {
  claim result == (@slope(field) != 0)

  @terms.any(term => term.field == field)
}

pub fn Linear.coefficient(self, field: FieldId) -> Integer {
  claim result.value() == @slope(field)

  @terms.first_where(term => term.field == field)?.coefficient else zero
}

pub fn Linear.numerator_at(self, point: Point) -> Integer {
  claim result.value() == @value(values_at(point))

  var total = @constant.mul(point.denominator)
  for term in @terms {
    if point.numerators.get(term.field) is some(numerator) {
      total = total.add(term.coefficient.mul(numerator))
    }
  }

  total
}

// Puts the point's numbers in place of these fields, and multiplies by its denominator.
pub fn Linear.with_values(self, point: Point, fixed: Set<FieldId>) -> Linear {
  claim every other: Valuation {
    if other.has_values_of(point, fixed) {
      result.value(other) == @value(other) * point.denominator.value()
    }
  }

  claim every field: FieldId {
    result.slope(field) == 0
      or (not fixed.has(field) and result.slope(field).sign() == @slope(field).sign())
  }

  var terms = List<Term>(), constant = @constant.mul(point.denominator)
  spec scaled = constant.value()
  for at, term in @terms {
    invariant are_tidy(terms) and all_precede(terms, @terms, at)
    invariant every kept in terms {
      not fixed.has(kept.field) and kept.coefficient.value().sign() == @slope(kept.field).sign()
    }

    invariant every other: Valuation {
      if other.has_values_of(point, fixed) {
        total_of(terms, other) + constant.value() * other.denominator()
          == point.denominator.value() * total_of(@terms[..at], other)
            + scaled * other.denominator()
      }
    }

    spec so_far = constant.value()
    if fixed.has(term.field) {
      product = term.coefficient.mul(point.number(term.field).numerator)
      proof one_more_value(@terms, at, point, product.value())
      constant = constant.add(product)
      prove every other: Valuation {
        constant.value() * other.denominator()
          == so_far * other.denominator() + product.value() * other.denominator()
      }
    } else {
      coefficient = term.coefficient.mul(point.denominator)
      proof one_more_term(point.denominator.value(), @terms, at, coefficient.value())
      proof slope_is_coefficient(self, term.field)
      terms.push(Term { field: term.field, coefficient })
    }
  }

  settled = Linear { terms, constant }
  prove every field: FieldId {
    settled.slope(field) == 0
      or (not fixed.has(field) and settled.slope(field).sign() == @slope(field).sign())
  } by {
    slope_is_coefficient(settled, field)
  }

  settled
}

// The steps that it takes to evaluate or copy.
pub fn Linear.steps(self) -> Int {
  steps_for(@constant) + @terms.sum(term => steps_for(term.coefficient))
}

pub fn Linear.times(self, factor: Integer) -> Linear {
  weighted_sum(factor, self, one, Linear.of_constant(zero))
}

pub fn Linear.negated(self) -> Linear {
  claim every point: Valuation { result.value(point) == -@value(point) }
  claim every field: FieldId { result.slope(field) == -@slope(field) }

  @times(one.neg())
}

pub fn weighted_sum(a_weight: Integer, a: Linear, b_weight: Integer, b: Linear) -> Linear {
  claim every point: Valuation {
    result.value(point) == a_weight.value() * a.value(point) + b_weight.value() * b.value(point)
  }

  claim every field: FieldId {
    result.slope(field) == a_weight.value() * a.slope(field) + b_weight.value() * b.slope(field)
  }

  var terms = List<Term>(), i: Size = 0, j: Size = 0
  while i < a.terms.size or j < b.terms.size {
    invariant i <= a.terms.size and j <= b.terms.size
    invariant are_tidy(terms) and all_precede(terms, a.terms, i) and all_precede(terms, b.terms, j)
    invariant every point: Valuation {
      total_of(terms, point)
        == a_weight.value() * total_of(a.terms[..i], point)
          + b_weight.value() * total_of(b.terms[..j], point)
    }

    a_is_next = j == b.terms.size or (i < a.terms.size and a.terms[i].field <= b.terms[j].field)
    field = if a_is_next { a.terms[i].field } else { b.terms[j].field }

    var coefficient = zero
    if a_is_next {
      coefficient = a_weight.mul(a.terms[i].coefficient)
      proof one_more_term(a_weight.value(), a.terms, i, coefficient.value())
      i += 1
    }

    prove every point: Valuation {
      total_of(terms, point) + coefficient.value() * point.numerator(field)
        == a_weight.value() * total_of(a.terms[..i], point)
          + b_weight.value() * total_of(b.terms[..j], point)
    }

    if j < b.terms.size and b.terms[j].field == field {
      coefficient = coefficient.add(b_weight.mul(b.terms[j].coefficient))
      proof one_more_term(
        b_weight.value(),
        b.terms,
        j,
        b_weight.value() * b.terms[j].coefficient.value(),
      )
      j += 1
    }

    prove every point: Valuation {
      total_of(terms, point) + coefficient.value() * point.numerator(field)
        == a_weight.value() * total_of(a.terms[..i], point)
          + b_weight.value() * total_of(b.terms[..j], point)
    }

    if not coefficient.is_zero() { terms.push(Term { field, coefficient }) }
  }

  Linear { terms, constant: a_weight.mul(a.constant).add(b_weight.mul(b.constant)) }
}

// Divides out any common factor, which leaves the expression's sign the same at every point.
pub fn Linear.reduced(take self) -> Linear {
  claim every point: Valuation { result.value(point).sign() == (old self).value(point).sign() }
  claim every field: FieldId { result.slope(field).sign() == (old self).slope(field).sign() }

  var factor = @constant.abs()
  for term in @terms {
    if factor == one { break }
    factor = gcd(factor, term.coefficient)
  }

  if factor.compare(one) <= 0 { return self }
  var terms = List<Term>()
  for at, term in @terms {
    invariant terms.size == at and every i in 0..at {
      terms[i].field == @terms[i].field and terms[i].coefficient.value() != 0
    }

    invariant every point: Valuation {
      factor.value() * total_of(terms, point) == total_of(@terms[..at], point)
    }

    terms.push(Term { field: term.field, coefficient: divide_exactly(term.coefficient, factor) })
  }

  smaller = Linear { terms, constant: divide_exactly(@constant, factor) }
  prove every point: Valuation { factor.value() * smaller.value(point) == @value(point) }
  prove every field: FieldId { factor.value() * smaller.slope(field) == @slope(field) }
  smaller
}

// What's left when a field is canceled between a lower and an upper bound on it.
pub spec fn room_at(lower: Linear, upper: Linear, field: FieldId, point: Valuation) -> Int {
  lower.slope(field) * upper.value(point) - upper.slope(field) * lower.value(point)
}

// Cancels a field, by adding a multiple of `other` to a positive multiple of this expression.
// `other` has to mention the field.
pub fn Linear.cancel(self, field: FieldId, other: Linear) -> Linear {
  claim every point: Valuation {
    if other.slope(field) != 0 and other.value(point) == 0 {
      result.value(point).sign() == @value(point).sign()
    }
  }

  claim if @slope(field) > 0 and other.slope(field) < 0 {
    every point: Valuation {
      if @value(point) >= 0 and other.value(point) >= 0 {
        result.value(point).sign() == (@value(point) + other.value(point)).sign()
      }
    }
  }

  claim if @slope(field) > 0 and other.slope(field) < 0 {
    every point: Valuation {
      result.value(point).sign() == room_at(self, other, field, point).sign()
    }
  }

  claim result.slope(field) == 0
  claim every each: FieldId {
    if other.slope(field) != 0 and other.slope(each) == 0 {
      result.slope(each).sign() == @slope(each).sign()
    }
  }

  claim if @slope(field) > 0 and other.slope(field) < 0 {
    every each: FieldId {
      (result.slope(each) <= 0 or @slope(each) > 0 or other.slope(each) > 0)
        and (result.slope(each) >= 0 or @slope(each) < 0 or other.slope(each) < 0)
    }
  }

  ours = @coefficient(field)
  theirs = other.coefficient(field)
  weight = theirs.abs()
  other_weight = if theirs.negative { ours } else { ours.neg() }
  weighted_sum(weight, self, other_weight, other).reduced()
}

// Canceling multiplies and adds every number, and then divides out their common factor.
pub fn cancel_steps(a: Linear, b: Linear) -> Int { 3 * (a.steps() + b.steps()) }

// Says that `excess` is at least 0, or above 0 if it's strict.
pub data Inequality { excess: Linear, is_strict: Bool }

pub spec fn Inequality.holds(self, point: Valuation) -> Bool {
  if @is_strict { @excess.value(point) > 0 } else { @excess.value(point) >= 0 }
}

pub spec fn Inequality.lacks(self, mention: Mention) -> Bool {
  match mention.role {
    :lower_bound => @excess.slope(mention.field) <= 0
    :upper_bound => @excess.slope(mention.field) >= 0
    :category => true
  }
}

pub fn Inequality.negated(self) -> Inequality {
  claim every point: Valuation { result.holds(point) != @holds(point) }
  claim every mention: Mention { result.lacks(mention) == @lacks(mention.opposite()) }

  Inequality { excess: @excess.negated(), is_strict: not @is_strict }
}

pub fn Inequality.accepts(self, point: Point) -> Bool {
  claim result == @holds(values_at(point))

  sign = @excess.numerator_at(point).sign()
  if @is_strict { sign > 0 } else { sign >= 0 }
}

// Compares two inequalities that have the same terms.
pub fn Inequality.is_as_tight_as(self, other: Inequality) -> Bool {
  order = @excess.constant.compare(other.excess.constant)
  order < 0 or (order == 0 and (@is_strict or not other.is_strict))
}

pub fn Inequality.is_lower_bound(self, field: FieldId) -> Bool {
  claim result == (@excess.slope(field) > 0)

  @excess.coefficient(field).sign() > 0
}

pub fn Inequality.is_upper_bound(self, field: FieldId) -> Bool {
  claim result == (@excess.slope(field) < 0)

  @excess.coefficient(field).sign() < 0
}

// Returns what the other fields have to satisfy for this one to fit between two bounds.
pub fn room_between(lower: Inequality, upper: Inequality, field: FieldId) -> Inequality {
  require lower.is_lower_bound(field), upper.is_upper_bound(field)
  claim every point: Valuation {
    if lower.holds(point) and upper.holds(point) { result.holds(point) }
  }

  claim every line: Line {
    if line.field == field and result.holds(line.point) { can_meet_both(lower, upper, line) }
  } by {
    room_is_enough(lower, upper, line)
  }

  claim result.excess.slope(field) == 0
  claim every mention: Mention {
    if lower.lacks(mention) and upper.lacks(mention) { result.lacks(mention) }
  }

  Inequality {
    excess: lower.excess.cancel(field, upper.excess),
    is_strict: lower.is_strict or upper.is_strict,
  }
}
