// Linear expressions with whole coefficients, and inequalities between them.

import big { Integer }
import ./fraction { divide_exactly, gcd, one, zero }
import ./point { FieldId, Point }

pub data Term { field: FieldId, coefficient: Integer }

// The sum of some terms and a constant. The terms are in order of their fields, and none is zero.
pub data Linear { terms: List<Term> = [], constant: Integer = zero }

pub fn Linear.of_field(field: FieldId) -> Linear {
  Linear { terms: [Term { field, coefficient: one }] }
}

pub fn Linear.mentions(self, field: FieldId) -> Bool { @terms.any(term => term.field == field) }

pub fn Linear.coefficient(self, field: FieldId) -> Integer {
  @terms.first_where(term => term.field == field)?.coefficient else zero
}

// Returns the expression's value at a point, times the point's denominator.
pub fn Linear.numerator_at(self, point: Point) -> Integer {
  var total = @constant.mul(point.denominator)
  for term in @terms {
    if point.numerators.get(term.field) is some(numerator) {
      total = total.add(term.coefficient.mul(numerator))
    }
  }

  total
}

pub fn Linear.times(self, factor: Integer) -> Linear { weighted_sum(factor, self, one, Linear {}) }

pub fn Linear.negated(self) -> Linear { @times(one.neg()) }

pub fn weighted_sum(a_weight: Integer, a: Linear, b_weight: Integer, b: Linear) -> Linear {
  var terms = List<Term>(), i: Size = 0, j: Size = 0
  while i < a.terms.size or j < b.terms.size {
    a_is_next = j == b.terms.size or (i < a.terms.size and a.terms[i].field <= b.terms[j].field)
    field = if a_is_next { a.terms[i].field } else { b.terms[j].field }

    var coefficient = zero
    if a_is_next {
      coefficient = a_weight.mul(a.terms[i].coefficient)
      i += 1
    }

    if j < b.terms.size and b.terms[j].field == field {
      coefficient = coefficient.add(b_weight.mul(b.terms[j].coefficient))
      j += 1
    }

    if not coefficient.is_zero() { terms.push(Term { field, coefficient }) }
  }

  Linear { terms, constant: a_weight.mul(a.constant).add(b_weight.mul(b.constant)) }
}

// Divides out any common factor, which leaves the expression's sign the same at every point.
pub fn Linear.reduced(take self) -> Linear {
  var factor = @constant.abs()
  for term in @terms {
    if factor == one { break }
    factor = gcd(factor, term.coefficient)
  }

  if factor.compare(one) <= 0 { return self }
  var terms = List<Term>()
  for term in @terms {
    terms.push(Term { field: term.field, coefficient: divide_exactly(term.coefficient, factor) })
  }

  Linear { terms, constant: divide_exactly(@constant, factor) }
}

// Cancels a field, by adding a multiple of `other` to a positive multiple of this expression.
// `other` has to mention the field.
pub fn Linear.cancel(self, field: FieldId, other: Linear) -> Linear {
  ours = @coefficient(field)
  theirs = other.coefficient(field)
  weighted_sum(theirs.abs(), self, if theirs.negative { ours } else { ours.neg() }, other).reduced()
}

// Says that `excess` is at least 0, or above 0 if it's strict.
pub data Inequality { excess: Linear, is_strict: Bool }

pub fn Inequality.negated(self) -> Inequality {
  Inequality { excess: @excess.negated(), is_strict: not @is_strict }
}

pub fn Inequality.accepts(self, point: Point) -> Bool {
  sign = @excess.numerator_at(point).sign()
  if @is_strict { sign > 0 } else { sign >= 0 }
}

pub fn Inequality.is_lower_bound(self, field: FieldId) -> Bool {
  @excess.coefficient(field).sign() > 0
}

pub fn Inequality.is_upper_bound(self, field: FieldId) -> Bool {
  @excess.coefficient(field).sign() < 0
}

// Returns what the other fields have to satisfy for this one to fit between two bounds.
pub fn room_between(lower: Inequality, upper: Inequality, field: FieldId) -> Inequality {
  Inequality {
    excess: lower.excess.cancel(field, upper.excess),
    is_strict: lower.is_strict or upper.is_strict,
  }
}
