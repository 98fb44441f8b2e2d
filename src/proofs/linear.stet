// Lemmas about linear expressions.

part of linear

// Whether these terms all come before the one at this position of another list.
spec fn all_precede(terms: [Term], others: [Term], at: Size) -> Bool {
  at >= others.size or every term in terms { term.field < others[at].field }
}

pub proof fn slope_is_coefficient(expression: Linear, field: FieldId) {
  claim every term in expression.terms {
    if term.field == field {
      expression.slope(field) == term.coefficient.value() and term.coefficient.value() != 0
    }
  }

  claim expression.slope(field) == 0 or any term in expression.terms { term.field == field }
}

proof fn one_more_term(weight: Int, terms: [Term], at: Int, product: Int) {
  require 0 <= at < terms.size, product == weight * terms[at].coefficient.value()
  claim every point: Valuation {
    weight * total_of(terms[..at + 1], point)
      == weight * total_of(terms[..at], point) + product * point.numerator(terms[at].field)
  }
}

proof fn one_more_value(terms: [Term], at: Int, point: Point, product: Int) {
  require 0 <= at < terms.size
  require product == terms[at].coefficient.value() * point.numerator(terms[at].field)
  claim every other: Valuation {
    if other.has_number_of(values_at(point), terms[at].field) {
      point.denominator.value() * total_of(terms[..at + 1], other)
        == point.denominator.value() * total_of(terms[..at], other) + product * other.denominator()
    }
  }
}

// Two points can have the same numbers over different denominators.
pub proof fn same_sign(expression: Linear, a: Valuation, b: Valuation) {
  require every term in expression.terms { a.has_number_of(b, term.field) }
  claim expression.value(a).sign() == expression.value(b).sign()

  totals_are_in_proportion(expression.terms, a, b)
  prove expression.value(a) * b.denominator() == expression.value(b) * a.denominator()
}

proof fn totals_are_in_proportion(terms: [Term], a: Valuation, b: Valuation) {
  require every term in terms { a.has_number_of(b, term.field) }
  claim total_of(terms, a) * b.denominator() == total_of(terms, b) * a.denominator()

  if terms.last() is some(last) { totals_are_in_proportion(terms[..terms.size - 1], a, b) }
}
