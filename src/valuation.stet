// What the claims range over: a value for every field, as in a Point, but with no limit on the size
// of a number. So a proof can build one, to show that some values exist, without running any code.

import ./fraction { Fraction }
import ./point { FieldId, Fields, Point }

// A point's values, with any number of them changed.
pub spec type Valuation =
  | of(Point)
  | number_changed(Valuation, FieldId, Ratio)
  | option_changed(Valuation, FieldId, Size)

pub spec data Ratio { numerator: Int, denominator: Int } where denominator > 0

// The numbers share one denominator, as a Point's do.
pub spec fn Valuation.denominator(self) -> Int {
  opaque

  claim result > 0

  match self {
    :of(point) => point.denominator.value()
    :number_changed(rest, _, number) => rest.denominator() * number.denominator
    :option_changed(rest, _, _) => rest.denominator()
  }
}

pub spec fn Valuation.numerator(self, field: FieldId) -> Int {
  opaque

  match self {
    :of(point) => point.numerator(field)
    :number_changed(rest, changed, number) => if field == changed {
      number.numerator * rest.denominator()
    } else {
      rest.numerator(field) * number.denominator
    }
    :option_changed(rest, _, _) => rest.numerator(field)
  }
}

pub spec fn Valuation.option(self, field: FieldId) -> Size {
  opaque

  match self {
    :of(point) => point.option(field)
    :number_changed(rest, _, _) => rest.option(field)
    :option_changed(rest, changed, option) => if field == changed {
      option
    } else {
      rest.option(field)
    }
  }
}

pub spec fn values_at(point: Point) -> Valuation {
  opaque

  claim result.denominator() == point.denominator.value()
  claim every field: FieldId { result.numerator(field) == point.numerator(field) }
  claim every field: FieldId { result.option(field) == point.option(field) }

  :of(point)
}

pub spec fn Valuation.with_number(self, field: FieldId, number: Ratio) -> Valuation {
  opaque

  claim result.denominator() == @denominator() * number.denominator
  claim result.numerator(field) == number.numerator * @denominator()
  claim every other: FieldId {
    other == field or result.numerator(other) == @numerator(other) * number.denominator
  }

  claim every other: FieldId { result.option(other) == @option(other) }
  claim result.differs_only_in(self, field)

  :number_changed(self, field, number)
}

pub spec fn Valuation.with_option(self, field: FieldId, option: Size) -> Valuation {
  opaque

  claim result.option(field) == option and result.differs_only_in(self, field)
  claim result.numerator(field) == @numerator(field) and result.denominator() == @denominator()

  :option_changed(self, field, option)
}

// One field is 1, and the others are 0.
pub spec fn unit(field: FieldId) -> Valuation {
  opaque

  claim every other: FieldId {
    result.numerator(other) == if other == field { 1 } else { 0 }
  }

  :number_changed(values_at(Point {}), field, Ratio { numerator: 1, denominator: 1 })
}

pub spec fn Valuation.number(self, field: FieldId) -> Ratio {
  Ratio { numerator: @numerator(field), denominator: @denominator() }
}

pub spec fn Valuation.has_number(self, field: FieldId, number: Fraction) -> Bool {
  @numerator(field) * number.denominator.value() == number.numerator.value() * @denominator()
}

// Each category has one of its options.
pub spec fn Valuation.fits(self, fields: Fields) -> Bool {
  every id, field in fields {
    if field.kind is :category(options) { @option(id) < options.size }
  }
}

pub spec fn Valuation.agrees_with(self, other: Valuation, field: FieldId) -> Bool {
  @option(field) == other.option(field) and @has_number_of(other, field)
}

pub spec fn Valuation.has_number_of(self, other: Valuation, field: FieldId) -> Bool {
  @numerator(field) * other.denominator() == other.numerator(field) * @denominator()
}

pub spec fn Valuation.has_values_of(self, point: Point, fields: Set<FieldId>) -> Bool {
  every field in fields { @agrees_with(values_at(point), field) }
}

pub spec fn Valuation.differs_only_in(self, other: Valuation, field: FieldId) -> Bool {
  every each: FieldId { each == field or @agrees_with(other, each) }
}

// Takes these fields' values from another valuation.
pub spec fn Valuation.overlaid(self, other: Valuation, fields: [FieldId]) -> Valuation {
  opaque

  claim every id: FieldId {
    result.agrees_with(if fields.has(id) { other } else { self }, id)
  }

  last = fields.last() else return self
  rest = @overlaid(other, fields[..fields.size - 1])
  number = Ratio { numerator: other.numerator(last), denominator: other.denominator() }
  numbered = rest.with_number(last, number)
  both = numbered.with_option(last, other.option(last))
  proof agreement_carries(both, numbered, rest)
  proof agreement_carries(both, rest, self)
  proof agreement_carries(both, rest, other)
  both
}

pub proof fn agreement_carries(a: Valuation, b: Valuation, c: Valuation) {
  claim every id: FieldId {
    if a.agrees_with(b, id) and b.agrees_with(c, id) { a.agrees_with(c, id) }
  }
}
