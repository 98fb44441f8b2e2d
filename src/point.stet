// Fields, and points, which give every field a value.

import big { Integer }
import ./fraction { Fraction, Positive, divide_exactly, lcm, one, steps_for, zero }
import ./valuation { Valuation }

pub type FieldId = Int

// The visitor enters a public field. The server has the others, and may reveal those that are
// known.
pub type Visibility = public | known | private

pub type Kind = number | category(Options)
pub type Options = List<Text> where it.size > 0
pub data Field { name: Text, visibility: Visibility, kind: Kind }
pub type Fields = Map<FieldId, Field>

// One of the ways in which a condition can mention a field.
pub data Mention { field: FieldId, role: Role }
pub type Role = lower_bound | upper_bound | category

// How a field is mentioned once the condition is negated.
pub spec fn Mention.opposite(self) -> Mention {
  match @role {
    :lower_bound => Mention { ..self, role: :upper_bound }
    :upper_bound => Mention { ..self, role: :lower_bound }
    :category => self
  }
}

pub fn fields_with(fields: Fields, visibility: Visibility) -> Fields {
  claim every id: FieldId {
    result.get(id)
      == if fields.get(id) is some(field) and field.visibility == visibility {
        some(field)
      } else {
        none
      }
  }

  fields.filter((_, field) => field.visibility == visibility)
}

pub fn ids_with(fields: Fields, visibility: Visibility) -> Set<FieldId> {
  claim every id: FieldId {
    result.has(id) == (fields.get(id) is some(field) and field.visibility == visibility)
  }

  Set.of(fields_with(fields, visibility).keys())
}

pub fn option_count(fields: Fields, field: FieldId) -> Size {
  claim every point: Valuation {
    if point.fits(fields) { point.option(field) < result }
  }

  claim fields.get(field) is some(found)
    and found.kind is :category(options)
    and result == options.size

  :category(options) = fields[field].kind else panic("only a category has options")
  options.size
}

// The numbers share one denominator, so that comparing them takes only integers. A category's value
// is the position of its option. A field with no entry has the value 0.
pub data Point {
  denominator: Positive = one,
  numerators: Map<FieldId, Integer> = Map(),
  options: Map<FieldId, Size> = Map(),
}

pub fn Point.of(numbers: Map<FieldId, Fraction>, take options: Map<FieldId, Size>) -> Point {
  claim every field, number in numbers {
    result.numerator(field) * number.denominator.value()
      == number.numerator.value() * result.denominator.value()
  }

  claim every field: FieldId { numbers.has(field) or result.numerator(field) == 0 }
  claim identical(result.options, old options)

  var denominator: Positive = one
  for _, number in numbers { denominator = lcm(denominator, number.denominator) }

  var numerators = Map<FieldId, Integer>()
  for field, number in numbers {
    numerators[field] = number.numerator.mul(divide_exactly(denominator, number.denominator))
  }

  Point { denominator, numerators, options }
}

pub fn Point.number(self, field: FieldId) -> Fraction {
  Fraction { numerator: @numerators.get(field) else zero, denominator: @denominator }
}

pub fn Point.option(self, field: FieldId) -> Size { @options.get(field) else 0 }

// The steps that it takes to copy or move.
pub fn Point.steps(self) -> Int { @numerators.size * steps_for(@denominator) + @options.size }

// Sets the numbers to those of `start`, with these distances added to their numerators.
pub fn Point.place(edit self, start: Point, distances: Map<FieldId, Fraction>) {
  claim identical(@options, old @options)

  shift = Point.of(distances, Map())
  @denominator = start.denominator.mul(shift.denominator)
  @numerators = start.numerators
  if shift.denominator != one {
    for _, edit numerator in @numerators { numerator = numerator.mul(shift.denominator) }
  }

  for field, distance in shift.numerators {
    edit numerator = @numerators.get_or_insert(field, zero)
    numerator = numerator.add(distance)
  }
}

pub spec fn Point.numerator(self, field: FieldId) -> Int {
  if @numerators.get(field) is some(numerator) { numerator.value() } else { 0 }
}
