// Reads the values that callers give, which are text, as a form's are.

import ./fraction { Fraction }
import ./point { Field, FieldId, Fields, Point }

// Each field's value, by the field's name.
pub type Values = Map<Text, Text>

pub table Problem | message: Str {
  missing         | "is missing"
  not_a_number    | "isn't a number"
  not_an_option   | "isn't one of the options"
}

// A public field's value can't be read. It's safe to show this to the visitor.
pub data BadEntry { field: Text, problem: Problem }

// A known or private field's value can't be read. This may name a private field, so it's only for
// the server's log. It never holds the value.
pub data BadFact { field: Text, problem: Problem }

pub BadEntry is Shown {
  fn text(self) -> Text { "{@field} {@problem.message}" }
}

pub BadFact is Shown {
  fn text(self) -> Text { "the server's value for {@field} {@problem.message}" }
}

pub type Reading = number(Fraction) | option(Size) | unreadable(Problem)

// Only a public field is looked for in the entry, so a visitor can't supply one of the server's
// facts.
pub fn reading(field: Field, entry: Values, facts: Values) -> Reading {
  claim if result is :number(_) { field.kind is :number }
  claim if result is :option(option) {
    field.kind is :category(declared) and option < declared.size
  }

  source = if field.visibility == :public { entry } else { facts }
  text = source.get(field.name) else return :unreadable(:missing)
  match field.kind {
    :number => :number(Fraction.parse(text.trim()) else return :unreadable(:not_a_number))
    :category(declared) => :option(declared.find(text) else return :unreadable(:not_an_option))
  }
}

pub spec fn has_reading(point: Point, id: FieldId, value: Reading) -> Bool {
  match value {
    :number(number) => point.has_number(id, number) and point.option(id) == 0
    :option(option) => point.option(id) == option and point.numerator(id) == 0
    :unreadable(_) => false
  }
}

// Reads these fields, and no others.
pub fn read_point(fields: Fields, entry: Values, facts: Values) -> Point fails Unreadable {
  claim fails == any _, field in fields { reading(field, entry, facts) is :unreadable(_) }
  claim if succeeds { result.fits(fields) }
  claim if succeeds {
    every id, field in fields { has_reading(result, id, reading(field, entry, facts)) }
  }

  point_of(fields, fields.entry_list().map(each => reading(each.value, entry, facts)))
}

// There's a reading for each field, in the same order.
fn point_of(fields: Fields, readings: [Reading]) -> Point fails Unreadable {
  require readings.size == fields.size
  claim fails == any at in 0..fields.size { readings[at] is :unreadable(_) }
  claim if succeeds {
    every at, each in fields.entry_list() { has_reading(result, each.key, readings[at]) }
  }

  listed = fields.entry_list()
  var numbers = Map<FieldId, Fraction>(), options = Map<FieldId, Size>()
  for at, each in listed {
    invariant every i in at..listed.size {
      not numbers.has(listed[i].key) and not options.has(listed[i].key)
    }

    invariant every i in 0..at {
      match readings[i] {
        :number(number) => numbers.get(listed[i].key) == number and not options.has(listed[i].key)
        :option(option) => options.get(listed[i].key) == option and not numbers.has(listed[i].key)
        :unreadable(_) => false
      }
    }

    match readings[at] {
      :number(number) => numbers[each.key] = number
      :option(option) => options[each.key] = option
      :unreadable(problem) => fail Unreadable { field: each.value, problem }
    }
  }

  Point.of(numbers, options)
}

pub data Unreadable { field: Field, problem: Problem }

pub fn Unreadable.in_entry(self) -> BadEntry { BadEntry { field: @field.name, problem: @problem } }

pub fn Unreadable.in_facts(self) -> BadFact { BadFact { field: @field.name, problem: @problem } }

pub proof fn only_readings_matter(
  fields: Fields,
  entry: Values,
  facts: Values,
  other_facts: Values,
) {
  require every _, field in fields { facts.get(field.name) == other_facts.get(field.name) }
  claim if read_point(fields, entry, facts) returns a
      and read_point(fields, entry, other_facts) returns b {
    identical(a, b)
  }
}
