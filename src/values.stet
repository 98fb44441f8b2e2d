// Reads the values that callers give, which are text, as a form's are.

import ./fraction { Fraction }
import ./point { Field, FieldId, Fields, Point, Visibility }
import ./valuation { Valuation, values_at }

// Each field's value, by the field's name.
pub type Values = Map<Text, Text>

pub table Problem | message: Str {
  missing         | "is missing"
  not_a_number    | "isn't a number"
  not_an_option   | "isn't one of the options"
}

// A public field's value can't be read. It's safe to show this to the visitor.
pub data BadEntry { field: Text, problem: Problem }

// A known or private field's value can't be read. This may name a private field, so it's only for
// the server's log. It never holds the value.
pub data BadFact { field: Text, problem: Problem }

pub BadEntry is Shown {
  fn text(self) -> Text { "{@field} {@problem.message}" }
}

pub BadFact is Shown {
  fn text(self) -> Text { "the server's value for {@field} {@problem.message}" }
}

pub data Unreadable { field: Field, problem: Problem }

pub fn Unreadable.in_entry(self) -> BadEntry { BadEntry { field: @field.name, problem: @problem } }

pub fn Unreadable.in_facts(self) -> BadFact { BadFact { field: @field.name, problem: @problem } }

// Reads these fields, and no others.
pub fn read_point(fields: Fields, entry: Values, facts: Values) -> Point fails Unreadable {
  claim fails == any _, field in fields { value_of(field, text_of(field, entry, facts)) is none }
  claim if fails Unreadable(bad) {
    any _, field in fields {
      field == bad.field and value_of(field, text_of(field, entry, facts)) is none
    }
  }

  claim if succeeds {
    every id: FieldId { fields.has(id) or result.option(id) == 0 }
  }

  claim if succeeds {
    values_at(result).fits(fields) and has_values(values_at(result), fields, entry, facts)
  }

  point_of(fields, fields.entry_list().map(each => text_of(each.value, entry, facts)))
}

// Only a public field is looked for in the entry, so a visitor can't supply one of the server's
// facts.
pub fn text_of(field: Field, entry: Values, facts: Values) -> Text? {
  if field.visibility == :public { entry.get(field.name) } else { facts.get(field.name) }
}

pub type Value = number(Fraction) | option(Size)

pub fn value_of(field: Field, given: Text?) -> Value? {
  claim if result is some(:number(_)) { field.kind is :number }
  claim if result is some(:option(option)) {
    field.kind is :category(declared) and option < declared.size
  }

  text = try given
  match field.kind {
    :number => :number(try Fraction.parse(text.trim()))
    :category(declared) => :option(try declared.find(text))
  }
}

// There's a text for each field, in the same order.
fn point_of(fields: Fields, texts: [Text?]) -> Point fails Unreadable {
  require texts.size == fields.size
  claim fails == any at, each in fields.entry_list() { value_of(each.value, texts[at]) is none }
  claim if succeeds {
    every at, each in fields.entry_list() {
      has_value(values_at(result), each.key, value_of(each.value, texts[at]))
    }
  }

  claim if fails Unreadable(bad) {
    any at, each in fields.entry_list() {
      each.value == bad.field and value_of(each.value, texts[at]) is none
    }
  }

  claim if succeeds {
    every id: FieldId { fields.has(id) or result.option(id) == 0 }
  }

  listed = fields.entry_list()
  var numbers = Map<FieldId, Fraction>(), options = Map<FieldId, Size>()
  for at, each in listed {
    invariant every i in at..listed.size {
      not numbers.has(listed[i].key) and not options.has(listed[i].key)
    }

    invariant every i in 0..at {
      match value_of(listed[i].value, texts[i]) {
        some(:number(number)) =>
          numbers.get(listed[i].key) == number and not options.has(listed[i].key)
        some(:option(option)) =>
          options.get(listed[i].key) == option and not numbers.has(listed[i].key)
        none => false
      }
    }

    value = value_of(each.value, texts[at]) else fail unreadable(each.value, texts[at])
    match value {
      :number(number) => numbers[each.key] = number
      :option(option) => options[each.key] = option
    }
  }

  Point.of(numbers, options)
}

pub fn unreadable(field: Field, given: Text?) -> Unreadable {
  if given is none { return Unreadable { field, problem: :missing } }
  Unreadable { field, problem: if field.kind is :number { :not_a_number } else { :not_an_option } }
}

pub spec fn is_unreadable(field: Field, given: Values) -> Bool {
  value_of(field, given.get(field.name)) is none
}

// Whether the point has the values that were given for these fields.
pub spec fn has_values(point: Valuation, fields: Fields, entry: Values, facts: Values) -> Bool {
  every id, field in fields {
    has_value(point, id, value_of(field, text_of(field, entry, facts)))
  }
}

// The same, for just the public fields, or just the known ones.
pub spec fn has_given(
  point: Valuation,
  fields: Fields,
  visibility: Visibility,
  given: Values,
) -> Bool {
  every id, field in fields {
    if field.visibility == visibility {
      has_value(point, id, value_of(field, given.get(field.name)))
    }
  }
}

pub spec fn has_value(point: Valuation, id: FieldId, value: Value?) -> Bool {
  match value {
    some(:number(number)) => point.has_number(id, number) and point.option(id) == 0
    some(:option(option)) => point.option(id) == option and point.numerator(id) == 0
    none => false
  }
}

pub proof fn other_facts_dont_matter(fields: Fields, entry: Values, facts: Values, others: Values) {
  require every _, field in fields { facts.get(field.name) == others.get(field.name) }
  claim if read_point(fields, entry, facts) returns a {
    if read_point(fields, entry, others) returns b { identical(a, b) }
  }
}

pub proof fn same_values_agree(
  a: Valuation,
  b: Valuation,
  fields: Fields,
  visibility: Visibility,
  given: Values,
) {
  require has_given(a, fields, visibility, given), has_given(b, fields, visibility, given)
  claim every id, field in fields {
    if field.visibility == visibility { a.agrees_with(b, id) }
  }
}

pub proof fn agreeing_points_have_same_values(
  a: Valuation,
  b: Valuation,
  fields: Fields,
  visibility: Visibility,
  given: Values,
) {
  require has_given(a, fields, visibility, given)
  require every id, field in fields { field.visibility != visibility or b.agrees_with(a, id) }
  claim has_given(b, fields, visibility, given)
}
