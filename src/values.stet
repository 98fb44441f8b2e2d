// Reads the values that callers give, which are text, as a form's are.

import ./fraction { Fraction }
import ./point { Field, FieldId, Fields, Point }

// Each field's value, by the field's name.
pub type Values = Map<Text, Text>

pub table Problem | message: Str {
  missing         | "is missing"
  not_a_number    | "isn't a number"
  not_an_option   | "isn't one of the options"
}

// A public field's value can't be read. It's safe to show this to the visitor.
pub data BadEntry { field: Text, problem: Problem }

// A known or private field's value can't be read. This may name a private field, so it's only for
// the server's log. It never holds the value.
pub data BadFact { field: Text, problem: Problem }

pub BadEntry is Shown {
  fn text(self) -> Text { "{@field} {@problem.message}" }
}

pub BadFact is Shown {
  fn text(self) -> Text { "the server's value for {@field} {@problem.message}" }
}

// Reads these fields, and no others. Only a public field is looked for in the entry, so a visitor
// can't supply one of the server's facts.
pub fn read_point(fields: Fields, entry: Values, facts: Values) -> Point fails Unreadable {
  var numbers = Map<FieldId, Fraction>(), options = Map<FieldId, Size>()
  for id, field in fields {
    source = if field.visibility == :public { entry } else { facts }
    text = source.get(field.name) else fail Unreadable { field, problem: :missing }
    match field.kind {
      :number => numbers[id] = Fraction.parse(text.trim())
        else fail Unreadable { field, problem: :not_a_number }
      :category(declared) => options[id] = declared.find(text)
        else fail Unreadable { field, problem: :not_an_option }
    }
  }

  Point.of(numbers, options)
}

pub data Unreadable { field: Field, problem: Problem }

pub fn Unreadable.in_entry(self) -> BadEntry { BadEntry { field: @field.name, problem: @problem } }

pub fn Unreadable.in_facts(self) -> BadFact { BadFact { field: @field.name, problem: @problem } }
