// Reads a draft, which is an entry with any of its fields filled in.

import ./point { Field, FieldId, Fields, Point }
import ./valuation { Valuation, values_at }
import ./values { BadEntry, Values, has_value, read_point, unreadable, value_of }

// The point has the values of the filled fields. A field that can't be read counts as blank.
pub data Draft { filled: Set<FieldId>, point: Point }

// Whether the point has the draft's values, except in the field that's freed.
pub spec fn Draft.is_kept_by(self, other: Valuation, freed: FieldId?) -> Bool {
  every id in @filled { id == freed or other.agrees_with(values_at(@point), id) }
}

// Whether the filled fields are just those that can be read, and have the values that were given.
pub spec fn Draft.is_read_from(self, fields: Fields, given: Values) -> Bool {
  (every id in @filled { fields.has(id) }) and every id, field in fields {
    if @filled.has(id) {
      has_value(values_at(@point), id, value_of(field, given.get(field.name)))
    } else {
      value_of(field, given.get(field.name)) is none
    }
  }
}

pub fn Draft.read(fields: Fields, given: Values) -> Draft {
  claim values_at(result.point).fits(fields) and result.is_read_from(fields, given)

  filled = fields.filter((_, field) => value_of(field, given.get(field.name)) is not none)
  point = read_point(filled, given, given) catch _ { panic("these values were just read") }
  Draft { filled: Set.of(filled.keys()), point }
}

// Returns the names of the fields that really are blank.
pub fn Draft.blank_fields(self, fields: Fields, given: Values) -> List<Text> {
  @unfilled(fields).filter(field => has_no_text(field, given)).map(field => field.name)
}

pub fn Draft.unreadable_fields(self, fields: Fields, given: Values) -> List<BadEntry> {
  @unfilled(fields)
    .filter(field => not has_no_text(field, given))
    .map(field => unreadable(field, given.get(field.name)).in_entry())
}

fn Draft.unfilled(self, fields: Fields) -> List<Field> {
  fields.filter((id, _) => not @filled.has(id)).values()
}

fn has_no_text(field: Field, given: Values) -> Bool {
  text = given.get(field.name) else return true
  text.trim().is_empty()
}
