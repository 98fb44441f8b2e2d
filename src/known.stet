// Puts the values of the known fields into the rules, which is the first step of a split.

part proofs/known

import ./budget { Limit }
import ./condition { Condition, ignored_fields_dont_matter }
import ./point { FieldId, Fields, Mention, Point }
import ./rule { Derived, Rule, all_accept }
import ./substitute { with_number, with_option, with_values, with_values_in_tests }
import ./tables { has_long_table, room_to_spread, spread_out }
import ./valuation { Valuation, values_at }
import ./vocabulary { can_still_break, is_possible }

spec fn is_known(fields: Fields, id: FieldId) -> Bool {
  fields.get(id) is some(field) and field.visibility == :known
}

pub spec fn ignores_known(condition: Condition, fields: Fields) -> Bool {
  every mention: Mention {
    if is_known(fields, mention.field) { condition.lacks(mention) }
  }
}

// `known` has the values of the known fields.
pub fn rules_with_known(
  originals: [Rule],
  fields: Fields,
  known: Point,
  limit: Limit?,
) -> List<Rule> {
  // Each rule keeps its name, and mentions nothing new and no known field.
  claim result.size == originals.size
  claim every i in 0..originals.size { result[i].name == originals[i].name }
  claim every i in 0..originals.size { result[i].condition.is_within(originals[i].condition) }
  claim every each in result { ignores_known(each.condition, fields) }

  // It also keeps its meaning, wherever the known fields have their values.
  claim every point: Valuation {
    if is_possible(point, fields, known) {
      every i in 0..originals.size {
        result[i].condition.holds(point) == originals[i].condition.holds(point)
      }
    }
  }

  originals.map(each => Rule {
    name: each.name,
    condition: with_known(each.condition, fields, known, limit),
  })
}

// Up to this many known fields are put in one at a time. Doing more that way would be slow, but
// doing these at once could change the order of the tests that a client is sent.
const few_known = 8

fn with_known(original: Condition, fields: Fields, known: Point, limit: Limit?) -> Condition {
  claim every point: Valuation {
    if is_possible(point, fields, known) { result.holds(point) == original.holds(point) }
  }

  claim result.is_within(original) and ignores_known(result, fields)

  var mentioned = original.fields()
  fixed = mentioned.filter(id => fields[id].visibility == :known)

  // A long table has been waiting for these values, which show the excuses that its rows can spare.
  if has_long_table(original) {
    var room = room_to_spread(original, limit)
    return spread_out(edit room, with_values_in_tests(original, known, fixed))
  }

  if fixed.size > few_known { return with_values(original, known, fixed) }

  // The order can decide which tests are joined, and so how much work follows. Under a limit, that
  // mustn't depend on where the fields were declared.
  if limit is not none {
    mentioned = Set.of(mentioned.keys().sorted_by(id => fields[id].name[..]))
  }

  var condition = copy original
  for id in mentioned {
    invariant condition.is_within(original)
    invariant every mention: Mention {
      if is_known(fields, mention.field) and not _rest.has(mention.field) {
        condition.lacks(mention)
      }
    }

    if fields[id].visibility != :known { continue }

    // Only one of these can find anything, since a field is either a number or a category.
    condition = with_option(with_number(condition, id, known.number(id)), id, known.option(id))
  }

  condition
}
