// What the filled messages don't depend on.

part of message

pub proof fn other_facts_dont_show(
  messages: Messages,
  names: [Text],
  fields: Fields,
  entry: Values,
  facts: Values,
  others: Values,
) {
  require every _, field in fields {
    field.visibility != :known or facts.get(field.name) == others.get(field.name)
  }

  claim if filled_in(messages, names, fields, entry, facts) returns a
      and filled_in(messages, names, fields, entry, others) returns b {
    identical(a, b)
  }

  ids = slot_fields(messages_named(messages, Set.of(names).keys()))
  prove identical(slot_values(fields, ids, entry, facts), slot_values(fields, ids, entry, others))
}

// Maps that are equal may still be in different orders.
pub proof fn order_doesnt_show(
  messages: Messages,
  others: Messages,
  names: [Text],
  fields: Fields,
  other_fields: Fields,
  entry: Values,
) {
  require messages == others, fields == other_fields
  claim if filled_in(messages, names, fields, entry, Values()) returns a
      and filled_in(others, names, other_fields, entry, Values()) returns b {
    identical(a, b)
  }

  chosen = messages_named(messages, Set.of(names).keys())
  prove identical(chosen, messages_named(others, Set.of(names).keys()))
  ids = slot_fields(chosen)
  prove identical(
    slot_values(fields, ids, entry, Values()),
    slot_values(other_fields, ids, entry, Values()),
  )
}
