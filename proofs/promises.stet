// A promise and the lemmas that need to see the package's private fields. proved.stet has the rest.

part of saferules

// A split depends on no fact but the known ones.
pub proof fn private_values_make_no_difference(rules: Rules, facts: Values, other_facts: Values) {
  require every _, field in rules.fields {
    field.visibility != :known or facts.get(field.name) == other_facts.get(field.name)
  }

  claim if rules.split(facts) returns split and rules.split(other_facts) returns other {
    identical(split, other)
  }

  values.other_facts_dont_matter(fields_with(rules.fields, :known), Values(), facts, other_facts)
}

spec fn lists_sources(described: ClientRule, derived: Derived) -> Bool {
  every name: Text { described.sources.has(name) == derived.sources.has(name) }
}

proof fn same_verdicts(client: ClientRules, entry: Values, a: Valuation, b: Valuation) {
  require has_values(a, client.fields, entry, entry), has_values(b, client.fields, entry, entry)
  claim every each in client.derived { each.condition.holds(a) == each.condition.holds(b) } by {
    same_values_agree(a, b, client.fields, entry, entry)
    other_fields_dont_matter(each.condition, client.fields, a, b)
  }
}
