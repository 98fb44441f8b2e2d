// The package's promises, stated in terms of its public calls.

part of saferules

// A split depends on no fact but the known ones.
pub proof fn private_values_make_no_difference(rules: Rules, facts: Values, other_facts: Values) {
  require every _, field in rules.fields {
    field.visibility != :known or facts.get(field.name) == other_facts.get(field.name)
  }

  claim if rules.split(facts) returns split and rules.split(other_facts) returns other {
    identical(split, other)
  }

  values.only_readings_matter(fields_with(rules.fields, :known), Values(), facts, other_facts)
}
