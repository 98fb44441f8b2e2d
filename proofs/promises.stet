// Two promises and the lemmas that need to see the package's private fields. proved.stet has the
// rest.

part of saferules

// A split depends on no fact but the known ones.
pub proof fn private_values_make_no_difference(rules: Rules, facts: Values, other_facts: Values) {
  require every _, field in rules.fields {
    field.visibility != :known or facts.get(field.name) == other_facts.get(field.name)
  }

  claim if rules.split(facts) returns split and rules.split(other_facts) returns other {
    identical(split, other)
  }

  values.other_facts_dont_matter(fields_with(rules.fields, :known), Values(), facts, other_facts)
}

// Whether some private values, with this entry and these known values, meet all of the rules.
pub spec fn Rules.could_accept(self, entry: Values, facts: Values) -> Bool {
  any at: Valuation {
    at.fits(@fields)
      and has_given(at, @fields, :public, entry)
      and has_given(at, @fields, :known, facts)
      and all_pass(@rules, at)
  }
}

// The client only accepts an entry if some private values would have the server accept it.
pub proof fn client_keeps_all_that_is_implied(rules: Rules, entry: Values, facts: Values) {
  claim if rules.check(entry, facts) returns _ and rules.split(facts) returns split {
    if split.client.check(entry) returns broken and broken.is_empty() {
      rules.could_accept(entry, facts)
    }
  }

  if rules.split(facts) returns split and split.client.check(entry) returns broken {
    prove every at: Valuation {
      if at.fits(rules.fields)
          and has_values(at, rules.fields, entry, facts)
          and broken.is_empty() {
        rules.could_accept(entry, facts)
      }
    } by {
      prove all_accept(split.client.derived, at)
      passing_values_are_acceptable(rules, entry, facts, at)
    }
  }
}

proof fn passing_values_are_acceptable(rules: Rules, entry: Values, facts: Values, at: Valuation) {
  require has_values(at, rules.fields, entry, facts), could_pass(rules.rules, rules.fields, at)
  claim rules.could_accept(entry, facts)

  prove every other: Valuation {
    if look_the_same(other, at, rules.fields) {
      has_given(other, rules.fields, :public, entry)
        and has_given(other, rules.fields, :known, facts)
    }
  } by {
    agreeing_points_have_same_values(at, other, rules.fields, :public, entry)
    agreeing_points_have_same_values(at, other, rules.fields, :known, facts)
  }
}

spec fn lists_sources(described: ClientRule, derived: Derived) -> Bool {
  every name: Text { described.sources.has(name) == derived.sources.has(name) }
}

proof fn same_verdicts(client: ClientRules, entry: Values, a: Valuation, b: Valuation) {
  require has_values(a, client.fields, entry, entry), has_values(b, client.fields, entry, entry)
  claim every each in client.derived { each.condition.holds(a) == each.condition.holds(b) } by {
    same_values_agree(a, b, client.fields, entry, entry)
    other_fields_dont_matter(each.condition, client.fields, a, b)
  }
}
