// The promises about splits and checks that need to see the package's private fields, with their
// words and lemmas. proved.stet has the rest.

part of saferules

import ../src/client_messages { is_about_secrets }
import ../src/compare { are_equivalent }
import ../src/condition { other_fields_dont_matter }
import ../src/rule { all_accept }
import ../src/valuation { Valuation, values_at }
import ../src/values {
  agreeing_points_have_same_values, has_given, has_values, is_unreadable, same_values_agree,
  text_of, value_of,
}
import ../src/vocabulary {
  all_pass, blames_rightly, breaks_exactly, breaks_only, could_pass, is_possible, look_the_same,
  names_fairly, names_no_public_rule, passes_public,
}

// Whether each known field has a value that can be read.
pub spec fn Rules.has_known_values(self, facts: Values) -> Bool {
  every _, field in @fields {
    field.visibility != :known or value_of(field, facts.get(field.name)) is not none
  }
}

// Whatever the entry and the private values, these rules only reject what their sources do. If they
// accept it, so does each rule without private fields, and only the listed ones can break. If
// they're also complete, the full rules would accept it for some private values.
pub spec fn ClientRules.stands_in_for(
  self,
  full: Rules,
  facts: Values,
  server_checks: [Text],
  is_complete: Bool,
) -> Bool {
  opaque

  every entry: Values {
    every at: Valuation {
      if at.fits(full.fields) and has_values(at, full.fields, entry, facts) {
        has_values(at, @fields, entry, entry)
          and blames_rightly(@derived, full.rules, at)
          and if all_accept(@derived, at) {
            breaks_only(full.rules, server_checks, at)
              and passes_public(full.rules, full.fields, at)
              and (not is_complete or could_pass(full.rules, full.fields, at))
          }
      }
    }
  }
}

pub spec fn ClientRules.is_equivalent_to(self, other: ClientRules) -> Bool {
  opaque

  @fields == other.fields
    and @messages == other.messages
    and are_equivalent(other.fields, @derived, other.derived)
}

// A split depends on no fact but the known ones.
pub proof fn private_values_make_no_difference(
  rules: Rules,
  facts: Values,
  other_facts: Values,
  limit: Limit?,
) {
  require every _, field in rules.fields {
    field.visibility != :known or facts.get(field.name) == other_facts.get(field.name)
  }

  claim if rules.split(facts, limit) returns split
      and rules.split(other_facts, limit) returns other {
    identical(split, other)
  }

  values.other_facts_dont_matter(fields_with(rules.fields, :known), Values(), facts, other_facts)
  prove every names: List<Text> {
    if filled_in(
      rules.messages,
      names,
      fields_with(rules.fields, :known),
      Values(),
      facts,
    ) returns a
        and filled_in(
          rules.messages,
          names,
          fields_with(rules.fields, :known),
          Values(),
          other_facts,
        ) returns b {
      identical(a, b)
    }
  } by {
    other_facts_dont_show(
      rules.messages,
      names,
      fields_with(rules.fields, :known),
      Values(),
      facts,
      other_facts,
    )
  }
}

// Whether some private values, with this entry and these known values, meet all of the rules.
pub spec fn Rules.could_accept(self, entry: Values, facts: Values) -> Bool {
  any at: Valuation {
    at.fits(@fields)
      and has_given(at, @fields, :public, entry)
      and has_given(at, @fields, :known, facts)
      and all_pass(@rules, at)
  }
}

// The client that reads a split's text has rules that are as good as those that were written.
pub proof fn equivalent_rules_stand_in(
  rules: Rules,
  facts: Values,
  split: Split,
  received: ClientRules,
) {
  require split.client.stands_in_for(rules, facts, split.server_checks, split.is_complete),
    received.is_equivalent_to(split.client)
  claim received.stands_in_for(rules, facts, split.server_checks, split.is_complete)

  unfold received.is_equivalent_to(split.client)
  prove every entry: Values {
    every at: Valuation {
      if has_values(at, split.client.fields, entry, entry) {
        at.fits(split.client.fields) and has_values(at, received.fields, entry, entry)
      }
    }
  }

  prove every at: Valuation {
    if at.fits(split.client.fields) {
      all_accept(received.derived, at) == all_accept(split.client.derived, at)
        and if blames_rightly(split.client.derived, rules.rules, at) {
          blames_rightly(received.derived, rules.rules, at)
        }
    }
  }
}

proof fn known_point_has_the_facts(fields: Fields, facts: Values, known: Point) {
  require has_given(values_at(known), fields, :known, facts)
  claim every at: Valuation {
    if at.fits(fields) {
      is_possible(at, fields, known) == has_given(at, fields, :known, facts)
    }
  }
}

proof fn derived_rules_stand_in(
  rules: Rules,
  facts: Values,
  known: Point,
  client: ClientRules,
  server_checks: [Text],
  is_complete: Bool,
) {
  require has_given(values_at(known), rules.fields, :known, facts)
  require every id, field in client.fields { rules.fields.get(id) == field }
  require every at: Valuation {
    if is_possible(at, rules.fields, known) {
      blames_rightly(client.derived, rules.rules, at)
        and if all_accept(client.derived, at) {
          breaks_only(rules.rules, server_checks, at)
            and passes_public(rules.rules, rules.fields, at)
            and (not is_complete or could_pass(rules.rules, rules.fields, at))
        }
    }
  }

  claim client.stands_in_for(rules, facts, server_checks, is_complete)

  known_point_has_the_facts(rules.fields, facts, known)
  prove every entry: Values {
    every at: Valuation {
      if has_values(at, rules.fields, entry, facts) {
        has_given(at, rules.fields, :known, facts) and has_values(at, client.fields, entry, entry)
      }
    }
  }
}

pub proof fn rejection_names_a_broken_rule(
  rules: Rules,
  entry: Values,
  facts: Values,
  split: Split,
) {
  require split.client.stands_in_for(rules, facts, split.server_checks, split.is_complete)
  claim if rules.check(entry, facts) returns broken
      and split.client.check(entry) returns rejections {
    every each in rejections {
      any name in each.sources { broken.has(name) }
    }
  }

  if rules.check(entry, facts) returns broken and split.client.check(entry) returns rejections {
    prove every at: Valuation {
      if at.fits(rules.fields)
          and has_values(at, rules.fields, entry, facts)
          and breaks_only(rules.rules, broken, at) {
        every each in rejections {
          any name in each.sources { broken.has(name) }
        }
      }
    } by {
      prove has_values(at, split.client.fields, entry, entry)
      prove blames_rightly(split.client.derived, rules.rules, at)
    }
  }
}

// A complete client only accepts an entry if some private values would have the server accept it.
pub proof fn passing_entry_is_acceptable(
  rules: Rules,
  entry: Values,
  facts: Values,
  client: ClientRules,
  server_checks: [Text],
) {
  require client.stands_in_for(rules, facts, server_checks, true)
  claim if rules.check(entry, facts) returns _
      and client.check(entry) returns broken
      and broken.is_empty() {
    rules.could_accept(entry, facts)
  }

  if client.check(entry) returns broken and broken.is_empty() {
    prove every at: Valuation {
      if at.fits(rules.fields) and has_values(at, rules.fields, entry, facts) {
        rules.could_accept(entry, facts)
      }
    } by {
      prove all_accept(client.derived, at)
      passing_values_are_acceptable(rules, entry, facts, at)
    }
  }
}

proof fn passing_values_are_acceptable(rules: Rules, entry: Values, facts: Values, at: Valuation) {
  require has_values(at, rules.fields, entry, facts), could_pass(rules.rules, rules.fields, at)
  claim rules.could_accept(entry, facts)

  prove every other: Valuation {
    if look_the_same(other, at, rules.fields) {
      has_given(other, rules.fields, :public, entry)
        and has_given(other, rules.fields, :known, facts)
    }
  } by {
    agreeing_points_have_same_values(at, other, rules.fields, :public, entry)
    agreeing_points_have_same_values(at, other, rules.fields, :known, facts)
  }
}

spec fn lists_sources(described: ClientRule, derived: Derived) -> Bool {
  every name: Text { described.sources.has(name) == derived.sources.has(name) }
}

proof fn same_verdicts(client: ClientRules, entry: Values, a: Valuation, b: Valuation) {
  require has_values(a, client.fields, entry, entry), has_values(b, client.fields, entry, entry)
  claim every each in client.derived { each.condition.holds(a) == each.condition.holds(b) } by {
    same_values_agree(a, b, client.fields, :public, entry)
    other_fields_dont_matter(each.condition, client.fields, a, b)
  }
}
