// The words for what an elimination keeps, and lemmas about making one after another.

part of eliminate

// Whether the results follow from the inputs, add nothing, and link no rules that weren't linked.
pub spec fn follows_from(fields: Fields, inputs: [Derived], results: [Derived]) -> Bool {
  entails(fields, inputs, results) and adds_nothing(inputs, results) and every divide: Divide {
    if divide.is_kept_by(fields, inputs) { divide.is_kept_by(fields, results) }
  }
}

pub spec fn differ_only_among(a: Valuation, b: Valuation, hidden: Set<FieldId>) -> Bool {
  every id: FieldId { hidden.has(id) or a.agrees_with(b, id) }
}

pub spec fn could_be_accepted(
  rules: [Derived],
  fields: Fields,
  hidden: Set<FieldId>,
  point: Valuation,
) -> Bool {
  any other: Valuation {
    other.fits(fields) and differ_only_among(other, point, hidden) and all_accept(rules, other)
  }
}

// Whether the results reject all that the inputs do for every choice of the hidden values.
pub spec fn keeps_all(
  fields: Fields,
  hidden: Set<FieldId>,
  inputs: [Derived],
  results: [Derived],
) -> Bool {
  every point: Valuation {
    if point.fits(fields) and all_accept(results, point) {
      could_be_accepted(inputs, fields, hidden, point)
    }
  }
}

pub spec fn are_private(fields: Fields, ids: Set<FieldId>) -> Bool {
  every id in ids { is_private(fields, id) }
}

pub spec fn public_ones_accept(rules: [Derived], fields: Fields, point: Valuation) -> Bool {
  every each in rules {
    not ignores_private(each.condition, fields) or each.condition.holds(point)
  }
}

// Whether the results without private fields reject all that the inputs without them do.
pub spec fn keeps_public(fields: Fields, inputs: [Derived], results: [Derived]) -> Bool {
  every point: Valuation {
    if public_ones_accept(results, fields, point) { public_ones_accept(inputs, fields, point) }
  }
}

// The prover can see that this returns, which it can't of `Set.of([field])`.
fn set_of_one(field: FieldId) -> Set<FieldId> {
  var alone = Set<FieldId>()
  alone.add(field)
  alone
}

// This lets the lemmas about sets of fields serve for a single one.
proof fn one_field_is_a_set(
  fields: Fields,
  field: FieldId,
  alone: Set<FieldId>,
  inputs: [Derived],
  results: [Derived],
) {
  require every id: FieldId { alone.has(id) == (id == field) }
  claim if loses_nothing(fields, inputs, field, results) {
    keeps_all(fields, alone, inputs, results)
  }
}

// The values that suit the rules which mention the hidden fields make no difference to the others.
pub proof fn other_rules_still_pass(
  fields: Fields,
  hidden: Set<FieldId>,
  before: [Derived],
  linked: [Derived],
  implied: [Derived],
  after: [Derived],
) {
  require every point: Valuation {
    if all_accept(after, point) { all_accept(implied, point) }
  }

  require every each in before {
    if each.condition.ignores_all(hidden) {
      any kept in after { identical(kept, each) }
    } else {
      any used in linked { identical(used, each) }
    }
  }

  claim if keeps_all(fields, hidden, linked, implied) { keeps_all(fields, hidden, before, after) }

  prove every point: Valuation {
    every other: Valuation {
      if all_accept(after, point)
          and differ_only_among(other, point, hidden)
          and all_accept(linked, other) {
        all_accept(before, other)
      }
    }
  } by {
    prove every each in before { each.condition.holds(other) } by {
      if each.condition.ignores_all(hidden) {
        ignored_fields_dont_matter(each.condition, other, point)
      }
    }
  }
}

// If neither of two eliminations loses anything, then nor do both together.
pub proof fn eliminations_add_up(
  fields: Fields,
  all_hidden: Set<FieldId>,
  hidden: Set<FieldId>,
  first: [Derived],
  before: [Derived],
  after: [Derived],
) {
  require all_hidden.has_all(hidden)
  claim if keeps_all(fields, all_hidden, first, before)
      and keeps_all(fields, hidden, before, after) {
    keeps_all(fields, all_hidden, first, after)
  }

  prove every point: Valuation {
    every changed: Valuation {
      every other: Valuation {
        if differ_only_among(changed, point, hidden)
            and differ_only_among(other, changed, all_hidden) {
          differ_only_among(other, point, all_hidden)
        }
      }
    }
  }
}
