// Lemmas about the known fields, which the solver never sees, and about eliminating one private
// field after another.

part of derive

spec fn is_known(fields: Fields, id: FieldId) -> Bool {
  fields.get(id) is some(field) and field.visibility == :known
}

spec fn ignores_known(condition: Condition, fields: Fields) -> Bool {
  every mention: Mention {
    if is_known(fields, mention.field) { condition.lacks(mention) }
  }
}

// The same as `can_still_break`, but with any values for the known fields.
spec fn is_undecided(rule: Rule, derived: [Derived], fields: Fields) -> Bool {
  any point: Valuation {
    point.fits(fields) and all_accept(derived, point) and not rule.condition.holds(point)
  }
}

spec fn with_known_values(point: Valuation, fields: Fields, known: Point) -> Valuation {
  opaque

  claim every id: FieldId {
    if is_known(fields, id) {
      result.agrees_with(values_at(known), id)
    } else {
      result.agrees_with(point, id)
    }
  }

  point.overlaid(
    values_at(known),
    SpecMap.of(fields).filter((_, field) => field.visibility == :known).keys(),
  )
}

// Rules that ignore the known fields give the same answers once those have their real values.
proof fn known_values_fit_in(
  rule: Rule,
  original: Rule,
  derived: [Derived],
  fields: Fields,
  known: Point,
) {
  require values_at(known).fits(fields), ignores_known(rule.condition, fields)
  require every each in derived { ignores_known(each.condition, fields) }
  require every point: Valuation {
    if is_possible(point, fields, known) {
      rule.condition.holds(point) == original.condition.holds(point)
    }
  }

  claim if is_undecided(rule, derived, fields) { can_still_break(original, derived, fields, known) }

  prove every point: Valuation {
    if point.fits(fields) and all_accept(derived, point) and not rule.condition.holds(point) {
      can_still_break(original, derived, fields, known)
    }
  } by {
    real = with_known_values(point, fields, known)
    prove is_possible(real, fields, known)
    ignored_fields_dont_matter(rule.condition, real, point)
  }
}

spec fn could_be_accepted(rules: [Derived], fields: Fields, point: Valuation) -> Bool {
  any other: Valuation {
    other.fits(fields) and look_the_same(other, point, fields) and all_accept(rules, other)
  }
}

// Whether the results reject all that the inputs do for every choice of private values.
spec fn keeps_all(fields: Fields, inputs: [Derived], results: [Derived]) -> Bool {
  every point: Valuation {
    if point.fits(fields) and all_accept(results, point) {
      could_be_accepted(inputs, fields, point)
    }
  }
}

spec fn are_private(fields: Fields, ids: Set<FieldId>) -> Bool {
  every id in ids { is_private(fields, id) }
}

spec fn public_ones_accept(rules: [Derived], fields: Fields, point: Valuation) -> Bool {
  every each in rules {
    not ignores_private(each.condition, fields) or each.condition.holds(point)
  }
}

// Whether the results without private fields reject all that the inputs without them do.
spec fn keeps_public(fields: Fields, inputs: [Derived], results: [Derived]) -> Bool {
  every point: Valuation {
    if public_ones_accept(results, fields, point) { public_ones_accept(inputs, fields, point) }
  }
}

// The value that suits the rules which mention a field makes no difference to the others.
proof fn other_rules_still_pass(
  fields: Fields,
  field: FieldId,
  before: [Derived],
  involved: [Derived],
  implied: [Derived],
  after: [Derived],
) {
  require loses_nothing(fields, involved, field, implied)
  require every point: Valuation {
    if all_accept(after, point) { all_accept(implied, point) }
  }

  require every each in before {
    if each.condition.ignores(field) {
      any kept in after { identical(kept, each) }
    } else {
      any used in involved { identical(used, each) }
    }
  }

  claim loses_nothing(fields, before, field, after)

  prove every point: Valuation {
    every other: Valuation {
      if all_accept(after, point)
          and other.differs_only_in(point, field)
          and all_accept(involved, other) {
        all_accept(before, other)
      }
    }
  } by {
    prove every each in before { each.condition.holds(other) } by {
      if each.condition.ignores(field) { ignored_fields_dont_matter(each.condition, other, point) }
    }
  }
}

proof fn one_more_field(
  fields: Fields,
  field: FieldId,
  first: [Derived],
  before: [Derived],
  after: [Derived],
) {
  require is_private(fields, field),
    keeps_all(fields, first, before),
    loses_nothing(fields, before, field, after)
  claim keeps_all(fields, first, after)

  prove every point: Valuation {
    every changed: Valuation {
      every other: Valuation {
        if changed.differs_only_in(point, field) and look_the_same(other, changed, fields) {
          look_the_same(other, point, fields)
        }
      }
    }
  }
}
