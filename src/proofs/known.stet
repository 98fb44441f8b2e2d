// The solver never sees the known fields, so its examples have any values for them. This lemma
// gives them the real ones.

part of known

// The same as `can_still_break`, but with any values for the known fields.
pub spec fn is_undecided(rule: Rule, derived: [Derived], fields: Fields) -> Bool {
  any point: Valuation {
    point.fits(fields) and all_accept(derived, point) and not rule.condition.holds(point)
  }
}

spec fn with_known_values(point: Valuation, fields: Fields, known: Point) -> Valuation {
  opaque

  claim every id: FieldId {
    if is_known(fields, id) {
      result.agrees_with(values_at(known), id)
    } else {
      result.agrees_with(point, id)
    }
  }

  point.overlaid(
    values_at(known),
    SpecMap.of(fields).filter((_, field) => field.visibility == :known).keys(),
  )
}

// Rules that ignore the known fields give the same answers once those have their real values.
pub proof fn known_values_fit_in(
  rule: Rule,
  original: Rule,
  derived: [Derived],
  fields: Fields,
  known: Point,
) {
  require values_at(known).fits(fields), ignores_known(rule.condition, fields)
  require every each in derived { ignores_known(each.condition, fields) }
  require every point: Valuation {
    if is_possible(point, fields, known) {
      rule.condition.holds(point) == original.condition.holds(point)
    }
  }

  claim if is_undecided(rule, derived, fields) { can_still_break(original, derived, fields, known) }

  prove every point: Valuation {
    if point.fits(fields) and all_accept(derived, point) and not rule.condition.holds(point) {
      can_still_break(original, derived, fields, known)
    }
  } by {
    real = with_known_values(point, fields, known)
    prove is_possible(real, fields, known)
    ignored_fields_dont_matter(rule.condition, real, point)
  }
}
