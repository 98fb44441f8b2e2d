// Lemmas that let each set of linked rules be worked on by itself.

part of form

spec fn is_listed(users: Map<FieldId, List<Size>>, field: FieldId, rule: Int) -> Bool {
  users.get(field) is some(rules) and any each in rules { each == rule }
}

spec fn lists_all(users: Map<FieldId, List<Size>>, mentioned: [Set<FieldId>]) -> Bool {
  every at, ids in mentioned {
    every id in ids { is_listed(users, id, at) }
  }
}

pub spec fn Form.is_met(self, set: [Size], point: Valuation) -> Bool {
  every at, rule in @rules { not set.has(at) or rule.holds(point) }
}

pub spec fn Form.can_meet(self, set: [Size]) -> Bool {
  any point: Valuation {
    point.fits(@fields) and @draft.is_kept_by(point, none) and @is_met(set, point)
  }
}

pub spec fn Form.can_meet_each(self, sets: [List<Size>]) -> Bool {
  every set in sets { @can_meet(set) }
}

// Whether no rule outside of the set mentions this field.
spec fn Form.owns(self, set: [Size], field: FieldId) -> Bool {
  every at, rule in @rules { set.has(at) or rule.ignores(field) }
}

// Whether the set shares no blank field with the other rules.
pub spec fn Form.is_closed(self, set: [Size]) -> Bool {
  every at, rule in @rules {
    every id: FieldId {
      not set.has(at) or rule.ignores(id) or @draft.filled.has(id) or @owns(set, id)
    }
  }
}

spec fn Form.is_followed(self, rule: Size, followed: Set<FieldId>) -> Bool {
  rule >= @mentioned.size
    or every id in @mentioned[rule] { @draft.filled.has(id) or followed.has(id) }
}

// Whether the demand is the rule, with the draft's values put in.
spec fn Form.is_demand(self, demand: Condition, rule: Size, freed: FieldId?) -> Bool {
  rule < @rules.size
    and (every id in @draft.filled { id == freed or demand.ignores(id) })
    and every point: Valuation {
      if @draft.is_kept_by(point, freed) { demand.holds(point) == @rules[rule].holds(point) }
    }
}

pub spec fn Form.are_demands(self, demands: [Condition], set: [Size], freed: FieldId?) -> Bool {
  demands.size == set.size and every at, rule in set { @is_demand(demands[at], rule, freed) }
}

// Gives the point the draft's values.
spec fn Form.with_draft_values(self, point: Valuation, freed: FieldId?) -> Valuation {
  opaque

  claim every id: FieldId {
    if @draft.filled.has(id) and id != freed {
      result.agrees_with(values_at(@draft.point), id)
    } else {
      result.agrees_with(point, id)
    }
  }

  point.overlaid(values_at(@draft.point), @draft.filled.keys().filter(id => id != freed))
}

// Takes the values of the set's own fields from `inside`, and the rest from `outside`.
spec fn Form.spliced(
  self,
  set: [Size],
  inside: Valuation,
  outside: Valuation,
  freed: FieldId?,
) -> Valuation {
  opaque

  claim every id: FieldId {
    if id == freed or (@users.has(id) and @owns(set, id)) {
      result.agrees_with(inside, id)
    } else {
      result.agrees_with(outside, id)
    }
  }

  owned = SpecMap.of(@users).keys().filter(id => @owns(set, id))
  outside.overlaid(inside, if freed is some(id) { owned + [id] } else { owned })
}

proof fn met_demands_meet_the_set(
  form: Form,
  set: [Size],
  demands: [Condition],
  freed: FieldId?,
  point: Valuation,
) {
  spec whole = form.with_draft_values(point, freed)

  require form.are_demands(demands, set, freed), point.fits(form.fields), all_hold(demands, point)

  claim whole.fits(form.fields) and form.draft.is_kept_by(whole, freed) and form.is_met(set, whole)

  prove form.draft.is_kept_by(whole, freed)
  prove every demand in demands { demand.holds(whole) } by {
    ignored_fields_dont_matter(demand, whole, point)
  }
}

// Values that meet a closed set can be put in place without disturbing any other rule.
proof fn splicing_disturbs_nothing(
  form: Form,
  set: [Size],
  inside: Valuation,
  outside: Valuation,
  freed: FieldId?,
) {
  spec both = form.spliced(set, inside, outside, freed)

  require form.is_closed(set), if freed is some(id) { form.owns(set, id) }
  require inside.fits(form.fields), form.draft.is_kept_by(inside, freed)
  require outside.fits(form.fields), form.draft.is_kept_by(outside, none)

  claim both.fits(form.fields) and form.draft.is_kept_by(both, freed)
  claim every at, rule in form.rules {
    rule.holds(both) == rule.holds(if set.has(at) { inside } else { outside })
  }

  drafted = values_at(form.draft.point)
  agreement_carries(both, inside, drafted)
  agreement_carries(both, outside, drafted)
  prove form.draft.is_kept_by(both, freed)
  agreement_carries(both, drafted, inside)
  prove every at, rule in form.rules {
    if set.has(at) { rule.holds(both) == rule.holds(inside) }
  } by {
    prove every id: FieldId { rule.ignores(id) or both.agrees_with(inside, id) }
    ignored_fields_dont_matter(rule, both, inside)
  }

  prove every at, rule in form.rules {
    if not set.has(at) { rule.holds(both) == rule.holds(outside) }
  } by {
    prove every id: FieldId { rule.ignores(id) or both.agrees_with(outside, id) }
    ignored_fields_dont_matter(rule, both, outside)
  }
}

proof fn choice_can_be_finished(
  form: Form,
  set: [Size],
  demands: [Condition],
  field: FieldId,
  chosen: Valuation,
) {
  require form.is_closed(set), form.owns(set, field), form.are_demands(demands, set, field)
  require form.can_be_finished(), chosen.fits(form.fields), all_hold(demands, chosen)
  claim form.can_be_finished_with(field, chosen)

  met_demands_meet_the_set(form, set, demands, field, chosen)
  inside = form.with_draft_values(chosen, field)
  prove every outside: Valuation {
    if form.is_finished_by(outside, none) { form.can_be_finished_with(field, chosen) }
  } by {
    splicing_disturbs_nothing(form, set, inside, outside, field)
    both = form.spliced(set, inside, outside, field)
    prove form.is_finished_by(both, field) and both.agrees_with(chosen, field)
  }
}

pub proof fn demands_stand_in(form: Form, set: [Size], demands: [Condition]) {
  require form.are_demands(demands, set, none)
  claim if form.can_be_finished() { can_all_hold(form.fields, demands) }
  claim if can_all_hold(form.fields, demands) { form.can_meet(set) }

  prove every point: Valuation {
    if point.fits(form.fields) and all_hold(demands, point) { form.can_meet(set) }
  } by {
    met_demands_meet_the_set(form, set, demands, none, point)
  }
}

pub proof fn filled_rules_are_settled(form: Form, set: [Size]) {
  spec drafted = values_at(form.draft.point)

  require every at, rule in form.rules {
    not set.has(at) or every id: FieldId { form.draft.filled.has(id) or rule.ignores(id) }
  }

  claim if form.can_be_finished() { form.is_met(set, drafted) }
  claim if form.is_met(set, drafted) { form.can_meet(set) }

  prove every point: Valuation {
    if form.is_finished_by(point, none) { form.is_met(set, drafted) }
  } by {
    prove every at, rule in form.rules {
      if set.has(at) { rule.holds(drafted) }
    } by {
      ignored_fields_dont_matter(rule, point, drafted)
    }
  }
}

spec fn Form.can_meet_together(self, sets: [List<Size>]) -> Bool {
  any point: Valuation {
    point.fits(@fields)
      and @draft.is_kept_by(point, none)
      and every set in sets { @is_met(set, point) }
  }
}

pub proof fn sets_are_independent(form: Form, sets: [List<Size>]) {
  require every set in sets { form.is_closed(set) }
  claim if form.can_meet_each(sets) { form.can_meet_together(sets) }

  last = sets.last() else {
    prove form.draft.is_kept_by(values_at(form.draft.point), none)
    return
  }

  earlier = sets[..sets.size - 1]
  sets_are_independent(form, earlier)
  prove every inside: Valuation {
    every outside: Valuation {
      if inside.fits(form.fields)
          and form.draft.is_kept_by(inside, none)
          and form.is_met(last, inside)
          and outside.fits(form.fields)
          and form.draft.is_kept_by(outside, none)
          and (every set in earlier { form.is_met(set, outside) }) {
        form.can_meet_together(sets)
      }
    }
  } by {
    splicing_disturbs_nothing(form, last, inside, outside, none)
  }
}
