// The words for guidance's promises, and the lemmas that carry them from a form to its text.

part of saferules

import ../src/condition { all_hold }
import ../src/span { covers, equal_numbers_are_covered_alike }
import ../src/valuation { Ratio }
import ../src/values { Value, has_value }

// Whether each value that the draft has filled in is the entry's.
spec fn is_draft_of(fields: Fields, given: Values, entry: Values) -> Bool {
  every _, field in fields {
    is_unreadable(field, given) or given.get(field.name) == entry.get(field.name)
  }
}

// Whether the draft is no dead end, and each of the entry's values is among its field's choices.
pub spec fn Guidance.leaves_open(self, entry: Values) -> Bool {
  opaque

  not @is_dead_end
    and every name, choices in @choices { entry.get(name) is some(value) and choices.offers(value) }
}

// Whether an entry that gives this text has taken one of the choices.
spec fn Choices.offers(self, value: Text) -> Bool {
  match self {
    :options(options) => options.has(value)
    :ranges(ranges) => Fraction.parse(value.trim()) is some(number)
      and any range in ranges { range.has(ratio_of(number)) }
  }
}

spec fn ratio_of(number: Fraction) -> Ratio {
  Ratio { numerator: number.numerator.value(), denominator: number.denominator.value() }
}

spec fn Range.has(self, number: Ratio) -> Bool {
  @low.admits(number, 1) and @high.admits(number, -1)
}

// The side is 1 for a low end, and -1 for a high one.
spec fn End.admits(self, number: Ratio, side: Int) -> Bool {
  match self {
    :included(text) =>
      Fraction.parse(text) is some(edge) and excess_over(number, edge).sign() != -side
    :excluded(text) =>
      Fraction.parse(text) is some(edge) and excess_over(number, edge).sign() == side
    :absent => true
  }
}

spec fn Choices.stand_for(self, field: Field, allowed: Allowed) -> Bool {
  match allowed {
    :options(open) => field.kind is :category(declared)
      and self is :options(names)
      and names.size == open.size
      and every at, option in open { option < declared.size and names[at] == declared[option] }
    :spans(spans) => field.kind is :number and self is :ranges(ranges) and every number: Ratio {
      covers(spans, number) == any range in ranges { range.has(number) }
    }
  }
}

// Whether these values pass the rules, and are the draft's in each filled field that isn't freed.
spec fn ClientRules.is_finished_by(self, given: Values, at: Valuation, freed: FieldId?) -> Bool {
  at.fits(@fields) and all_accept(@derived, at) and every id, field in @fields {
    id == freed
      or is_unreadable(field, given)
      or has_value(at, id, value_of(field, given.get(field.name)))
  }
}

spec fn ClientRules.can_finish(self, given: Values) -> Bool {
  any at: Valuation { @is_finished_by(given, at, none) }
}

// The same, once a field has been given this value.
spec fn ClientRules.can_finish_with(self, given: Values, id: FieldId, value: Text) -> Bool {
  any at: Valuation {
    @is_finished_by(given, at, id) and @fields.get(id) is some(field) and match field.kind {
      :number => Fraction.parse(value.trim()) is some(number) and at.has_number(id, number)
      :category(declared) => declared.get(at.option(id)) == value
    }
  }
}

// Whether the draft can be finished after taking any one of these choices, for the field with this
// name.
spec fn ClientRules.can_take_any(self, given: Values, name: Text, choices: Choices) -> Bool {
  any id, field in @fields {
    field.name == name and @can_finish_with_each(given, id, choices)
  }
}

spec fn ClientRules.can_finish_with_each(
  self,
  given: Values,
  id: FieldId,
  choices: Choices,
) -> Bool {
  opaque

  every value: Text {
    if choices.offers(value) { @can_finish_with(given, id, value) }
  }
}

// Whether the entry has all of the draft's values, and `whole` has the entry's and passes the
// rules.
spec fn ClientRules.leads_to(self, given: Values, entry: Values, whole: Valuation) -> Bool {
  opaque

  is_draft_of(@fields, given, entry)
    and has_values(whole, @fields, entry, entry)
    and all_accept(@derived, whole)
}

spec fn ClientRules.is_form_of(self, given: Values, form: Form) -> Bool {
  identical(form.fields, @fields)
    and form.draft.is_read_from(@fields, given)
    and every at: Valuation { all_hold(form.rules, at) == all_accept(@derived, at) }
}

proof fn finishing_is_the_same(
  client: ClientRules,
  given: Values,
  form: Form,
  at: Valuation,
  freed: FieldId?,
) {
  require client.is_form_of(given, form)
  claim form.is_finished_by(at, freed) == client.is_finished_by(given, at, freed)

  drafted = values_at(form.draft.point)
  prove every id, field in client.fields {
    if form.draft.filled.has(id) {
      at.agrees_with(drafted, id) == has_value(at, id, value_of(field, given.get(field.name)))
    }
  } by {
    same_value_agrees(at, drafted, id, value_of(field, given.get(field.name)))
  }
}

proof fn same_value_agrees(a: Valuation, b: Valuation, id: FieldId, value: Value?) {
  require has_value(b, id, value)
  claim a.agrees_with(b, id) == has_value(a, id, value)
}

proof fn entry_finishes_the_form(
  client: ClientRules,
  given: Values,
  form: Form,
  entry: Values,
  whole: Valuation,
) {
  require client.is_form_of(given, form), client.leads_to(given, entry, whole)
  claim form.is_finished_by(whole, none) and form.can_be_finished()

  prove whole.fits(client.fields)

  finishing_is_the_same(client, given, form, whole, none)
}

proof fn form_stands_in(client: ClientRules, given: Values, form: Form) {
  require client.is_form_of(given, form)
  claim form.can_be_finished() == client.can_finish(given)
  claim every entry: Values {
    every whole: Valuation {
      if client.leads_to(given, entry, whole) { form.can_be_finished() }
    }
  } by {
    entry_finishes_the_form(client, given, form, entry, whole)
  }

  prove every at: Valuation {
    form.is_finished_by(at, none) == client.is_finished_by(given, at, none)
  } by {
    finishing_is_the_same(client, given, form, at, none)
  }
}

proof fn value_is_offered(
  form: Form,
  id: FieldId,
  field: Field,
  allowed: Allowed,
  choices: Choices,
  value: Text,
  whole: Valuation,
) {
  require allowed.rules_nothing_out(form, id), choices.stand_for(field, allowed)
  require form.is_finished_by(whole, none), has_value(whole, id, value_of(field, value))
  claim choices.offers(value)

  if allowed is :spans(spans) and Fraction.parse(value.trim()) is some(number) {
    equal_numbers_are_covered_alike(spans, whole.number(id), ratio_of(number))
  }
}

proof fn offer_can_be_finished(
  client: ClientRules,
  given: Values,
  form: Form,
  id: FieldId,
  field: Field,
  allowed: Allowed,
  choices: Choices,
  value: Text,
) {
  require client.is_form_of(given, form), client.fields.get(id) == field
  require allowed.leads_on(form, id), choices.stand_for(field, allowed), choices.offers(value)
  claim client.can_finish_with(given, id, value)

  prove every at: Valuation {
    form.is_finished_by(at, id) == client.is_finished_by(given, at, id)
  } by {
    finishing_is_the_same(client, given, form, at, id)
  }

  if allowed is :spans(spans) and Fraction.parse(value.trim()) is some(number) {
    chosen = values_at(form.draft.point).with_number(id, ratio_of(number))
    equal_numbers_are_covered_alike(spans, chosen.number(id), ratio_of(number))
    prove form.can_be_finished_with(id, chosen)
    prove every at: Valuation {
      if at.agrees_with(chosen, id) { at.has_number(id, number) }
    }
  }
}

proof fn offers_can_be_finished(
  client: ClientRules,
  given: Values,
  form: Form,
  id: FieldId,
  field: Field,
  allowed: Allowed,
  choices: Choices,
) {
  require client.is_form_of(given, form), client.fields.get(id) == field
  require allowed.leads_on(form, id), choices.stand_for(field, allowed)
  claim client.can_finish_with_each(given, id, choices)

  prove every value: Text {
    if choices.offers(value) { client.can_finish_with(given, id, value) }
  } by {
    offer_can_be_finished(client, given, form, id, field, allowed, choices, value)
  }
}

spec fn ClientRules.rules_no_value_out(self, given: Values, name: Text, choices: Choices) -> Bool {
  opaque

  every entry: Values {
    every whole: Valuation {
      if @leads_to(given, entry, whole) { entry.get(name) is some(value) and choices.offers(value) }
    }
  }
}

proof fn choices_are_right(
  client: ClientRules,
  given: Values,
  form: Form,
  id: FieldId,
  field: Field,
  allowed: Allowed,
  choices: Choices,
  is_exact: Bool,
) {
  require client.is_form_of(given, form),
    client.fields.get(id) == field,
    choices.stand_for(field, allowed)
  require allowed.rules_nothing_out(form, id), not is_exact or allowed.leads_on(form, id)
  claim client.rules_no_value_out(given, field.name, choices)
  claim if is_exact { client.can_take_any(given, field.name, choices) }

  prove every entry: Values {
    every whole: Valuation {
      if client.leads_to(given, entry, whole) {
        entry.get(field.name) is some(value) and choices.offers(value)
      }
    }
  } by {
    entry_finishes_the_form(client, given, form, entry, whole)
    if entry.get(field.name) is some(value) {
      value_is_offered(form, id, field, allowed, choices, value, whole)
    }
  }

  if is_exact {
    offers_can_be_finished(client, given, form, id, field, allowed, choices)
  }
}

pub proof fn accepted_entry_is_left_open(
  rules: Rules,
  entry: Values,
  facts: Values,
  split: Split,
  draft: Values,
  limit: Limit?,
) {
  require split.client.stands_in_for(rules, facts, split.server_checks, split.is_complete)
  require every name, value in draft { entry.get(name) == value }
  claim if rules.check(entry, facts) returns broken
      and broken.is_empty()
      and split.client.guide(draft, limit) returns guidance {
    guidance.leaves_open(entry)
  }

  if rules.check(entry, facts) returns broken
      and broken.is_empty()
      and split.client.guide(draft, limit) returns guidance {
    prove every at: Valuation {
      if at.fits(rules.fields)
          and has_values(at, rules.fields, entry, facts)
          and breaks_only(rules.rules, broken, at) {
        guidance.leaves_open(entry)
      }
    } by {
      prove blames_rightly(split.client.derived, rules.rules, at)
      prove all_accept(split.client.derived, at)
      prove split.client.leads_to(draft, entry, at)
    }
  }
}
