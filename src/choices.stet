// Finds the values that each field can still take.

import ./budget { Budget }
import ./condition { Condition, Membership, all_hold }
import ./form { Form }
import ./point { FieldId, Point, option_count }
import ./project { projected }
import ./solver { Solver }
import ./span { Span, covers, spans_of }
import ./substitute { with_option }
import ./valuation { Valuation }

pub type Allowed = options(List<Size>) | spans(List<Span>)

// Whether each way of finishing the draft gives the field one of these values.
pub spec fn Allowed.rules_nothing_out(self, form: Form, field: FieldId) -> Bool {
  every point: Valuation {
    if form.is_finished_by(point, field) {
      match self {
        :options(open) => open.has(point.option(field))
        :spans(spans) => covers(spans, point.number(field))
      }
    }
  }
}

// Whether the draft can be finished with each of these values.
pub spec fn Allowed.leads_on(self, form: Form, field: FieldId) -> Bool {
  match self {
    :options(open) => every option in open { is_open(form, field, option) }
    :spans(spans) => every point: Valuation {
      if point.fits(form.fields) and covers(spans, point.number(field)) {
        form.can_be_finished_with(field, point)
      }
    }
  }
}

pub spec fn is_open(form: Form, field: FieldId, option: Size) -> Bool {
  any point: Valuation {
    form.is_finished_by(point, field) and point.option(field) == option
  }
}

// Once the budget is spent, a field is only kept to the rules that mention no other.
pub fn find_choices(form: Form, edit budget: Budget) -> Map<FieldId, Allowed> {
  claim every field, allowed in result { allowed.rules_nothing_out(form, field) }
  claim budget.is_spent()
    or not form.can_be_finished()
    or every field, allowed in result { allowed.leads_on(form, field) }

  is_closed = form.rules.any(rule => rule is :group(:any, []))
  var found = Map<FieldId, Allowed>()
  for field in form.easiest_fields_first() {
    // A field's values stay right whatever happens to the budget later, since it never recovers.
    invariant every id, allowed in found { allowed.rules_nothing_out(form, id) }
    invariant budget.is_spent()
      or not form.can_be_finished()
      or every id, allowed in found { allowed.leads_on(form, id) }

    found[field] = match form.fields[field].kind {
      :category(_) => if is_closed { :options([]) } else { open_options(form, edit budget, field) }
      :number => if is_closed { :spans([]) } else { open_spans(form, edit budget, field) }
    }
  }

  found
}

fn open_options(form: Form, edit budget: Budget, field: FieldId) -> Allowed {
  claim result.rules_nothing_out(form, field)
  claim budget.is_spent() or not form.can_be_finished() or result.leads_on(form, field)
  claim if (old budget).is_spent() { budget.is_spent() }

  own = form.own_rules(field)
  var assumed = form.demands_on(edit budget, field) else List(), open = List<Size>()
  spec demands = assumed
  spec was_spent = budget.is_spent()
  for option in 0..option_count(form.fields, field) {
    invariant identical(assumed, demands) and (not was_spent or budget.is_spent())
    invariant every point: Valuation {
      if form.is_finished_by(point, field) {
        point.option(field) >= option or open.has(point.option(field))
      }
    }

    invariant budget.is_spent()
      or not form.can_be_finished()
      or every each in open { is_open(form, field, each) }

    if with_option(own, field, option) is :group(:any, []) { continue }
    is_another: Condition =
      :member(Membership { field, options: Set.of([option]), is_negated: true })

    // Starting at the option saves the solver from trying each of those before it.
    solver = Solver { ..form.solver(), start: Point { options: Map.of_pairs([(field, option)]) } }
    if not solver.implies(edit budget, edit assumed, is_another) { open.push(option) }
  }

  :options(open)
}

fn open_spans(form: Form, edit budget: Budget, field: FieldId) -> Allowed {
  claim result.rules_nothing_out(form, field)
  claim budget.is_spent() or not form.can_be_finished() or result.leads_on(form, field)
  claim if (old budget).is_spent() { budget.is_spent() }

  if form.demands_on(edit budget, field) is some(demands)
      and projected(form.solver(), edit budget, demands, field) is some(exact) {
    prove every point: Valuation {
      every other: Valuation {
        if other.agrees_with(point, field) and form.can_be_finished_with(field, other) {
          form.can_be_finished_with(field, point)
        }
      }
    }

    return :spans(spans_of(exact, field))
  }

  :spans(spans_of(form.own_rules(field), field))
}
