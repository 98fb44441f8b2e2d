// Finds the values that each field can still take.

import ./budget { Budget }
import ./condition { Condition, Membership }
import ./form { Form }
import ./point { FieldId, Point }
import ./project { projected }
import ./solver { Solver }
import ./span { Span, spans_of }
import ./substitute { with_option }

pub type Allowed = options(List<Size>) | spans(List<Span>)

// Once the budget is spent, a field is only kept to the rules that mention no other.
pub fn find_choices(form: Form, edit budget: Budget) -> Map<FieldId, Allowed> {
  is_closed = form.rules.any(rule => rule is :group(:any, []))
  var found = Map<FieldId, Allowed>()
  for field in form.easiest_fields_first() {
    found[field] = match form.fields[field].kind {
      :category(options) =>
        :options(if is_closed { [] } else { open_options(form, edit budget, field, options.size) })
      :number => :spans(if is_closed { [] } else { open_spans(form, edit budget, field) })
    }
  }

  found
}

fn open_options(form: Form, edit budget: Budget, field: FieldId, count: Size) -> List<Size> {
  own = form.own_rules(field)
  var assumed = form.demands_on(edit budget, field) else List(), open = List<Size>()
  for option in 0..count {
    if with_option(own, field, option) is :group(:any, []) { continue }
    is_another: Condition =
      :member(Membership { field, options: Set.of([option]), is_negated: true })

    // Starting at the option saves the solver from trying each of those before it.
    solver = Solver { ..form.solver(), start: Point { options: Map.of_pairs([(field, option)]) } }
    if not solver.implies(edit budget, edit assumed, is_another) { open.push(option) }
  }

  open
}

fn open_spans(form: Form, edit budget: Budget, field: FieldId) -> List<Span> {
  if form.demands_on(edit budget, field) is some(demands)
      and projected(form.solver(), edit budget, demands, field) is some(exact) {
    return spans_of(exact, field)
  }

  spans_of(form.own_rules(field), field)
}
