// Finds the values that each field can still take.

import ./budget { Budget }
import ./condition { Condition, all_hold, ignored_fields_dont_matter }
import ./form { Form }
import ./option_classes { OptionClass, OptionClasses, alike_option_is_possible, is_possible_with }
import ./point { FieldId, option_count }
import ./project { projected }
import ./solver { Solver }
import ./span { Span, covers, spans_of }
import ./substitute { with_option }
import ./valuation { Valuation }

pub type Allowed = options(List<Size>) | spans(List<Span>)

// Whether each way of finishing the draft gives the field one of these values.
pub spec fn Allowed.rules_nothing_out(self, form: Form, field: FieldId) -> Bool {
  every point: Valuation {
    if form.is_finished_by(point, field) {
      match self {
        :options(open) => open.has(point.option(field))
        :spans(spans) => covers(spans, point.number(field))
      }
    }
  }
}

// Whether the draft can be finished with each of these values.
pub spec fn Allowed.leads_on(self, form: Form, field: FieldId) -> Bool {
  match self {
    :options(open) => every option in open { is_open(form, field, option) }
    :spans(spans) => every point: Valuation {
      if point.fits(form.fields) and covers(spans, point.number(field)) {
        form.can_be_finished_with(field, point)
      }
    }
  }
}

pub spec fn is_open(form: Form, field: FieldId, option: Size) -> Bool {
  any point: Valuation {
    form.is_finished_by(point, field) and point.option(field) == option
  }
}

// Once the budget is spent, a field is only kept to the rules that mention no other.
pub fn find_choices(form: Form, edit budget: Budget) -> Map<FieldId, Allowed> {
  claim every field, allowed in result { allowed.rules_nothing_out(form, field) }
  claim budget.is_spent()
    or not form.can_be_finished()
    or every field, allowed in result { allowed.leads_on(form, field) }

  is_closed = form.rules.any(rule => rule is :group(:any, []))
  var found = Map<FieldId, Allowed>()
  for field in form.easiest_fields_first() {
    // No value is ever ruled out wrongly.
    invariant every id, allowed in found { allowed.rules_nothing_out(form, id) }

    // A field's values stay right whatever happens to the budget later, since it never recovers.
    invariant budget.is_spent()
      or not form.can_be_finished()
      or every id, allowed in found { allowed.leads_on(form, id) }

    found[field] = match form.fields[field].kind {
      :category(_) => if is_closed { :options([]) } else { open_options(form, edit budget, field) }
      :number => if is_closed { :spans([]) } else { open_spans(form, edit budget, field) }
    }
  }

  found
}

fn open_options(form: Form, edit budget: Budget, field: FieldId) -> Allowed {
  claim result.rules_nothing_out(form, field)
  claim budget.is_spent() or not form.can_be_finished() or result.leads_on(form, field)
  claim if (old budget).is_spent() { budget.is_spent() }

  own = form.own_rules(field)
  demands = form.demands_on(edit budget, field) else List()
  involved = demands.filter(each => each.mentions(field))
  classes = OptionClasses.new(demands, field)
  var others = demands.filter(each => not each.mentions(field))
  var verdicts = Map<OptionClass, Bool>(), open = List<Size>()
  spec rest = others
  spec was_spent = budget.is_spent()
  count = option_count(form.fields, field)
  for option in 0..count {
    invariant identical(others, rest) and (not was_spent or budget.is_spent())
    invariant every point: Valuation {
      if form.is_finished_by(point, field) {
        point.option(field) >= option or open.has(point.option(field))
      }
    }

    invariant budget.is_spent()
      or not form.can_be_finished()
      or every each in open { is_open(form, field, each) }

    invariant every class, verdict in verdicts {
      every each: Size {
        if classes.of(each) == class and each < count {
          if is_possible_with(form.fields, demands, field, each) {
            verdict
          } else {
            not verdict or budget.is_spent()
          }
        }
      }
    }

    if with_option(own, field, option) is :group(:any, []) { continue }

    // Options that are in all the same lists are open or closed together, so just one is tried.
    class = classes.of(option)
    if not verdicts.has(class) {
      prove every each in 0..count {
        if classes.of(each) == class {
          is_possible_with(form.fields, demands, field, each)
            == is_possible_with(form.fields, demands, field, option)
        }
      } by {
        alike_option_is_possible(form.fields, demands, field, each, option)
        alike_option_is_possible(form.fields, demands, field, option, each)
      }

      verdicts[class] = may_take(form.solver(), edit budget, edit others, involved, field, option)
    }

    if verdicts[class] { open.push(option) }
  }

  :options(open)
}

// Putting the option in turns "if country is a then city is b" into a plain test, so the solver
// doesn't have to search through such rules one by one.
fn may_take(
  solver: Solver,
  edit budget: Budget,
  edit others: List<Condition>,
  involved: [Condition],
  field: FieldId,
  option: Size,
) -> Bool {
  spec demands = old others + involved

  proved require solver.can_start() and every each in others { each.ignores(field) }
  proved require option < option_count(solver.fields, field)
  claim identical(others, old others)
  claim if (old budget).is_spent() { budget.is_spent() }
  claim if is_possible_with(solver.fields, demands, field, option) {
    result
  } else {
    not result or budget.is_spent()
  }

  if not budget.spend(() => involved.sum(each => each.steps())) { return true }
  count = others.size
  others.append(involved.flat_map(each => with_option(each, field, option).parts(:all)))
  prove every point: Valuation {
    if point.fits(solver.fields) and all_hold(others, point) {
      is_possible_with(solver.fields, demands, field, option)
    }
  } by {
    chosen = point.with_option(field, option)
    prove chosen.fits(solver.fields)
    prove every each in others { each.holds(chosen) } by {
      ignored_fields_dont_matter(each, chosen, point)
    }

    prove all_hold(demands, chosen)
  }

  outcome = solver.solve(edit budget, edit others)
  others.truncate(count)
  outcome is not :impossible(_)
}

fn open_spans(form: Form, edit budget: Budget, field: FieldId) -> Allowed {
  claim result.rules_nothing_out(form, field)
  claim budget.is_spent() or not form.can_be_finished() or result.leads_on(form, field)
  claim if (old budget).is_spent() { budget.is_spent() }

  if form.demands_on(edit budget, field) is some(demands)
      and projected(form.solver(), edit budget, demands, field) is some(exact) {
    prove every point: Valuation {
      every other: Valuation {
        if other.agrees_with(point, field) and form.can_be_finished_with(field, other) {
          form.can_be_finished_with(field, point)
        }
      }
    }

    return :spans(spans_of(exact, field))
  }

  :spans(spans_of(form.own_rules(field), field))
}
