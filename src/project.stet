// Finds the values of one number with which some conditions can be met.
//
// The solver finds a point that meets them. The comparisons that it meets them by have no "or", so
// it's quick to eliminate the other numbers from those, and that leaves a span around the point.
// The next point has to be outside all of the spans so far. When there's none, they're the answer.

import ./budget { Budget }
import ./condition { Condition, all_hold, any_holds, ignored_fields_dont_matter, join }
import ./eliminate { differ_only_among, without_fields }
import ./point { FieldId, Fields, Point }
import ./rule { Derived, all_accept }
import ./solver { Solver }
import ./valuation { Valuation, agreement_carries, values_at }

// Whether some values of these fields make the point meet the conditions.
spec fn can_reach(
  fields: Fields,
  conditions: [Condition],
  others: Set<FieldId>,
  point: Valuation,
) -> Bool {
  any other: Valuation {
    other.fits(fields) and differ_only_among(other, point, others) and all_hold(conditions, other)
  }
}

// Returns a condition on just this number, or none if the budget runs out.
pub fn projected(
  take solver: Solver,
  edit budget: Budget,
  conditions: [Condition],
  field: FieldId,
) -> Condition? {
  spec fields = (old solver).fields

  proved require solver.can_start()
  claim if result is none or (old budget).is_spent() { budget.is_spent() }
  claim every point: Valuation {
    if result is some(exact) and point.fits(fields) and all_hold(conditions, point) {
      exact.holds(point)
    }
  }

  claim every point: Valuation {
    if result is some(exact) and point.fits(fields) and exact.holds(point) {
      any other: Valuation {
        other.fits(fields) and other.agrees_with(point, field) and all_hold(conditions, other)
      }
    }
  }

  var others = Set<FieldId>()
  for each in conditions { others.add_all(each.fields()) }
  others.swap_remove(field)

  // Conditions on this number alone are kept whole. Otherwise each of their gaps would cost a
  // search.
  own = conditions.filter(each => not each.mentions_any(others))
  shared = conditions.filter(each => each.mentions_any(others))

  var assumed = copy conditions, spans = List<Condition>()

  // allow(may-not-terminate): No choice of comparisons comes up twice.
  loop {
    invariant solver.can_start() and identical(solver.fields, fields)
    invariant if (old budget).is_spent() { budget.is_spent() }
    invariant every point: Valuation {
      if all_hold(conditions, point) { any_holds(spans, point) or all_hold(assumed, point) }
    }

    invariant every point: Valuation {
      if point.fits(fields) and any_holds(spans, point) { can_reach(fields, shared, others, point) }
    }

    match solver.solve(edit budget, edit assumed) {
      :possible(point) => solver.start = point
      :impossible(_) => break
      :unknown => return none
    }

    span = try span_around_start(solver, edit budget, shared, others)
    assumed.append(span.negated().parts(:all))
    spans.push(span)
  }

  prove every point: Valuation {
    every other: Valuation {
      if all_hold(own, point)
          and differ_only_among(other, point, others)
          and all_hold(shared, other) {
        other.agrees_with(point, field) and all_hold(conditions, other)
      }
    }
  } by {
    prove every each in own { each.holds(other) } by {
      ignored_fields_dont_matter(each, other, point)
    }
  }

  join(:all, own + [join(:any, spans)])
}

fn span_around_start(
  solver: Solver,
  edit budget: Budget,
  conditions: [Condition],
  others: Set<FieldId>,
) -> Condition? {
  proved require solver.can_start()
  claim (result is none) == budget.is_spent()
  claim if (old budget).is_spent() { budget.is_spent() }
  claim every point: Valuation {
    if result is some(span) and point.fits(solver.fields) and span.holds(point) {
      can_reach(solver.fields, conditions, others, point)
    }
  }

  numbers = others.filter(id => solver.fields[id].kind is :number)
  categories = others.difference(numbers)
  reasons = conditions
    .flat_map(each => reasons_for(each, solver.start, categories))
    .map(reason => Derived { condition: reason, sources: Set() })
  prove every point: Valuation {
    if point.has_values_of(solver.start, categories) and all_accept(reasons, point) {
      all_hold(conditions, point)
    }
  }

  implied = without_fields(solver, edit budget, reasons, numbers)
  if budget.is_spent() { return none }
  span = join(:all, implied.map(each => each.condition))
  if span.mentions_any(categories) { panic("the reasons mention no category") }

  // The span doesn't change if the categories are given the start's options.
  prove every point: Valuation {
    if point.fits(solver.fields) and span.holds(point) {
      can_reach(solver.fields, conditions, others, point)
    }
  } by {
    moved = point.overlaid(values_at(solver.start), categories.keys())
    prove every id: FieldId { categories.keys().has(id) == categories.has(id) }
    ignored_fields_dont_matter(span, moved, point)
    prove moved.fits(solver.fields) and all_accept(implied, moved)
    numbers_move_too(point, moved, solver.start, categories, numbers, others)
  }

  span
}

// Returns tests that the point meets, and that are enough to meet the condition wherever these
// categories have the point's options.
fn reasons_for(condition: Condition, point: Point, categories: Set<FieldId>) -> List<Condition> {
  claim every other: Valuation {
    if other.has_values_of(point, categories) and all_hold(result, other) { condition.holds(other) }
  }

  match condition {
    :member(test) if categories.has(test.field) and condition.accepts(point) => []
    :group(:all, parts) => parts.flat_map(part => reasons_for(part, point, categories))
    :group(:any, parts) => {
      met = parts.first_where(part => part.accepts(point)) else panic("the point meets some part")
      reasons_for(met, point, categories)
    }
    else => [condition]
  }
}

proof fn numbers_move_too(
  point: Valuation,
  moved: Valuation,
  start: Point,
  categories: Set<FieldId>,
  numbers: Set<FieldId>,
  others: Set<FieldId>,
) {
  require others.has_all(categories), others.has_all(numbers), not numbers.has_any(categories)
  require differ_only_among(moved, point, categories), moved.has_values_of(start, categories)
  claim every other: Valuation {
    if differ_only_among(other, moved, numbers) {
      other.has_values_of(start, categories) and differ_only_among(other, point, others)
    }
  }
}
