// Finds the values of one number with which some conditions can be met.
//
// The solver finds a point that meets them. The comparisons that it meets them by have no "or", so
// it's quick to eliminate the other numbers from those, and that leaves a span around the point.
// The next point has to be outside all of the spans so far. When there's none, they're the answer.

import ./budget { Budget }
import ./condition { Condition, join }
import ./derive { without_fields }
import ./point { FieldId, Point }
import ./rule { Derived }
import ./solver { Solver }

// Returns a condition on just this number, or none if the budget runs out.
pub fn projected(
  take solver: Solver,
  edit budget: Budget,
  conditions: [Condition],
  field: FieldId,
) -> Condition? {
  var others = Set<FieldId>()
  for each in conditions { others.add_all(each.fields()) }
  others.swap_remove(field)

  // Conditions on this number alone are kept whole. Otherwise each of their gaps would cost a
  // search.
  own = conditions.filter(each => not each.mentions_any(others))
  shared = conditions.filter(each => each.mentions_any(others))
  hidden = others.filter(id => solver.fields[id].kind is :number)

  var assumed = copy conditions, spans = List<Condition>()

  // allow(may-not-terminate): No choice of comparisons comes up twice.
  loop {
    match solver.solve(edit budget, edit assumed) {
      :possible(point) => solver.start = point
      :impossible(_) => return join(:all, own + [join(:any, spans)])
      :unknown => return none
    }

    span = try span_around_start(solver, edit budget, shared, hidden)
    assumed.append(span.negated().parts(:all))
    spans.push(span)
  }
}

fn span_around_start(
  solver: Solver,
  edit budget: Budget,
  conditions: [Condition],
  hidden: Set<FieldId>,
) -> Condition? {
  reasons = conditions
    .flat_map(each => reasons_for(each, solver.start))
    .map(reason => Derived { condition: reason, sources: Set() })
  implied = without_fields(solver, edit budget, reasons, hidden)
  if budget.is_spent() { return none }
  join(:all, implied.map(each => each.condition))
}

// Returns comparisons that the point meets, and that are enough to meet the condition, given the
// point's options.
fn reasons_for(condition: Condition, point: Point) -> List<Condition> {
  match condition {
    :compare(_) => [condition]
    :member(_) => []
    :group(:all, parts) => parts.flat_map(part => reasons_for(part, point))
    :group(:any, parts) => {
      met = parts.first_where(part => part.accepts(point)) else panic("the point meets some part")
      reasons_for(met, point)
    }
  }
}
