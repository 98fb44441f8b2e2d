// Finds the client rules that make a draft a dead end.

import ./budget { Budget }
import ./condition { Condition }
import ./form { Form }
import ./solver { Solver }

// Returns the positions of the rules to report, in order. Once the budget is spent, this only finds
// those that have no blank field.
pub fn find_mistakes(form: Form, edit budget: Budget) -> List<Size> {
  var found = List<Size>()
  for set in form.linked_sets() { found.append(mistakes_in(form, edit budget, set)) }
  found.sorted()
}

fn mistakes_in(form: Form, edit budget: Budget, set: [Size]) -> List<Size> {
  if not set.any(rule => form.has_blank(rule)) {
    return set.filter(rule => not form.rules[rule].accepts(form.draft.point))
  }

  demands = form.demands(edit budget, set) else return []
  to_blame(form.solver(), edit budget, demands).map(at => set[at])
}

// Returns each demand that can't be met on its own, or else some that can't be met together.
fn to_blame(solver: Solver, edit budget: Budget, take demands: List<Condition>) -> List<Size> {
  var hopeless = List<Size>()
  for at in 0..demands.size {
    if conflict_among(solver, edit budget, demands, [at]) { hopeless.push(at) }
  }

  if not hopeless.is_empty() { return hopeless }
  :impossible(conflict) = solver.solve(edit budget, edit demands) else return []

  // The solver may blame more than it needs to.
  var needed = conflict.keys().sorted()
  for suspect in reverse copy needed {
    others = needed.filter(at => at != suspect)
    if conflict_among(solver, edit budget, demands, others) { needed = others }
  }

  needed
}

// Once the budget is spent, this returns false, since nothing more can be shown.
fn conflict_among(
  solver: Solver,
  edit budget: Budget,
  demands: [Condition],
  chosen: [Size],
) -> Bool {
  if not budget.spend(() => chosen.sum(at => demands[at].steps())) { return false }
  var assumed = chosen.flat_map(at => demands[at].parts(:all))
  solver.solve(edit budget, edit assumed) is :impossible(_)
}
