// Finds the client rules that make a draft a dead end.

import ./budget { Budget }
import ./condition { Condition, all_hold }
import ./form { Form, demands_stand_in, filled_rules_are_settled, sets_are_independent }
import ./solver { Solver, can_all_hold }
import ./valuation { Valuation, values_at }

// Returns the positions of the rules to report, in order. Once the budget is spent, this only finds
// those that have no blank field.
pub fn find_mistakes(form: Form, edit budget: Budget) -> List<Size> {
  claim result.is_empty() or not form.can_be_finished()
  claim not result.is_empty() or budget.is_spent() or form.can_be_finished()

  sets = form.linked_sets()
  var found = List<Size>()
  for at, set in sets {
    invariant not found.is_empty() or budget.is_spent() or form.can_meet_each(sets[..at])

    found.append(mistakes_in(form, edit budget, set))
  }

  proof sets_are_independent(form, sets)
  found.sorted()
}

fn mistakes_in(form: Form, edit budget: Budget, set: [Size]) -> List<Size> {
  claim result.is_empty() or not form.can_be_finished()
  claim not result.is_empty() or budget.is_spent() or form.can_meet(set)
  claim if (old budget).is_spent() { budget.is_spent() }

  if not set.any(rule => form.has_blank(rule)) {
    proof filled_rules_are_settled(form, set)
    return set.filter(rule => not form.rules[rule].accepts(form.draft.point))
  }

  demands = form.demands(edit budget, set) else return []
  proof demands_stand_in(form, set, demands)
  to_blame(form.solver(), edit budget, demands).map(at => set[at])
}

// Returns each demand that can't be met on its own, or else some that can't be met together.
fn to_blame(solver: Solver, edit budget: Budget, take demands: List<Condition>) -> List<Size> {
  proved require solver.can_start()
  claim result.is_empty() or not can_all_hold(solver.fields, old demands)
  claim not result.is_empty() or budget.is_spent() or can_all_hold(solver.fields, old demands)
  claim if (old budget).is_spent() { budget.is_spent() }

  var hopeless = List<Size>()
  for at in 0..demands.size {
    if conflict_among(solver, edit budget, demands, [at]) { hopeless.push(at) }
  }

  if not hopeless.is_empty() { return hopeless }
  :impossible(conflict) = solver.solve(edit budget, edit demands) else return []

  // The solver may blame more than it needs to.
  var needed = conflict.keys().sorted()
  for suspect in reverse copy needed {
    others = needed.filter(at => at != suspect)
    if conflict_among(solver, edit budget, demands, others) { needed = others }
  }

  needed
}

// Once the budget is spent, this returns false, since nothing more can be shown.
fn conflict_among(
  solver: Solver,
  edit budget: Budget,
  demands: [Condition],
  chosen: [Size],
) -> Bool {
  proved require solver.can_start()
  claim if result {
    not chosen.is_empty() and not can_all_hold(solver.fields, demands)
  }

  claim if (old budget).is_spent() { budget.is_spent() }

  if not budget.spend(() => chosen.sum(at => demands[at].steps())) { return false }
  var assumed = chosen.flat_map(at => demands[at].parts(:all))
  solver.solve(edit budget, edit assumed) is :impossible(_)
}
