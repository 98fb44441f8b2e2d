// Eliminates fields from some rules, and keeps what those imply about the other fields. A split
// does this to the private fields, and guidance to every number but the one whose choices it wants.

part proofs/eliminate

import ./budget { Budget }
import ./condition { Condition, ignored_fields_dont_matter }
import ./eliminate_category { without_category }
import ./eliminate_number { without_number }
import ./point { FieldId, Fields }
import ./rule { Derived, adds_nothing, all_accept, entails, loses_nothing }
import ./simplify { without_redundant }
import ./solver { Solver }
import ./sources { Divide, is_private, stays_on_its_side }
import ./valuation { Valuation }
import ./vocabulary { ignores_private }

// Eliminates these fields one at a time. If the budget runs out, the rules that still
// mention one are dropped.
pub fn without_fields(
  solver: Solver,
  edit budget: Budget,
  take rules: List<Derived>,
  hidden: Set<FieldId>,
) -> List<Derived> {
  spec all_private = are_private(solver.fields, hidden)

  claim if all_private { follows_from(solver.fields, old rules, result) }
  claim budget.is_spent() or keeps_all(solver.fields, hidden, old rules, result)
  claim if all_private { keeps_public(solver.fields, old rules, result) }
  claim if (old budget).is_spent() { budget.is_spent() }

  while next_to_eliminate(edit budget, rules, hidden) is some(field) {
    invariant if all_private { follows_from(solver.fields, old rules, rules) }

    // Wherever the rules so far pass, the fields that are gone have values that pass the first
    // ones.
    invariant budget.is_spent() or keeps_all(solver.fields, hidden, old rules, rules)
    invariant if all_private { keeps_public(solver.fields, old rules, rules) }

    involved = rules.filter(each => each.condition.mentions(field))
    implied = without_field(solver, edit budget, involved, field)
    prove every divide: Divide {
      if all_private and divide.is_kept_by(solver.fields, rules) {
        divide.is_kept_by(solver.fields, implied)
      }
    } by {
      stays_on_its_side(divide, solver.fields, field, involved, implied)
    }

    spec (before, added) = (rules, implied)
    rules.retain(each => not each.condition.mentions(field))
    rules.append(implied)
    spec alone = set_of_one(field)
    proof one_field_is_a_set(solver.fields, field, alone, involved, added)
    proof other_rules_still_pass(solver.fields, alone, before, involved, added, rules)
    proof eliminations_add_up(solver.fields, hidden, alone, old rules, before, rules)
  }

  if budget.is_spent() {
    rules.retain(each => not each.condition.mentions_any(hidden))
  }

  rules
}

fn without_field(
  solver: Solver,
  edit budget: Budget,
  rules: [Derived],
  field: FieldId,
) -> List<Derived> {
  claim entails(solver.fields, rules, result) and adds_nothing(rules, result)
  claim budget.is_spent() or loses_nothing(solver.fields, rules, field, result)

  needed = without_redundant(solver, edit budget, rules)
  match solver.fields[field].kind {
    :number => without_number(solver, edit budget, needed, field)
    :category(_) => without_category(solver, edit budget, needed, field)
  }
}

// Eliminating a field ties together all the fields that share a rule with it, so this picks the one
// with the fewest such neighbors. The order only affects the time, and how the result is worded.
fn next_to_eliminate(edit budget: Budget, rules: [Derived], hidden: Set<FieldId>) -> FieldId? {
  claim if result is some(field) { hidden.has(field) and not (old budget).is_spent() }
  claim if (old budget).is_spent() { budget.is_spent() }

  if not budget.spend(() => rules.sum(each => neighbor_steps(each.condition, hidden))) {
    return none
  }

  var neighbors = Map<FieldId, Set<FieldId>>()
  for each in rules {
    // This is stated because the prover is slow to find it.
    invariant every id, _ in neighbors { hidden.has(id) }

    mentioned = each.condition.fields()
    for field in mentioned {
      // So is this.
      invariant every id, _ in neighbors { hidden.has(id) }

      if hidden.has(field) { neighbors.get_or_insert(field, Set()).add_all(mentioned) }
    }
  }

  neighbors.keys().min_by(field => neighbors[field].size)
}

fn neighbor_steps(condition: Condition, hidden: Set<FieldId>) -> Int {
  mentioned = condition.fields()
  condition.steps() + mentioned.size * mentioned.count(field => hidden.has(field))
}
