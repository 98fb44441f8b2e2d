// Makes rules shorter and fewer, without changing what they accept. Once the budget is spent, the
// rest are left as they are.

import ./budget { Budget }
import ./condition { Condition, all_hold, all_lack, constant, join }
import ./point { Mention }
import ./rule { Derived, all_accept, entails, is_as_strict, mixes_nothing }
import ./solver { Solver }
import ./valuation { Valuation }

// Drops each test that can't affect a condition's answer, so "x < 1/2 or x < 2" becomes "x < 2".
pub fn simplified(solver: Solver, edit budget: Budget, condition: Condition) -> Condition {
  claim result.is_within(condition)
  claim every point: Valuation {
    if point.fits(solver.fields) { result.holds(point) == condition.holds(point) }
  }

  if condition is :compare(_) or budget.is_spent() { return condition }
  var context = List<Condition>()
  simplified_within(solver, edit budget, edit context, condition)
}

// The result only has to agree with the condition where all of the context holds.
fn simplified_within(
  solver: Solver,
  edit budget: Budget,
  edit context: List<Condition>,
  condition: Condition,
) -> Condition {
  claim identical(context, old context) and result.is_within(condition)
  claim if (old budget).is_spent() { budget.is_spent() }
  claim every point: Valuation {
    if point.fits(solver.fields) and all_hold(context, point) {
      result.holds(point) == condition.holds(point)
    }
  }

  match condition {
    :group(:all, parts) => {
      // Each part only matters where the others hold.
      count = context.size
      context.extend(parts)
      for at in reverse count..count + parts.size {
        invariant every point: Valuation {
          if point.fits(solver.fields) and all_hold(old context, point) {
            all_hold(context, point) == all_hold(parts, point)
          }
        }

        invariant every mention: Mention {
          if all_lack(parts, mention) { all_lack(context[count..], mention) }
        }

        part = replace(edit context[at], constant(true))

        // allow(may-not-terminate): A part is smaller than its group, and negating keeps the size.
        simpler = simplified_within(solver, edit budget, edit context, part)
        context[at] = simpler
      }

      join(:all, context.split_off(count))
    }
    :group(:any, _) =>
      simplified_within(solver, edit budget, edit context, condition.negated()).negated()
    _ if solver.implies(edit budget, edit context, condition) => constant(true)
    _ if solver.implies(edit budget, edit context, condition.negated()) => constant(false)
    else => condition
  }
}

// Returns what the candidates add to the rules that are already known, simplified and in pieces.
pub fn additions(
  solver: Solver,
  edit budget: Budget,
  known: [Derived],
  take candidates: List<Derived>,
) -> List<Derived> {
  claim entails(solver.fields, old candidates, result) and mixes_nothing(old candidates, result)
  claim every point: Valuation {
    if point.fits(solver.fields) and all_accept(known, point) and all_accept(result, point) {
      all_accept(old candidates, point)
    }
  }

  // A short rule is likelier to imply a long one than the reverse. Of two that say the same, the
  // one with fewer sources is the better explanation.
  candidates.sort_by(each => (each.condition.test_count(), each.sources.size))

  var assumed = known.map(each => each.condition), added = List<Derived>()
  for at, candidate in candidates {
    invariant every point: Valuation {
      if point.fits(solver.fields) and all_accept(known, point) and all_accept(added, point) {
        all_hold(assumed, point) and all_accept(candidates[..at], point)
      }
    }

    if solver.implies(edit budget, edit assumed, candidate.condition) { continue }
    simpler = Derived {
      ..candidate,
      condition: simplified(solver, edit budget, candidate.condition),
    }

    added.append(simpler.pieces())
    assumed.append(simpler.condition.parts(:all))
  }

  added
}

// Drops each rule that the rest imply. Of two that say the same, the earlier one stays.
pub fn without_redundant(solver: Solver, edit budget: Budget, rules: [Derived]) -> List<Derived> {
  claim entails(solver.fields, rules, result) and mixes_nothing(rules, result)
  claim is_as_strict(solver.fields, rules, result)

  var assumed = rules.map(each => each.condition), kept = List<Derived>()
  for at, each in reverse rules {
    invariant every point: Valuation {
      if all_accept(kept, point) { all_hold(assumed[at..], point) }
    }

    invariant every point: Valuation {
      if point.fits(solver.fields) and all_hold(assumed, point) { all_accept(rules, point) }
    }

    assumed[at] = constant(true)
    if solver.implies(edit budget, edit assumed, each.condition) { continue }
    assumed[at] = each.condition
    kept.push(each)
  }

  kept.reverse()
  kept
}

// Returns simple rules that say the same as these, and of which none is implied by the rest.
pub fn minimized(solver: Solver, edit budget: Budget, take rules: List<Derived>) -> List<Derived> {
  claim entails(solver.fields, old rules, result) and mixes_nothing(old rules, result)
  claim is_as_strict(solver.fields, old rules, result)
  claim if (old budget).is_spent() { budget.is_spent() }

  without_redundant(solver, edit budget, additions(solver, edit budget, [], rules))
}
