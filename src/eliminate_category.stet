// Removes a category from some rules, and keeps exactly what they imply about the other fields.
//
// Each option turns the rules into one *case*, and all the rules of some case have to hold.

import ./budget { Budget }
import ./condition { constant, ignored_fields_dont_matter }
import ./point { FieldId, option_count }
import ./rule {
  Derived, Ingredient, Scenario, adds_nothing, all_accept, all_right, can_pass, entails, joined,
  loses_nothing, none_has,
}
import ./simplify { minimized }
import ./solver { Solver }
import ./substitute { with_option }
import ./valuation { Valuation }

spec fn some_case_is_right(cases: [List<Derived>], scenario: Scenario) -> Bool {
  any case in cases { all_right(case, scenario) }
}

spec fn some_case_accepts(cases: [List<Derived>], point: Valuation) -> Bool {
  any case in cases { all_accept(case, point) }
}

spec fn no_case_has(cases: [List<Derived>], ingredient: Ingredient) -> Bool {
  every case in cases { none_has(case, ingredient) }
}

// If the budget is spent, the result still follows from the rules, but may say less.
pub fn without_category(
  solver: Solver,
  edit budget: Budget,
  rules: [Derived],
  field: FieldId,
) -> List<Derived> {
  claim entails(solver.fields, rules, result) and adds_nothing(rules, result)
  claim budget.is_spent() or loses_nothing(solver.fields, rules, field, result)

  var cases = List<List<Derived>>()
  for option in 0..option_count(solver.fields, field) {
    invariant every scenario: Scenario {
      if scenario.point.fits(solver.fields) and all_right(rules, scenario) {
        scenario.point.option(field) >= option or some_case_is_right(cases, scenario)
      }
    }

    if not budget.spend(() => rules.sum(each => each.steps())) { return [] }
    cases.push(case_of(solver, edit budget, rules, field, option))
  }

  multiplied_out(solver, edit budget, cases)
    else minimized(solver, edit budget, [as_one_rule(cases)])
}

fn case_of(
  solver: Solver,
  edit budget: Budget,
  rules: [Derived],
  field: FieldId,
  option: Size,
) -> List<Derived> {
  proved require solver.fields.get(field) is some(found)
    and found.kind is :category(options)
    and option < options.size
  claim every scenario: Scenario {
    if scenario.point.fits(solver.fields) and scenario.point.option(field) == option {
      if all_right(rules, scenario) { all_right(result, scenario) }
    }
  }

  claim adds_nothing(rules, result) and loses_nothing(solver.fields, rules, field, result)

  settled =
    rules.map(each => Derived { ..each, condition: with_option(each.condition, field, option) })

  // A point that passes this case passes the rules, once it's given this option.
  prove every point: Valuation {
    if point.fits(solver.fields) and all_accept(settled, point) {
      can_pass(solver.fields, rules, point, field)
    }
  } by {
    chosen = point.with_option(field, option)
    prove every i in 0..rules.size { rules[i].condition.holds(chosen) } by {
      ignored_fields_dont_matter(settled[i].condition, chosen, point)
    }
  }

  minimized(solver, edit budget, settled)
}

// Turns "(a and b) or c" into "a or c" and "b or c". Short rules tell a visitor more, and each
// names fewer sources. But their number can multiply with each case, so this returns none once
// there are more than the cases have together, or the budget is spent.
fn multiplied_out(solver: Solver, edit budget: Budget, cases: [List<Derived>]) -> List<Derived>? {
  claim every scenario: Scenario {
    if scenario.point.fits(solver.fields) and some_case_is_right(cases, scenario) {
      if result is some(rules) { all_right(rules, scenario) }
    }
  }

  claim every ingredient: Ingredient {
    if no_case_has(cases, ingredient) and result is some(rules) { none_has(rules, ingredient) }
  }

  claim every point: Valuation {
    if point.fits(solver.fields) and result is some(rules) and all_accept(rules, point) {
      some_case_accepts(cases, point)
    }
  }

  limit = cases.sum(case => case.size)
  var so_far: List<Derived> = [Derived { condition: constant(false), sources: Set() }]
  for case in cases {
    if not budget.spend(() => pairing_steps(so_far, case)) { return none }
    so_far = minimized(solver, edit budget, each_pair(so_far, case))
    if so_far.size > limit { return none }
  }

  so_far
}

fn pairing_steps(left: [Derived], right: [Derived]) -> i128 {
  i128(left.size) * right.sum(each => each.steps())
    + i128(right.size) * left.sum(each => each.steps())
}

fn each_pair(left: [Derived], right: [Derived]) -> List<Derived> {
  claim every scenario: Scenario {
    if all_right(left, scenario) or all_right(right, scenario) { all_right(result, scenario) }
  }

  claim every ingredient: Ingredient {
    if none_has(left, ingredient) and none_has(right, ingredient) { none_has(result, ingredient) }
  }

  claim every point: Valuation {
    if all_accept(result, point) { all_accept(left, point) or all_accept(right, point) }
  }

  var pairs = List<Derived>()
  for a in left {
    for b in right { pairs.push(joined(:any, [copy a, copy b])) }
  }

  pairs
}

fn as_one_rule(cases: [List<Derived>]) -> Derived {
  claim every scenario: Scenario {
    if some_case_is_right(cases, scenario) { result.is_right(scenario) }
  }

  claim every ingredient: Ingredient {
    if no_case_has(cases, ingredient) { result.lacks(ingredient) }
  }

  claim every point: Valuation {
    if result.condition.holds(point) { some_case_accepts(cases, point) }
  }

  joined(:any, cases.map(case => joined(:all, case)))
}
