// Removes a category from some rules, and keeps exactly what they imply about the other fields.
//
// Each option turns the rules into one *case*, and all the rules of some case have to hold.

import ./condition { constant, either, join }
import ./point { FieldId, option_count }
import ./rule { Derived, Scenario, all_right, entails, joined }
import ./simplify { minimized }
import ./solver { Solver }
import ./substitute { with_option }

spec fn some_case_is_right(cases: [List<Derived>], scenario: Scenario) -> Bool {
  any case in cases { all_right(case, scenario) }
}

pub fn without_category(solver: Solver, rules: [Derived], field: FieldId) -> List<Derived> {
  claim entails(solver.fields, rules, result)

  var cases = List<List<Derived>>()
  for option in 0..option_count(solver.fields, field) {
    invariant every scenario: Scenario {
      if scenario.point.fits(solver.fields) and all_right(rules, scenario) {
        scenario.point.option(field) >= option or some_case_is_right(cases, scenario)
      }
    }

    cases.push(case_of(solver, rules, field, option))
  }

  multiplied_out(solver, cases) else minimized(solver, [as_one_rule(cases)])
}

fn case_of(solver: Solver, rules: [Derived], field: FieldId, option: Size) -> List<Derived> {
  claim every scenario: Scenario {
    if scenario.point.fits(solver.fields) and scenario.point.option(field) == option {
      if all_right(rules, scenario) { all_right(result, scenario) }
    }
  }

  settled =
    rules.map(each => Derived { ..each, condition: with_option(each.condition, field, option) })
  minimized(solver, settled)
}

// Turns "(a and b) or c" into "a or c" and "b or c". Short rules tell a visitor more, and each
// names fewer sources. But their number can multiply with each case, so this returns none once
// there are more than the cases have together.
fn multiplied_out(solver: Solver, cases: [List<Derived>]) -> List<Derived>? {
  claim every scenario: Scenario {
    if scenario.point.fits(solver.fields) and some_case_is_right(cases, scenario) {
      if result is some(rules) { all_right(rules, scenario) }
    }
  }

  limit = cases.sum(case => case.size)
  var so_far: List<Derived> = [Derived { condition: constant(false), sources: Set() }]
  for case in cases {
    so_far = minimized(solver, each_pair(so_far, case))
    if so_far.size > limit { return none }
  }

  so_far
}

fn each_pair(left: [Derived], right: [Derived]) -> List<Derived> {
  claim every scenario: Scenario {
    if all_right(left, scenario) or all_right(right, scenario) { all_right(result, scenario) }
  }

  var pairs = List<Derived>()
  for a in left {
    for b in right { pairs.push(joined(:any, [copy a, copy b])) }
  }

  pairs
}

fn as_one_rule(cases: [List<Derived>]) -> Derived {
  claim every scenario: Scenario {
    if some_case_is_right(cases, scenario) { result.is_right(scenario) }
  }

  joined(:any, cases.map(case => joined(:all, case)))
}
