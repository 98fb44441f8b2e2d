import random
import ./model { World, draw_formula }
import ./model_search { could_accept }
import ./parser { parse_rules }
import ./samples { condition_of, sample_fields }

fn implies(premises: [Str], goal: Str) -> Bool {
  fields = sample_fields()
  var assumed = premises.map(condition_of), budget = Budget()
  Solver { fields }.implies(edit budget, edit assumed, condition_of(goal))
}

test "strictness is kept along a chain" {
  expect implies(["x < y", "y <= z"], "x < z")
  expect not implies(["x <= y", "y <= z"], "x < z")
}

test "a category has to have one of its options" {
  expect implies(["if size is small then x < 1", "if size is large then x < 2"], "x < 2")
  expect not implies(["if plan is basic then x < 1", "if plan is pro then x < 2"], "x < 2")
}

test "choices that have nothing to do with a conflict aren't tried in every combination" {
  var text = "public x: number rule a: x < 1 or x < 2 rule b: x > 3 or x > 4"
  for i in 0..60 { text += " public v{i}: number rule r{i}: v{i} != 0" }
  (fields, rules, _) = parse_rules(text)
  var assumed = rules.map(rule => rule.condition), budget = Budget()
  expect Solver { fields }.solve(edit budget, edit assumed) == :impossible(Set.of([Size(0), 1]))
}

test "an exclusive solver doesn't try the same options in every order" {
  var text = List.filled_by(7, i => "public e{i}: [yes, no]").join(" ")
  for combination in 0..128 {
    tests =
      List.filled_by(7, i => "e{i} is {if (combination >> i) % 2 == 0 { "yes" } else { "no" }}")
    text += " rule r{combination}: {tests.join(" or ")}"
  }

  (fields, rules, _) = parse_rules(text)
  var assumed = rules.map(rule => rule.condition), budget = Budget(1_000_000)
  expect Solver { fields, is_exclusive: true }.solve(edit budget, edit assumed) is :impossible(_)
}

test "the solver agrees with the model" (seed: u64, is_exclusive: Bool) {
  var rng = random.new(seed)
  var text = "{model.declarations} rule origin: x = y = k = 0 and plan is a and region is a"
  formulas = List.filled_by(6, _ => draw_formula(edit rng, 2))
  for i, formula in formulas { text += " rule r{i}: {formula.source()}" }

  (fields, rules, _) = parse_rules(text)
  var assumed = rules.map(rule => rule.condition), budget = Budget()
  match Solver { fields, is_exclusive }.solve(edit budget, edit assumed) {
    :possible(found) => {
      expect could_accept(formulas, World {})
      expect assumed.all(each => each.accepts(found))
    }
    :unknown => panic("there was no limit")
    :impossible(conflict) => {
      expect not could_accept(conflict.filter(at => at > 0).map(at => formulas[at - 1]), World {})
    }
  }
}

test "under a smaller limit, a search gives the same answer or none" (seed: u64, limit: u8) {
  var rng = random.new(seed), text = "{model.declarations}"
  for i in 0..6 { text += " rule r{i}: {draw_formula(edit rng, 2).source()}" }
  (fields, rules, _) = parse_rules(text)
  solver = Solver { fields }

  var assumed = rules.map(rule => rule.condition)
  var endless = Budget(Int.max_value())
  var budget = Budget(4 * Int(limit))
  outcome = solver.solve(edit budget, edit assumed)
  expect outcome
    == if budget.is_spent() { :unknown } else { solver.solve(edit endless, edit assumed) }
  var unlimited = Budget()
  if outcome is not :unknown {
    expect (outcome is :possible(_)) == (solver.solve(edit unlimited, edit assumed) is :possible(_))
  }

  expect assumed == rules.map(rule => rule.condition)
}

test "a search gives up on fitting 13 guests into 12 rooms" {
  rooms = List.filled_by(12, room => "r{room}")
  var text = ""
  for guest in 0..13 {
    text += " public g{guest}: [{rooms.join(", ")}]"
    for other in 0..guest {
      apart = rooms.map(room => "not (g{guest} is {room} and g{other} is {room})")
      text += " rule apart{guest}_{other}: {apart.join(" and ")}"
    }
  }

  (fields, rules, _) = parse_rules(text)
  var assumed = rules.map(rule => rule.condition), budget = Budget(1_000_000)
  expect Solver { fields }.solve(edit budget, edit assumed) == :unknown
}
