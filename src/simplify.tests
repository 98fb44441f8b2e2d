import ./printer { condition_text }
import ./samples { condition_of, numbered_rules, rule_lines, sample_fields }

fn simpler(text: Str) -> Text {
  fields = sample_fields()
  var budget = Budget()
  condition_text(fields, simplified(Solver { fields }, edit budget, condition_of(text)))
}

test "tests that can't affect the answer are dropped" {
  expect simpler("x < 1 or x < 2") == "x < 2"
  expect simpler("x < 1/2 or x < 2") == "x < 2"
  expect simpler("x < 1 or x < 1") == "x < 1"
  expect simpler("x < 1 and (x > 5 or y = 2)") == "x < 1 and y = 2"
  expect simpler("x < y and y < z and z < x") == "false"
  expect simpler("size in [small, large] or x < 1") == "true"
  expect simpler("plan is pro and (if plan is basic then x < 1)") == "plan is pro"
}

test "only what's new is added" {
  fields = sample_fields()
  var budget = Budget()
  candidates = numbered_rules(["x < 2", "y < 1 or z < 1", "y < 1", "z > 1 and (z < 4 or z < 5)"])
  added = additions(Solver { fields }, edit budget, numbered_rules(["x < 1"]), candidates)
  expect rule_lines(added) == ["2: y < 1", "3: z > 1", "3: z < 5"]
}

test "a rule that the rest imply is dropped, but not both of two that are the same" {
  fields = sample_fields()
  var budget = Budget()
  rules = numbered_rules(["x < z", "x < y", "y < z", "y < z"])
  expect rule_lines(without_redundant(Solver { fields }, edit budget, rules))
    == ["1: y > x", "2: z > y"]
}

test "with nothing to spend, every rule is kept" {
  fields = sample_fields()
  var budget = Budget(0)
  rules = numbered_rules(["x < 1", "x < 2", "x < 1/2 or x < 3"])
  expect minimized(Solver { fields }, edit budget, rules) == rules
}
