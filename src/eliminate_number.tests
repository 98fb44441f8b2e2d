import ./samples { numbered_rules, rule_lines, sample_fields }

fn without_x(texts: [Str], limit: Int? = none) -> List<Text> {
  fields = sample_fields()
  var budget = Budget(limit)
  rule_lines(without_number(Solver { fields }, edit budget, numbered_rules(texts), 0))
}

test "each lower bound meets each upper bound" {
  expect without_x(["y <= x", "z / 2 < x", "3 * x <= 1"]) == ["0,2: y <= 1/3", "1,2: z < 2/3"]
}

test "bounds on one side imply nothing" {
  expect without_x(["y <= x", "z < x"]) == []
  expect without_x(["y >= x", "if plan is pro then z > x"]) == []
}

test "a bound keeps its condition" {
  expect without_x(["y <= x", "if plan is pro then x < 5"]) == ["0,1: if plan is pro then y < 5"]
}

test "a rule can imply something by itself" {
  expect without_x(["if plan is pro then y < x < 5"]) == ["0: if plan is pro then y < 5"]
}

test "forbidden bands join up, unless there's a gap between them" {
  expect without_x(["x >= 0", "not 0 <= x < 1", "not 1 <= x < 2", "x <= y"]) == ["0,1,2,3: y >= 2"]
  expect without_x(["x >= 0", "not 0 <= x < 1", "not 1 < x < 2", "x <= y"]) == ["0,1,3: y >= 1"]
}

test "ruling out one value makes a bound strict" {
  expect without_x(["y <= x", "x <= 5", "x != 5"]) == ["0,1,2: y < 5"]
}

// Without the solver to say that a floor is nothing new, these would raise each other forever.
test "wherever the budget runs out, the elimination ends, and gives only what follows" {
  rules: List<Str> = ["x >= 0", "not 0 <= x < 1", "not 1 <= x < 2", "x <= y"]
  for limit in 0..20_000 by 37 {
    expect without_x(rules, limit)
      .all(line => { line.cut(':').1 is some(" y >= 0" | " y >= 1" | " y >= 2") })
  }

  expect without_x(rules, 0) == [] and without_x(rules, 20_000) == without_x(rules)
}
