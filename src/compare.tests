import ./samples { condition_of, numbered_rules, sample_fields }

fn is_same(ours: [Str], theirs: [Str]) -> Bool {
  var budget = Budget()
  say_the_same(sample_fields(), edit budget, numbered_rules(ours), numbered_rules(theirs))
}

test "a change of order is seen without the solver" {
  a = condition_of("x < 1 or (y = 2 and plan in [basic, pro]) or size is not small")
  b = condition_of("if size is small then (plan in [pro, basic] and 2 = y) or x < 1")
  expect a != b and plainly_implies(a, b) and plainly_implies(b, a)
}

test "any other wording of the same rule is accepted too" {
  expect is_same(["x < 1 and (y < 1 or z < 1)"], ["x < 1 and y < 1 or x < 1 and z < 1"])
  expect is_same(["size is small"], ["size is not large"])
}

test "a slip in either direction is noticed" {
  rule = "x < 1 or (y = 2 and plan is pro)"
  slip = each(
    "x <= 1 or (y = 2 and plan is pro)",
    "x < 1.0000000000000000000001 or (y = 2 and plan is pro)",
    "z < 1 or (y = 2 and plan is pro)",
    "x < 1 or (y >= 2 and plan is pro)",
    "x < 1 or (y = 2 and plan is not basic)",
    "(x < 1 or y = 2) and plan is pro",
    "x < 1",
  )

  expect is_same([rule], [rule])
  expect not is_same([rule], [slip]) and not is_same([slip], [rule])
}

test "so is a rule that's lost, or that names other sources" {
  expect not is_same(["x < 1", "y < 1"], ["x < 1"]) and not is_same(["x < 1"], ["x < 1", "y < 1"])

  rules = numbered_rules(["x < 1", "x < 1"])
  var budget = Budget()
  expect not say_the_same(sample_fields(), edit budget, rules[..1], rules[1..])
}
