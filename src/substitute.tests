import ./samples { condition_of }

test "a number is substituted exactly" {
  third = Fraction.parse("-1/3") else panic("it's a number")
  expect with_number(condition_of("y < 3 * x and x + z >= 1 and x < 0"), 0, third)
    == condition_of("y < -1 and z >= 4/3")
}

test "an option settles the tests of its own category" {
  rule = condition_of("if plan is pro then x < 1 else size is large")
  expect with_option(rule, 3, 1) == condition_of("x < 1")
  expect with_option(rule, 3, 0) == condition_of("size is large")
}
