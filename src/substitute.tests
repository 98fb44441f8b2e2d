import ./samples { condition_of }

test "a number is substituted exactly" {
  third = Fraction.parse("-1/3") else panic("it's a number")
  expect with_number(condition_of("y < 3 * x and x + z >= 1 and x < 0"), 0, third)
    == condition_of("y < -1 and z >= 4/3")
}

test "an option settles the tests of its own category" {
  rule = condition_of("if plan is pro then x < 1 else size is large")
  expect with_option(rule, 3, 1) == condition_of("x < 1")
  expect with_option(rule, 3, 0) == condition_of("size is large")
}

test "several fields can be given their values at once" {
  half = Fraction.parse("1/2") else panic("it's a number")
  point = Point.of(Map.of_pairs([(0, half), (1, half), (2, half)]), Map.of_pairs([(3, Size(1))]))
  condition = condition_of("if plan is pro then 4 * x + y <= z else size is small")
  expect with_values(condition, point, Set.of([0, 1, 3])) == condition_of("z >= 2.5")
  expect with_values(condition, point, Set.of([0, 1, 2, 3])) == constant(false)
  expect with_values(condition, point, Set()) == condition
}
