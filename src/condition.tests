import ./samples { expression }

type Small = Size where it < 3

fn member(field: FieldId, options: [Small], is_negated: Bool = false) -> Condition {
  :member(Membership { field, options: Set.of(options.map(option => Size(option))), is_negated })
}

test "two tests of one category merge into one that means the same" (
  a: (List<Small>, Bool),
  b: (List<Small>, Bool),
  option: Small,
) {
  first = member(0, a.0, a.1)
  second = member(0, b.0, b.1)
  point = Point { options: Map.of_pairs([(0, Size(option))]) }
  expect both(first, second) is :member(_) and either(first, second) is :member(_)
  expect both(first, second).accepts(point) == (first.accepts(point) and second.accepts(point))
  expect either(first, second).accepts(point) == (first.accepts(point) or second.accepts(point))
}

test "constants are worked out" {
  part = member(0, [1])
  expect both(part, constant(true)) == part and either(part, constant(false)) == part
  expect both(part, constant(false)) == constant(false)
  expect either(part, constant(true)) == constant(true)
  expect comparison(Inequality { excess: expression([], 0), is_strict: true }) == constant(false)
  expect comparison(Inequality { excess: expression([], 1), is_strict: true }) == constant(true)
}

test "a group inside one of its own kind is flattened" {
  (a, b, c) = (member(0, [1]), member(1, [1]), member(2, [1]))
  expect both(both(a, b), c) == :group(:all, [a, b, c])
  expect both(either(a, b), c) == :group(:all, [:group(:any, [a, b]), c])
}

test "its tests still merge with those before and after it" {
  (wide, narrow, other) = (member(0, [0, 1]), member(0, [1]), member(1, [1]))
  expect both(both(wide, other), narrow) == :group(:all, [narrow, other])
  expect both(narrow, both(other, wide)) == :group(:all, [narrow, other])
}

test "a negation accepts just what the condition doesn't" (a: Small, b: Small, c: Small) {
  condition = both(either(member(0, [1]), member(1, [0, 2])), member(2, [1], is_negated: true))
  point = Point { options: Map.of_pairs([(0, Size(a)), (1, Size(b)), (2, Size(c))]) }
  expect condition.negated().accepts(point) != condition.accepts(point)
  expect condition.mentions(1) and not condition.mentions(3)
}
