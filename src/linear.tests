import ./fraction { Fraction }
import ./samples { expression }

fn one_over(denominator: Int) -> Fraction {
  Fraction { numerator: one, denominator: Integer.from_int(denominator) }
}

type Small = Int where -3 <= it <= 3

test "a weighted sum is worked out field by field" (
  a: [Small; 4],
  b: [Small; 4],
  m: Small,
  n: Small,
) {
  sum = weighted_sum(Integer.from_int(m), expression(a, 1), Integer.from_int(n), expression(b, 2))
  expect sum == expression(List.filled_by(4, i => m * a[i] + n * b[i]), m + 2 * n)
}

test "reducing keeps the signs" {
  expect expression([-4, 6], -10).reduced() == expression([-2, 3], -5)
  expect expression([], -7).reduced() == expression([], -1)
  expect expression([], 0).reduced() == expression([], 0)
}

test "a tie meets only an inequality that isn't strict" {
  // 1/2 + 1/3 is exactly 5/6.
  tie = Point.of(Map.of_pairs([(0, one_over(2)), (1, one_over(3))]), Map())
  is_strict = each(false, true)
  inequality = Inequality { excess: expression([6, 6], -5), is_strict }
  expect inequality.accepts(tie) == not is_strict
  expect inequality.negated().accepts(tie) == is_strict
}

test "2x >= y and 3x < 12 leave room for x if y < 8" {
  lower = Inequality { excess: expression([2, -1], 0), is_strict: false }
  upper = Inequality { excess: expression([-3], 12), is_strict: true }
  expect lower.is_lower_bound(0) and upper.is_upper_bound(0)
  expect room_between(lower, upper, 0)
    == Inequality { excess: expression([0, -1], 8), is_strict: true }
}
