// Rewrites a condition that's nested too deeply for a client to read. Even a rule that the parser
// accepted can be, since it's written out with more parentheses, and elimination can put one rule
// inside another.

import ./condition { Condition, both, constant, either, group_holds, join }
import ./valuation { Valuation }

// Two levels of groups are written with at most three levels of parentheses and "then", so this
// many stay well inside the parser's limit of 500.
pub const readable_depth = 300

// Returns a condition that says the same, with at most this many levels of groups. Each step uses
// three levels to halve the number of tests, so the limit has to allow for that.
pub fn shallow(condition: Condition, limit: Int) -> Condition {
  claim every point: Valuation { result.holds(point) == condition.holds(point) }
  claim result.is_within(condition)

  if condition is not :group(_, _) or depth(condition) <= limit { return condition }
  cut = cut_at_middle(condition, condition.test_count() / 2)
  :group(joiner, parts) = cut.middle else return condition

  // allow(may-not-terminate): Each of these has at most half of the condition's tests.
  shallower = parts.map(part => shallow(part, limit - 3))
  prove every point: Valuation {
    group_holds(joiner, shallower, point) == cut.middle.holds(point)
  }

  either(
    shallow(cut.bypass, limit - 3),
    both(shallow(cut.approach, limit - 3), join(joiner, shallower)),
  )
}

pub fn depth(condition: Condition) -> Int {
  if condition is :group(_, parts) { 1 + (parts.map(part => depth(part)).max() else 0) } else { 0 }
}

// A condition, as "bypass or (approach and middle)", where the middle was deep inside it.
data Cut { bypass: Condition, approach: Condition, middle: Condition }

// The middle is the deepest part that has more than half of the tests.
fn cut_at_middle(condition: Condition, half: Int) -> Cut {
  claim every point: Valuation {
    condition.holds(point)
      == (result.bypass.holds(point)
        or (result.approach.holds(point) and result.middle.holds(point)))
  }

  claim result.bypass.is_within(condition)
    and result.approach.is_within(condition)
    and result.middle.is_within(condition)

  if condition is :group(joiner, parts)
      and parts.find_where(part => part.test_count() > half) is some(at) {
    inner = cut_at_middle(parts[at], half)
    others = join(joiner, parts[..at] + parts[at + 1..])
    return match joiner {
      :all => Cut {
        ..inner,
        bypass: both(others, inner.bypass),
        approach: both(others, inner.approach),
      }
      :any => Cut { ..inner, bypass: either(others, inner.bypass) }
    }
  }

  Cut { bypass: constant(false), approach: constant(true), middle: condition }
}
