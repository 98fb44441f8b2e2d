// Shortens a table of `else if` rows that a split had no work left to tidy up. Each row has the
// premises before it as *excuses*, so the later rows can share one copy of most of them.

import ./condition {
  Condition, all_hold, all_lack, any_holds, both, group_holds, join, plainly_implies,
}
import ./point { Mention }
import ./valuation { Valuation }

// A group is left as it is unless it has many rows, and they have many tests on average.
const few_rows = 8
const short_row = 16

pub fn gathered(condition: Condition) -> Condition {
  claim every point: Valuation { result.holds(point) == condition.holds(point) }
  claim result.is_within(condition)

  :group(joiner, parts) = condition else return condition
  if condition.test_count() <= few_rows * short_row { return condition }
  smaller = parts.map(part => gathered(part))

  // Each part keeps its meaning, so the group does too.
  prove every point: Valuation {
    group_holds(joiner, smaller, point) == group_holds(joiner, parts, point)
  }

  tests = smaller.sum(part => part.test_count())
  if joiner == :all and smaller.size > few_rows and tests > short_row * smaller.size {
    shared = with_shared_excuses(smaller)
    if shared.test_count() < tests { return shared }
  }

  join(joiner, smaller)
}

// Joins the rows, and writes just once each alternative that the whole of their later half has.
fn with_shared_excuses(rows: [Condition]) -> Condition {
  claim every point: Valuation { result.holds(point) == all_hold(rows, point) }
  claim every mention: Mention {
    if all_lack(rows, mention) { result.lacks(mention) }
  }

  if rows.size <= 2 { return join(:all, rows) }
  middle = rows.size / 2
  later = rows[middle..]
  shared =
    later[0].parts(:any).filter(excuse => later[1..].all(row => has_alternative(row, excuse)))
  shorter = later.map(row => without_alternatives(row, shared))

  // allow(may-not-terminate): Each of these has about half of the rows.
  both(with_shared_excuses(rows[..middle]), join(:any, shared + [with_shared_excuses(shorter)]))
}

fn has_alternative(row: Condition, excuse: Condition) -> Bool {
  row is :group(:any, parts) and parts.any(part => plainly_implies(excuse, part))
}

fn without_alternatives(row: Condition, excuses: [Condition]) -> Condition {
  claim every point: Valuation {
    if result.holds(point) {
      row.holds(point)
    } else {
      any_holds(excuses, point) or not row.holds(point)
    }
  }

  claim result.is_within(row)

  join(
    :any,
    row.parts(:any).filter(part => not excuses.any(excuse => plainly_implies(part, excuse))),
  )
}
