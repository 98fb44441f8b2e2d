// Tables of `else if` rows, where a row only applies if none of the premises before it does. Those
// premises are the row's *excuses*.
//
// *Spread out*, each row is a separate requirement, with its own copy of its excuses. That's by far
// the quickest form to eliminate a field from, but it can grow with the square of the rows.
// *Nested*, the later half of the rows shares one copy of the earlier half's premises.
//
// A table goes through three stages, which are in this order below.
// 1. The parser builds it with `table_of`, which spreads a short table out and nests a long one.
// 2. known.stet puts the known values in, and then calls `spread_out` on a long table. A client's
//    text has no known fields, so there the parser calls it straight away.
// 3. A complete split drops the excuses that aren't needed. If it's cut short, sending.stet calls
//    `gathered` to nest the rows again, so that their text stays small.

import ./budget { Budget, Limit }
import ./condition {
  Condition, all_hold, all_lack, any_holds, both, constant, either, group_holds, join,
  plainly_implies,
}
import ./point { Mention }
import ./valuation { Valuation }

// ---- Reading

// A last `else` is a row whose premise is true.
pub data Row { premise: Condition, conclusion: Condition }

// A table is long if it has more rows than this, and its premises take more steps than this once
// they're joined. Those of "if x < 1 … else if x < 2 …" become one test, however many there are.
const short_table = 32

// `premises` holds if any row before the last one applies.
pub fn table_of(rows: [Row], premises: Condition) -> Condition {
  if min(rows.size, premises.steps()) > short_table { nested(rows) } else { row_by_row(rows) }
}

fn row_by_row(rows: [Row]) -> Condition {
  var spread = List<Condition>(), earlier_applies = constant(false)
  for row in rows {
    spread.push(join(:any, [copy earlier_applies, row.premise.negated(), copy row.conclusion]))
    earlier_applies = either(earlier_applies, row.premise)
  }

  join(:all, spread)
}

fn nested(rows: [Row]) -> Condition {
  if rows.size <= 1 { return row_by_row(rows) }
  middle = rows.size / 2
  excuses = join(:any, rows[..middle].map(row => row.premise))
  later = nested(rows[middle..])
  is_settled = excuses is :group(_, []) or later is :group(_, [])
  both(nested(rows[..middle]), either(excuses, if is_settled { later } else { marked(later) }))
}

// A *mark* is a group with just one part, which `join` never makes. It tells the later half of a
// nested table from a row's conclusion, which isn't to be spread out. No mark can be sent to a
// client, since its text wouldn't read back in the same shape.
fn marked(take later_half: Condition) -> Condition { :group(:all, [later_half]) }

// Either joiner will do, since `not` changes it.
fn is_mark(condition: Condition) -> Bool { condition is :group(_, [_]) }

pub fn has_long_table(condition: Condition) -> Bool {
  is_mark(condition) or (condition is :group(_, parts) and parts.any(part => has_long_table(part)))
}

// ---- Spreading out

// A split has to search for each excuse that it keeps. Unless most of a table's rows can never
// apply, that was measured to use up a limit before the excuses had one step for this many of the
// limit's.
const tidying_cost = 128

// How much a condition's long tables may grow. They may double its size, and then go on for as long
// as the limit might pay for tidying them.
pub fn room_to_spread(condition: Condition, limit: Limit?) -> Budget {
  Budget(limit.map(steps => condition.steps() + steps / tidying_cost))
}

// Spreads out each long table as far as there's room, and leaves no mark.
pub fn spread_out(edit room: Budget, condition: Condition) -> Condition {
  claim result.is_within(condition)
  claim every point: Valuation { result.holds(point) == condition.holds(point) }

  :group(joiner, parts) = condition else return condition
  var settled = List<Condition>()
  for at, part in parts {
    invariant settled.size == at
    invariant every i in 0..at { settled[i].is_within(parts[i]) }
    invariant every point: Valuation {
      every i in 0..at { settled[i].holds(point) == parts[i].holds(point) }
    }

    settled.push(spread_out(edit room, part))
  }

  has_later_half = joiner == :any and parts.last() is some(last) and is_mark(last)
  if has_later_half and distributed(edit room, settled) is some(spread) { return spread }
  join(joiner, settled)
}

// Turns "a or b or (c and d)" into "(a or b or c) and (a or b or d)", less the needless excuses. It
// returns none if there's no room for the excuses that are needed.
fn distributed(edit room: Budget, alternatives: [Condition]) -> Condition? {
  claim every point: Valuation {
    if result is some(spread) { spread.holds(point) == any_holds(alternatives, point) }
  }

  claim every mention: Mention {
    if result is some(spread) and all_lack(alternatives, mention) { spread.lacks(mention) }
  }

  later = try alternatives.last()
  excuses = join(:any, alternatives[..alternatives.size - 1]).parts(:any)
  rows = later.parts(:all)

  var spread = List<Condition>()
  for at, row in rows {
    invariant every point: Valuation {
      all_hold(spread, point) == (any_holds(excuses, point) or all_hold(rows[..at], point))
    }

    invariant every mention: Mention {
      if all_lack(alternatives, mention) { all_lack(spread, mention) }
    }

    spread.push(try excused(edit room, row, excuses))
  }

  join(:all, spread)
}

fn excused(edit room: Budget, row: Condition, excuses: [Condition]) -> Condition? {
  claim every point: Valuation {
    if result is some(whole) {
      whole.holds(point) == (any_holds(excuses, point) or row.holds(point))
    }
  }

  claim every mention: Mention {
    if result is some(whole) and all_lack(excuses, mention) and row.lacks(mention) {
      whole.lacks(mention)
    }
  }

  own = row.parts(:any)
  needed = excuses.filter(excuse => not is_covered(excuse, own))
  if not room.spend(() => needed.sum(excuse => excuse.steps())) { return none }
  join(:any, needed + own)
}

// Whether it's plain to see that one of a row's own alternatives holds wherever the excuse does.
// The row for "10 <= x < 20" has the alternative "x < 10", so it needs no excuse "0 <= x < 10".
fn is_covered(excuse: Condition, own: [Condition]) -> Bool {
  claim every point: Valuation {
    if result and excuse.holds(point) { any_holds(own, point) }
  }

  match excuse {
    :group(:all, parts) => parts.any(part => is_covered(part, own))
    :group(:any, parts) => parts.all(part => is_covered(part, own))
    :compare(a) => own.any(
      each => each is :compare(b) and a.excess.terms == b.excess.terms and a.is_as_tight_as(b)
    )
    :member(a) => own.any(each => each is :member(b) and a.field == b.field and a.is_subset_of(b))
  }
}

// ---- Sending

// A group is left as it is unless it has many rows, and they have many tests on average. That
// can't go by `short_table`, since even a short table's text is long once it has been spread out.
const few_rows = 8
const short_row = 16

// Nests the rows of each table again. Unlike `nested`, this has to search for their excuses, since
// a split doesn't keep track of which tests were premises.
pub fn gathered(condition: Condition) -> Condition {
  claim every point: Valuation { result.holds(point) == condition.holds(point) }
  claim result.is_within(condition)

  :group(joiner, parts) = condition else return condition
  if condition.test_count() <= few_rows * short_row { return condition }
  smaller = parts.map(part => gathered(part))

  // Each part keeps its meaning, so the group does too.
  prove every point: Valuation {
    group_holds(joiner, smaller, point) == group_holds(joiner, parts, point)
  }

  tests = smaller.sum(part => part.test_count())
  if joiner == :all and smaller.size > few_rows and tests > short_row * smaller.size {
    shared = with_shared_excuses(smaller)
    if shared.test_count() < tests { return shared }
  }

  join(joiner, smaller)
}

// Joins the rows, and writes just once each alternative that the whole of their later half has.
fn with_shared_excuses(rows: [Condition]) -> Condition {
  claim every point: Valuation { result.holds(point) == all_hold(rows, point) }
  claim every mention: Mention {
    if all_lack(rows, mention) { result.lacks(mention) }
  }

  if rows.size <= 2 { return join(:all, rows) }
  middle = rows.size / 2
  later = rows[middle..]
  shared =
    later[0].parts(:any).filter(excuse => later[1..].all(row => has_alternative(row, excuse)))
  shorter = later.map(row => without_alternatives(row, shared))

  // allow(may-not-terminate): Each of these has about half of the rows.
  both(with_shared_excuses(rows[..middle]), join(:any, shared + [with_shared_excuses(shorter)]))
}

fn has_alternative(row: Condition, excuse: Condition) -> Bool {
  row is :group(:any, parts) and parts.any(part => plainly_implies(excuse, part))
}

fn without_alternatives(row: Condition, excuses: [Condition]) -> Condition {
  claim every point: Valuation {
    if result.holds(point) {
      row.holds(point)
    } else {
      any_holds(excuses, point) or not row.holds(point)
    }
  }

  claim result.is_within(row)

  join(
    :any,
    row.parts(:any).filter(part => not excuses.any(excuse => plainly_implies(part, excuse))),
  )
}
