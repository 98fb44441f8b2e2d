import ./printer { condition_text }
import ./samples { condition_of, sample_fields }

// Has 40 rows, with the row's number for N, and the next for M.
fn long_table(row: Str) -> Condition {
  rows = List.filled_by(40, n => row.replace("N", "{n}").replace("M", "{n + 1}"))
  condition_of(rows.join(" else "))
}

fn spread_rows(table: Condition, limit: Limit?) -> List<Text> {
  var room = room_to_spread(table, limit)
  spread = spread_out(edit room, table)
  expect not has_long_table(spread)
  spread.parts(:all).map(row => condition_text(sample_fields(), row))
}

test "a table isn't long if its premises merge" {
  expect not has_long_table(long_table("if x < N then y > N"))
  expect has_long_table(long_table("if N <= x < M then y > N"))
}

test "a row needs no excuse that it excludes, and its conclusion stays whole" {
  rows = spread_rows(long_table("if N <= x < M then y > N and (z < 0 or z > N)"), 0)
  expect rows.size == 40 and rows[39] == "x < 39 or x >= 40 or (y > 39 and (z < 0 or z > 39))"
}

test "rows that overlap are only spread out if the limit leaves room" {
  table = long_table("if x < N and y < N then z > N")
  expect spread_rows(table, each(none, some(5_000_000))).size == 40
  expect spread_rows(table, 0).size < 40
}

// No two of these premises merge.
fn overlapping_rows(count: Size) -> Condition {
  rows = List.filled_by(count, n => "if x < {n} and y < {count - n} then z > {n}")
  condition_of(rows.join(" else "))
}

test "the rows of a table come to share their excuses" {
  table = overlapping_rows(32)
  expect table.test_count() > 1000 and gathered(table).test_count() < 300
}

test "a few rows are left as they are" {
  expect gathered(overlapping_rows(8)) == overlapping_rows(8)
}

test "so are long rows that have nothing in common" {
  rows = List.filled_by(10, n => {
    "({List.filled_by(20, i => "x + {20 * n + i + 1} * y > 0").join(" or ")})"
  })

  condition = condition_of(rows.join(" and "))
  expect gathered(condition) == condition
}
