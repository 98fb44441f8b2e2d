import ./samples { condition_of }

// No two of these premises merge.
fn table_of(count: Size) -> Condition {
  rows = List.filled_by(count, n => "if x < {n} and y < {count - n} then z > {n}")
  condition_of(rows.join(" else "))
}

test "the rows of a table come to share their excuses" {
  table = table_of(32)
  expect table.test_count() > 1000 and gathered(table).test_count() < 300
}

test "a few rows are left as they are" { expect gathered(table_of(8)) == table_of(8) }

test "so are long rows that have nothing in common" {
  rows = List.filled_by(10, n => {
    "({List.filled_by(20, i => "x + {20 * n + i + 1} * y > 0").join(" or ")})"
  })

  condition = condition_of(rows.join(" and "))
  expect gathered(condition) == condition
}
