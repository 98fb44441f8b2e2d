import ./samples { condition_of }

// Writes them as in "[0, 1) (2, ..".
fn spans(condition: Str) -> Text {
  spans_of(condition_of(condition), 0)
    .map(span => "{opening(span.low)}, {closing(span.high)}")
    .join(" ")
}

fn opening(cut: Cut) -> Text {
  match cut {
    :below(number) => "[{number}"
    :above(number) => "({number}"
    :bottom => ".."
    :top => panic("no span is empty")
  }
}

fn closing(cut: Cut) -> Text {
  match cut {
    :below(number) => "{number})"
    :above(number) => "{number}]"
    :top => ".."
    :bottom => panic("no span is empty")
  }
}

test "a comparison gives one end" {
  expect spans("3 * x <= 10") == ".., 10/3]"
  expect spans("x < -0.5") == ".., -0.5)"
  expect spans("2 * x >= 1") == "[0.5, .."
  expect spans("x > 0") == "(0, .."
}

test "no span is empty" {
  expect spans(each("false", "1 < x < 0", "1 <= x < 1", "1 < x <= 1", "x = 1 and x != 1")) == ""
  expect spans("1 <= x <= 1") == "[1, 1]"
}

test "spans are joined unless some number is between them" {
  expect spans(each("true", "x < 1 or x >= 1", "x != 1 or x = 1")) == ".., .."
  expect spans("x != 1") == ".., 1) (1, .."
  expect spans("x = 5 or 1 < x <= 2 or x <= 1") == ".., 2] [5, 5]"
  expect spans("0 < x < 9 or 2 < x < 3 or x = 9 or x = 0") == "[0, 9]"
}

test "a number has to be in a span of each part" {
  expect spans("x != 2 and (0 < x < 3 or x >= 7) and x != 7") == "(0, 2) (2, 3) (7, .."
}
