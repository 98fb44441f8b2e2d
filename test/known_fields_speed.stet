// Times rules that have many known fields against the same rules with the numbers written in, on
// the real clock.

import saferules { Limit, Rules, recommended_limit }
import ../tests/support/stopwatch { confirm_time, timed }
import ../tests/support/table_rules { Shape, known_fields, known_values, parcel_fields }

// The ways in which one rule can have a known field for each of many rows.
type Layout = table | short_tables | requirements | alternatives | total

fn Layout.condition(self, shape: Shape, count: Size, mark: Str) -> Text {
  rows = List.filled_by(count, n => "if {shape.premise(n, mark)} then price >= {mark}{n}")
  match self {
    :table => rows.join(" else ")
    :short_tables => rows.chunks(4).map(few => "({few.join(" else ")})").join(" and ")
    :requirements => rows.map(row => "({row})").join(" and ")
    :alternatives => rows.map(row => "not ({row})").join(" or ")
    :total => "price >= {List.filled_by(count, n => "{mark}{n}").join(" + ")}"
  }
}

fn time_to_split(condition: Str, count: Size, limit: Limit?) -> Duration {
  rules = Rules.parse("{parcel_fields(count)} {known_fields(count)} rule rate: {condition}")
  facts = known_values(count)
  (_, elapsed) = timed(() => rules.split(facts, limit))
  elapsed
}

fn compare_times(layout: Layout, shape: Shape, count: Size, limit: Limit?) {
  known = time_to_split(layout.condition(shape, count, "k"), count, limit)
  written = time_to_split(layout.condition(shape, count, ""), count, limit)
  title = "{layout.name} of {count} {shape.name} rows ({written.ms()} ms if written in)"

  // The extra second allows for a busy machine.
  confirm_time(title, known, written * 3 + 1s)
}

fn main() {
  for layout in Layout.all {
    for shape in [Shape.band, :threshold, :corner, :plan] {
      for limit in [0, recommended_limit] { compare_times(layout, shape, 2000, limit) }
    }
  }

  for shape in [Shape.band, :threshold] { compare_times(:table, shape, 800, none) }
}
