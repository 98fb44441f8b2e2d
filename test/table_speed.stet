// Times long tables, from reading the rules to writing the client's, on the real clock.

import saferules { Limit, Rules, Values, recommended_limit }
import ../tests/support/stopwatch { confirm_time, timed }
import ../tests/support/table_rules {
  Shape, bands, known_values, parcel_fields, plans, stock, thresholds,
}

fn time_table(title: Str, text: Str, facts: Values, limit: Limit, allowed: Duration) {
  (sent, elapsed) = timed(() => "{Rules.parse(text).split(facts, limit).client}")
  confirm_time("{title}, with a limit of {limit} ({sent.size} bytes)", elapsed, allowed)
  if sent.size >= 10 * text.size { panic("{title} sent too much") }
}

fn main() {
  for limit in [recommended_limit, 0] {
    time_table("bands", bands(), Values(), limit, 5s)
    time_table("plans", plans(), Values(), limit, 5s)
    time_table("thresholds", thresholds(n => "k{n}"), known_values(800, 10), limit, 2s)
    time_table("stock", stock(n => "k{n}"), known_values(5000, 10), limit, 5s)
    for shape in Shape.all {
      text = "{parcel_fields(2000)} rule rate: {shape.rows(2000)} else false"
      time_table("2,000 {shape.name} rows", text, Values(), limit, 10s)
    }
  }
}
