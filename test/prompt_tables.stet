// Times long tables, from reading the rules to writing the client's, on the real clock.

import saferules { Limit, Rules, Values, recommended_limit }
import ../tests/support/table_rules {
  Shape, bands, known_values, parcel_fields, plans, stock, thresholds,
}

fn confirm_prompt(title: Str, text: Str, facts: Values, limit: Limit, time: Duration) {
  started = Clock.monotonic()
  sent = "{Rules.parse(text).split(facts, limit).client}"
  elapsed = Clock.monotonic() - started
  Console.print("{title}, with a limit of {limit}: {sent.size} bytes in {elapsed.ms()} ms")
  if elapsed >= time or sent.size >= 10 * text.size {
    panic("{title} took too long, or sent too much")
  }
}

fn main() {
  for limit in [recommended_limit, 0] {
    confirm_prompt("bands", bands(), Values(), limit, 5s)
    confirm_prompt("plans", plans(), Values(), limit, 5s)
    confirm_prompt("thresholds", thresholds(n => "k{n}"), known_values(800, 10), limit, 2s)
    confirm_prompt("stock", stock(n => "k{n}"), known_values(5000, 10), limit, 5s)
    for shape in Shape.all {
      text = "{parcel_fields(2000)} rule rate: {shape.rows(2000)} else false"
      confirm_prompt("2,000 {shape.name} rows", text, Values(), limit, 10s)
    }
  }
}
