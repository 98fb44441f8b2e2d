// Times guidance on hard and long forms under the recommended limit, on the real clock.

import random
import saferules { Guidance, Values, recommended_limit }
import ../tests/support/calls { client_of, split_of }
import ../tests/support/easy_rules { long_form }
import ../tests/support/hard_rules { Hardship, sums }
import ../tests/support/inputs { numbered_values, with_values }
import ../tests/support/stopwatch { confirm_time, timed }
import ../tests/support/table_rules { cities }

fn guide_in_time(title: Str, text: Str, draft: Values, allowed: Duration) -> Guidance {
  client = client_of(split_of(text))
  (guidance, elapsed) = timed(() => client.guide(draft, recommended_limit))
  confirm_time("{title}{if guidance.is_complete { "" } else { " (cut short)" }}", elapsed, allowed)
  guidance
}

fn main() {
  total = guide_in_time("thirty sums", sums(30), Values(), 2s)
  if total.is_complete or total.is_dead_end { panic("thirty sums are cut short, and can be met") }

  mistakes: Values = Map.of_pairs([("x7", "1001"), ("x9", "-1")])
  draft = with_values(numbered_values("x", 100, "5"), mistakes)
  for count in [200, 2000] {
    long = guide_in_time("{count} fields", long_form(count), draft, 500ms)
    if not long.is_complete or long.mistakes.size != 2 { panic("a long form has two mistakes") }
  }

  // Each filled field's choices are a hard problem of their own.
  _ = guide_in_time("half of sixty sums", sums(60), numbered_values("a", 30, "0"), 2s)
  _ = guide_in_time("an odd total", sums(60), Map.of_pairs([("total", "{2.pow(60) + 1}")]), 2s)
  _ = guide_in_time("long numbers", sums(30), numbered_values("a", 10, "1/{"7".repeat(2000)}"), 2s)

  place: Values = Map.of_pairs([("country", "o4"), ("city", "c200")])
  for is_city_first in [false, true] {
    for blank in ["country", "city", "neither"] {
      chosen = place.filter((name, _) => name != blank)
      lists = guide_in_time("cities, {blank} blank", cities(is_city_first), chosen, 500ms)
      if not lists.is_complete { panic("two lists are guided completely") }
    }
  }

  var rng = random.new(1)
  for hardship in Hardship.all {
    text = hardship.rules(60, edit rng).replace("private ", "public ")
    _ = guide_in_time("{hardship.name}", text, Values(), 2s)
  }
}
