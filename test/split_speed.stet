// Times splits of hard rules under the recommended limit, on the real clock.

import random
import saferules { Rules, Values, recommended_limit }
import ../tests/support/hard_rules { Hardship, cart, extras, two_lists }
import ../tests/support/stopwatch { confirm_time, timed }

fn time_split(title: Str, text: Str, allowed: Duration, bytes: Size) {
  rules = Rules.parse(text)
  (sent, elapsed) = timed(() => "{rules.split(Values(), recommended_limit).client}")
  confirm_time("{title} ({sent.size} bytes)", elapsed, allowed)
  if sent.size >= bytes { panic("{title} sent too much") }
}

fn main() {
  time_split("two lists", two_lists(24), 2s, 100_000)
  time_split("a cart", cart(20), 2s, 100_000)

  // Fewer extras get further before they're cut short, and so could send more.
  for count in [6, 7, 8, 9, 10, 12, 30] { time_split("{count} extras", extras(count), 2s, 100_000) }

  var rng = random.new(1)
  for hardship in Hardship.all {
    text = hardship.rules(60, edit rng)
    time_split("{hardship.name}", text, 20s, 2 * text.size)
  }
}
