// Times splits of hard rules under the recommended limit, on the real clock.

import random
import saferules { Rules, Values, recommended_limit }
import ../tests/support/hard_rules { Hardship, cart, extras, two_lists }

fn confirm_prompt(title: Str, text: Str, time: Duration, bytes: Size) {
  rules = Rules.parse(text)
  started = Clock.monotonic()
  sent = "{rules.split(Values(), recommended_limit).client}"
  elapsed = Clock.monotonic() - started
  Console.print("{title}: {sent.size} bytes in {elapsed.ms()} ms")
  if elapsed >= time or sent.size >= bytes { panic("{title} took too long, or sent too much") }
}

fn main() {
  confirm_prompt("two lists", two_lists(24), 2s, 100_000)
  confirm_prompt("a cart", cart(20), 2s, 100_000)

  // Fewer extras get further before they're cut short, and so could send more.
  for count in [6, 7, 8, 9, 10, 12, 30] {
    confirm_prompt("{count} extras", extras(count), 2s, 100_000)
  }

  var rng = random.new(1)
  for hardship in Hardship.all {
    text = hardship.rules(60, edit rng)
    confirm_prompt("{hardship.name}", text, 20s, 2 * text.size)
  }
}
