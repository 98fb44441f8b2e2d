// Times messages on long forms and with long numbers, on the real clock.

import saferules { Rules, Values, recommended_limit }
import ../tests/support/calls { client_of }
import ../tests/support/inputs { numbered_values, with_values }
import ../tests/support/stopwatch { confirm_time, timed }

// Every rule is broken by the entry, and has a message.
fn time_messages(title: Str, text: Str, count: Size, entry: Values) {
  ((on_server, checked, guided), elapsed) = timed(() => {
    rules = Rules.parse(text)
    client = client_of(rules.split(Values(), 0))
    (
      rules.messages(entry, Values()),
      client.check(entry).flat_map(each => each.messages),
      client.guide(entry, recommended_limit).mistakes.flat_map(each => each.messages),
    )
  })

  confirm_time("{title} ({on_server.sum(each => each.size)} bytes)", elapsed, 5s)
  if on_server.size != count or checked != on_server or guided != on_server {
    panic("{title} has the wrong messages")
  }
}

fn form(count: Size, message: Str) -> Text {
  "public long: number "
    + List
      .filled_by(count, i => {
        "public x{i + 1}: number rule r{i + 1}: x{i + 1} > 0 message \"{i}: {message}\""
      })
      .join("\n")
}

fn entry_with(count: Size, long: Str) -> Values {
  with_values(numbered_values("x", count, "0"), Map.of_pairs([("long", long)]))
}

fn main() {
  time_messages("many messages", form(10_000, `Not {long}.`), 10_000, entry_with(10_000, "1/3"))
  time_messages("many slots", form(1, `{long}""{{`.repeat(200_000)), 1, entry_with(1, "1/3"))

  // Writing this number anew for each message would take most of a minute.
  long = "0.{"1234567".repeat(4000)}"
  time_messages("a long number", form(1000, `Not {long}.`), 1000, entry_with(1000, long))
}
