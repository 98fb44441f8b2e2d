// Splits hard rules under a limit, and expects rules that are fit to send. test/split_speed.stet
// times them.

import random
import saferules { ClientRules, Split, Values }
import ./support/calls { client_of, rejections, split_of }
import ./support/hard_rules { Hardship, cart, extras, two_lists }
import ./support/inputs { numbered_values, values_of, with_values }

fn small_split(text: Str, facts: Values = Values()) -> Split {
  split = split_of(text, facts)
  expect "{split.client}".size < 100_000
  split
}

test "two long lists are enforced by the client" {
  split = small_split(two_lists(24))
  ids = with_values(numbered_values("id", 24, "no"), values_of("id7=yes"))
  expect rejections(client_of(split), with_values(ids, numbered_values("age", 24, "17"))) == []
  expect rejections(client_of(split), with_values(ids, numbered_values("age", 24, "19")))
    == [["child"]]
  expect split.server_checks == []
}

test "a cart's total is left for the server, and its stock is still checked by the client" {
  split = small_split(cart(20, each(true, false)))
  too_many = with_values(numbered_values("q", 20, "0"), values_of("q3=101"))
  expect rejections(client_of(split), too_many) == [["have3"]]
  expect rejections(client_of(split), numbered_values("q", 20, "1")) == []
  expect split.server_checks.has("total")
}

test "thirty extras are left for the server" {
  split = small_split(extras(30))
  entry = with_values(numbered_values("e", 30, "no"), values_of("amount=1000"))
  expect not split.is_complete and rejections(client_of(split), entry) == []
  expect split.server_checks == ["top"] + numbered_values("x", 30, "").keys() + ["total"]
}

type Count = Int where 20 <= it <= 32

test "whatever makes rules hard, a split comes back with text in proportion to them" (
  hardship: Hardship,
  count: Count,
  limit: u16,
  seed: u64,
) {
  var rng = random.new(seed)
  text = hardship.rules(count, edit rng)
  sent = "{split_of(text, Values(), limit).client}"
  expect sent.size <= 2 * text.size
  expect "{ClientRules.parse(sent)}".size == sent.size
}

test "a split that's cut short doesn't change with the private values" {
  set_time_limit(120s)
  bare = small_split(extras(30))
  for credit in ["5", "900"] {
    split = small_split(
      extras(30),
      with_values(numbered_values("s", 30, "0"), values_of("credit={credit}")),
    )
    expect split == bare and "{split.client}" == "{bare.client}"
  }
}

test "six extras are split completely" {
  split = small_split(extras(6))
  all_yes = numbered_values("e", 6, "yes")
  expect split.is_complete
  expect rejections(client_of(split), with_values(all_yes, values_of("amount=937"))) == []
  expect rejections(client_of(split), with_values(all_yes, values_of("amount=938"))) != []
}
