// Splits that have to come back promptly, with rules that are fit to send.

import random
import saferules { ClientRules, Rules, Split, Values, recommended_limit }
import ./support/hard_rules { Hardship, cart, extras, two_lists }
import ./support/inputs { numbered_values, with_values }

fn split_of(text: Str, facts: Values = Values()) -> Split {
  split = Rules.parse(text).split(facts, recommended_limit)
  expect "{split.client}".size < 100_000
  split
}

// Returns the sources of each rule that the entry breaks, for a client that was sent the text.
fn rejections(split: Split, entry: Values) -> List<List<Text>> {
  ClientRules.parse("{split.client}").check(entry).map(each => each.sources)
}

test "two long lists are enforced by the client" {
  split = split_of(two_lists(24))
  ids = with_values(numbered_values("id", 24, "no"), Map.of_pairs([("id7", "yes")]))
  expect rejections(split, with_values(ids, numbered_values("age", 24, "17"))) == []
  expect rejections(split, with_values(ids, numbered_values("age", 24, "19"))) == [["child"]]
  expect split.server_checks == []
}

test "a cart's total is left for the server, and its stock is still checked by the client" {
  split = split_of(cart(20, each(true, false)))
  too_many = with_values(numbered_values("q", 20, "0"), Map.of_pairs([("q3", "101")]))
  expect rejections(split, too_many) == [["have3"]]
  expect rejections(split, numbered_values("q", 20, "1")) == []
  expect split.server_checks.has("total")
}

test "thirty extras are left for the server" {
  split = split_of(extras(30))
  entry = with_values(numbered_values("e", 30, "no"), Map.of_pairs([("amount", "1000")]))
  expect not split.is_complete and rejections(split, entry) == []
  expect split.server_checks == ["top"] + numbered_values("x", 30, "").keys() + ["total"]
}

type Count = Int where 20 <= it <= 32

test "whatever makes rules hard, a split comes back with text in proportion to them" (
  hardship: Hardship,
  count: Count,
  limit: u16,
  seed: u64,
) {
  var rng = random.new(seed)
  text = hardship.rules(count, edit rng)
  sent = "{Rules.parse(text).split(Values(), limit).client}"
  expect sent.size <= 2 * text.size
  expect "{ClientRules.parse(sent)}".size == sent.size
}

test "a split that's cut short doesn't change with the private values" {
  set_time_limit(120s)
  bare = split_of(extras(30))
  for credit in ["5", "900"] {
    split = split_of(
      extras(30),
      with_values(numbered_values("s", 30, "0"), Map.of_pairs([("credit", credit)])),
    )
    expect split == bare and "{split.client}" == "{bare.client}"
  }
}

test "six extras are split completely" {
  split = split_of(extras(6))
  all_yes = numbered_values("e", 6, "yes")
  expect split.is_complete
  expect rejections(split, with_values(all_yes, Map.of_pairs([("amount", "937")]))) == []
  expect rejections(split, with_values(all_yes, Map.of_pairs([("amount", "938")]))) != []
}
