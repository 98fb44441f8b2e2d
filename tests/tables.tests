// Splits long tables, and has a client read them back. test/table_speed.stet times them.

import saferules { ClientRules, Limit, Rules, Values, recommended_limit }
import ./support/calls { client_of, rejections, split_of }
import ./support/inputs { values_of }
import ./support/table_rules { bands, known_values, plans, stock, thresholds }

// Expects the rules to reach the client in little text, with none left for the server.
fn sent_whole(text: Str, limit: Limit, facts: Values = Values()) -> ClientRules {
  split = split_of(text, facts, limit)
  expect "{split.client}".size < 300_000 and split.server_checks == []
  client_of(split)
}

test "600 bands are sent in little text, and enforced" {
  client = sent_whole(bands(), each(recommended_limit, 0))
  expect rejections(client, values_of("weight=5995,price=608")) == [["rate"]]
  expect rejections(client, values_of("weight=5995,price=609")) == []
  expect rejections(client, values_of("weight=6000,price=0")) == []
}

test "so are 120 countries with 5 plans each" {
  client = sent_whole(plans(), each(recommended_limit, 0))
  expect rejections(client, values_of("country=c7,plan=p2,price=46")) == [["rate"]]
  expect rejections(client, values_of("country=c7,plan=p2,price=47")) == []
  expect rejections(client, values_of("country=c120,plan=p5,price=219")) == [["rate"]]
  expect rejections(client, values_of("country=c120,plan=p5,price=220")) == []
}

test "so are 800 known thresholds, as if their numbers were written in" {
  (limit, facts) = (each(recommended_limit, 0), known_values(800, 10))
  client = sent_whole(thresholds(n => "k{n}"), limit, facts)
  expect rejections(client, values_of("weight=15,price=1")) == [["rate"]]
  expect rejections(client, values_of("weight=15,price=2")) == []
  expect rejections(client, values_of("weight=7999,price=799")) == [["rate"]]
  expect rejections(client, values_of("weight=7999,price=800")) == []
  expect "{client}" == "{sent_whole(thresholds(n => "{10 * n}"), limit, facts)}"
}

test "so are 5,000 alternatives with a known stock each" {
  set_time_limit(120s)
  client = sent_whole(stock(n => "k{n}"), each(recommended_limit, 0), known_values(5000, 10))
  expect rejections(client, values_of("item=o7,count=70")) == []
  expect rejections(client, values_of("item=o7,count=71")) == [["stock"]]
}

test "a long table with a private last row is split completely" {
  rows = List.filled_by(40, n => "if {10 * n} <= weight < {10 * n + 10} then price >= {n + 10}")
  text = """
    public weight: number public price: number private cost: number known zone: [home, away]
    rule rate: {rows.join(" else ")} else if zone is away then price >= 2 * cost else price >= cost
    rule floor: cost >= 100
    """

  (zone, least) = each(("away", 200), ("home", 100))
  split = split_of(text, values_of("zone={zone}"))
  expect split.is_complete and split.server_checks == ["rate", "floor"]

  client = client_of(split)
  expect rejections(client, values_of("weight=395,price=48")) == [["rate"]]
  expect rejections(client, values_of("weight=395,price=49")) == []
  expect rejections(client, values_of("weight=400,price={least - 1}")) == [["floor", "rate"]]
  expect rejections(client, values_of("weight=400,price={least}")) == []
}

test "a long else-if chain is split, and the client can read the result" {
  set_time_limit(120s)
  var text =
    "public kilos: number public bid: number private price: number rule a: bid >= price rule b:"
  for row in 1..=260 {
    text += " if kilos <= {row} then price = {row * 7 % 100} else"
  }

  client = ClientRules.parse("{Rules.parse("{text} false").split(Values()).client}")
  expect client.check(values_of("kilos=259.5,bid=20")) == []
  expect client.check(values_of("kilos=259.5,bid=19.99")) != []
  expect client.check(values_of("kilos=260.5,bid=100")) != []
}
