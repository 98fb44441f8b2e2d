// Splits long tables, and has a client read them back. test/prompt_tables.stet times them.

import saferules { ClientRules, Limit, Rules, Values, recommended_limit }
import ./support/table_rules { bands, known_values, plans, stock, thresholds }

// Reads "a=1,b=2".
fn values_of(text: Str) -> Values {
  var all = Values()
  for pair in text.split(',') {
    if pair.cut('=') is (name, some(value)) { all[name] = value }
  }

  all
}

fn client_of(text: Str, limit: Limit, facts: Values = Values()) -> ClientRules {
  split = Rules.parse(text).split(facts, limit)
  sent = "{split.client}"
  expect sent.size < 300_000 and split.server_checks == []
  ClientRules.parse(sent)
}

fn rejections(client: ClientRules, entry: Str) -> List<List<Text>> {
  client.check(values_of(entry)).map(each => each.sources)
}

test "600 bands are sent in little text, and enforced" {
  client = client_of(bands(), each(recommended_limit, 0))
  expect rejections(client, "weight=5995,price=608") == [["rate"]]
  expect rejections(client, "weight=5995,price=609") == []
  expect rejections(client, "weight=6000,price=0") == []
}

test "so are 120 countries with 5 plans each" {
  client = client_of(plans(), each(recommended_limit, 0))
  expect rejections(client, "country=c7,plan=p2,price=46") == [["rate"]]
  expect rejections(client, "country=c7,plan=p2,price=47") == []
  expect rejections(client, "country=c120,plan=p5,price=219") == [["rate"]]
  expect rejections(client, "country=c120,plan=p5,price=220") == []
}

test "so are 800 known thresholds, as if their numbers were written in" {
  (limit, facts) = (each(recommended_limit, 0), known_values(800, 10))
  client = client_of(thresholds(n => "k{n}"), limit, facts)
  expect rejections(client, "weight=15,price=1") == [["rate"]]
  expect rejections(client, "weight=15,price=2") == []
  expect rejections(client, "weight=7999,price=799") == [["rate"]]
  expect rejections(client, "weight=7999,price=800") == []
  expect "{client}" == "{client_of(thresholds(n => "{10 * n}"), limit, facts)}"
}

test "so are 5,000 alternatives with a known stock each" {
  set_time_limit(120s)
  client = client_of(stock(n => "k{n}"), each(recommended_limit, 0), known_values(5000, 10))
  expect rejections(client, "item=o7,count=70") == []
  expect rejections(client, "item=o7,count=71") == [["stock"]]
}
