// Compares splits and checks with the model, on random sets of rules, with and without a limit.

import json
import random
import saferules { ClientRules, Rules, Values }
import ../src/model { Formula }
import ../src/model_search { could_accept, could_still_break }
import ./support/hard_rules { extras, two_lists }
import ./support/inputs { numbered_values, with_values }
import ./support/limits { draw_limit, least_limit }
import ./support/rule_sets { draw_rule_set, draw_secrets, draw_visible, values_in }

test "the client accepts exactly the entries that some private values would" (seed: u64) {
  var rng = random.new(seed)
  sample = draw_rule_set(edit rng)
  sent = sample.rules.split(values_in(sample.known)).client
  received = ClientRules.parse("{sent}")
  expect json.decode<ClientRules>(json.encode(sent)) == received
  for _ in 0..20 {
    world = draw_visible(edit rng, sample.known)
    broken = received.check(values_in(world))
    expect broken.is_empty() == could_accept(sample.formulas.values(), world)
    expect broken.map(each => each.sources)
      == sent.check(values_in(world)).map(each => each.sources)

    // The sources of a broken rule are enough to refuse the entry.
    for each in broken {
      expect not could_accept(each.sources.map(name => sample.formulas[name]), world)
    }
  }
}

test "an entry that passes the client only breaks rules that were left for the server" (seed: u64) {
  var rng = random.new(seed)
  sample = draw_rule_set(edit rng)
  split = sample.rules.split(values_in(sample.known))
  for _ in 0..20 {
    visible = draw_visible(edit rng, sample.known)
    world = draw_secrets(edit rng, visible)
    values = values_in(world)
    broken = sample.rules.check(values, values)
    expect broken == sample.formulas.filter((_, formula) => not formula.is_true(world)).keys()
    if split.client.check(values).is_empty() {
      expect broken.all(name => split.server_checks.has(name))
    }
  }
}

test "just the rules that could still break are left for the server" (seed: u64) {
  var rng = random.new(seed)
  sample = draw_rule_set(edit rng)
  formulas = sample.formulas.values()
  needed =
    sample.formulas.filter((_, formula) => could_still_break(formula, formulas, sample.known))
  expect sample.rules.split(values_in(sample.known)).server_checks == needed.keys()
}

// The claims leave out the rule `false`, so this matters most when the rules conflict.
test "no client rule mixes two sets of rules that share no field" (seed: u64) {
  var rng = random.new(seed)
  sample = draw_rule_set(edit rng)
  rules = Rules.parse("""
    public other: number private secret: number
    rule before: other < secret
    {sample.text}
    rule after: secret < 5 or secret = 7
    """)

  limit = each(none, some(draw_limit(edit rng)))
  for each in rules.split(values_in(sample.known), limit).client.rules() {
    expect each.sources == ["after", "before"]
      or each.sources.all(name => sample.formulas.has(name))
    expect not each.sources.is_empty()
  }
}

type Price = Int where 0 <= it <= 5
type Prices = List<Price> where 1 <= it.size <= 8

// All of these rules are linked, so the claims would let a client rule name every one.
test "a rule that's derived from one row of a table names no other row" (prices: Prices) {
  options = List.filled_by(prices.size + 1, i => "c{i}").join(", ")
  var text =
    "public country: [{options}] public bid: number private price: number rule enough: bid >= price"
  for i, price in prices {
    text += " rule row{i}: if country is c{i} then {price} <= price <= 9"
  }

  client = Rules.parse(text).split(Values()).client
  expect client.rules().map(each => each.sources).sorted()
    == List.filled_by(prices.size, i => List<Text>() + ["enough", "row{i}"])
}

test "what's sent has no private name, and doesn't change with the private values" (seed: u64) {
  var rng = random.new(seed)
  sample = draw_rule_set(edit rng)
  sent = "{sample.rules.split(values_in(draw_secrets(edit rng, sample.known))).client}"
  expect sent == "{sample.rules.split(values_in(draw_secrets(edit rng, sample.known))).client}"
  for word in sent.split_in(ascii_set(" \n():,")) {
    expect word is not "p" | "q" | "s" | "tier" | "grade" | "k" | "region"
  }
}

fn mentions_private(formula: Formula) -> Bool {
  formula.source()
    .split_in(ascii_set(" ()-"))
    .any(word => word is "p" | "q" | "s" | "tier" | "grade")
}

test "a limit costs some rejections and needless checks at most, and the result says so" (
  seed: u64,
) {
  var rng = random.new(seed)
  sample = draw_rule_set(edit rng)
  limit = draw_limit(edit rng)
  split = sample.rules.split(values_in(sample.known), limit)
  expect split == sample.rules.split(values_in(draw_secrets(edit rng, sample.known)), limit)
  expect split.server_checks.all(name => mentions_private(sample.formulas[name]))
  if split.is_complete {
    expect split.server_checks == sample.rules.split(values_in(sample.known)).server_checks
  }

  received = ClientRules.parse("{split.client}")
  for _ in 0..20 {
    world = draw_secrets(edit rng, draw_visible(edit rng, sample.known))
    broken = received.check(values_in(world))
    for each in broken {
      expect not could_accept(each.sources.map(name => sample.formulas[name]), world)
    }

    if not broken.is_empty() { continue }
    expect sample.formulas.all(
      (name, formula) => formula.is_true(world) or split.server_checks.has(name)
    )
    if split.is_complete { expect could_accept(sample.formulas.values(), world) }
  }
}

fn expect_rejections_are_kept(seed: u64) {
  var rng = random.new(seed)
  sample = draw_rule_set(edit rng)
  facts = values_in(sample.known)
  limit = least_limit(steps => sample.rules.split(facts, steps).is_complete)
  if not sample.rules.split(facts, limit).is_complete { return }

  // The hard rules share public fields with the sample, and accept each entry that's tried.
  hard = "{extras(12)} {two_lists(12)}"
  var both = "{sample.text} {hard}"

  // Rules that are written first may need some of the sample's declarations to be moved above them.
  if rng.below(2) == 0 {
    moved = "public y: number"
    both = "{moved} {hard} rule early: y <= credit {sample.text.replace(moved, "")}"
  }

  client = Rules.parse("{both} rule shared: x <= credit").split(facts, limit).client
  others = with_values(
    numbered_values("e", 12, "no"),
    with_values(numbered_values("id", 12, "yes"), numbered_values("age", 12, "1")),
  )
  for _ in 0..20 {
    world = draw_visible(edit rng, sample.known)
    var entry = with_values(values_in(world), others)
    entry["amount"] = "0"
    expect client.check(entry).is_empty() == could_accept(sample.formulas.values(), world)
  }
}

test "rules keep their rejections beside hard ones, even with no step to spare" (seed: u64) {
  set_time_limit(120s)
  expect_rejections_are_kept(seed)
}

test "so do rules whose search could go by the order of their declarations" {
  expect_rejections_are_kept(16023757112846296135)
}
