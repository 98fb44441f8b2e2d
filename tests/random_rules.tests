// Tries each rule in NOTES.md on random rule sets, through the package's public calls.

import json
import random { Rng }
import saferules { ClientRule, ClientRules, Rules, Values }
import ../src/model {
  Formula, Phrase, World, draw_formula, draw_link, draw_message, message_source, unit,
}
import ../src/model_search { could_accept, could_still_break }
import ../src/parser { parse_rules }
import ./support/hard_rules { extras, two_lists }
import ./support/inputs { numbered_values, with_values }
import ./support/limits { draw_limit, least_limit }

// Draws the public and the known values, mostly in halves so that ties are common.
fn draw_visible(edit rng: Rng, known: World? = none) -> World {
  var world = World {}
  for i in 0..3 { world.numbers[i] = draw_number(edit rng) }
  for i in 0..2 { world.options[i] = rng.below(3) }
  if known is some(kept) {
    (world.numbers[2], world.options[1]) = (kept.numbers[2], kept.options[1])
  }

  world
}

fn draw_secrets(edit rng: Rng, take world: World) -> World {
  for i in 3..6 { world.numbers[i] = draw_number(edit rng) }
  for i in 2..4 { world.options[i] = rng.below(3) }
  world
}

fn draw_number(edit rng: Rng) -> Int {
  (rng.below(13) - 6) * unit / if rng.below(8) == 0 { 3 } else { 2 }
}

fn values_in(world: World) -> Values {
  var values = Values()
  for i, name in model.number_names { values[name] = "{world.numbers[i]}/{unit}" }
  for i, name in model.category_names { values[name] = model.option_names[world.options[i]] }
  values
}

data Sample { formulas: Map<Text, Formula>, text: Text, rules: Rules, known: World }

// Rules that are drawn freely tend to conflict, or to imply nothing together. So most samples keep
// only those that one set of values passes, and half begin by linking x to y through p, q and s.
fn draw_sample(edit rng: Rng) -> Sample {
  known = draw_visible(edit rng)
  planted = draw_secrets(edit rng, known)
  may_conflict = rng.below(6) == 0
  path = [0, 3, 4, 5, 1]
  links = rng.below(2) * 4
  count = links + 1 + rng.below(9 - links)

  var formulas = Map<Text, Formula>(), text = "{model.declarations}"
  while formulas.size < count {
    at = formulas.size
    formula = if at < links and rng.below(20) > 0 {
      draw_link(edit rng, path[at], path[at + 1])
    } else {
      draw_formula(edit rng, rng.below(4))
    }

    if not may_conflict and not formula.is_true(planted) { continue }
    text += "\nrule r{at}: {formula.source()}"
    formulas["r{at}"] = formula
  }

  Sample { formulas, text, rules: Rules.parse(text), known }
}

test "the client accepts exactly the entries that some private values would" (seed: u64) {
  var rng = random.new(seed)
  sample = draw_sample(edit rng)
  sent = sample.rules.split(values_in(sample.known)).client
  received = ClientRules.parse("{sent}")
  expect json.decode<ClientRules>(json.encode(sent)) == received
  for _ in 0..20 {
    world = draw_visible(edit rng, sample.known)
    broken = received.check(values_in(world))
    expect broken.is_empty() == could_accept(sample.formulas.values(), world)
    expect broken.map(each => each.sources)
      == sent.check(values_in(world)).map(each => each.sources)

    // The sources of a broken rule are enough to refuse the entry.
    for each in broken {
      expect not could_accept(each.sources.map(name => sample.formulas[name]), world)
    }
  }
}

test "an entry that passes the client only breaks rules that were left for the server" (seed: u64) {
  var rng = random.new(seed)
  sample = draw_sample(edit rng)
  split = sample.rules.split(values_in(sample.known))
  for _ in 0..20 {
    visible = draw_visible(edit rng, sample.known)
    world = draw_secrets(edit rng, visible)
    values = values_in(world)
    broken = sample.rules.check(values, values)
    expect broken == sample.formulas.filter((_, formula) => not formula.is_true(world)).keys()
    if split.client.check(values).is_empty() {
      expect broken.all(name => split.server_checks.has(name))
    }
  }
}

test "just the rules that could still break are left for the server" (seed: u64) {
  var rng = random.new(seed)
  sample = draw_sample(edit rng)
  formulas = sample.formulas.values()
  needed =
    sample.formulas.filter((_, formula) => could_still_break(formula, formulas, sample.known))
  expect sample.rules.split(values_in(sample.known)).server_checks == needed.keys()
}

// The claims leave out the rule `false`, so this matters most when the rules conflict.
test "no client rule mixes two sets of rules that share no field" (seed: u64) {
  var rng = random.new(seed)
  sample = draw_sample(edit rng)
  rules = Rules.parse("""
    public other: number private secret: number
    rule before: other < secret
    {sample.text}
    rule after: secret < 5 or secret = 7
    """)

  limit = each(none, some(draw_limit(edit rng)))
  for each in rules.split(values_in(sample.known), limit).client.rules() {
    expect each.sources == ["after", "before"]
      or each.sources.all(name => sample.formulas.has(name))
    expect not each.sources.is_empty()
  }
}

type Price = Int where 0 <= it <= 5
type Prices = List<Price> where 1 <= it.size <= 8

// All of these rules are linked, so the claims would let a client rule name every one.
test "a rule that's derived from one row of a table names no other row" (prices: Prices) {
  options = List.filled_by(prices.size + 1, i => "c{i}").join(", ")
  var text =
    "public country: [{options}] public bid: number private price: number rule enough: bid >= price"
  for i, price in prices {
    text += " rule row{i}: if country is c{i} then {price} <= price <= 9"
  }

  client = Rules.parse(text).split(Values()).client
  expect client.rules().map(each => each.sources).sorted()
    == List.filled_by(prices.size, i => List<Text>() + ["enough", "row{i}"])
}

test "what's sent has no private name, and doesn't change with the private values" (seed: u64) {
  var rng = random.new(seed)
  sample = draw_sample(edit rng)
  sent = "{sample.rules.split(values_in(draw_secrets(edit rng, sample.known))).client}"
  expect sent == "{sample.rules.split(values_in(draw_secrets(edit rng, sample.known))).client}"
  for word in sent.split_in(ascii_set(" \n():,")) {
    expect word is not "p" | "q" | "s" | "tier" | "grade" | "k" | "region"
  }
}

fn mentions_private(formula: Formula) -> Bool {
  formula.source()
    .split_in(ascii_set(" ()-"))
    .any(word => word is "p" | "q" | "s" | "tier" | "grade")
}

test "a limit costs some rejections and needless checks at most, and the result says so" (
  seed: u64,
) {
  var rng = random.new(seed)
  sample = draw_sample(edit rng)
  limit = draw_limit(edit rng)
  split = sample.rules.split(values_in(sample.known), limit)
  expect split == sample.rules.split(values_in(draw_secrets(edit rng, sample.known)), limit)
  expect split.server_checks.all(name => mentions_private(sample.formulas[name]))
  if split.is_complete {
    expect split.server_checks == sample.rules.split(values_in(sample.known)).server_checks
  }

  received = ClientRules.parse("{split.client}")
  for _ in 0..20 {
    world = draw_secrets(edit rng, draw_visible(edit rng, sample.known))
    broken = received.check(values_in(world))
    for each in broken {
      expect not could_accept(each.sources.map(name => sample.formulas[name]), world)
    }

    if not broken.is_empty() { continue }
    expect sample.formulas.all(
      (name, formula) => formula.is_true(world) or split.server_checks.has(name)
    )
    if split.is_complete { expect could_accept(sample.formulas.values(), world) }
  }
}

fn expect_rejections_are_kept(seed: u64) {
  var rng = random.new(seed)
  sample = draw_sample(edit rng)
  facts = values_in(sample.known)
  limit = least_limit(steps => sample.rules.split(facts, steps).is_complete)
  if not sample.rules.split(facts, limit).is_complete { return }

  // The hard rules share public fields with the sample, and accept each entry that's tried.
  hard = "{extras(12)} {two_lists(12)}"
  var both = "{sample.text} {hard}"

  // Rules that are written first may need some of the sample's declarations to be moved above them.
  if rng.below(2) == 0 {
    moved = "public y: number"
    both = "{moved} {hard} rule early: y <= credit {sample.text.replace(moved, "")}"
  }

  client = Rules.parse("{both} rule shared: x <= credit").split(facts, limit).client
  others = with_values(
    numbered_values("e", 12, "no"),
    with_values(numbered_values("id", 12, "yes"), numbered_values("age", 12, "1")),
  )
  for _ in 0..20 {
    world = draw_visible(edit rng, sample.known)
    var entry = with_values(values_in(world), others)
    entry["amount"] = "0"
    expect client.check(entry).is_empty() == could_accept(sample.formulas.values(), world)
  }
}

test "rules keep their rejections beside hard ones, even with no step to spare" (seed: u64) {
  set_time_limit(120s)
  expect_rejections_are_kept(seed)
}

test "so do rules whose search could go by the order of their declarations" {
  expect_rejections_are_kept(16023757112846296135)
}

test "guidance is the same from a split's text, even with no step to spare" (seed: u64) {
  var rng = random.new(seed)
  sample = draw_sample(edit rng)
  sent = sample.rules.split(values_in(sample.known), draw_limit(edit rng)).client
  draft = values_in(draw_visible(edit rng)).filter((_, _) => rng.below(2) == 0)
  least = least_limit(steps => sent.guide(draft, steps).is_complete)
  for limit in [least / 2, max(least - 1, 0), least] {
    expect ClientRules.parse("{sent}").guide(draft, limit) == sent.guide(draft, limit)
  }
}

// A sample's rules again, most of them with a message.
data Worded { rules: Rules, messages: Map<Text, List<Phrase>> }

fn draw_worded(edit rng: Rng, sample: Sample) -> Worded {
  var text = "{model.declarations}", messages = Map<Text, List<Phrase>>()
  for name, formula in sample.formulas {
    text += "\nrule {name}: {formula.source()} "
    if rng.below(4) == 0 { continue }
    messages[name] = draw_message(edit rng)
    text += message_source(messages[name])
  }

  Worded { rules: Rules.parse(text), messages }
}

fn Worded.shown(self, names: [Text], world: World, blank: [Text] = []) -> List<Text> {
  names.filter_map(name => model.shown(try @messages.get(name), world, blank))
}

// Leaves out the messages of the rules that mention a private field and no public one. That goes by
// the rule as it was read, where "p - p" mentions nothing.
fn Worded.for_client(self, sample: Sample) -> Worded {
  (fields, rules, _) = parse_rules(sample.text)
  var messages = copy @messages
  for each in rules {
    visibilities = each.condition.fields().map(id => fields[id].visibility)
    if visibilities.has(:private) and not visibilities.has(:public) {
      _ = messages.swap_remove(each.name)
    }
  }

  Worded { ..self, messages }
}

test "the server gives the model's messages for the rules that are broken" (seed: u64) {
  var rng = random.new(seed)
  sample = draw_sample(edit rng)
  worded = draw_worded(edit rng, sample)
  for _ in 0..20 {
    world = draw_secrets(edit rng, draw_visible(edit rng))
    values = values_in(world)
    broken = sample.formulas.filter((_, formula) => not formula.is_true(world)).keys()
    expect worded.rules.check(values, values) == broken
    expect worded.rules.messages(values, values) == worded.shown(broken, world)
  }
}

test "the client adds the model's messages, however it got its rules, and changes nothing else" (
  seed: u64,
) {
  set_time_limit(120s)
  var rng = random.new(seed)
  sample = draw_sample(edit rng)
  worded = draw_worded(edit rng, sample).for_client(sample)
  limit = if rng.below(2) == 0 { none } else { some(draw_limit(edit rng)) }
  plain = sample.rules.split(values_in(sample.known), limit)
  split = worded.rules.split(values_in(sample.known), limit)
  expect split.server_checks == plain.server_checks and split.is_complete == plain.is_complete

  sent = split.client
  clients: List<ClientRules> = [
    sent,
    ClientRules.parse("{sent}"),
    json.decode<ClientRules>(json.encode(sent)),
  ]
  for _ in 0..6 {
    world = draw_visible(edit rng, sample.known)
    entry = values_in(world)
    broken = plain.client.check(entry)
      .map(each => ClientRule { ..each, messages: worded.shown(each.sources, world) })

    // Some fields are missing, and others can't be read.
    blank = entry.keys().filter(name => name is "x" | "y" | "plan" and rng.below(3) == 0)
    var draft = entry.filter((name, _) => not blank.has(name))
    for name in blank {
      if rng.below(2) == 0 { draft[name] = "?" }
    }

    steps = draw_limit(edit rng)
    var guidance = plain.client.guide(draft, steps)
    for edit each in guidance.mistakes { each.messages = worded.shown(each.sources, world, blank) }

    for client in clients {
      expect client.check(entry) == broken and client.guide(draft, steps) == guidance
    }
  }
}
