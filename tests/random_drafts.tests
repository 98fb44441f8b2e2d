// Compares guidance with the model, on random client rules and drafts.

import random { Rng }
import saferules { Choices, ClientRules, End, Guidance, Range, Rules, Values }
import ../src/fraction { Fraction }
import ../src/model {
  Formula, World, category_names, draw_formula, number_names, option_names, unit,
}
import ../src/model_search { could_finish }
import ./support/easy_rules { age_limits }
import ./support/limits { draw_limit, least_limit }
import ./support/rule_sets { draw_rule_set, draw_visible, values_in }

const field_names: List<Text> = ["p", "x", "k", "tier", "plan", "region", "q", "y", "grade", "s"]

// Every field is public. Rule i is named ri, and its fields are those in its text.
data Sample {
  client: ClientRules,
  formulas: List<Formula>,
  mentions: List<List<Text>>,
  world: World,
  blank: List<Text>,
}

fn draw_sample(edit rng: Rng) -> Sample {
  var text = model.declarations.replace("private", "public").replace("known", "public")
  formulas = List.filled_by(1 + rng.below(6), _ => draw_formula(edit rng, rng.below(3)))
  for i, formula in formulas { text += "\nfrom r{i}: {formula.source()}" }
  client = ClientRules.parse(text)
  mentions = ClientRules.parse("{client}").rules().map(rule => {
    field_names.filter(name => rule.text.split_in(ascii_set(" ()")).has(name))
  })

  var world = World {}
  for edit number in world.numbers { number = (rng.below(13) - 6) * unit / 2 }
  for edit option in world.options { option = rng.below(3) }
  share = rng.below(5)
  Sample { client, formulas, mentions, world, blank: field_names.filter(_ => rng.below(4) < share) }
}

fn Sample.draft(self) -> Values {
  var draft = Values()
  for i, name in number_names { draft[name] = "{@world.numbers[i]}/{unit}" }
  for i, name in category_names { draft[name] = option_names[@world.options[i]] }
  draft.filter((name, _) => not @blank.has(name))
}

fn Sample.rules(self) -> List<Int> { List.filled_by(@formulas.size, i => i) }

fn Sample.linked_to(self, first: [Int]) -> List<Int> {
  wider = @rules().filter(rule => first.any(other => {
    rule == other or @blank.any(name => @mentions[rule].has(name) and @mentions[other].has(name))
  }))

  if wider.size == first.size { wider } else { @linked_to(wider) }
}

fn Sample.can_meet(self, rules: [Int]) -> Bool {
  could_finish(rules.map(rule => @formulas[rule]), @world, @blank)
}

// Whether the field's value in this world should be one of its choices.
fn Sample.is_choice(self, field: Str, world: World) -> Bool {
  if ClientRules.parse("{@client}").rules().any(rule => rule.text == "false") { return false }
  linked = @linked_to(@rules().filter(rule => @mentions[rule].has(field)))
  could_finish(linked.map(rule => @formulas[rule]), world, @blank.filter(name => name != field))
}

fn reported(guidance: Guidance) -> List<Int> {
  guidance.mistakes.map(each => each.sources[0][1..].to_int() else panic("it's numbered"))
}

fn number_of(text: Str) -> Fraction { Fraction.parse(text) else panic("it's a number") }

// Whether some number is above the first end and below the second.
fn is_in_order(low: End, high: End) -> Bool {
  match (low, high) {
    (:absent, _) | (_, :absent) => true
    (:included(a), :included(b)) => not number_of(b).is_below(number_of(a))
    (:included(a) | :excluded(a), :included(b) | :excluded(b)) =>
      number_of(a).is_below(number_of(b))
  }
}

fn other_side(end: End) -> End {
  match end {
    :included(number) => :excluded(number)
    :excluded(number) => :included(number)
    :absent => panic("only the outer ends can be absent")
  }
}

fn offers(choices: Choices, value: Str) -> Bool {
  match choices {
    :options(options) => options.has(value)
    :ranges(ranges) => ranges.any(range => {
      is_in_order(range.low, :included(value)) and is_in_order(:included(value), range.high)
    })
  }
}

// Guidance for these small samples needs fewer steps than a split does.
const limit_bits = 16

test "each linked set that can't be met reports its hopeless rules, or a least conflict" (
  seed: u64,
) {
  var rng = random.new(seed)
  sample = draw_sample(edit rng)
  limit = each(none, some(draw_limit(edit rng, limit_bits)))
  guidance = sample.client.guide(sample.draft(), limit)
  blamed = reported(guidance)
  expect guidance.blank == sample.blank and blamed.is_sorted()
  expect guidance.is_complete or limit is not none
  expect guidance.is_dead_end != blamed.is_empty()
  for i, rule in blamed {
    expect guidance.mistakes[i].fields
      == sample.mentions[rule].filter(name => not sample.blank.has(name))
  }

  for rule in sample.rules() {
    set = sample.linked_to([rule])
    ours = blamed.filter(other => set.has(other))
    expect ours.is_empty() or not sample.can_meet(ours)
    if not guidance.is_complete and sample.mentions[rule].any(name => sample.blank.has(name)) {
      continue
    }

    hopeless = set.filter(other => not sample.can_meet([other]))
    expect ours.is_empty() == sample.can_meet(set)
    if not hopeless.is_empty() {
      expect ours == hopeless
    } else {
      expect ours.all(spared => sample.can_meet(ours.filter(other => other != spared)))
    }
  }
}

test "a finished form reports just the rules that the check gives" (seed: u64) {
  var rng = random.new(seed)
  sample = Sample { ..draw_sample(edit rng), blank: [] }
  guidance = sample.client.guide(sample.draft(), draw_limit(edit rng, limit_bits))
  expect guidance.mistakes.map(each => (each.text, each.sources))
    == sample.client.check(sample.draft()).map(each => (each.text, each.sources))
}

test "choices are exact, and a limit can only add to them" (seed: u64) {
  var rng = random.new(seed)
  sample = draw_sample(edit rng)
  exact = sample.client.guide(sample.draft())
  limited = sample.client.guide(sample.draft(), draw_limit(edit rng, limit_bits))
  expect exact.choices.keys() == field_names and (not limited.is_complete or limited == exact)
  for _ in 0..30 {
    var world = copy sample.world
    field = field_names[rng.below(10)]
    value = if number_names.find(field) is some(i) {
      world.numbers[i] = (rng.below(17) - 8) * unit / [2, 2, 3, 1][rng.below(4)]
      "{world.numbers[i]}/{unit}"
    } else {
      option = rng.below(3)
      world.options[category_names.find(field) else panic("it's a category")] = option
      option_names[option]
    }

    expect offers(exact.choices[field], value) == sample.is_choice(field, world)
    expect offers(limited.choices[field], value) or not offers(exact.choices[field], value)
  }
}

test "a larger set costs these rules no choice, whichever of its fields are filled" (seed: u64) {
  set_time_limit(120s)
  var rng = random.new(seed)
  sample = draw_sample(edit rng)
  alone = sample.client.guide(sample.draft(), 100_000)
  if not alone.is_complete { return }

  hard = "{Rules.parse(age_limits(100)).split(Values(), 0).client}"
  text = if rng.below(2) == 0 { "{hard} {sample.client}" } else { "{sample.client} {hard}" }
  var draft = sample.draft()
  if rng.below(4) > 0 { draft["age"] = "{rng.below(100)}" }
  share = rng.below(5)
  for n in 1..=100 {
    if rng.below(4) < share { draft["q{n}"] = "{rng.below(6)}" }
  }

  beside = ClientRules.parse(text).guide(draft, 200_000)
  for field in field_names { expect beside.choices[field] == alone.choices[field] }
}

test "ranges rise, and none is empty or could be joined to the next" (seed: u64) {
  var rng = random.new(seed)
  sample = draw_sample(edit rng)
  guidance = sample.client.guide(sample.draft(), each(none, some(draw_limit(edit rng, limit_bits))))
  for _, choices in guidance.choices {
    :ranges(ranges) = choices else continue
    for i, range in ranges {
      expect is_in_order(range.low, range.high)
      expect i == 0 or is_in_order(other_side(ranges[i - 1].high), other_side(range.low))
    }
  }
}

test "entering a range's end leads to a dead end just if it's excluded" (seed: u64) {
  var rng = random.new(seed)
  sample = draw_sample(edit rng)
  guidance = sample.client.guide(sample.draft())
  if guidance.is_dead_end { return }
  for field, choices in guidance.choices {
    :ranges(ranges) = choices else continue
    for end in ranges.flat_map(range => List<End>() + [range.low, range.high]) {
      :included(number) | :excluded(number) = end else continue
      var draft = sample.draft()
      draft[field] = number
      expect sample.client.guide(draft).is_dead_end == (end is :excluded(_))
    }
  }
}

test "guidance is the same once the rules have been sent on, under any limit" (seed: u64) {
  var rng = random.new(seed)
  sample = draw_sample(edit rng)
  received = ClientRules.parse("{sample.client}")
  for _ in 0..10 {
    limit = draw_limit(edit rng, limit_bits)
    ours = sample.client.guide(sample.draft(), limit)
    theirs = received.guide(sample.draft(), limit)
    expect reported(ours) == reported(theirs)
    expect Guidance { ..ours, mistakes: [] } == Guidance { ..theirs, mistakes: [] }
  }
}

test "guidance is the same from a split's text, even with no step to spare" (seed: u64) {
  var rng = random.new(seed)
  sample = draw_rule_set(edit rng)
  sent = sample.rules.split(values_in(sample.known), draw_limit(edit rng)).client
  draft = values_in(draw_visible(edit rng)).filter((_, _) => rng.below(2) == 0)
  least = least_limit(steps => sent.guide(draft, steps).is_complete)
  for limit in [least / 2, max(least - 1, 0), least] {
    expect ClientRules.parse("{sent}").guide(draft, limit) == sent.guide(draft, limit)
  }
}

test "a test that lists no option mentions no field" {
  client = ClientRules.parse("public c: [a, b] public x: number from r: c is a and c is b")
  guidance = client.guide(Map.of_pairs([("c", "a")]))
  expect guidance.mistakes.map(each => each.fields) == [[]] and guidance.choices["x"] == :ranges([])
}
