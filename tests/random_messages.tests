// Compares messages with the model's, on random sets of rules.

import json
import random { Rng }
import saferules { ClientRule, ClientRules, Rules }
import ../src/model { Phrase, World, draw_message, message_source }
import ../src/parser { parse_rules }
import ./support/limits { draw_limit }
import ./support/rule_sets { RuleSet, draw_rule_set, draw_secrets, draw_visible, values_in }

// A sample's rules again, most of them with a message.
data Worded { rules: Rules, messages: Map<Text, List<Phrase>> }

fn draw_worded(edit rng: Rng, sample: RuleSet) -> Worded {
  var text = "{model.declarations}", messages = Map<Text, List<Phrase>>()
  for name, formula in sample.formulas {
    text += "\nrule {name}: {formula.source()} "
    if rng.below(4) == 0 { continue }
    messages[name] = draw_message(edit rng)
    text += message_source(messages[name])
  }

  Worded { rules: Rules.parse(text), messages }
}

fn Worded.shown(self, names: [Text], world: World, blank: [Text] = []) -> List<Text> {
  names.filter_map(name => model.shown(try @messages.get(name), world, blank))
}

// Leaves out the messages of the rules that mention a private field and no public one. That goes by
// the rule as it was read, where "p - p" mentions nothing.
fn Worded.for_client(self, sample: RuleSet) -> Worded {
  (fields, rules, _) = parse_rules(sample.text)
  var messages = copy @messages
  for each in rules {
    visibilities = each.condition.fields().map(id => fields[id].visibility)
    if visibilities.has(:private) and not visibilities.has(:public) {
      _ = messages.swap_remove(each.name)
    }
  }

  Worded { ..self, messages }
}

test "the server gives the model's messages for the rules that are broken" (seed: u64) {
  var rng = random.new(seed)
  sample = draw_rule_set(edit rng)
  worded = draw_worded(edit rng, sample)
  for _ in 0..20 {
    world = draw_secrets(edit rng, draw_visible(edit rng))
    values = values_in(world)
    broken = sample.formulas.filter((_, formula) => not formula.is_true(world)).keys()
    expect worded.rules.check(values, values) == broken
    expect worded.rules.messages(values, values) == worded.shown(broken, world)
  }
}

test "the client adds the model's messages, however it got its rules, and changes nothing else" (
  seed: u64,
) {
  set_time_limit(120s)
  var rng = random.new(seed)
  sample = draw_rule_set(edit rng)
  worded = draw_worded(edit rng, sample).for_client(sample)
  limit = if rng.below(2) == 0 { none } else { some(draw_limit(edit rng)) }
  plain = sample.rules.split(values_in(sample.known), limit)
  split = worded.rules.split(values_in(sample.known), limit)
  expect split.server_checks == plain.server_checks and split.is_complete == plain.is_complete

  sent = split.client
  clients: List<ClientRules> = [
    sent,
    ClientRules.parse("{sent}"),
    json.decode<ClientRules>(json.encode(sent)),
  ]
  for _ in 0..6 {
    world = draw_visible(edit rng, sample.known)
    entry = values_in(world)
    broken = plain.client.check(entry)
      .map(each => ClientRule { ..each, messages: worded.shown(each.sources, world) })

    // Some fields are missing, and others can't be read.
    blank = entry.keys().filter(name => name is "x" | "y" | "plan" and rng.below(3) == 0)
    var draft = entry.filter((name, _) => not blank.has(name))
    for name in blank {
      if rng.below(2) == 0 { draft[name] = "?" }
    }

    steps = draw_limit(edit rng)
    var guidance = plain.client.guide(draft, steps)
    for edit each in guidance.mistakes { each.messages = worded.shown(each.sources, world, blank) }

    for client in clients {
      expect client.check(entry) == broken and client.guide(draft, steps) == guidance
    }
  }
}
