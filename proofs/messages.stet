// The promises about messages. Each compares two calls.

part of saferules

import ../src/message { order_doesnt_show, other_facts_dont_show }

// Rules that differ only in their messages name the same broken rules, and split in the same way.
pub proof fn messages_change_no_rule(
  a: Rules,
  b: Rules,
  entry: Values,
  facts: Values,
  limit: Limit?,
) {
  require identical(a.fields, b.fields), identical(a.rules, b.rules)
  claim if a.check(entry, facts) returns ours {
    b.check(entry, facts) returns theirs and ours == theirs
  }

  claim if a.split(facts, limit) returns ours and b.split(facts, limit) returns theirs {
    ours.client.differs_only_in_messages(theirs.client)
      and ours.server_checks == theirs.server_checks
      and ours.is_complete == theirs.is_complete
  }
}

spec fn ClientRules.differs_only_in_messages(self, other: ClientRules) -> Bool {
  identical(@fields, other.fields) and identical(@derived, other.derived)
}

// Their clients then report the same rules.
pub proof fn messages_change_no_rejection(a: ClientRules, b: ClientRules, entry: Values) {
  require a.differs_only_in_messages(b)
  claim if a.check(entry) returns ours and b.check(entry) returns theirs {
    ours.size == theirs.size and every at, each in ours {
      each.text == theirs[at].text and each.sources == theirs[at].sources
    }
  }
}

// They give the same guidance too.
pub proof fn messages_change_no_guidance(
  a: ClientRules,
  b: ClientRules,
  draft: Values,
  limit: Limit?,
) {
  require a.differs_only_in_messages(b)
  claim if a.guide(draft, limit) returns ours and b.guide(draft, limit) returns theirs {
    identical(ours, Guidance { ..theirs, mistakes: ours.mistakes })
      and ours.mistakes.size == theirs.mistakes.size
      and every at, each in ours.mistakes {
        each == Mistake { ..theirs.mistakes[at], messages: each.messages }
      }
  }
}

// The server's messages tell a visitor no more of the private values than which rules are broken.
pub proof fn messages_show_no_private_value(
  rules: Rules,
  entry: Values,
  facts: Values,
  other_facts: Values,
) {
  require every _, field in rules.fields {
    field.visibility != :known or facts.get(field.name) == other_facts.get(field.name)
  }

  claim if rules.check(entry, facts) returns broken
      and rules.check(entry, other_facts) returns others
      and broken == others
      and rules.messages(entry, facts) returns ours
      and rules.messages(entry, other_facts) returns theirs {
    ours == theirs
  }

  if rules.check(entry, facts) returns broken {
    other_facts_dont_show(rules.messages, broken, rules.fields, entry, facts, other_facts)
  }
}

// A client that read its rules from a split's text gives the same messages for each rule.
pub proof fn received_messages_are_the_same(
  sent: ClientRules,
  received: ClientRules,
  rules: List<ClientRule>,
  given: Values,
) {
  require received.is_equivalent_to(sent)
  claim if sent.with_messages(rules, given) returns ours
      and received.with_messages(rules, given) returns theirs {
    ours == theirs
  }

  names = rules.flat_map(each => each.sources)
  if names.size <= Size.max_items() {
    order_doesnt_show(sent.messages, received.messages, names, sent.fields, received.fields, given)
  }
}
