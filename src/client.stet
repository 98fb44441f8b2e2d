// The helpers that make a client's rules, and report those that an entry breaks.

part of saferules

import ./compare { say_the_same }
import ./point { Point }
import ./printer { condition_text }

// Keeps only the public fields. If a bug left another in some rule, a panic is better than a leak.
fn ClientRules.checked(
  all_fields: Fields,
  take derived: List<Derived>,
  take messages: Messages,
) -> ClientRules {
  claim identical(result.derived, old derived) and identical(result.messages, old messages)
  claim every id, field in result.fields { all_fields.get(id) == field }

  fields = fields_with(all_fields, :public)
  if not derived.all(each => each.condition.mentions_only(fields))
      or not messages.all((_, message) => message.mentions_only(fields)) {
    panic("a client's rules mention only public fields")
  }

  ClientRules { fields, derived, messages }
}

// Writing and reading aren't proved. If a bug in either changed what these rules say, a panic here
// is better than a client that turns good entries away.
fn ClientRules.confirm_text(self, limit: Limit?) {
  claim ClientRules.parse("{self}") returns received and received.is_equivalent_to(self)

  received = ClientRules.parse("{self}") catch _ { panic("a client can read its rules") }
  var work = Budget(limit)
  if received.fields != @fields
      or received.messages != @messages
      or not say_the_same(@fields, edit work, received.derived, @derived) {
    panic("a client's rules say the same when they're read back")
  }
}

fn ClientRules.broken_at(self, at: Point) -> List<ClientRule> {
  @derived.filter(each => not each.condition.accepts(at)).map(each => @describe(each))
}

// Gives each rule the messages of its sources, with the values of this entry or draft in them.
fn ClientRules.with_messages(
  self,
  take rules: List<ClientRule>,
  given: Values,
) -> List<ClientRule> {
  claim result.size == (old rules).size
  claim every at, each in result {
    each.text == (old rules)[at].text and each.sources == (old rules)[at].sources
  }

  if @messages.is_empty() { return rules }
  filled = filled_in(@messages, rules.flat_map(each => each.sources), @fields, given, Values())
  rules.map(each => ClientRule { ..each, messages: texts_of(filled, each.sources) })
}

fn ClientRules.describe(self, derived: Derived) -> ClientRule {
  claim lists_sources(result, derived)

  ClientRule { text: condition_text(@fields, derived.condition), sources: derived.source_names() }
}
