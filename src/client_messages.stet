// Chooses the messages that a client is sent.

import ./condition { Condition }
import ./point { Fields, Mention, ids_with }
import ./rule { Derived, Rule }
import ./sources { is_private }

// Whether it mentions a private field, and no public one.
pub spec fn is_about_secrets(condition: Condition, fields: Fields) -> Bool {
  (any mention: Mention {
    is_private(fields, mention.field) and not condition.lacks(mention)
  }) and every id, field in fields { field.visibility != :public or condition.ignores(id) }
}

// Names the original rules whose messages the client gets. It could only show those of its own
// rules' sources. No entry can break a rule that's about secrets alone, so its message is kept
// back.
pub fn messages_to_send(client_rules: [Derived], originals: [Rule], fields: Fields) -> List<Text> {
  claim every each in originals {
    if is_about_secrets(each.condition, fields) { not result.has(each.name) }
  }

  withheld = names_about_secrets(originals, fields)
  client_rules.flat_map(each => each.source_names()).filter(name => not withheld.has(name))
}

fn names_about_secrets(rules: [Rule], fields: Fields) -> Set<Text> {
  claim every each in rules {
    if is_about_secrets(each.condition, fields) { result.has(each.name) }
  }

  private = ids_with(fields, :private)
  public = ids_with(fields, :public)
  var names = Set<Text>()
  for each in rules {
    if each.condition.mentions_any(private) and not each.condition.mentions_any(public) {
      names.add(each.name)
    }
  }

  names
}
