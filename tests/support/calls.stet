// The steps from the text of some rules to a client's answer.

import saferules { ClientRules, Limit, Rules, Split, Values, recommended_limit }

pub fn split_of(rules: Str, facts: Values = Values(), limit: Limit? = recommended_limit) -> Split {
  Rules.parse(rules).split(facts, limit)
}

// Returns the rules as a client has them once it has read their text.
pub fn client_of(split: Split) -> ClientRules { ClientRules.parse("{split.client}") }

// Returns the sources of each rule that the entry breaks.
pub fn rejections(client: ClientRules, entry: Values) -> List<List<Text>> {
  client.check(entry).map(each => each.sources)
}
