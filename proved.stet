// The promises that span several calls. Each function makes those calls, and is proved to return
// true. This file has no "pub module" line, so the package's users can't import it.

import ./saferules {
  ClientRules, Rules, Values, equivalent_rules_stand_in, passing_entry_is_acceptable,
}

// A client may run a split's rules as they are, or after reading them from their text.
pub type Delivery = in_memory | as_text

// Each client rule that rejects an entry names an original rule that rejects it too. So the client
// never rejects what the server accepts.
pub fn client_only_rejects_what_its_sources_do(
  rules: Rules,
  entry: Values,
  facts: Values,
  delivery: Delivery,
) -> Bool {
  claim succeeds and result

  broken = rules.check(entry, facts) catch _ { return true }
  (client, _) = delivered(rules, facts, delivery)
  client.check(entry).all(each => each.sources.any(name => broken.has(name)))
}

// If the client accepts an entry, so would the server, for some private values.
pub fn client_keeps_all_that_is_implied(
  rules: Rules,
  entry: Values,
  facts: Values,
  delivery: Delivery,
) -> ProofOnly<Bool> {
  claim succeeds and result

  _ = rules.check(entry, facts) catch _ { return proof_only(true) }
  (client, server_checks) = delivered(rules, facts, delivery)
  is_accepted = client.check(entry).is_empty()
  proof passing_entry_is_acceptable(rules, entry, facts, client, server_checks)
  proof_only(not is_accepted or rules.could_accept(entry, facts))
}

// An entry that the client accepts can only break the rules that are listed for the server.
pub fn server_checks_cover_the_rest(
  rules: Rules,
  entry: Values,
  facts: Values,
  delivery: Delivery,
) -> Bool {
  claim succeeds and result

  broken = rules.check(entry, facts) catch _ { return true }
  (client, server_checks) = delivered(rules, facts, delivery)
  if not client.check(entry).is_empty() { return true }
  broken.all(name => server_checks.has(name))
}

// Returns the client's rules and the server's checks.
fn delivered(rules: Rules, facts: Values, delivery: Delivery) -> (ClientRules, List<Text>) {
  claim if rules.has_known_values(facts) {
    succeeds and result.0.stands_in_for(rules, facts, result.1)
  }

  split = rules.split(facts)
  if delivery == :in_memory { return (split.client, split.server_checks) }
  received = ClientRules.parse("{split.client}")
  proof equivalent_rules_stand_in(rules, facts, split, received)
  (received, split.server_checks)
}
