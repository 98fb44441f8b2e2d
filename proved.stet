// The promises that span several calls. Each function makes those calls, and is proved to return
// true. This file has no "pub module" line, so the package's users can't import it.

import ./saferules {
  ClientRules, Limit, Rules, Split, Values, equivalent_rules_stand_in, passing_entry_is_acceptable,
  rejection_names_a_broken_rule, accepted_entry_is_left_open,
}

// A client may run a split's rules as they are, or after reading them from their text.
pub type Delivery = in_memory | as_text

// Each client rule that rejects an entry names an original rule that rejects it too. So the client
// never rejects what the server accepts.
pub fn client_only_rejects_what_its_sources_do(
  rules: Rules,
  entry: Values,
  facts: Values,
  limit: Limit?,
  delivery: Delivery,
) -> Bool {
  claim succeeds and result

  broken = rules.check(entry, facts) catch _ { return true }
  split = delivered(rules, facts, limit, delivery)
  proof rejection_names_a_broken_rule(rules, entry, facts, split)
  split.client.check(entry).all(each => each.sources.any(name => broken.has(name)))
}

// If the client accepts an entry, so would the server, for some private values. That goes for any
// split that says it's complete, and for any without a limit.
pub fn client_keeps_all_that_is_implied(
  rules: Rules,
  entry: Values,
  facts: Values,
  limit: Limit?,
  delivery: Delivery,
) -> ProofOnly<Bool> {
  claim succeeds and result

  _ = rules.check(entry, facts) catch _ { return proof_only(true) }
  split = delivered(rules, facts, limit, delivery)
  if limit is not none and not split.is_complete { return proof_only(true) }
  is_accepted = split.client.check(entry).is_empty()
  proof passing_entry_is_acceptable(rules, entry, facts, split.client, split.server_checks)
  proof_only(not is_accepted or rules.could_accept(entry, facts))
}

// An entry that the client accepts can only break the rules that are listed for the server.
pub fn server_checks_cover_the_rest(
  rules: Rules,
  entry: Values,
  facts: Values,
  limit: Limit?,
  delivery: Delivery,
) -> Bool {
  claim succeeds and result

  broken = rules.check(entry, facts) catch _ { return true }
  split = delivered(rules, facts, limit, delivery)
  if not split.client.check(entry).is_empty() { return true }
  broken.all(name => split.server_checks.has(name))
}

// If the server accepts an entry, then no draft that's made from its values is a dead end, and each
// of its values is among that field's choices.
pub fn guidance_rules_out_no_accepted_entry(
  rules: Rules,
  entry: Values,
  facts: Values,
  draft: Values,
  split_limit: Limit?,
  guide_limit: Limit?,
  delivery: Delivery,
) -> ProofOnly<Bool> {
  claim succeeds and result

  broken = rules.check(entry, facts) catch _ { return proof_only(true) }
  if not broken.is_empty() or not draft.all((name, value) => entry.get(name) == value) {
    return proof_only(true)
  }

  split = delivered(rules, facts, split_limit, delivery)
  guidance = split.client.guide(draft, guide_limit)
  proof accepted_entry_is_left_open(rules, entry, facts, split, draft, guide_limit)
  proof_only(guidance.leaves_open(entry))
}

// Returns the split, with its client's rules as the client has them.
fn delivered(rules: Rules, facts: Values, limit: Limit?, delivery: Delivery) -> Split {
  claim if rules.has_known_values(facts) {
    succeeds
      and result.client.stands_in_for(rules, facts, result.server_checks, result.is_complete)
      and (limit is not none or result.is_complete)
  }

  split = rules.split(facts, limit)
  if delivery == :in_memory { return split }
  received = ClientRules.parse("{split.client}")
  proof equivalent_rules_stand_in(rules, facts, split, received)
  Split { ..split, client: received }
}
