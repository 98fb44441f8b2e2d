// The promises that span several calls. Each function makes those calls, and is proved to return
// true. This file has no "pub module" line, so the package's users can't import it.

import ./saferules { Rules, Values }

// Each client rule that rejects an entry names an original rule that rejects it too. So the client
// never rejects what the server accepts.
pub fn client_only_rejects_what_its_sources_do(rules: Rules, entry: Values, facts: Values) -> Bool {
  claim succeeds and result

  broken = rules.check(entry, facts) catch _ { return true }
  rejections = rules.split(facts).client.check(entry)
  rejections.all(each => each.sources.any(name => broken.has(name)))
}

// An entry that the client accepts can only break the rules that are listed for the server.
pub fn server_checks_cover_the_rest(rules: Rules, entry: Values, facts: Values) -> Bool {
  claim succeeds and result

  broken = rules.check(entry, facts) catch _ { return true }
  split = rules.split(facts)
  if not split.client.check(entry).is_empty() { return true }
  broken.all(name => split.server_checks.has(name))
}
