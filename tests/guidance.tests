// Guides drafts through the package's public calls.

import saferules { BadEntry, ClientRules, Guidance, Rules, Values, recommended_limit }

const loan: Str = embed "../demo/loan.rules"

// Reads "a=1,b=2".
fn draft_of(text: Str) -> Values {
  var draft = Values()
  for pair in text.split(',') {
    if pair.cut('=') is (name, some(value)) { draft[name] = value }
  }

  draft
}

fn client_of(rules: Str) -> ClientRules {
  split = Rules.parse(rules).split(draft_of("fee=24.50"), recommended_limit)
  expect split.is_complete
  split.client
}

fn guide(rules: Str, draft: Str) -> Guidance { client_of(rules).guide(draft_of(draft)) }

test "a field that's missing, empty or only spaces is blank" {
  guidance = guide(loan, each("", "term=,amount=", "amount=  ", "term= \t,amount=\n"))
  expect guidance.blank == ["amount", "term"] and guidance.unreadable == []
  expect guide(loan, "amount= 100 ").blank == ["term"]
}

test "unless that text is one of its options" {
  rules = `public title: ["", dr] public gap: [" ", dash]`
  expect guide(rules, "title=,gap= ").blank == []
  expect guide(rules, each("", "title= ,gap=")).blank == ["title", "gap"]
}

test "each unreadable field is listed with its problem, and other keys are ignored" {
  guidance = guide(loan, each("limit=5,term=medium,amount=12x", "amount=\u{a0},term=long "))
  expect guidance.blank == []
  expect guidance.unreadable == [
    BadEntry { field: "amount", problem: :not_a_number },
    BadEntry { field: "term", problem: :not_an_option },
  ]
}
