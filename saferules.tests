// The basics of checking an entry, splitting rules and sending them, mostly on README.md's loan.
// Each other subject has a file in tests/.

import json
import ./tests/support/inputs { values_of }
import ./tests/support/loan { loan_facts, plain_loan }

fn check_loan(entry: Str, facts: Str = loan_facts) -> List<Text> {
  Rules.parse(plain_loan).check(values_of(entry), values_of(facts))
}

test "the server names each rule that an entry breaks" {
  expect check_loan("amount= 1975.5 ,term=short") == []
  expect check_loan("amount=1975.500000000000000000001,term=short") == ["within"]
  expect check_loan("amount=299/3,term=long") == ["minimum", "long_loans"]
}

test "a visitor can't supply the server's facts, or learn their names" {
  expect check_loan("amount=3000,term=short,limit=5000,fee=-2000,other=1") == ["within"]
  expect check_loan("amount=100,term=short,limit=5000", "fee=0,tier=gold") fails BadFact {
    field: "limit",
    problem: :missing,
  }
}

test "a value that can't be read is blamed on whoever gave it" {
  expect check_loan("term=short") fails BadEntry { field: "amount", problem: :missing }
  expect check_loan("amount=1/0") fails BadEntry { field: "amount", problem: :not_a_number }
  expect check_loan("amount=1,term=Long") fails BadEntry { field: "term", problem: :not_an_option }
  expect check_loan("amount=1,term=long", "fee=1,limit=1,tier=tin") fails BadFact {
    field: "tier",
    problem: :not_an_option,
  }

  expect "{BadEntry { field: "amount", problem: :missing }}" == "amount is missing"
  expect "{BadFact { field: "fee", problem: :not_a_number }}"
    == "the server's value for fee isn't a number"
}

fn split_loan(facts: Str = "fee=24.50", limit: Limit? = none) -> Split {
  Rules.parse(plain_loan).split(values_of(facts), limit)
}

test "the client gets what the rules imply, and the server keeps the rest" {
  split = split_loan(limit: each(none, some(recommended_limit), some(Int.max_value())))
  expect split.is_complete
  expect split.client.rules() == [
    ClientRule { text: "amount >= 100", sources: ["minimum"] },
    ClientRule { text: "amount <= 4975.5", sources: ["cap", "within"] },
    ClientRule {
      text: "if term is long then amount <= 975.5",
      sources: ["cap", "long_loans", "within"],
    },
  ]

  expect split.server_checks == ["within", "cap", "long_loans"]
}

test "with a limit of 0, the client still enforces the rules without private fields" {
  split = split_loan(limit: 0)
  expect not split.is_complete
  expect split.client.check(values_of("amount=99,term=short")).map(each => each.sources)
    == [["minimum"]]
  expect split.client.check(values_of("amount=3000,term=short")) == []
  expect split.server_checks == ["within", "cap", "long_loans"]
}

test "that includes a rule which the known values break" {
  split =
    Rules.parse("public x: number known k: number rule open: k > 0").split(values_of("k=0"), 0)
  expect split.client.check(values_of("x=1")) == [ClientRule { text: "false", sources: ["open"] }]
  expect split.server_checks == []
}

test "the client names each rule that an entry breaks" {
  client = split_loan().client
  expect client.check(values_of("amount=4975.5,term=short")) == []
  expect client.check(values_of("amount=4975.51,term=long")) == client.rules()[1..]
  expect client.check(values_of("amount=1")) fails BadEntry { field: "term", problem: :missing }
}

test "a split reads the known values, and no others" {
  split = split_loan(each("fee=24.5,limit=777,tier=silver", "limit=junk,amount=1,fee=49/2"))
  expect split == split_loan()
  expect split_loan("limit=1") fails BadFact { field: "fee", problem: :missing }
}

test "no rules at all accept everything" {
  split = Rules.parse("").split(Values())
  expect split.client.check(Values()) == [] and split.server_checks == []
}

test "the client's rules travel as text" {
  expect "{split_loan().client}".lines() == [
    "public amount: number",
    "public term: [short, long]",
    "from minimum: amount >= 100",
    "from cap, within: amount <= 4975.5",
    "from cap, long_loans, within: if term is long then amount <= 975.5",
  ]
}

test "they read back from text or JSON, however odd their names and long their numbers" {
  client = Rules.parse("""
    public from: [from, "", "not # a comment", "say ""hi"" ", "Zoë", 10, not]
    public public: number
    known rule: number
    rule number: if from in [not] then public < rule else public > 0
    """)
    .split(values_of("rule=1/{"3".repeat(5001)}")).client

  expect "{ClientRules.parse("{client}")}" == "{client}"
  expect json.decode<ClientRules>(json.encode(client)).rules() == client.rules()
}

test "they read back as the same value, wherever the other fields were declared" {
  client =
    Rules.parse("private p: number public x: number rule a: x < p < 1").split(Values()).client
  expect ClientRules.parse("{client}") == client
}

test "rules that a client has read can be passed on, however deeply they were nested" {
  openings = List.filled_by(260, i => "x < {4 * i + 1} or x > {4 * i + 3} and (").join("")
  client = ClientRules.parse("public x: number from a: {openings} x < 2000 {")".repeat(260)}")
  passed_on = json.decode<ClientRules>(json.encode(client))
  expect passed_on.rules() == client.rules()
  for x in [0, 1, 1036, 1039, 1999, 2000] {
    expect passed_on.check(values_of("x={x}")).is_empty()
      == if x < 4 * 260 { x % 4 == 0 } else { x < 2000 }
  }
}

test "a client refuses the server's full rules" {
  expect ClientRules.parse(plain_loan) fails ParseError { line: 3, column: 1, .. }
}
