// Gets rules' messages through the package's public calls.

import json
import saferules {
  BadEntry, BadFact, ClientRule, ClientRules, Limit, Rules, Values, recommended_limit,
}
import ./support/calls { split_of }
import ./support/inputs { values_of }
import ./support/loan { loan, loan_facts, plain_loan }

const too_little = "99.5 is too little. The least is 100."
const too_much = "With the fee of 24.5, 3000 is more than we can lend."
const too_long = "A long term lowers what you can borrow."

fn on_server(rules: Str, entry: Str, facts: Str = loan_facts) -> List<Text> {
  Rules.parse(rules).messages(values_of(entry), values_of(facts))
}

test "the server gives the messages of the broken rules, in the order that they were written" {
  expect on_server(loan, "amount=100,term=short") == []
  expect on_server(loan, "amount=99.50,term=short") == [too_little]
  expect on_server(loan, "amount=3000,term=short") == [too_much]
  expect on_server(loan, "amount=3000,term=long") == [too_much, too_long]
}

test "a broken rule without a message is only named by the check" {
  (entry, facts) = ("amount=3000,term=short", "fee=24.50,limit=6000,tier=gold")
  expect Rules.parse(loan).check(values_of(entry), values_of(facts)) == ["cap"]
  expect on_server(loan, entry, facts) == []
}

test "a value that can't be read fails as it does in the check" {
  expect on_server(loan, "amount=1") fails BadEntry { field: "term", problem: :missing }
  expect on_server(loan, "amount=1,term=long", "fee=1,limit=x") fails BadFact {
    field: "limit",
    problem: :not_a_number,
  }
}

test "a visitor's value for a known field isn't shown, nor a fact for a public one" {
  expect on_server(loan, "amount=3000,term=short,fee=0", "amount=1,{loan_facts}") == [too_much]
}

test "a number is written as a range's end is" {
  (given, shown) = each(
    (" 007.2500 ", "7.25"),
    ("-0.0", "0"),
    ("100.0", "100"),
    ("-.5", "-0.5"),
    ("3/12", "0.25"),
    ("-20/6", "-10/3"),
  )

  expect on_server(`public x: number rule r: false message "{x}"`, "x={given}") == [shown]
}

const odd_marks = `
  public x: number known city: [paris, "{x}"]
  rule r: x >= 1 message "Say ""{x}"" in {city}, {{not}} #1"
  `

test "doubled quotes and braces stand for one, and an option is put in as it's spelled" {
  expect on_server(odd_marks, "x=2/6", `city={x}`) == [`Say "1/3" in {x}, {not} #1`]
  expect on_server(`public c: [" 1.50"] rule r: false message "{{{c}}}{{c}}"`, "c= 1.50")
    == [`{ 1.50}{c}`]
}

test "a message may be empty, span lines, or be the same as another" {
  rules =
    "rule a: false message\"\" rule b: false message # why\r\"é\r\n#\r\" rule c: false message \"\""
  expect on_server(rules, "") == ["", "é\r\n#\r", ""]
}

const named_message = "public message: number\nrule m: message > 0 message "

test "a field, an option or a rule may still be called message" {
  expect on_server(named_message + `"{message} is too small."`, "message=-1")
    == ["-1 is too small."]
  expect on_server(`public message: number rule m: 0 < message message "no"`, "message=0") == ["no"]

  rules = `public c: [message, call] rule message: c is message rule m: c is not message`
  expect Rules.parse(rules).check(values_of("c=call"), Values()) == ["message"]
  expect on_server(rules + ` message "By {c}?"`, "c=message") == ["By message?"]
}

fn error_of(text: Str) -> Text {
  _ = Rules.parse(text) catch e { return "{e.line}:{e.column}: {e.message}" }
  "accepted"
}

test "a mistake in a message is reported where it is" {
  stray = "a brace has to be doubled, or be around a field's name"
  (ending, error) = each(
    (`"{nope}"`, "2:31: nope isn't a field that's declared above"),
    (`"{m}"`, "2:31: m isn't a field that's declared above"),
    (`"{late}" public late: number`, "2:31: late isn't a field that's declared above"),
    (`"{message"`, "2:30: {stray}"),
    (`"a}"`, "2:31: {stray}"),
    (`"{}"`, "2:30: {stray}"),
    (`"{ message }"`, "2:30: {stray}"),
    (`"{message}}"`, "2:39: {stray}"),
    ("\"\"\"a\"\"\n\"\"é}\"", "3:4: {stray}"),
    ("small", "2:29: expected a message in quotes"),
    ("", "2:29: expected a message in quotes"),
    (`"a""`, "2:29: this quote isn't closed"),
    (`"a" "b"`, "2:33: expected public, known, private or rule"),
    (`"a" message "b"`, "2:33: a message ends a rule, and a rule has only one"),
  )

  expect error_of(named_message + ending) == error
}

test "a message can't name a private field" {
  name = each("limit", "tier")
  expect error_of("{loan}\nrule r: amount < 9 message \"Yours is \{{name}}.\"")
    .ends_with(":39: {name} is private, so a message can't show it")
}

// The client's rules as they are, and after they've been sent as text and as JSON.
fn each_client(
  rules: Str,
  facts: Str = loan_facts,
  limit: Limit = recommended_limit,
) -> ClientRules {
  client = split_of(rules, values_of(facts), limit).client
  each(client, ClientRules.parse("{client}"), json.decode<ClientRules>(json.encode(client)))
}

fn checked(client: ClientRules, entry: Str) -> List<List<Text>> {
  client.check(values_of(entry)).map(each => each.messages)
}

test "each rule that the client reports has its sources' messages, in the sources' order" {
  client = each_client(loan)
  expect checked(client, "amount=99.50,term=short") == [[too_little]]
  expect checked(client, "amount=3000,term=long,fee=0") == [[too_long, too_much]]
  expect checked(client, "amount=3000,term=short") == []
}

test "a source's message comes with every rule that it went into" {
  message = "With the fee of 24.5, 6000 is more than we can lend."
  expect checked(each_client(loan), "amount=6000,term=long") == [[message], [too_long, message]]
}

test "a known value is only words to the client, whatever marks are in it" {
  expect checked(each_client(odd_marks, `city={x}`), "x=2/6") == [[`Say "1/3" in {x}, {not} #1`]]

  rules = `known c: ["""# }{"] public x: number rule r: x > 0 message "{{{c}{c}{x}}}"`
  expect checked(each_client(rules, `c="# }{`), "x=0") == [[`{"# }{"# }{0}`]]
}

test "the client's text may have fields, options and rules that are called message" {
  expect checked(each_client(named_message + `"{message} is too small."`), "message=-1")
    == [["-1 is too small."]]
  rules = `public c: [message, call] rule message: c is message message "Not by {c}."`
  expect checked(each_client(rules), "c=call") == [["Not by call."]]
}

const plain_text = """
  public amount: number
  public term: [short, long]
  from minimum: amount >= 100
  from cap, within: amount <= 4975.5
  from cap, long_loans, within: if term is long then amount <= 975.5

  """

test "rules without messages are sent with no message lines, and reported with none" {
  expect "{split_of(plain_loan, values_of(loan_facts)).client}" == plain_text
  expect each_client(plain_loan).check(values_of("amount=6000,term=short"))
    == [ClientRule { text: "amount <= 4975.5", sources: ["cap", "within"], messages: [] }]
}

test "each message is sent once, after the rules, with the known values in it" {
  expect "{split_of(loan, values_of(loan_facts)).client}".trim_prefix(plain_text).lines() == [
    `message minimum: "{amount} is too little. The least is 100."`,
    `message within: "With the fee of 24.5, {amount} is more than we can lend."`,
    `message long_loans: "A {term} term lowers what you can borrow."`,
  ]

  expect each_client(loan) == split_of(loan, values_of(loan_facts)).client
}

test "a message isn't sent unless a client rule came from its rule" {
  rules = `public x: number private risk: number rule low: risk < x message "You look risky."`
  expect "{split_of(rules, values_of(loan_facts)).client}" == "public x: number\n"
}

fn client_error(text: Str) -> Text {
  _ = ClientRules.parse(text) catch e { return "{e.line}:{e.column}: {e.message}" }
  "accepted"
}

test "a mistake in the client's messages is reported where it is" {
  expect client_error(`message a: "{fee}"`) == "1:14: fee isn't a field that's declared above"
  expect client_error(`message a: "" message a: ""`) == "1:23: a already has a message"
}

// Each reported rule's sources, and its messages.
fn guided(
  client: ClientRules,
  draft: Str,
  limit: Limit = recommended_limit,
) -> List<(Text, List<Text>)> {
  client.guide(values_of(draft), limit).mistakes
    .map(each => (each.sources.join(" "), each.messages))
}

test "guidance gives the messages too, less those whose fields are blank" {
  client = each_client(loan)
  expect guided(client, "amount=3000,term=long")
    == [("cap long_loans within", [too_long, too_much])]
  expect guided(client, "amount=99.50") == [("minimum", [too_little])]
}

const mortgage = `
  public price: number public deposit: number
  rule loan: price - deposit <= 200000 message "{price} needs a bigger deposit."
  rule cash: deposit <= 50000 message "{deposit} is over 50000."
  `

test "a message is left out while one of its fields is blank or unreadable" {
  client = each_client(mortgage)
  bigger = "300000 needs a bigger deposit."
  expect guided(client, each("price=300000", "price=300000,deposit=12x", "price=300000,deposit= "))
    == [("loan", [bigger]), ("cash", [])]
  expect guided(client, "price=300000,deposit=60000")
    == [("loan", [bigger]), ("cash", ["60000 is over 50000."])]
}

test "a rule that the known values break has its message, under any limit" {
  rules = `
    public x: number known seats: number
    rule open: seats > 0 message "Sold out, with {seats} seats left."
    `

  limit = each(recommended_limit, 0)
  expect guided(each_client(rules, "seats=0", limit), "", limit)
    == [("open", ["Sold out, with 0 seats left."])]
}

test "so does one that mentions no field but a known one" {
  client = each_client(`known seats: number rule open: seats > 0 message "Sold out."`, "seats=0")
  expect checked(client, "") == [["Sold out."]]
}

test "a message may name a field that its rule doesn't, which isn't blamed" {
  client =
    each_client(`public x: number public title: ["", dr] rule r: x > 0 message "No, {title}."`)
  expect guided(client, "x=0") == [("r", [])]
  expect guided(client, "x=0,title=") == [("r", ["No, ."])]
  expect client.guide(values_of("x=0,title=dr")).mistakes.map(each => each.fields) == [["x"]]
}

fn score_rules(ending: Str) -> Text {
  """
    public a: number private score: number
    rule ok: a <= score {ending}
    rule flag: score <= 5 message "Your score is under review"
    """
}

test "the client isn't sent the message of a rule that no entry can break" {
  client = each_client(score_rules(""))
  expect client.check(values_of("a=9")) == [ClientRule { text: "a <= 5", sources: ["flag", "ok"] }]
  expect guided(client, "a=9") == [("flag ok", [])]
  expect not "{client}".contains("review") and not json.encode(client).contains("review")
}

test "it still gives the other sources' messages, and the server still gives that one" {
  rules = score_rules(`message "{a} is too much."`)
  client = each_client(rules)
  expect checked(client, "a=9") == [["9 is too much."]]
  expect guided(client, "a=9") == [("flag ok", ["9 is too much."])]
  expect on_server(rules, "a=3", "score=7") == ["Your score is under review"]
}

test "a public field that cancels out doesn't count as a mention" {
  rules =
    `public x: number private p: number rule a: x <= p rule b: p + x - x <= 5 message "Not {x}."`
  client = each_client(rules)
  expect not "{client}".contains("Not")
  expect client.check(values_of("x=9"))
    == [ClientRule { text: "x <= 5", sources: ["a", "b"], messages: [] }]
  expect client.check(values_of("x=3")) == []
  expect on_server(rules, "x=3", "p=7") == ["Not 3."]
}

test "capitals come before small letters among the sources" {
  rules = "public a: number private p: number rule Zone: p <= 5 rule age: a <= p"
  expect each_client(rules).check(values_of("a=9")).map(each => each.sources) == [["Zone", "age"]]
  expect error_of(rules + ` message "{p}"`) == "1:81: p is private, so a message can't show it"
}

test "a public rule that others imply is dropped with its message" {
  client = each_client("""
    public amount: number private limit: number
    rule most: amount <= 10000 message "We lend up to 10000."
    rule within: amount <= limit
    rule cap: limit <= 5000
    """)

  expect guided(client, "amount=20000") == [("cap within", [])]
}
