// What a split makes of known fields, unused fields, and many bounds on one private number.

import saferules { Range, Rules, recommended_limit }
import ./support/calls { rejections, split_of }
import ./support/inputs { numbered_values, series, values_of, with_values }

test "under a limit, it makes no difference which known field was declared first" {
  rule = "public x: number rule a: 4 * x + 2 * k + j >= 1 and 2 * x + k >= 1"
  facts = values_of("j=1,k=2")
  expect Rules.parse("known j: number known k: number {rule}").split(facts, 0)
    == Rules.parse("known k: number known j: number {rule}").split(facts, 0)
}

test "a few known fields are put in one at a time, which decides the order of a rule's tests" {
  rules = Rules.parse("""
    known j: number known k: number public x: number public y: number
    rule a: 4 * x + 2 * k + j >= 1 and y > 0 and 2 * x + k >= 1
    """)

  expect rules.split(values_of("j=1,k=2"), recommended_limit).client.rules()[0].text
    == "x >= -0.5 and y > 0"
}

test "a ninth known field can change the order of a rule's tests" {
  (count, text) = each((6, "x >= -0.5 and y > 0"), (7, "y > 0 and x >= -0.5"))
  rules = """
    public x: number public y: number known j: number known k: number
    {series(count, " ", n => "known z{n}: number")}
    rule a: 4 * x + 2 * k + j >= 1 and y > {series(count, " + ", n => "z{n}")} and 2 * x + k >= 1
    """

  facts = with_values(values_of("j=1,k=2"), numbered_values("z", count, "0"))
  expect split_of(rules, facts).client.rules().map(each => each.text) == [text]
}

test "the client may get more rules than were written" {
  split = split_of(
    "private p: number " + series(3, " ", n => {
      "public a{n}: number public b{n}: number rule low{n}: a{n} <= p rule high{n}: p <= b{n}"
    })
  )

  expect split.client.rules().size == 9
  expect split.server_checks == ["low1", "high1", "low2", "high2", "low3", "high3"]
  expect rejections(split.client, values_of("a1=1,a2=2,a3=5,b1=4,b2=5,b3=6")) == [["high1", "low3"]]

  choices = split.client.guide(values_of("a1=1,a2=2,b1=4"), recommended_limit).choices
  expect choices["a3"] == :ranges([Range { low: :absent, high: :included("4") }])
  expect choices["b3"] == :ranges([Range { low: :included("2"), high: :absent }])
}

fn failure_of<T, E: Shown>(call: fn() -> T fails E) -> Text {
  _ = call() catch e { return "{e}" }
  "it succeeded"
}

test "a field needs a value even if no rule mentions it" {
  text = """
    public x: number public note: [yes, no] known k: number private p: number
    rule a: x > 0
    """

  expect failure_of(() => split_of(text)) == "the server's value for k is missing"

  (entry, facts) = (values_of("x=1,note=no"), values_of("k=1"))
  client = split_of(text, facts).client
  expect failure_of(() => client.check(values_of("x=1"))) == "note is missing"
  expect client.check(entry) == []
  expect failure_of(() => Rules.parse(text).check(entry, facts))
    == "the server's value for p is missing"
}
