// Guides drafts through the package's public calls.

import saferules { BadEntry, ClientRules, End, Guidance, Mistake, Range, Values, recommended_limit }
import ./support/calls { split_of }
import ./support/easy_rules { age_limits, long_form }
import ./support/hard_rules { extras, sums }
import ./support/inputs { numbered_values, values_of, with_values }
import ./support/loan { loan }
import ./support/table_rules { cities }

fn complete_client(rules: Str) -> ClientRules {
  split = split_of(rules, values_of("fee=24.50"))
  expect split.is_complete
  split.client
}

fn guide(rules: Str, draft: Str) -> Guidance {
  guidance = complete_client(rules).guide(values_of(draft), recommended_limit)
  expect guidance.is_complete and guidance.is_dead_end != guidance.mistakes.is_empty()
  guidance
}

// Writes each reported rule's sources, and then its fields.
fn reported(guidance: Guidance) -> List<Text> {
  guidance.mistakes.map(each => "{each.sources.join(" ")}({each.fields.join(" ")})")
}

// Writes ranges as in "[0, 1) (2, ..".
fn choices(guidance: Guidance, field: Str) -> Text {
  match guidance.choices[field] {
    :options(options) => options.join(" ")
    :ranges(ranges) => ranges.map(range => "{opening(range.low)}, {closing(range.high)}").join(" ")
  }
}

fn opening(end: End) -> Text {
  match end {
    :included(number) => "[{number}"
    :excluded(number) => "({number}"
    :absent => ".."
  }
}

fn closing(end: End) -> Text {
  match end {
    :included(number) => "{number}]"
    :excluded(number) => "{number})"
    :absent => ".."
  }
}

test "a field that's missing, empty or only spaces is blank" {
  guidance = guide(loan, each("", "term=,amount=", "amount=  ", "term= \t,amount=\n"))
  expect guidance.blank == ["amount", "term"] and guidance.unreadable == []
  expect guide(loan, "amount= 100 ").blank == ["term"]
}

test "unless that text is one of its options" {
  rules = `public title: ["", dr] public gap: [" ", dash]`
  expect guide(rules, "title=,gap= ").blank == []
  expect guide(rules, each("", "title= ,gap=")).blank == ["title", "gap"]
}

test "each unreadable field is listed with its problem, and other keys are ignored" {
  guidance = guide(loan, each("limit=5,term=medium,amount=12x", "amount=\u{a0},term=long "))
  expect guidance.blank == []
  expect guidance.unreadable == [
    BadEntry { field: "amount", problem: :not_a_number },
    BadEntry { field: "term", problem: :not_an_option },
  ]

  expect not guidance.is_dead_end and guidance.choices == guide(loan, "").choices
}

test "a draft that can still be finished is no dead end" {
  expect not guide(loan, each("", "term=long", "amount=975.5", "amount=3000")).is_dead_end
}

test "a dead end reports the rule that's broken, with its filled fields" {
  expect guide(loan, "term=long,amount=3000").mistakes == [
    Mistake {
      text: "if term is long then amount <= 975.5",
      sources: ["cap", "long_loans", "within"],
      fields: ["amount", "term"],
      messages: [
        "A long term lowers what you can borrow.",
        "With the fee of 24.5, 3000 is more than we can lend.",
      ],
    },
  ]

  expect guide(loan, "amount=6000").mistakes == [
    Mistake {
      text: "amount <= 4975.5",
      sources: ["cap", "within"],
      fields: ["amount"],
      messages: ["With the fee of 24.5, 6000 is more than we can lend."],
    },
  ]
}

const mortgage = """
  public price: number public deposit: number public years: number
  rule loan: price - deposit <= 200000
  rule cash: deposit <= 50000
  rule length: 5 <= years <= 40
  """

test "rules that can't be met together are reported together, beside separate mistakes" {
  expect reported(guide(mortgage, "price=300000")) == ["loan(price)", "cash()"]
  expect reported(guide(mortgage, "price=300000,years=50"))
    == ["loan(price)", "cash()", "length(years)"]
}

// The rules stay as they're written, with none simplified or dropped.
fn guide_as_written(rules: Str, draft: Str) -> Guidance {
  ClientRules.parse("public x: number public y: number public z: number {rules}")
    .guide(values_of(draft))
}

test "rules that can't be met on their own hide a conflict in the same set" {
  rules = "from a: y > 1 from b: y < 0 from c: x < y < 5 from d: x < 1 and y < 7"
  expect reported(guide_as_written(rules, "x=5")) == ["c(x)", "d(x)"]
  expect reported(guide_as_written(rules, "x=-1")) == ["a()", "b()"]
}

test "a filled field doesn't link rules" {
  rules = "from a: y > x from b: z > x from c: y < 0 from d: z < 0"
  expect reported(guide_as_written(rules, "x=1")) == ["a(x)", "b(x)", "c()", "d()"]
}

test "no rule is reported that could be spared" {
  rules = "from a: x > 5 from b: x < 0 or x > 9 and y < x and y > 20 and x < 15 from c: x > 2"
  expect reported(guide_as_written(rules, "")) is ["a()", "b()"] | ["b()", "c()"]
}

test "with a limit of 0, only the rules that have no blank field are reported" {
  guidance = complete_client(mortgage).guide(values_of("price=300000,deposit=x,years=50"), 0)
  expect not guidance.is_complete and guidance.is_dead_end
  expect reported(guidance) == ["length(years)"]
  expect guidance.unreadable == [BadEntry { field: "deposit", problem: :not_a_number }]
}

test "a category's choices are the options that the other values leave open" {
  expect choices(guide(loan, each("", "term=long", "amount=975.5")), "term") == "short long"
  expect choices(guide(loan, each("amount=3000", "amount=3000,term=long")), "term") == "short"
}

test "an unrelated mistake doesn't empty them" {
  expect choices(guide(loan, "amount=6000"), "term") == "short"
  expect choices(guide(loan, "amount=1"), "term") == "short long"
}

test "an extra can't be chosen once it would take the total over the top" {
  for (draft, count, most) in [("amount=990", 4, 1000), ("amount=990,e4=yes", 2, 992)] {
    guidance = guide(extras(6), draft)
    expect choices(guidance, "amount") == ".., {most}]"
    for n in 1..=6 {
      expect choices(guidance, "e{n}") == if n <= count or n == 4 { "yes no" } else { "no" }
    }
  }
}

test "if a client rule is false, no field has any choice, whatever the limit" {
  client = complete_client("public c: [a, b] public x: number known fee: number rule open: fee < 0")
  guidance = client.guide(values_of(each("", "c=a,x=1")), each(none, some(0)))
  expect guidance.mistakes == [Mistake { text: "false", sources: ["open"], fields: [] }]
  expect choices(guidance, "c") == "" and choices(guidance, "x") == ""
}

test "a number's choices are the ranges that the other values leave open" {
  expect guide(loan, "").choices.keys() == ["amount", "term"]
  expect guide(loan, "").choices["amount"]
    == :ranges([Range { low: :included("100"), high: :included("4975.5") }])
  expect choices(guide(loan, each("term=long", "amount=3000,term=long")), "amount")
    == "[100, 975.5]"
}

test "README's draft of the loan" {
  guidance = guide(loan, "amount=3000,term=")
  expect guidance.blank == ["term"] and not guidance.is_dead_end
  expect guidance.choices["term"] == :options(["short"])
  expect choices(guidance, "amount") == "[100, 4975.5]"
}

test "a blank field in a conflict has no choice, and a filled one shows the way out" {
  guidance = guide(mortgage, each("price=300000", "price=300000,years=50"))
  expect choices(guidance, "price") == ".., 250000]"
  expect choices(guidance, "deposit") == ""
  expect choices(guidance, "years") == "[5, 40]"
}

test "ends are exact, and may be excluded" {
  rules = "public x: number public y: number rule a: 0 < 3 * x <= y rule b: y <= 10 rule c: x != 2"
  expect choices(guide(rules, ""), "x") == "(0, 2) (2, 10/3]"
  expect choices(guide(rules, ""), "y") == "(0, 10]"
  expect choices(guide(rules, "x=1"), "y") == "[3, 10]"
  expect choices(guide(rules, "x=2/12,y=0.75"), "y") == "[0.5, 10]"
}

test "ranges are joined, and a field that no rule mentions may be anything" {
  guidance = guide("public x: number public y: number rule a: x <= 1 or 1 < x <= 2 or x = 5", "")
  expect choices(guidance, "x") == ".., 2] [5, 5]"
  expect choices(guidance, "y") == ".., .."
}

test "a total may be just the sums of its parts" {
  expect choices(guide(sums(3), ""), "total")
    == List.filled_by(8, i => "[{2 * i}, {2 * i}]").join(" ")
  expect ["a1", "a2", "a3"].map(part => choices(guide(sums(3), "total=6"), part))
    == ["[2, 2]", "[4, 4]", "[0, 0]"]
  expect guide(sums(3), "total=7").is_dead_end
}

test "thirty sums are cut short, and no total is ruled out" {
  guidance = complete_client(sums(30)).guide(Values(), recommended_limit)
  expect not guidance.is_complete and not guidance.is_dead_end
  expect choices(guidance, "total") == ".., .."
}

test "guidance that's cut short keeps a field to its own rules, and doesn't starve an easy set" {
  guidance =
    complete_client("{sums(30)} {mortgage}").guide(values_of("deposit=0"), recommended_limit)
  expect not guidance.is_complete and not guidance.is_dead_end
  expect choices(guidance, "total") == ".., .."
  expect choices(guidance, "a3") == "[0, 0] [8, 8]"
  expect choices(guidance, "price") == ".., 200000]"
}

test "a long form reports each of its mistakes, even with a limit of 0" {
  client = complete_client(long_form(200))
  draft = with_values(numbered_values("x", 100, "5"), values_of("x7=1001,x9=-1"))
  limit = each(recommended_limit, 0)
  guidance = client.guide(draft, limit)
  expect guidance.is_complete == (limit > 0)
  expect reported(guidance) == ["r7(x7)", "r9(x9)"] and guidance.blank.size == 100
  for n in 1..=200 { expect choices(guidance, "x{n}") == "[0, 1000]" }
}

test "a long list of options doesn't use up the limit" {
  names = List.filled_by(5000, i => "c{i}")
  guidance = guide("public city: [{names.join(", ")}] rule served: city is not c0", "")
  expect guidance.choices["city"] == :options(names[1..])
}

fn words(prefix: Str, first: Int, count: Size) -> Text {
  List.filled_by(count, i => "{prefix}{first + i}").join(" ")
}

test "choosing a country narrows the cities, whichever is declared first" {
  guidance = guide(cities(each(false, true)), "country=o3")
  expect choices(guidance, "city") == words("c", 180, 60)
  expect choices(guidance, "country") == words("o", 0, 50)
}

test "choosing a city narrows the countries" {
  guidance = guide(cities(each(false, true)), "city=c200")
  expect choices(guidance, "country") == "o3" and choices(guidance, "city") == words("c", 0, 3000)
}

test "a city in another country is a dead end, with both ways out" {
  guidance = guide(cities(each(false, true)), "country=o4,city=c200")
  expect guidance.mistakes.map(each => each.sources) == [["r4"]]
  expect choices(guidance, "country") == "o3" and choices(guidance, "city") == words("c", 240, 60)
}

const shops = """
  public country: [fr, de] public city: [paris, lyon, bonn] public shop: [s1, s2, s3, s4]
  rule cities: if country is fr then city in [paris, lyon] else city is bonn
  rule shops: if city is paris then shop in [s1, s2]
    else if city is lyon then shop is s3 else shop is s4
  """

test "the first of three lists narrows both of the others" {
  guidance = guide(shops, "country=fr")
  expect choices(guidance, "country") == "fr de" and choices(guidance, "city") == "paris lyon"
  expect choices(guidance, "shop") == "s1 s2 s3"
}

test "a conflict between the first and the last leaves the middle one no choice" {
  guidance = guide(shops, "country=de,shop=s3")
  expect guidance.is_dead_end and reported(guidance) == ["cities(country)", "shops(shop)"]
  expect choices(guidance, "country") == "fr" and choices(guidance, "shop") == "s4"
  expect choices(guidance, "city") == ""
}

test "filling in a field that links many rules leaves a small set its exact choices" {
  client = complete_client("""
    {age_limits(100)}
    public price: number public deposit: number
    rule part: deposit <= price
    rule most: price + deposit <= 1000
    rule least: deposit >= 100
    rule fifth: 5 * deposit >= price
    rule third: 3 * deposit <= price + 900
    """)

  guidance = client.guide(values_of(each("", "age=30")), recommended_limit)
  expect choices(guidance, "price") == "[100, 2500/3]"
  expect choices(guidance, "deposit") == "[100, 475]"
}
