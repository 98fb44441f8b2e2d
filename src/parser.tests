import random
import ./samples { condition_of }

fn is_same(a: Str, b: Str) -> Bool { condition_of(a) == condition_of(b) }

fn condition_error(text: Str) -> Text {
  _ = condition_of(text) catch e { return "{e.column}: {e.message}" }
  "accepted"
}

fn error_of(text: Str) -> Text {
  _ = parse_rules(text) catch e { return "{e.line}:{e.column}: {e.message}" }
  "accepted"
}

test "fields and rules are read in order" {
  (fields, rules, _) = parse_rules("""
    known fee: number  # in euros
    private tier: [gold, "Old Gold"]
    rule first: true
    rule second:
      false
    """)

  expect fields.values() == [
    Field { name: "fee", visibility: :known, kind: :number },
    Field { name: "tier", visibility: :private, kind: :category(["gold", "Old Gold"]) },
  ]

  expect rules == [
    Rule { name: "first", condition: constant(true) },
    Rule { name: "second", condition: constant(false) },
  ]
}

test "a comment that ends in a carriage return doesn't hide the rules after it" {
  (_, rules, _) = parse_rules("public x: number\r# The cap.\rrule cap: x <= 5\r")
  expect rules.map(rule => rule.name) == ["cap"]
}

table Ending | bytes: Str {
  lf         | "\n"
  cr_lf      | "\r\n"
  cr         | "\r"
}

// A comment has a quote in it, and an option has a comment's sign and a line break of its own.
const sample_lines: List<Text> = [
  "public x: number # 15\" wide",
  "public kind: [\"#1\", \"a\rb\", \"say \"\"hi\"\"\"] # three",
  "rule low: (x # a stray )",
  "  ) < 1",
  "# Only a comment.",
  "rule odd: kind is \"a\rb\"",
]

test "rules, and the line of a mistake, are the same however each line ends" (
  endings: [Ending; 6],
) {
  text = List.filled_by(6, at => sample_lines[at] + endings[at].bytes).join("")
  (fields, rules, messages) = parse_rules(text)
  expect (fields, rules, messages) == parse_rules(sample_lines.join("\n"))
  expect fields[1].kind == :category(["#1", "a\rb", `say "hi"`]) and rules.size == 2
  expect error_of("{text}oops") == "7:1: expected public, known, private or rule"
}

test "arithmetic is exact, and has the usual precedence" {
  expect is_same("x + 2 * y <= 1 - z - 3", "y + x + y + z + 2 <= 0")
  expect is_same("x / 2 / 3 < 1/3 * y", "x < 2 * y")
  expect is_same("-(x - y) * 0.5 >= --1", "y >= x + 2")
  expect is_same("x / -2 > 1", "x < -2")
  expect is_same("0.1 + 0.2 = 0.3", "true")
  expect is_same("x - x > 0", "false")
}

test "each connective means what it says" {
  expect is_same("1 <= x < y", "x >= 1 and y > x")
  expect is_same("x = 1", "x >= 1 and x <= 1")
  expect is_same("x != 1", "x > 1 or x < 1")
  expect is_same("not x < 1 and y < 1 or z < 1", "(x >= 1 and y < 1) or z < 1")
  expect is_same("if x < 1 or y < 1 then z < 1", "x >= 1 and y >= 1 or z < 1")
  expect is_same("if x < 1 then y < 1 else z < 1", "(x >= 1 or y < 1) and (x < 1 or z < 1)")
  expect is_same("plan in [basic, pro]", "plan is pro or plan is basic")
  expect is_same("plan not in [basic, pro]", "plan is not pro and not plan is basic")
}

test "parentheses may hold arithmetic or a condition" {
  expect is_same("((x + 1) * 2 < y or ((z)) > 0)", "2 * x + 2 < y or z > 0")
  expect is_same(`(plan is "15"" (wide") and (x) < 1`, `plan is "15"" (wide" and x < 1`)
  expect is_same("(x # a stray )\n) < 1", "x < 1")
}

test "a mistake in a condition is reported where it is" {
  expect condition_error("x * y < 1") == "3: a field can't be multiplied by a field"
  expect condition_error("1 / x < 1") == "3: can't divide by a field"
  expect condition_error("x / (1 - 1) < 1") == "3: can't divide by zero"
  expect condition_error("x < 2y") == "5: 2y isn't a number, or a field that's declared above"
  expect condition_error("x < plan") == "5: plan is a category, and not a number"
  expect condition_error("plan = 1") == "6: expected is, is not, in or not in"
  expect condition_error("plan is small") == "9: small isn't an option of this field"
  expect condition_error("x is small") == "3: expected <, <=, =, !=, >= or >"
  expect condition_error("if x < 1 y < 1") == "10: expected then"
  expect condition_error("x <") == "4: expected a number or a field"
  expect condition_error("x < 1 y < 1") == "7: expected public, known, private or rule"
}

test "a mistake in a declaration is reported where it is" {
  expect error_of("private x: number\npublic x: number") == "2:8: the name x is already in use"
  expect error_of("private x: number\nrule x: x < 1") == "2:6: the name x is already in use"
  expect error_of("rule a: true\nrule a: true") == "2:6: the name a is already in use"
  expect error_of("public not: number") == "1:8: not can't be used as a name"
  expect error_of("public 2x: number") == "1:8: expected a name"
  expect error_of("public x: text") == "1:11: expected number, or a list of options"
  expect error_of("public x: []") == "1:12: expected an option"
  expect error_of(`public x: [a, "a"]`) == "1:15: this option is listed twice"
  expect error_of(`public x: ["a]`) == "1:12: this quote isn't closed"
}

test "deep nesting is refused before the stack overflows" {
  text = each("(".repeat(1100), "x < " + "(".repeat(1100), "if true then ".repeat(1100))
  expect condition_error(text).ends_with("this rule is nested too deeply")
}

test "a short rule that would double in size at each level is refused" {
  var text = "x < 0"
  for level in 0..14 { text = "if ({text}) then y < {level} else y > {level} * x" }
  expect condition_error(text).ends_with("too many elses are nested between this if and its then")
}

// Every place where one condition can stand in another, with the premises of an "else" first. N is
// a number that's new at each level, so that no two tests merge.
const places: List<Text> = [
  "if (HOLE) then y < N * x else z < N * x",
  "if y < N * x then z < N * x else if (HOLE) then y = N * z else false",
  "if (HOLE) then y < N * x",
  "if y = N * x then (HOLE) else z < N * x",
  "if y != N * x != z then z < N * x else HOLE",
  "not (HOLE) or x = N * y = z",
  "(HOLE) and y < N * x",
]

test "a rule grows by at most its length for each else, and only a nested premise is refused" (
  seed: u64,
) {
  var rng = random.new(seed), text = "x < 0", premises = 0
  place_count = 1 + rng.below(places.size)
  for level in 2..=2 + rng.below(16) {
    place = rng.below(place_count)
    if place < 2 { premises += 1 }
    text = places[place].replace("N", "{level}").replace("HOLE", text)
  }

  condition = condition_of(text) catch _ {
    expect premises >= 3
    return
  }

  expect condition.test_count() <= text.size * (1 + text.count("else"))
}

const tokens: List<Text> = [
  "if", "then", "else", "and", "or", "not", "is", "in", "x", "y", "plan", "pro", "0", "1.5", "(",
  ")", "[", "]", ",", "+", "-", "*", "/", "<", "=", "!=", "\"", "é",
]

test "no sequence of tokens makes the parser panic" (picks: List<u8>) {
  text = picks.map(pick => tokens[Int(pick) % tokens.size]).join(" ")
  expect not condition_error(text).is_empty()
}

test "an else-if chain is flat, and keeps only the widest of its earlier limits" {
  expect is_same(
    "if x < 1 then y < 1 else if x <= 1 then y < 2 else y < 3",
    "(x >= 1 or y < 1) and (x < 1 or x > 1 or y < 2) and (x <= 1 or y < 3)",
  )
}

test "an else belongs to the nearest if" {
  expect is_same(
    "if x < 1 then if y < 1 then z < 1 else z > 2",
    "if x < 1 then (if y < 1 then z < 1 else z > 2)",
  )
}

const message_tokens: List<Text> = ["\"", `{`, `}`, "x", "p", " ", "é", "#", "\r", " message "]

test "no message makes the parser panic, and none that it accepts has a private field" (
  picks: List<u8>,
) {
  text = picks.map(pick => message_tokens[Int(pick) % message_tokens.size]).join("")
  (fields, _, messages) = parse_rules(
    "public x: number private p: number rule r: x > p message \"{text}\""
  ) catch _ {
    return
  }

  expect messages["r"].slots.all(slot => fields[slot.field].name == "x")
}

test "a known field can't multiply another field" {
  expect error_of("known price: number\npublic count: number\nrule a: price * count <= 100")
    == "3:15: a field can't be multiplied by a field"
}
