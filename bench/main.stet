// Times a split of large or awkward rule sets.

import random
import saferules { Limit, Rules, Values, recommended_limit }
import ../tests/support/stopwatch { timed }

fn repeated(count: Size, line: fn(Int) -> Text) -> Text {
  List.filled_by(count, i => line(i)).join("\n") + "\n"
}

// A long form, whose parts have nothing to do with each other.
fn separate_limits(count: Size) -> Text {
  repeated(count, i => """
    public x{i}: number private limit{i}: number private tier{i}: [gold, silver]
    rule within{i}: 1 <= x{i} <= limit{i}
    rule cap{i}: if tier{i} is gold then limit{i} <= 50 else limit{i} <= 10
    """)
}

// Every field's limit depends on one private category.
fn shared_tier(count: Size) -> Text {
  "private tier: [t0, t1, t2, t3, t4]\n" + repeated(count, i => {
    "public x{i}: number private limit{i}: number rule within{i}: 1 <= x{i} <= limit{i}\n"
      + repeated(5, t => "rule cap{i}_{t}: if tier is t{t} then limit{i} <= {10 + i + 7 * t}")
  })
}

fn chain(count: Size) -> Text {
  "public p0: number\n"
    + repeated(count, i => "private p{i + 1}: number rule link{i}: p{i + 1} = p{i} + 1/3")
    + "rule end: p{count} < 0"
}

// A table of limits, by bands of a private score.
fn bands(count: Size) -> Text {
  "public x: number public y: number private score: number rule range: 0 <= score < {count}\n"
    + repeated(
      count,
      i => "rule band{i}: if {i} <= score < {i + 1} then x <= {i} and y <= {count - i}",
    )
}

// A table of private prices, by a public category.
fn price_list(count: Size) -> Text {
  options = List.filled_by(count, i => "c{i}").join(", ")
  "public country: [{options}] public bid: number private price: number rule enough: bid >= price\n"
    + repeated(count, i => "rule price{i}: if country is c{i} then {i + 1} <= price <= {i + 9}")
}

// A total of surcharges, each of which depends on a private category.
fn surcharges(count: Size) -> Text {
  total = List.filled_by(count, i => "s{i}").join(" + ")
  repeated(count, i => """
    private s{i}: number private risk{i}: [high, low]
    rule charge{i}: if risk{i} is high then s{i} = {5 + i} else s{i} = 1
    """)
    + "public bid: number rule enough: bid >= {total}"
}

// The worst kind: every rule mentions all of three public and three private numbers.
fn dense(count: Size) -> Text {
  var rng = random.new(1)
  repeated(6, i => "{if i < 3 { "public" } else { "private" }} v{i}: number")
    + repeated(count, i => {
      "rule r{i}: {List.filled_by(6, v => "{rng.below(19) - 9} * v{v}").join(" + ")} <= 100"
    })
}

fn outcome_of(rules: Rules, limit: Limit?) -> Text {
  (split, elapsed) = timed(() => rules.split(Values(), limit))
  "{split.client.rules().size} in {elapsed.ms()} ms{if split.is_complete { "" } else { ", cut short" }}"
}

fn time_split(title: Str, text: Str) {
  rules = Rules.parse(text)
  Console.print("{title}: {text.count("rule ")} rules became {outcome_of(rules, none)}")
  Console.print("  with the recommended limit, {outcome_of(rules, recommended_limit)}")
}

fn main() {
  time_split("separate limits", separate_limits(125))
  time_split("separate limits", separate_limits(1000))
  time_split("shared tier", shared_tier(40))
  time_split("chain", chain(1000))
  time_split("bands", bands(20))
  time_split("bands", bands(100))
  time_split("price list", price_list(250))
  time_split("surcharges", surcharges(50))
  time_split("dense", dense(30))
}
