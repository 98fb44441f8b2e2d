// Splits rules that are nested as deeply as the parser allows, and has a client read them back.

import saferules { ClientRules, Limit, Rules, Values }
import ../tests/support/calls { client_of, split_of }

// Refuses the numbers from 4i + 1 to 4i + 3 at each level i, and leaves those beyond the last level
// to the innermost test. Nothing here can be simplified, and each level is written out as two.
fn nest(field: Str, levels: Size, innermost: Str) -> Text {
  openings = List.filled_by(levels, i => "{field} < {4 * i + 1} or {field} > {4 * i + 3} and (")
  openings.join("") + innermost + ")".repeat(levels)
}

fn is_readable(text: Str) -> Bool {
  _ = Rules.parse(text) catch _ { return false }
  true
}

fn confirm(client: ClientRules, x: Int, y: Int, is_accepted: Bool) {
  entry: Values = Map.of_pairs([("x", "{x}"), ("y", "{y}")])
  if client.check(entry).is_empty() != is_accepted {
    panic("the client is wrong at x = {x}, y = {y}")
  }
}

fn deepest_rule() {
  if is_readable("public x: number rule a: {nest("x", 500, "x < 2010")}") {
    panic("the limit has moved, so this no longer tries its edge")
  }

  rule = nest("x", 499, "x < 2010")
  by_hand = ClientRules.parse("public x: number from a: {rule}")
  text = "public x: number rule a: {rule}"
  complete = client_of(split_of(text, limit: none))
  limited = client_of(split_of(text, limit: 0))
  for client in [complete, limited, ClientRules.parse("{by_hand}")] {
    for x in [0, 1, 996, 999, 1000, 1992, 1993, 1997, 2009, 2010] {
      confirm(client, x, 0, if x < 4 * 499 { x % 4 == 0 } else { x < 2010 })
    }
  }
}

// Each rule is far from the limit, but eliminating p puts one inside the other.
fn rule_inside_another() {
  text = """
    public x: number public y: number private p: number
    rule a: {nest("x", 130, "p < x")}
    rule b: {nest("y", 130, "p > y")}
    """

  client = client_of(split_of(text, limit: none))
  for x in [0, 258, 516, 520, 521] {
    for y in [0, 258, 516, 520, 521] {
      is_in_a_gap = [x, y].any(number => number < 520 and number % 4 != 0)
      confirm(client, x, y, not is_in_a_gap and (y < 520 or x < 520 or y < x))
    }
  }
}

fn main() {
  deepest_rule()
  rule_inside_another()
}
