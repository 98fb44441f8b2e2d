import random
import ./model { draw_formula }
import ./parser { parse_rules }
import ./printer { condition_text }

// Lists the client's rules, and then the server's checks. The known number k is 0.
fn derived_from(text: Str) -> List<Text> {
  (fields, rules, _) = parse_rules("""
    public x: number public y: number public plan: [basic, pro]
    known k: number private p: number private q: number
    {text}
    """)

  derivation = derive(fields, rules, Point {})
  lines = derivation.client_rules.map(each => {
    "{each.source_names().join(",")}: {condition_text(fields, each.condition)}"
  })

  lines + derivation.server_checks
}

test "a rule without private fields goes to the client whole" {
  expect derived_from("rule a: k + 1 <= x <= 9") == ["a: x >= 1 and x <= 9"]
}

test "a rule that the known values satisfy disappears" {
  expect derived_from("rule a: if k > 0 then x < p") == []
}

test "a rule that the others imply is neither sent nor left for the server" {
  expect derived_from("rule a: x < 9 rule b: x < p rule c: p < 5") == ["b,c: x < 5", "b", "c"]
  expect derived_from("rule a: plan is basic rule b: if plan is pro then x < p")
    == ["a: plan is basic"]
}

test "an equation survives a chain of private numbers" {
  expect derived_from("rule a: p = 2 * x rule b: q = p + 1 rule c: y = q")
    == ["a,b,c: 2 * x = y - 1", "a", "b", "c"]
}

test "rules that nothing can meet become one that names the conflict" {
  expect derived_from("rule a: y > 0 rule b: p < k rule c: p > q > 0") == ["b,c: false"]
  expect derived_from("rule a: y > 0 rule b: k > 0") == ["b: false"]
  expect derived_from("rule a: k > 0 rule b: x = 1 or x = 2 or x = 3 or x = 4 or x = 5")
    == ["a: false"]
}

test "every client rule has a source, and rejects something that the others accept" (seed: u64) {
  var rng = random.new(seed), text = "{model.declarations}"
  for i in 0..6 { text += " rule r{i}: {draw_formula(edit rng, 2).source()}" }
  (fields, rules, _) = parse_rules(text)

  // A complete result keeps that promise, however little of its limit is left.
  limit = if each(false, true) { some(rng.below(1 << rng.below(20))) } else { none }
  Derivation { client_rules, is_complete, .. } = derive(fields, rules, Point {}, limit)
  for at, each in client_rules {
    expect not each.sources.is_empty()
    if not is_complete { continue }
    var assumed = client_rules.map(other => other.condition), budget = Budget()
    assumed[at] = each.condition.negated()
    expect Solver { fields }.solve(edit budget, edit assumed) is :possible(_)
  }
}
