import ./parser { parse_rules }
import ./printer { condition_text }
import ./samples { numbered_rules, rule_lines, sample_fields }

fn without_size(texts: [Str], limit: Int? = none) -> List<Text> {
  fields = sample_fields()
  var budget = Budget(limit)
  rule_lines(without_category(Solver { fields }, edit budget, numbered_rules(texts), 4))
}

test "the loosest option's limit is kept" {
  expect without_size(["if size is small then x < 1", "if size is large then x < 9"])
    == ["0,1: x < 9"]
}

test "nothing is implied if some option has no rule" {
  expect without_size(["if size is small then x < 1"]) == []
}

test "fields that need different options exclude each other" {
  expect without_size(["if plan is pro then size is large", "if x < 1 then size is small"])
    == ["0,1: if plan is pro then x >= 1"]
}

test "cases with nothing in common become one rule, and not one for each pair" {
  (fields, rules, _) = parse_rules("""
    private route: [first, second]
    public a: number public b: number public c: number public d: number public e: number
    rule needs: if route is first then a > 0 and b > 0 and c > 0 else d > 0 and e > 0
    """)

  needs = Derived { condition: rules[0].condition, sources: Set() }
  var budget = Budget()
  derived = without_category(Solver { fields }, edit budget, [needs], fields.keys()[0])
  expect derived.map(each => condition_text(fields, each.condition))
    == ["(a > 0 and b > 0 and c > 0) or (d > 0 and e > 0)"]
}

test "wherever the budget runs out, no option is overlooked" {
  rules: List<Str> = ["if size is small then x < 1", "if size is large then x < 9"]
  for limit in 0..300 { expect without_size(rules, limit) is [] | ["0,1: x < 9"] }
  expect without_size(rules, 0) == [] and without_size(rules, 300) == without_size(rules)
}
