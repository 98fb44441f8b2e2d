import random
import ./condition { plainly_implies, without_empty_tests }
import ./model { draw_formula }
import ./parser { parse_rules }
import ./samples { condition_of, sample_fields }

fn printed(text: Str) -> Text { condition_text(sample_fields(), condition_of(text)) }

test "a tidy condition is written back as it was" {
  text = each(
    "true",
    "false",
    "x <= 12.5",
    "x > -1/3",
    "2 * x + y >= 3 * z - 0.5",
    "x = y + 1 and z < 0",
    "x != 4",
    "x >= 1 or x <= 1",
    "x > 1 and x < 1",
    "x >= 1 and x < 1",
    "plan is not pro",
    `plan not in [basic, "15"" (wide"]`,
    "plan is not pro or size is not small",
    "(x < 1 or y < 1) and plan is pro",
    "(x < 1 and y < 1) or plan is pro",
    "if plan is pro then x < 1 and y < 1",
    "if plan in [basic, pro] and size is small then x < 1 or y != 2",
  )

  expect printed(text) == text
}

test "any other is tidied" {
  expect printed("10 > 4 * x") == "x < 2.5"
  expect printed("x / 2 - y / 3 >= 0") == "3 * x >= 2 * y"
  expect printed("0 = x + y") == "x + y = 0"
  expect printed("plan is pro and plan is basic") == "false"
  expect printed("plan is pro or plan is not pro") == "true"
}

fn printed_without_empty_tests(text: Str) -> Text {
  condition_text(sample_fields(), without_empty_tests(condition_of(text)))
}

test "a test that lists no option is worked out, and so is any that this leaves" {
  never_true = "plan is pro and plan is basic"
  expect printed_without_empty_tests("x < 1 or {never_true}") == "x < 1"
  expect printed_without_empty_tests("x < 1 and not ({never_true})") == "x < 1"
  expect printed_without_empty_tests(
    "x < 1 or y < 1 and size is small and (size is large or {never_true})"
  ) == "x < 1"
}

// A split that's cut short sends rules that weren't simplified, and can't search to confirm them.
test "any condition then reads back in the same shape" (seed: u64) {
  var rng = random.new(seed)
  for _ in 0..10 {
    (fields, rules, _) =
      parse_rules("{model.declarations} rule a: {draw_formula(edit rng, 5).source()}")
    sent = without_empty_tests(rules[0].condition)
    (_, received, _) = parse_rules("{model.declarations} rule a: {condition_text(fields, sent)}")
    expect plainly_implies(sent, received[0].condition)
      and plainly_implies(received[0].condition, sent)
  }
}
