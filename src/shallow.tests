import random
import ./printer { condition_text }
import ./samples { condition_of, sample_fields }

// Each level has a test of its own, or a group of two, and the deeper levels are anywhere in it.
fn draw_nest(edit rng: random.Rng, levels: Int) -> Text {
  var text = "x < 0"
  for level in 1..=levels {
    joiner = if level % 2 == 0 { "and" } else { "or" }
    beside = ["y < {level} * x", "z = {level} * x", "z != {level} * y"][rng.below(3)]
    text = if rng.below(2) == 0 {
      "{beside} {joiner} ({text})"
    } else {
      "({text}) {joiner} {beside}"
    }
  }

  text
}

test "a condition within the limit is left alone" {
  condition = condition_of("x < 1 or (y < 1 and (z < 1 or plan is pro))")
  expect depth(condition) == 3 and shallow(condition, 3) == condition
}

test "a deeper one is brought within it, and doesn't grow much" (seed: u64) {
  var rng = random.new(seed)
  condition = condition_of(draw_nest(edit rng, 25 + rng.below(50)))
  result = shallow(condition, 24)
  expect depth(condition) > 24 and depth(result) <= 24
  expect result.test_count() <= 3 * condition.test_count()
}

test "the wordiest condition at the limit can be read back" {
  var condition = condition_of("x < 0")
  for level in 1..=readable_depth {
    condition = if level % 2 == 0 {
      either(condition_of("plan is not pro or y < 0"), condition)
    } else {
      both(condition_of("z < 0"), condition)
    }
  }

  expect depth(condition) == readable_depth
  expect condition_of(condition_text(sample_fields(), condition)) == condition
}
