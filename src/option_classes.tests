import ./samples { condition_of }

const plan = 3

test "options are alike until some test lists one and not the other" {
  either_plan = condition_of("x > 0 or size is large and plan not in [basic, pro]")
  classes = OptionClasses.new([copy either_plan], plan)
  expect classes.of(0) == classes.of(1) and classes.of(0) != classes.of(2)

  finer = OptionClasses.new([either_plan, condition_of("if plan is pro then y > 0")], plan)
  expect finer.of(0) != finer.of(1)
}
