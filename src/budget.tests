test "work is allowed up to the limit, and none after the first that's refused" {
  var budget = Budget(5)
  expect budget.spend(() => 2) and budget.spend(() => 3) and not budget.is_spent()
  expect not budget.spend(() => 1)
  expect not budget.spend(() => 0) and budget.is_spent()
}

test "without a limit, nothing is counted" {
  var budget = Budget()
  expect budget.spend(() => panic("this was counted")) and not budget.is_spent()
}
