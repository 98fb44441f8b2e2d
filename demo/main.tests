import system { FakeLog, FakeStdout }

test "each amount is stopped as early as it can be" {
  var stdout = FakeStdout.new()
  code = with Console = edit stdout, Log = FakeLog.new() { main() }
  expect code == 0
  expect stdout.out.utf8_lossy().lines().last_items(6) == [
    "lots: the client says that amount isn't a number",
    "9000: the client needs amount <= 4975.5",
    "  With the fee of 24.5, 9000 is more than we can lend.",
    "3000: the server refuses it",
    "  With the fee of 24.5, 3000 is more than we can lend.",
    "1500: the server accepts it",
  ]
}
