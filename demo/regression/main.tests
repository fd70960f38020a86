import system { FakeLog, FakeStdout }

// The data and these coefficients are from Wikipedia's article on logistic regression.
test "it finds the published fit" {
  var stdout = FakeStdout.new()
  code = with Console = edit stdout, Log = FakeLog.new() { main() }
  expect code == 0
  expect stdout.out.utf8_lossy().lines() == [
    "gradient check: agrees",
    "stopped because the gradient is within its tolerance",
    "log-odds = -4.0777 + 1.5046 * hours",
  ]
}
