import system { FakeLog, FakeStdout }

// Wales and Doye (1997) give this energy for the icosahedron.
test "the cluster relaxes to its known minimum" {
  var stdout = FakeStdout.new()
  code = with Console = edit stdout, Log = FakeLog.new() { main() }
  expect code == 0
  expect stdout.out.utf8_lossy().lines().last()
    == "final energy -44.326801: the gradient is within its tolerance"
}
