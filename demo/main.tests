import system { FakeStdout }

test "the demo finds its sessions after the table has grown and shrunk" {
  var stdout = FakeStdout.new()
  with Console = edit stdout { main() }
  expect stdout.out.utf8_lossy().lines().last_items(3) == [
    "token-7 made 2 requests",
    "token-42 made 1 request",
    "14999 steps grew the table, and 12500 shrank it",
  ]
}
