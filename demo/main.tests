import system { FakeStdout }

test "the router retunes, narrows, and goes home after its lockouts" {
  set_time_limit(120s)
  var stdout = FakeStdout.new()
  code = with Console = edit stdout { main() }
  expect code == 0
  moves = stdout.out.utf8_lossy()
    .lines()
    .filter_map(line => line.cut_text("main tuned to ").1.map(to => copy to))
  expect moves
    == ["52/80", "36/20", "52/80", "100/80", "100/40", "52/80", "36/20", "60/40", "116/80", "52/80"]
}
