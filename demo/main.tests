import system { FakeStdout }

test "the router retunes, narrows, goes home after its lockouts, and leaves a staggered radar" {
  set_time_limit(120s)
  var stdout = FakeStdout.new()
  code = with Console = edit stdout { main() }
  expect code == 0
  moves = stdout.out.utf8_lossy()
    .lines()
    .filter_map(line => line.cut_text("main tuned to ").1.map(to => copy to))
  expect moves == [
    "52/80", "36/20", "52/80", "100/80", "100/40", "52/80", "36/20", "60/40", "116/80", "52/80",
    "100/80",
  ]
  expect stdout.out.utf8_lossy()
    .contains("pattern 3 at 5276-5284 MHz: 10 pulses 1130 and 1000 us apart")
}
