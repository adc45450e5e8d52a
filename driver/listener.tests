import ../band { Span }
import ../samples
import ../simulator { Board, World }

with Chip, World = Board.new(1)

const channel = Channel { first: 4, width: :mhz40 }

fn started() -> Listener { Listener.start(:main, channel, [samples.storm_radar]) }

fn report_at(at: Duration, span: Span? = none) -> PulseReport {
  PulseReport { receiver: :main, at, width_ns: 1000, span }
}

// Gives it a pulse on each millisecond of the range, and counts the detections.
fn Listener.detections(edit self, from_ms: Int, to_ms: Int) -> Int {
  var count = 0
  for ms in from_ms..to_ms {
    :fresh(pulse) = @read(report_at(ms * 1ms), now: 1h) else continue
    if @hear(0, pulse) is not none { count += 1 }
  }

  count
}

test "pulses from before a retune don't count, whether they were read or still queued" {
  var listener = started()
  read_until = each(3..=10)
  expect listener.detections(3, read_until) == 0

  // This ends at 10 ms. It's the same channel, so only the retune can explain the difference.
  World.pass(6ms)
  listener.retune(channel)
  expect listener.detections(read_until, 18) == 0
  expect listener.detections(18, 19) == 1
}

test "a report from the future or out of order is impossible, and does no lasting harm" {
  var listener = started()
  expect listener.read(report_at(1h), now: 5ms) == :impossible
  expect listener.read(report_at(4ms), now: 5ms) is :fresh(_)
  expect listener.read(report_at(3ms), now: 5ms) == :impossible
  expect listener.detections(5, 12) == 0
  expect listener.detections(12, 13) == 1
}

test "a pulse that the chip can't place on the channel covers all of it" {
  var listener = started()
  report = report_at(4ms, each(none, Span { low_mhz: 2400, high_mhz: 2402 }))
  expect listener.read(report, now: 5ms) is :fresh(pulse) and pulse.span == channel.span()
}
