with Chip, Nvram, World = Board.new(1)

const low = Channel { first: 4, width: :mhz40 }
const high = Channel { first: 8, width: :mhz40 }
const ticks = Rhythm { span: low.span(), width_ns: 1000, interval: 1ms, pulses: 3 }

fn reports() -> List<Report> {
  var all = List<Report>()
  loop {
    report = Chip.next_report()
    if report == :empty { return all }
    all.push(report)
  }
}

fn heard() -> List<Text> {
  reports().map(report => if report is :pulse(pulse) { "{pulse.receiver} {pulse.at}" } else { "?" })
}

test "a receiver hears only its own channel, and tuning leaves the queue alone" {
  Chip.tune(:main, low)
  Chip.tune(:spare, high)
  World.add(:rhythm(Rhythm { ..ticks, pulses: 2, pause: 5ms }), 1ms)
  World.pass(7500us)
  Chip.tune(:main, high)
  expect heard() == ["main 5ms", "main 6ms", "main 11ms"]
}

test "a staggered rhythm takes its intervals in turn, and starts each burst with the first" {
  Chip.tune(:main, low)
  World.add(:rhythm(Rhythm { ..ticks, stagger: [3ms, 2ms], pulses: 5, pause: 10ms }), 8ms)
  World.pass(30ms)
  expect heard() == [10, 11, 14, 16, 17, 27, 28, 31].map(ms => "main {ms}ms")
}

test "transmitting deafens only the main receiver" {
  Chip.tune(:main, low)
  Chip.tune(:spare, low)
  World.add(:rhythm(ticks), 1ms)
  Chip.transmit([u8(0); 2000])
  World.pass(1s)
  expect heard() == ["spare 5ms", "spare 6ms", "main 7ms", "spare 7ms"]
}

test "a report ends a sleep" {
  Chip.tune(:main, low)
  World.sleep_until(1s)
  World.add(:rhythm(ticks), 1ms)
  World.sleep_until(2s)
  expect Chip.now() == 1001ms
}

test "a full queue says that it overflowed" {
  Chip.tune(:main, low)
  World.add(
    :crackle(Crackle { span: low.span(), min_width_ns: 1, max_width_ns: 9, mean_gap: 1ms }),
    1us,
  )
  World.pass(1s)
  expect reports().find(:overflow) == queue_capacity
}

test "crackle on one channel isn't heard on the next" {
  Chip.tune(:main, Channel { first: 6, width: :mhz40 })
  World.add(
    :crackle(Crackle { span: low.span(), min_width_ns: 1, max_width_ns: 9, mean_gap: 1ms }),
    1us,
  )
  World.pass(1s)
  expect heard() == []
}

test "crackle covers its span and nothing else, however narrow that is" {
  span = Span { low_mhz: 5260, high_mhz: u16(5260 + each(1..=9)) }
  Chip.tune(:main, low)
  World.add(:crackle(Crackle { span, min_width_ns: 1, max_width_ns: 9, mean_gap: 1ms }), 1us)
  World.pass(200ms)

  spans = reports().filter_map(report => if report is :pulse(pulse) { pulse.span } else { none })
  expect spans.all(it => span.covers(it))
  expect spans.any(it => it.low_mhz == span.low_mhz)
    and spans.any(it => it.high_mhz == span.high_mhz)
}

test "a reset restarts the chip's clock, and forgets its tuning" {
  Chip.tune(:main, low)
  World.reset()
  World.add(:rhythm(ticks), 1us)
  World.pass(1s)
  expect Chip.now() == 1s and Chip.time == 1002ms
  expect heard().is_empty()
}

test "after a power cut, nothing reaches the board until it's reset" {
  Chip.tune(:main, low)
  World.cut_power(write_time + 1ms)
  expect [Nvram.write(0, 0), Nvram.write(1, 0), Nvram.write(2, 0)] == [true, false, false]
  expect Nvram.read(0) == 0 and Nvram.read(2) == erased
  Chip.transmit("hello")
  expect Chip.events.last() == Event { at: tune_time + write_time + 1ms, happening: :reset }

  World.reset()
  expect Nvram.write(2, 0)
}
