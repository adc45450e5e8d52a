import ./tests/helpers/channels { channel, channel_56, home, middle_of, only }
import ./tests/helpers/host { at_home, is_on, run_for, run_until, sending_at_home, sends_on }
import ./tests/helpers/radars { add_storm, burst }
import ./band { Span }
import ./hardware { Logbook, Nvram, Receiver }
import ./rules { Pattern }
import ./samples
import ./simulator { Board, Event, Rhythm, World }

with Chip, Nvram, Logbook, World = Board.new(1)

// These lie in the first and the last 20 MHz of home.
const low_end = Span { low_mhz: 5255, high_mhz: 5265 }
const high_end = Span { low_mhz: 5315, high_mhz: 5325 }

fn destinations() -> List<Text> { Chip.announce.calls.map(call => "{call.args.notice.to}") }

fn last_main_tuning(events: [Event]) -> Duration? {
  events.last_where(event => event.happening is :tuned(:main, _))?.at
}

test "a home channel that isn't allowed is refused before the chip is touched" {
  expect Driver.start(samples.manufacturer, channel(36, :mhz40)) fails :not_allowed(_)
  expect Chip.tune never called
}

test "rules with no patterns are refused, unless no channel is shared" {
  var rules = Rules { ..only([home]), patterns: [] }
  expect Driver.start(rules, home) fails :no_patterns
  rules.allowed[0].listening = 0s
  expect Driver.start(rules, home) succeeds
}

test "a start that's refused says why" {
  expect Driver.start(samples.manufacturer, channel(36, :mhz40)) fails StartError(error)
    and "{error}" == "the rules don't allow channel 36/40"
  expect Driver.start(Rules { ..samples.manufacturer, patterns: [] }, home) fails StartError(error)
    and "{error}" == "the rules share a channel with radar, but have no pattern to look for"
}

test "the radio goes on the air as its listening period ends" {
  var driver = Driver.start(only([home]), home)
  run_for(edit driver, 44s)
  expect driver.state() == :waiting(45s + simulator.tune_time)
  expect not driver.send("hello")

  run_for(edit driver, 1s)
  expect sends_on(edit driver, home)
}

test "radar at one end of the channel is recorded, and the radio announces and narrows" {
  var driver = sending_at_home(only([home]))
  heard_at = Chip.now() + 8ms
  add_storm(high_end)
  run_for(edit driver, 100ms)
  expect driver.state() is :moving(_) and not driver.send("hello")

  run_for(edit driver, 300ms)
  expect sends_on(edit driver, channel(52, :mhz40))
  expect destinations() == ["52/40", "52/40", "52/40"]

  // The spare has nowhere else to listen, so both receivers hear it.
  expect Logbook.radar.calls.map(call => (call.args.receiver, call.args.detection.at))
    == [(:main, heard_at), (:spare, heard_at)]
  expect driver.lockout_end(channel(64, :mhz20)) == heard_at + 2s + 20m
  expect driver.lockout_end(channel(60, :mhz20)) == 0s
}

test "each pattern is looked for on each receiver, however many patterns there are" {
  patterns = List.filled_by(40, number => {
    width_ns = u32(1000 + number)
    Pattern { ..samples.storm_radar, min_width_ns: width_ns, max_width_ns: width_ns }
  })

  var driver = sending_at_home(Rules { ..only([home, other]), patterns })
  number = each(0, 3, 39)
  (receiver, span) = each((Receiver.main, home.span()), (Receiver.spare, other.span()))
  World.add(:rhythm(Rhythm { span, width_ns: u32(1000 + number), interval: 1ms, pulses: 8 }), 1ms)
  run_for(edit driver, 10ms)
  expect Logbook.radar.calls.map(call => (call.args.receiver, call.args.detection.pattern))
    == [(receiver, number)]
}

test "a pulse that completes one pattern's train still counts toward the next pattern's" {
  patterns: List<Pattern> = [
    samples.storm_radar,
    Pattern { ..samples.storm_radar, needed: each(8, 12), max_lost: 0 },
  ]
  var driver = sending_at_home(Rules { ..only([home, other]), patterns })
  add_storm(other.span(), pulses: patterns[1].needed)
  World.pass(20ms)
  driver.poll()
  expect Logbook.radar.calls.map(call => call.args.detection.pattern) == [0, 1]
}

test "a radar that hops is only found by a chip that can't locate pulses" {
  can_locate = each(true, false)
  Chip.can_locate_pulses = can_locate
  var driver = at_home(at: 99s)
  for turn, number in [52, 56, 60, 64] {
    World.add(:rhythm(burst(1000, [4000], 6, middle_of(number))), 100s + turn * 1ms - Chip.now())
  }

  run_until(edit driver, 101s)
  first = Logbook.radar.calls.first()?.args.detection
  expect first.map(it => "{it.at} at {it.span}")
    == if can_locate { none } else { "{100_007ms} at 5250-5330 MHz" }
}

test "a storm's width every 500 us is taken for a storm at twice that interval" {
  var driver = at_home(at: 99s)
  World.add(:rhythm(burst(1000, [500], 100)), 100s - Chip.now())
  run_until(edit driver, 101s)
  first = Logbook.radar.calls[0].args.detection
  expect (first.pattern, first.at, first.interval_us, first.missed) == (0, 100_007ms, 1000, 0)
}

test "radar that the chip can't place costs the whole channel" {
  Chip.can_locate_pulses = false
  var driver = sending_at_home(only([home, channel(100, :mhz20)]))
  add_storm(high_end)
  run_for(edit driver, 46s)
  expect sends_on(edit driver, channel(100, :mhz20))
}

test "with nowhere to go, the radio is silent for the lockout and then listens again" {
  var driver = sending_at_home(only([home]))
  add_storm(home.span())
  run_for(edit driver, 2s + 20m + 45s)
  expect not driver.send("hello")

  run_for(edit driver, 10ms)
  expect sends_on(edit driver, home)
  expect Nvram.memory.cells.all(cell => cell == hardware.erased)
}

test "radar on the destination changes it" {
  var driver = sending_at_home(only([home]))
  add_storm(high_end)
  run_for(edit driver, 50ms)
  add_storm(low_end)
  run_for(edit driver, 1s)
  expect destinations() == ["52/40", "56/20", "56/20", "56/20"]
  expect sends_on(edit driver, channel(56, :mhz20))
}

test "announcements that don't fit in the move time are left out" {
  var driver = sending_at_home(Rules { ..only([home]), announcements: 255 })
  deadline = Chip.time + 8ms + 2s
  add_storm(high_end)
  run_for(edit driver, 3s)
  expect destinations().size == 19
  expect last_main_tuning(Chip.events) is some(at) and deadline - 100ms < at <= deadline
}

test "with no announcements, the radio leaves radar at once" {
  var driver = at_home(Rules { ..samples.manufacturer, announcements: 0 }, at: 99s)
  add_storm(channel_56, at: 100s)
  run_until(edit driver, 100_020ms)
  expect is_on(driver, other) and Chip.announce never called
}

test "a driver that's polled too late leaves without a word" {
  var driver = sending_at_home(only([home]))
  add_storm(high_end)
  World.pass(3s)
  expect not driver.send("hello")
  expect driver.channel() == channel(52, :mhz40)
  expect Chip.announce never called
}

test "radar during the listening period isn't announced" {
  var driver = Driver.start(only([home]), home)
  run_for(edit driver, 30s)
  add_storm(high_end)
  run_for(edit driver, 15s)
  expect sends_on(edit driver, channel(52, :mhz40))
  expect Chip.announce never called
}

test "after a reset, the radio keeps off the blocked slots" {
  var driver = sending_at_home(only([home]))
  add_storm(high_end)
  run_for(edit driver, 20ms)
  World.reset()
  driver = Driver.start(only([home]), home)
  run_for(edit driver, 20m)
  expect sends_on(edit driver, channel(52, :mhz40))
}

test "a reset starts a lockout again in full, however long it is and however little was left" {
  lockout = each(1s, 30m, 3h)
  rules = Rules { ..only([home]), lockout }
  var driver = sending_at_home(rules)
  add_storm(home.span())
  run_for(edit driver, each(20ms, 2s + lockout))
  World.reset()
  driver = Driver.start(rules, home)
  expect driver.lockout_end(home) == 2s + lockout

  run_for(edit driver, 2s + lockout + 45s - 50ms)
  expect not driver.send("hello")
  run_for(edit driver, 100ms)
  expect sends_on(edit driver, home)
}

test "a failed write is tried again within a second, whether the radio is on the air or waiting" {
  (low_mhz, is_on_air, after_reset) = each((5315, true, 1), (5250, false, 4))
  var driver = sending_at_home(only([home]))
  Nvram.memory.can_write = false
  add_storm(Span { low_mhz: u16(low_mhz), high_mhz: 5330 })
  run_for(edit driver, each(5s, 10m))
  expect (driver.state() == :on_air) == is_on_air and Logbook.write_failed called

  Nvram.memory.can_write = true
  run_for(edit driver, 1020ms)
  World.reset()
  driver = Driver.start(only([home]), home)
  locked = [52, 56, 60, 64].count(number => driver.lockout_end(channel(number, :mhz20)) > 20m)
  expect locked == after_reset
}

test "a saved lockout outlives a start at which the memory couldn't be read" {
  var driver = sending_at_home(only([home]))
  add_storm(home.span())
  run_for(edit driver, 1s)

  // As in a brownout, a write would fail too, and leave its cell erased.
  World.reset()
  (Nvram.memory.can_read, Nvram.memory.can_write) = (false, false)
  driver = Driver.start(only([home]), home)
  run_for(edit driver, 5s)

  World.reset()
  (Nvram.memory.can_read, Nvram.memory.can_write) = (true, true)
  driver = Driver.start(only([home]), home)
  run_for(edit driver, 1m)
  expect not driver.send("hello")
  expect driver.lockout_end(home) == 2s + 20m and driver.lockout_end(channel(100, :mhz80)) == 0s
}

test "a memory that can't be read at the start closes the whole band for a lockout" {
  Nvram.memory.can_read = false
  var driver = Driver.start(samples.manufacturer, home)
  while Chip.now() < 1202s {
    expect not driver.send("hello")
    run_for(edit driver, 100ms)
  }

  run_until(edit driver, 1203s)
  expect sends_on(edit driver, channel(36, :mhz20))
  run_until(edit driver, 1248s)
  expect is_on(driver, home)
}

const other: Channel = channel(100, :mhz80)

test "a spare that was checked in advance takes over without a wait" {
  var driver = sending_at_home(only([home, other]))
  expect driver.spare() == other
  add_storm(high_end)
  run_for(edit driver, 400ms)
  expect destinations() == ["100/80", "100/80", "100/80"]
  expect sends_on(edit driver, other)
  expect driver.spare() == channel(52, :mhz40)
}

test "radar on the spare moves only the spare, and the next one needs its own listening period" {
  var driver = sending_at_home(only([home, other, channel(132, :mhz80)]))
  add_storm(Span { low_mhz: 5495, high_mhz: 5505 })
  run_for(edit driver, 44s)
  expect sends_on(edit driver, home) and driver.spare() == channel(132, :mhz80)
  expect Chip.announce never called

  add_storm(high_end)
  run_for(edit driver, 400ms)
  expect sends_on(edit driver, channel(52, :mhz40))
  run_for(edit driver, 2s)
  expect sends_on(edit driver, channel(132, :mhz80))
}

test "the radio starts on an unshared channel, and goes home without a break in its data" {
  var driver = Driver.start(samples.manufacturer, home)
  run_for(edit driver, 10ms)
  expect sends_on(edit driver, channel(36, :mhz20)) and driver.spare() == home

  run_for(edit driver, 44s)
  while driver.channel() != home {
    expect driver.send("hello")
    run_for(edit driver, 10ms)
  }

  expect sends_on(edit driver, home) and 45s < Chip.now() < 47s
  expect destinations() == ["52/80", "52/80", "52/80"]
}

test "the radio goes home once the lockout is over and the spare has checked it" {
  var driver = sending_at_home(only([home, other]))
  add_storm(high_end)
  run_for(edit driver, 2s + 20m + 44s)
  expect sends_on(edit driver, other) and driver.spare() == home
  run_for(edit driver, 4s)
  expect sends_on(edit driver, home) and driver.spare() == other
}

test "a move that was only planned is called off by radar on its destination" {
  var driver = Driver.start(only([home, other]), home)
  add_storm(home.span())
  run_for(edit driver, 20m)
  while driver.state() == :on_air { run_for(edit driver, 10ms) }
  add_storm(home.span())
  run_for(edit driver, 1s)
  expect destinations() == ["52/80", "100/80", "100/80", "100/80"]
  expect sends_on(edit driver, other)

  // Unlike a move that a new home calls off, it ends in a retune.
  expect last_main_tuning(Chip.events) is some(at) and at > Chip.time - 1s
}

test "a quiet hour changes nothing" {
  var driver = sending_at_home(samples.manufacturer)
  tunings = Chip.tune.calls.size
  run_for(edit driver, 1h)
  expect sends_on(edit driver, home) and Chip.tune.calls.size == tunings
  expect Nvram.write never called
}

test "a backlog of reports delays a move, but not past its deadline" {
  var driver = sending_at_home(only([home, other]))
  add_storm(high_end)
  run_for(edit driver, 50ms)
  (delay, expected) = each((1s, home), (1900ms, other))
  World.add(:rhythm(Rhythm { span: home.span(), width_ns: 100, interval: 1ms, pulses: 200 }), 1ms)
  World.pass(delay)
  driver.poll()
  expect driver.channel() == expected and driver.next_poll() <= Chip.now()
}

test "the spare checks a quick step up before a slow one" {
  slow_home = channel(116, :mhz80)
  var driver = Driver.start(samples.manufacturer, slow_home)
  run_for(edit driver, 47s)
  expect sends_on(edit driver, channel(52, :mhz80)) and driver.spare() == slow_home
  run_for(edit driver, 8m + 2s)
  expect sends_on(edit driver, slow_home)
}
