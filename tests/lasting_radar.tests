// A weather radar comes back each time that it turns, and the chip can't tell where its pulses are.

import ./referee { first_foul }
import ../band { Channel, Span, Width }
import ../hardware { Chip, Logbook, Nvram }
import ../radar { Driver }
import ../rules { Allowance, Rules }
import ../samples
import ../simulator { Board, Rhythm, World }

fn channel(number: Int, width: Width) -> Channel {
  Channel.numbered(number, width) else panic("no such channel")
}

// Returns 8 MHz in the middle of a 20 MHz channel.
fn middle_of(number: Int) -> Span {
  Span { low_mhz: u16(4996 + 5 * number), high_mhz: u16(5004 + 5 * number) }
}

// Rules that allow only the 80 MHz channels with these numbers and listening periods.
fn only(allowed: [(Int, Duration)]) -> Rules {
  Rules {
    ..samples.manufacturer,
    allowed: allowed.map(((number, listening)) => {
      Allowance { channel: channel(number, :mhz80), listening }
    }),
  }
}

const half_shared: Rules = only([(36, 0s), (52, 45s)])
const wide_home: Channel = channel(36, :mhz160)

fn vague_board() -> Board {
  var board = Board.new(1)
  board.can_locate_pulses = false
  board
}

with Chip, Nvram, Logbook, World = vague_board()

// These helpers go by the board's time, which goes on through a reset.
fn run_until(edit driver: Driver, end: Duration) {
  while World.time < end {
    World.sleep_until(min(Chip.now() + (end - World.time), driver.next_poll()))
    driver.poll()
  }
}

// Expects a frame to be taken on this channel twice a second.
fn send_until(edit driver: Driver, expected: Channel, end: Duration) {
  while World.time < end {
    expect driver.channel() == expected and driver.send("hello")
    run_until(edit driver, min(end, World.time + 500ms))
  }
}

// The eighth pulse completes a detection, 7 ms after the first.
fn add_storms(span: Span, period: Duration, last: Duration, first: Duration = 100s) {
  var at = first
  while at <= last {
    World.add(:rhythm(Rhythm { span, width_ns: 1000, interval: 1ms, pulses: 8 }), at - World.time)
    at += period
  }
}

test "after the first lockout the radio uses the clear half, and goes home when the radar stops" {
  var driver = Driver.start(half_shared, wide_home)
  add_storms(middle_of(56), period: 30s, last: 3580s)
  run_until(edit driver, 1304s)
  send_until(edit driver, channel(36, :mhz80), 4800s)
  while World.time < 4900s {
    expect driver.send("hello")
    run_until(edit driver, World.time + 500ms)
  }

  expect driver.channel() == wide_home and driver.state() == :on_air
  expect first_foul(half_shared, Chip.events) is none
}

test "a reset doesn't lose the clear half, or cost more than starting its lockout again" {
  (reset_at, back_at) = each((2000s, 2001s), (500s, 1703s))
  var driver = Driver.start(half_shared, wide_home)
  add_storms(middle_of(56), period: 30s, last: 3580s)
  run_until(edit driver, reset_at)
  World.reset()
  driver = Driver.start(half_shared, wide_home)
  run_until(edit driver, back_at)
  send_until(edit driver, channel(36, :mhz80), 4000s)
  expect first_foul(half_shared, Chip.events) is none
}

test "nor does a radar that only comes once in each lockout" {
  var driver = Driver.start(half_shared, wide_home)
  add_storms(middle_of(56), period: each(900s, 1201990ms), last: 2h)
  run_until(edit driver, 1304s)
  send_until(edit driver, channel(36, :mhz80), 2h)
}

test "the clear half is used as soon as it has had its own listening period" {
  rules = only([(100, 45s), (116, 8m)])
  (radar, clear, ready_at) = each((120, 100, 1349s), (104, 116, 1785s))
  var driver = Driver.start(rules, channel(100, :mhz160))
  add_storms(middle_of(radar), period: 30s, last: 4500s)
  run_until(edit driver, ready_at)
  send_until(edit driver, channel(clear, :mhz80), 4500s)
  expect first_foul(rules, Chip.events) is none
}

test "an 80 MHz home has halves too" {
  var driver = Driver.start(only([(52, 45s)]), channel(52, :mhz80))
  add_storms(middle_of(56), period: 30s, last: 4000s)
  run_until(edit driver, 1349s)
  send_until(edit driver, channel(60, :mhz40), 4000s)
}

test "a single burst costs one lockout and one listening period" {
  var driver = Driver.start(only([(52, 45s)]), channel(52, :mhz80))
  add_storms(middle_of(56), period: 30s, last: 100s)
  run_until(edit driver, 1_347_007ms)
  expect driver.send("hello")
  run_until(edit driver, 1349s)
  send_until(edit driver, channel(52, :mhz80), 1400s)
}

test "the radar may be on a half that isn't shared" {
  var driver = Driver.start(half_shared, wide_home)
  add_storms(middle_of(40), period: 30s, last: 3580s)
  run_until(edit driver, 1349s)
  send_until(edit driver, channel(52, :mhz80), 4700s)
  run_until(edit driver, 4900s)
  send_until(edit driver, wide_home, 4910s)
}
