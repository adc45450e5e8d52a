// A memory that refuses a detection's writes, and may recover.

import ../band { Channel, Span }
import ../hardware { Chip, Logbook, Nvram }
import ../radar { Driver }
import ../rules { Rules }
import ../samples
import ../simulator { Board, Rhythm, World }

const home = Channel { first: 4, width: :mhz80 }
const channel_56 = Channel { first: 5, width: :mhz20 }

const long_move: Rules = Rules {
  ..samples.manufacturer,
  announcements: 9,
  announcement_gap: 1s,
  move_time: 10s,
}

with Chip, Nvram, Logbook, World = Board.new(1)

fn run_until(edit driver: Driver, end: Duration) {
  while Chip.now() < end {
    World.sleep_until(min(end, driver.next_poll()))
    driver.poll()
  }
}

fn at_home(rules: Rules) -> Driver {
  var driver = Driver.start(rules, home)
  run_until(edit driver, 99s)
  expect driver.send("hello") and driver.channel() == home
  driver
}

// Adds a storm radar's burst on channel 56.
fn add_burst(at: Duration) {
  span = Span { low_mhz: 5276, high_mhz: 5284 }
  World.add(:rhythm(Rhythm { span, width_ns: 1000, interval: 1ms, pulses: 10 }), at - Chip.now())
}

// Resets the router, and offers it frames for 100 s.
fn expect_lockout_to_outlive_a_reset(rules: Rules) {
  World.reset()
  var driver = Driver.start(rules, home)
  while Chip.now() < 100s {
    is_on_56 = driver.channel().covers(channel_56)
    expect not (driver.send("hello") and is_on_56)
    run_until(edit driver, Chip.now() + 100ms)
  }

  expect driver.lockout_end(channel_56) > Chip.now()
}

test "a detection is saved during a long move, once the memory works" {
  var driver = at_home(long_move)
  Nvram.memory.can_write = false
  add_burst(at: 100s)
  run_until(edit driver, 100100ms)
  Nvram.memory.can_write = true
  run_until(edit driver, 102s)
  expect driver.state() is :moving(_)
  expect_lockout_to_outlive_a_reset(long_move)
}
