// Plays the router's main loop. Every time here is on the chip's clock, which a reset starts again.

import ./channels { home }
import ../../band { Channel }
import ../../hardware { Chip }
import ../../radar { Driver }
import ../../rules { Rules }
import ../../samples
import ../../simulator { World }

// Sleeps until the driver or the chip asks for a poll, or until `end`, and then polls.
pub fn poll_by(edit driver: Driver, end: Duration) {
  World.sleep_until(min(end, driver.next_poll()))
  driver.poll()
}

pub fn run_until(edit driver: Driver, end: Duration) {
  while Chip.now() < end { poll_by(edit driver, end) }
}

pub fn run_for(edit driver: Driver, duration: Duration) {
  run_until(edit driver, Chip.now() + duration)
}

// Sends 1,500-byte frames as fast as `send` and `next_send` allow.
pub fn download(edit driver: Driver, duration: Duration) {
  end = Chip.now() + duration
  while Chip.now() < end {
    is_sent = driver.send([u8(0); 1500])
    run_until(edit driver, if is_sent { driver.next_send() } else { Chip.now() + 1ms })
  }
}

// Sends 50-byte frames, each as soon as the pause allows, until one is refused.
pub fn send_batch(edit driver: Driver, frames: Int) {
  for _ in 0..frames {
    if not driver.send([u8(0); 50]) { return }
    run_until(edit driver, driver.next_send())
  }
}

pub fn is_on(driver: Driver, expected: Channel) -> Bool {
  driver.channel() == expected and driver.state() == :on_air
}

// Says whether the radio is on the air there, and takes a frame.
pub fn sends_on(edit driver: Driver, expected: Channel) -> Bool {
  is_on(driver, expected) and driver.send("hello")
}

// Returns a driver that has run until `at`, and is on the air at home. It has sent nothing. With
// the sample rules, it's there by 47 s, and the spare has checked 100/80 by 100 s.
pub fn at_home(rules: Rules = samples.manufacturer, at: Duration = 100s) -> Driver {
  var driver = Driver.start(rules, home)
  run_until(edit driver, at)
  expect is_on(driver, home)
  driver
}

// The same, but it has just sent a frame.
pub fn sending_at_home(rules: Rules = samples.manufacturer, at: Duration = 100s) -> Driver {
  var driver = at_home(rules, at)
  expect driver.send("hello")
  driver
}
