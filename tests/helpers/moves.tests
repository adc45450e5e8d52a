// Sets up moves, and tells what happened in them.

import ./channels { channel }
import ./host { at_home, run_until }
import ../../band { Channel }
import ../../hardware { Chip, Logbook, Nvram }
import ../../radar { Driver }
import ../../simulator { Board, World }

// This lets the helpers read the board's record. Each test provides a board of its own.
with Chip, Nvram, Logbook, World = Board.new(1)

// With the sample rules, the spare has checked this by 100 s.
pub const checked: Channel = channel(100, :mhz80)

// Runs until `end`, and expects a frame to be taken every 10 ms, once the last one's pause is over.
pub fn send_until(edit driver: Driver, end: Duration) {
  while Chip.now() < end {
    run_until(edit driver, driver.next_send())
    expect driver.send("hello")
    run_until(edit driver, min(end, Chip.now() + 10ms))
  }
}

// Returns the announcements and the retunes from a time on, each with its time to 10 ms.
pub fn story(from: Duration = 100s) -> List<Text> {
  Chip.events.filter(event => event.at >= from).filter_map(event => {
    at = event.at.float_seconds().to_fixed(2)
    match event.happening {
      :announced(notice) => "{at} announced {notice.to}"
      :tuned(receiver, to) => "{at} {receiver} to {to}"
      else => none
    }
  })
}

// The radio has announced 100/80 twice, and the next announcement is due at 100.2 s.
pub fn halfway_through_a_move() -> Driver {
  var driver = at_home()
  driver.set_home(checked)
  send_until(edit driver, 100150ms)
  expect story() == ["100.00 announced 100/80", "100.10 announced 100/80"]
  driver
}
