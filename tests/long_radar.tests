// A radar that's close by can be heard without a pause, and is then detected every few pulses.

import ./helpers/channels { home, only }
import ./helpers/host { run_for }
import ./helpers/radars { add_storm, burst }
import ../band { Channel }
import ../hardware { Chip, Logbook, Nvram }
import ../radar { Driver }
import ../rules { Rules }
import ../simulator { Board, World }

const spare = Channel { first: 8, width: :mhz80 }

const two_channels: Rules = Rules {
  ..only([home, spare], listening: 2s),
  airtime_percent: 100,  // So all the time that's lost to data is the memory's doing.
}

with Chip, Nvram, Logbook, World = Board.new(1)

// It's on the air after 2 s.
fn running_for(duration: Duration) -> Driver {
  var driver = Driver.start(two_channels, home)
  run_for(edit driver, duration)
  driver
}

// A storm with this many pulses lasts for longer than any of these tests.
const unending = 10_000

test "with a failing memory, a radio that was listening still gets on the air elsewhere" {
  var driver = running_for(1s)
  Nvram.memory.can_write = false
  add_storm(home.span(), pulses: unending)
  run_for(edit driver, 1100ms)
  expect driver.send("hello") and driver.channel() == spare
}

test "with a failing memory, the move is still announced, and the spare takes over at once" {
  var driver = running_for(3s)
  Nvram.memory.can_write = false
  add_storm(home.span(), pulses: unending)
  run_for(edit driver, 400ms)
  expect Chip.announce.calls.size == 3
  expect driver.send("hello") and driver.channel() == spare
}

test "with a failing memory, radar on the spare doesn't take the time that's meant for data" {
  var driver = running_for(3s)
  Nvram.memory.can_write = false
  add_storm(spare.span(), pulses: unending)
  while Chip.now() < 5s { expect driver.send([u8(0); 950]) }

  // Each frame takes a millisecond, and each try at the four cells takes twelve.
  expect Chip.transmit.calls.size > 1900
}

test "with radar on both channels, one move is announced three times" {
  var driver = running_for(3s)
  add_storm(home.span(), pulses: unending)
  World.add(:rhythm(burst(1000, [1100], unending, spare.span())), 1ms)
  run_for(edit driver, 3s)

  expect Chip.announce.calls.size == 3
  expect Chip.announce.calls.all(call => call.args.notice.to == spare)
}
