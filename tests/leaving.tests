// Tries to make the radio late for its move, with a wide channel, a slow memory and little time.

import ./referee { first_foul }
import ../band { Channel }
import ../hardware { Chip, Logbook, Nvram, erased }
import ../radar { Driver }
import ../rules { Allowance, Rules }
import ../samples
import ../simulator { Board, Event, Rhythm, World }

const home = Channel { first: 0, width: :mhz160 }
const spare = Channel { first: 8, width: :mhz160 }

// There are more announcements than fit, so the radio stays as long as it may.
const hurried: Rules = Rules {
  ..samples.manufacturer,
  allowed: [
    Allowance { channel: home, listening: 1s },
    Allowance { channel: spare, listening: 1s },
  ],
  move_time: 300ms,
  announcements: 40,
  announcement_gap: 10ms,
}

// Each detection takes 40 ms to save, since it blocks all eight slots of its channel.
fn slow_board() -> Board {
  var board = Board.new(1)
  board.can_locate_pulses = false
  board.write_time = 5ms
  board
}

with Chip, Nvram, Logbook, World = slow_board()

fn run(edit driver: Driver, duration: Duration) {
  end = Chip.now() + duration
  while Chip.now() < end {
    World.sleep_until(min(end, driver.next_poll()))
    driver.poll()
  }
}

fn on_air(rules: Rules) -> Driver {
  var driver = Driver.start(rules, home)
  run(edit driver, 2s)
  expect driver.send("hello") and driver.channel() == home and driver.spare() == spare
  driver
}

// The eighth pulse completes a detection, 8 ms after the delay.
fn add_radar(channel: Channel, delay: Duration = 0s, pulses: Int = 8) {
  rhythm = Rhythm { span: channel.span(), width_ns: 1000, interval: 1ms, pulses }
  World.add(:rhythm(rhythm), delay + 1ms)
}

// Returns how long the main receiver stayed where it was after the pulse that showed it radar.
fn time_to_leave(events: [Event]) -> Duration {
  found = events.find_where(event => event.happening is :radar(:main, _)) else panic("no radar")
  :radar(_, detection) = events[found].happening else panic("not radar")
  left = events[found..].first_where(event => event.happening is :tuned(:main, _))
  (left else panic("it never left")).at - detection.at
}

test "radar on the spare doesn't make the radio late, whenever it comes, and is still saved" {
  var driver = on_air(hurried)
  add_radar(home, 50ms)
  delay = each(0..120) * 3ms
  add_radar(spare, delay)
  run(edit driver, 500ms)
  expect time_to_leave(Chip.events) <= 300ms
  expect first_foul(hurried, Chip.events) is none

  // The main receiver takes over from the spare at 350 ms, and no train counts across a retune.
  is_found = not (delay + 1ms <= 350ms < delay + 8ms)
  expect Logbook.radar.calls.size == if is_found { 2 } else { 1 }
  expect Nvram.memory.cells.count(cell => cell != erased) == if is_found { 16 } else { 8 }
}

test "a move time that's too short for the writes is still kept" {
  move_time = each(3..60) * 1ms
  var driver = on_air(Rules { ..hurried, move_time })
  add_radar(home)
  run(edit driver, 500ms)
  expect time_to_leave(Chip.events) <= move_time
  expect Nvram.memory.cells[..8].all(cell => cell != erased)
}

test "a flood of reports that never lets up doesn't cancel the deadline" {
  var driver = on_air(hurried)
  add_radar(home)

  // These fit no pattern, and come faster than they can be read.
  flood = Rhythm { span: spare.span(), width_ns: 100, interval: 1us, pulses: 320_000 }
  delay = each(9ms, 100ms)
  for _ in 0..2 { World.add(:rhythm(flood), delay) }
  run(edit driver, 310ms)
  expect Logbook.reports_lost called
  expect time_to_leave(Chip.events) <= 300ms
}
