// Tries to make the radio late for its move, with a wide channel, a slow memory and little time.

import ./helpers/channels { only }
import ./helpers/host { run_for }
import ./helpers/radars { add_storm }
import ./referee { first_foul }
import ../band { Channel }
import ../hardware { Chip, Logbook, Nvram, erased }
import ../radar { Driver }
import ../rules { Rules }
import ../simulator { Board, Event, Rhythm, World }

const home = Channel { first: 0, width: :mhz160 }
const spare = Channel { first: 8, width: :mhz160 }

// There are more announcements than fit, so the radio stays as long as it may.
const hurried: Rules = Rules {
  ..only([home, spare], listening: 1s),
  move_time: 300ms,
  announcements: 40,
  announcement_gap: 10ms,
}

// Each detection takes 40 ms to save, since it blocks all eight slots of its channel.
fn slow_board() -> Board {
  var board = Board.new(1)
  board.can_locate_pulses = false
  board.write_time = 5ms
  board
}

with Chip, Nvram, Logbook, World = slow_board()

fn on_air(rules: Rules) -> Driver {
  var driver = Driver.start(rules, home)
  run_for(edit driver, 2s)
  expect driver.send("hello") and driver.channel() == home and driver.spare() == spare
  driver
}

// Returns how long the main receiver stayed where it was after the pulse that showed it radar.
fn time_to_leave(events: [Event]) -> Duration {
  found = events.find_where(event => event.happening is :radar(:main, _)) else panic("no radar")
  :radar(_, detection) = events[found].happening else panic("not radar")
  left = events[found..].first_where(event => event.happening is :tuned(:main, _))
  (left else panic("it never left")).at - detection.at
}

test "radar on the spare doesn't make the radio late, whenever it comes, and is still saved" {
  var driver = on_air(hurried)
  add_storm(home.span(), at: Chip.now() + 51ms)
  delay = each(0..120) * 3ms
  add_storm(spare.span(), at: Chip.now() + delay + 1ms)
  run_for(edit driver, 500ms)
  expect time_to_leave(Chip.events) <= 300ms
  expect first_foul(hurried, Chip.events) is none

  // The main receiver takes over from the spare at 350 ms, and no train counts across a retune.
  is_found = not (delay + 1ms <= 350ms < delay + 8ms)
  expect Logbook.radar.calls.size == if is_found { 2 } else { 1 }
  expect Nvram.memory.cells.count(cell => cell != erased) == if is_found { 16 } else { 8 }
}

test "a move time that's too short for the writes is still kept" {
  move_time = each(3..60) * 1ms
  var driver = on_air(Rules { ..hurried, move_time })
  add_storm(home.span())
  run_for(edit driver, 500ms)
  expect time_to_leave(Chip.events) <= move_time
  expect Nvram.memory.cells[..8].all(cell => cell != erased)
}

test "a flood of reports that never lets up doesn't cancel the deadline" {
  var driver = on_air(hurried)
  add_storm(home.span())

  // These fit no pattern, and come faster than they can be read.
  flood = Rhythm { span: spare.span(), width_ns: 100, interval: 1us, pulses: 320_000 }
  delay = each(9ms, 100ms)
  for _ in 0..2 { World.add(:rhythm(flood), delay) }
  run_for(edit driver, 310ms)
  expect Logbook.reports_lost called
  expect time_to_leave(Chip.events) <= 300ms
}

// The memory has been refusing to save a radar on the spare's channel, and is tried each second.
test "a run of writes doesn't keep the radio from finding radar in time" {
  var driver = on_air(Rules { ..hurried, move_time: 20ms })
  Nvram.memory.can_write = false
  add_storm(spare.span())
  run_for(edit driver, 500ms)

  add_storm(home.span(), at: driver.next_poll() + each(-9..=50) * 1ms)
  run_for(edit driver, 1s)
  expect time_to_leave(Chip.events) <= 20ms
}

test "erasing old lockouts doesn't overflow the chip's queue in a noisy house" {
  var driver = on_air(Rules { ..hurried, lockout: 1s })
  add_storm(spare.span())
  run_for(edit driver, 900ms)
  World.add(
    :rhythm(Rhythm { span: home.span(), width_ns: 100, interval: 100us, pulses: 15_000 }),
    1ms,
  )
  run_for(edit driver, 1500ms)
  expect Nvram.memory.cells.all(cell => cell == erased)
  expect Logbook.reports_lost never called
}

test "a long radar on the spare and a failing memory don't make the radio late" {
  var driver = on_air(hurried)
  Nvram.memory.can_write = false
  add_storm(spare.span(), pulses: 200)
  add_storm(home.span(), at: Chip.now() + 1ms + each(0..20) * 10ms)
  run_for(edit driver, 2s)
  expect time_to_leave(Chip.events) <= 300ms
}

// This move time only just covers the gap and the eight first writes.
test "a detection's retries don't add to the time that its first writes take" {
  var driver = on_air(Rules { ..hurried, move_time: 50ms })
  Nvram.memory.can_write = false
  add_storm(spare.span(), pulses: 200)
  add_storm(home.span(), at: Chip.now() + each(1..=120) * 1ms)
  run_for(edit driver, 400ms)
  expect time_to_leave(Chip.events) <= 50ms
}

test "a detection's retries don't overflow a queue that holds the reports from the first writes" {
  var driver = on_air(hurried)
  Nvram.memory.can_write = false
  span = each(home, spare).span()
  World.add(:rhythm(Rhythm { span, width_ns: 5000, interval: 200us, pulses: 1000 }), 1ms)
  run_for(edit driver, 250ms)
  expect Logbook.write_failed.calls.size >= 16 and Logbook.reports_lost never called
}
