// A memory that refuses a detection's writes, and may recover.

import random
import ./helpers/channels { channel_56, home, only }
import ./helpers/host { run_for, run_until, sending_at_home }
import ./helpers/radars { add_storm }
import ./referee { first_foul }
import ../band { Channel }
import ../hardware { Chip, Logbook, Nvram, erased }
import ../radar { Driver }
import ../rules { Rules }
import ../samples
import ../simulator { Board, Rhythm, World }

// A storm on `channel_56` locks this out, and nothing else.
const blocked = Channel { first: 5, width: :mhz20 }

const long_move: Rules = Rules {
  ..samples.manufacturer,
  announcements: 9,
  announcement_gap: 1s,
  move_time: 10s,
}

with Chip, Nvram, Logbook, World = Board.new(1)

// Resets the router, and offers it frames for 100 s.
fn expect_lockout_to_outlive_a_reset(rules: Rules) {
  World.reset()
  var driver = Driver.start(rules, home)
  while Chip.now() < 100s {
    is_on_56 = driver.channel().covers(blocked)
    expect not (driver.send("hello") and is_on_56)
    run_for(edit driver, 100ms)
  }

  expect driver.lockout_end(blocked) > Chip.now()
}

test "a detection is saved during a long move, once the memory works" {
  var driver = sending_at_home(long_move, at: 99s)
  Nvram.memory.can_write = false
  add_storm(channel_56, at: 100s, pulses: 10)
  run_until(edit driver, 100100ms)
  Nvram.memory.can_write = true
  run_until(edit driver, 102s)
  expect driver.state() is :moving(_)
  expect_lockout_to_outlive_a_reset(long_move)
}

test "a second detection is saved at once, if the memory has recovered" {
  var driver = sending_at_home(samples.manufacturer, at: 99s)
  Nvram.memory.can_write = false
  for at in [100s, 100150ms] { add_storm(channel_56, at, pulses: 10) }
  run_until(edit driver, 100100ms)
  Nvram.memory.can_write = true
  run_until(edit driver, 100250ms)
  expect_lockout_to_outlive_a_reset(samples.manufacturer)
}

test "a move puts off the erasing of a cell, but not the retry of one that failed" {
  (move_at, is_erased) = each((104s, false), (107s, true))
  var driver = sending_at_home(Rules { ..long_move, move_time: 5900ms, lockout: 100ms }, at: 99s)
  spare = driver.spare()
  add_storm(spare.span())
  run_until(edit driver, 100s)

  // That lockout ends just after 105 s.
  Nvram.memory.can_write = false
  add_storm(channel_56, at: move_at, pulses: 10)
  run_until(edit driver, 107100ms)
  Nvram.memory.can_write = true
  run_until(edit driver, 108500ms)
  expect driver.state() is :moving(_)
  expect (Nvram.memory.cells[spare.first] == erased) == is_erased
}

test "a radar that doesn't pause costs few writes, and doesn't spoil the next move" {
  spare = Channel { first: 8, width: :mhz80 }
  rules = only([home, spare])
  var driver = sending_at_home(rules, at: 99s)
  Nvram.memory.can_write = false
  add_storm(spare.span(), pulses: 10_000)
  run_until(edit driver, 104s)
  for cell in spare.first..=spare.last() {
    expect 6 <= Logbook.write_failed.calls.count(call => call.args.cell == cell) <= 13
  }

  add_storm(channel_56, at: 104001ms, pulses: 10)
  run_until(edit driver, 106008ms)
  expect Chip.announce.calls.size == 3 and not driver.channel().covers(blocked)
  expect first_foul(rules, Chip.events) is none
}

// Both channels are as wide as can be, so each detection has eight cells to write.
const wide_home = Channel { first: 0, width: :mhz160 }
const wide_spare = Channel { first: 8, width: :mhz160 }

// The waits cover what README.md asks of them, often with nothing to spare.
fn drawn_rules(edit rng: random.Rng, write_time: Duration) -> Rules {
  slack = [0s, rng.below(10) * 1ms, rng.below(1500) * 1ms][rng.below(3)]
  announcement_gap = write_time + simulator.tune_time + 100us + slack
  announcements = u8(rng.between(1, 9))
  Rules {
    ..only([wide_home, wide_spare], listening: 1s),
    announcements,
    announcement_gap,
    move_time: write_time * 9 + announcement_gap * (Int(announcements) + 1),
  }
}

test "whenever the memory recovers, it's soon written, and the move suffers nothing" (seed: u64) {
  set_time_limit(120s)
  var rng = random.new(seed)

  // Under radar that doesn't pause, a slower memory's first writes would overflow the chip's queue.
  is_unbroken = rng.chance(0.5)
  pulses = if is_unbroken { 4000 } else { 8 }
  write_time = rng.between(1, if is_unbroken { 12 } else { 40 }) * 1ms
  rules = drawn_rules(edit rng, write_time)
  (Nvram.write_time, Nvram.memory.can_write) = (write_time, false)
  var driver = Driver.start(rules, wide_home)
  run_until(edit driver, 2s)
  expect driver.send("hello")

  is_on_spare = rng.chance(0.6)
  if is_on_spare {
    add_storm(wide_spare.span(), pulses: pulses)
    run_for(edit driver, write_time * 9 + rng.between(10, 1500) * 1ms)
  }

  add_storm(wide_home.span(), pulses: pulses)
  run_for(edit driver, rng.between(10, 2500) * 1ms)
  Nvram.memory.can_write = true
  cells = if is_on_spare { 16 } else { 8 }

  // A write that wouldn't be over by the next announcement waits for that.
  run_for(edit driver, 1s + (write_time * 2 + 3ms) * cells)
  expect Nvram.memory.cells.count(cell => cell != erased) == cells

  run_for(edit driver, rules.move_time)
  expect Chip.announce.calls.size == Int(rules.announcements)
  expect Logbook.reports_lost never called
  expect first_foul(rules, Chip.events) is none
}

test "reports that come faster than they can be read don't put off the retries" {
  var driver = sending_at_home(samples.manufacturer, at: 99s)
  Nvram.memory.can_write = false
  add_storm(channel_56, at: 100s, pulses: 10)
  run_until(edit driver, 101500ms)

  // Each poll finds more reports than it can read.
  Nvram.memory.can_write = true
  noise = Rhythm { span: driver.channel().span(), width_ns: 100, interval: 50us, pulses: 30_000 }
  World.add(:rhythm(noise), 1us)
  while Chip.now() < 102600ms {
    World.pass(10ms)
    driver.poll()
  }

  expect Nvram.memory.cells[blocked.first] != erased
}
