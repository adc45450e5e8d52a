// A mains hum has the cloud radar's width, and lands on every third of its beats. Only frames that
// hid the other beats could make it pass for one.

import random
import ./helpers/channels { channel_56, home }
import ./helpers/host { at_home, run_until }
import ./helpers/radars { draw_burst }
import ../hardware { Chip, Logbook, Nvram }
import ../radar { Driver }
import ../rules { Pattern }
import ../samples
import ../simulator { Board, Rhythm, World }

with Chip, Nvram, Logbook, World = Board.new(1)

// Sends 50-byte frames, each as soon as the pause allows, until one is refused.
fn send_batch(edit driver: Driver, frames: Int) {
  for _ in 0..frames {
    if not driver.send([u8(0); 50]) { return }
    run_until(edit driver, driver.next_send())
  }
}

fn in_a_hum(interval: Duration, phase: Duration) -> Driver {
  var driver = Driver.start(samples.manufacturer, home)
  hum = Rhythm { span: channel_56, width_ns: 20_000, interval, pulses: 10_000 }
  World.add(:rhythm(hum), 99s + phase - Chip.now())
  run_until(edit driver, 100s)
  expect driver.channel() == home
  driver
}

test "a batch of small frames doesn't turn a hum into radar, whatever its phase" {
  set_time_limit(120s)
  var driver = in_a_hum(each(10ms, 8333us), phase: each(0..200) * 50us)
  send_batch(edit driver, 65)
  run_until(edit driver, 101s)
  expect Logbook.radar never called and Chip.transmit.calls.size == 65
}

test "nor does a batch each second for a minute" {
  set_time_limit(120s)
  var driver = in_a_hum(each(10ms, 8333us), phase: 0s)

  // Each batch meets the hum at another phase.
  for batch in 0..60 {
    run_until(edit driver, 100s + batch * 1_000_167us)
    send_batch(edit driver, 100)
  }

  run_until(edit driver, 161s)
  expect Logbook.radar never called and Chip.transmit.calls.size == 6000
}

fn is_found_among_small_frames(pattern: Pattern, edit rng: random.Rng) -> Bool {
  burst = draw_burst(edit rng, pattern)
  var board = Board.new(1)
  with Chip, Nvram, Logbook, World = edit board {
    var driver = at_home(at: 47s)

    // The burst comes late, when the oldest frames have been forgotten.
    World.add(:rhythm(burst), rng.between(260_000, 270_000) * 1us)
    send_batch(edit driver, 1400)
  }

  board.events.any(event => event.happening is :radar(:main, _))
}

// These counts are from a driver that excused every beat from before its last 64 frames.
test "whole bursts during a download of small frames are found as often as ever" {
  set_time_limit(120s)
  (number, expected) = each((0, 100), (1, 99), (2, 95), (3, 97), (4, 95))
  var rng = random.new(1), found = 0
  for _ in 0..100 {
    if is_found_among_small_frames(samples.manufacturer.patterns[number], edit rng) { found += 1 }
  }

  expect found >= expected
}
