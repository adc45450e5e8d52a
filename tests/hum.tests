// A mains hum has the cloud radar's width, and lands on every third of its beats. Only frames that
// hid the other beats could make it pass for one.

import ./helpers/channels { channel_56, home }
import ./helpers/host { run_until, send_batch }
import ../hardware { Chip, Logbook, Nvram }
import ../radar { Driver }
import ../samples
import ../simulator { Board, Rhythm, World }

with Chip, Nvram, Logbook, World = Board.new(1)

fn in_a_hum(interval: Duration, phase: Duration) -> Driver {
  var driver = Driver.start(samples.manufacturer, home)
  hum = Rhythm { span: channel_56, width_ns: 20_000, interval, pulses: 10_000 }
  World.add(:rhythm(hum), 99s + phase - Chip.now())
  run_until(edit driver, 100s)
  expect driver.channel() == home
  driver
}

test "a batch of small frames doesn't turn a hum into radar, whatever its phase" {
  set_time_limit(120s)
  var driver = in_a_hum(each(10ms, 8333us), phase: each(0..200) * 50us)
  send_batch(edit driver, 65)
  run_until(edit driver, 101s)
  expect Logbook.radar never called and Chip.transmit.calls.size == 65
}

test "a batch of small frames each second for a minute doesn't turn a hum into radar" {
  set_time_limit(120s)
  var driver = in_a_hum(each(10ms, 8333us), phase: 0s)

  // Each batch meets the hum at another phase.
  for batch in 0..60 {
    run_until(edit driver, 100s + batch * 1_000_167us)
    send_batch(edit driver, 100)
  }

  run_until(edit driver, 161s)
  expect Logbook.radar never called and Chip.transmit.calls.size == 6000
}
