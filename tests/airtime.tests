// The radio is deaf while it transmits, so a host that sends all it can mustn't hide radar from it.

import random
import ../band { Channel, Span }
import ../hardware { Chip, Logbook, Nvram }
import ../radar { Driver }
import ../rules { Pattern, Rules }
import ../samples
import ../simulator { Board, Rhythm, World }

const home = Channel { first: 4, width: :mhz80 }
const channel_56 = Span { low_mhz: 5276, high_mhz: 5284 }

with Chip, Nvram, Logbook, World = Board.new(1)

fn run_until(edit driver: Driver, end: Duration) {
  while Chip.now() < end {
    World.sleep_until(min(end, driver.next_poll()))
    driver.poll()
  }
}

fn at_home(rules: Rules = samples.manufacturer) -> Driver {
  var driver = Driver.start(rules, home)
  run_until(edit driver, 47s)
  expect driver.state() == :on_air and driver.channel() == home
  driver
}

// Sends 1,500-byte frames as fast as the driver takes them.
fn download(edit driver: Driver, duration: Duration) {
  end = Chip.now() + duration
  while Chip.now() < end {
    if not driver.send([u8(0); 1500]) { World.pass(100us) }
  }
}

fn is_found_during_download(pattern: Pattern, edit rng: random.Rng) -> Bool {
  burst = Rhythm {
    span: channel_56,
    width_ns: u32(rng.between(pattern.min_width_ns, pattern.max_width_ns)),
    interval: rng.between(pattern.min_interval_us, pattern.max_interval_us) * 1us,
    pulses: pattern.burst,
  }

  var board = Board.new(1)
  with Chip, Nvram, Logbook, World = edit board {
    var driver = at_home()
    World.add(:rhythm(burst), rng.between(10_000, 20_000) * 1us)
    download(edit driver, 30ms + burst.interval * burst.pulses)
  }

  board.events.any(event => event.happening is :radar(:main, _))
}

test "during a download, at least 95 of 100 bursts of each sample radar are found" {
  set_time_limit(120s)
  pattern = samples.manufacturer.patterns[each(0..3)]
  var rng = random.new(1), found = 0
  for _ in 0..100 {
    if is_found_during_download(pattern, edit rng) { found += 1 }
  }

  expect found >= 95
}
