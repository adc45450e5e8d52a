// Times the driver's work for each pulse, on a chip that only replays reports.

import radar { Driver }
import random
import radar/band { Channel, Span }
import radar/evidence { Detection }
import radar/hardware { Chip, Logbook, Notice, Nvram, PulseReport, Receiver, Report, Uptime }
import radar/rules { Allowance, Pattern, Rules }
import radar/samples
import radar/simulator { Memory }

const home = Channel { first: 4, width: :mhz80 }

type Replay { now: Uptime = 0s, report: Report = :empty, detections: Int = 0 }

port Feed {
  push(report: PulseReport)
}

Replay is Feed {
  fn push(edit self, report: PulseReport) {
    @now = report.at
    @report = :pulse(report)
  }
}

Replay is Chip {
  fn now(self) -> Uptime { @now }
  fn tune(self, _receiver: Receiver, _channel: Channel) {}
  fn next_report(edit self) -> Report { replace(edit @report, :empty) }
  fn transmit(self, _frame: [u8]) {}
  fn announce(self, _notice: Notice) {}
}

Replay is Logbook {
  fn radar(edit self, _receiver: Receiver, _detection: Detection) { @detections += 1 }
  fn reports_lost(self) { panic("the replay is in order") }
  fn write_failed(self, _cell: band.Slot) { panic("the memory is sound") }
}

// Pulses at random times, which a chip couldn't place within the channel.
fn noise(count: Size, per_second: Int, min_width_ns: u32, max_width_ns: u32) -> List<PulseReport> {
  var rng = random.new(1), at = 1s
  List.filled_by(count, _ => {
    at += Duration.from_float_seconds(-(1.0 - rng.float()).ln() / F64(per_second)) else panic("NaN")
    PulseReport { receiver: :main, at, width_ns: u32(rng.between(min_width_ns, max_width_ns)) }
  })
}

fn measure(title: Str, patterns: [Pattern], reports: [PulseReport]) {
  allowed: List<Allowance> = [Allowance { channel: home, listening: 45s }]
  var replay = Replay {}
  start = Clock.monotonic()
  with Chip, Logbook, Feed = edit replay, Nvram = Memory {} {
    var driver = Driver.start(Rules { ..samples.manufacturer, allowed, patterns }, home)
    for report in reports {
      Feed.push(report)
      driver.poll()
    }
  }

  each_ns = (Clock.monotonic() - start).micros() * 1000 / reports.size
  Console.print(
    "{title}: {each_ns} ns a pulse, {replay.detections} detections in {replay.now.seconds()} s"
  )
}

fn main() {
  patterns = samples.manufacturer.patterns
  measure("1,000 a second, of any width", patterns, noise(3_600_000, 1000, 100, 40_000))
  measure("5,000 a second, of any width", patterns, noise(3_000_000, 5000, 100, 40_000))
  measure("2,000 a second, all like a storm radar's", patterns, noise(600_000, 2000, 500, 2000))

  // The ring stays full, and nearly every number of beats has to be tried and refused.
  loose = Pattern {
    ..samples.storm_radar,
    min_interval_us: 500,
    max_interval_us: 100_000,
    tolerance_us: 0,
    burst: 32,
    needed: 6,
  }

  measure("a pattern that keeps the sieve busy", [loose], noise(20_000, 500, 500, 2000))

  // With so much tolerance, many guesses get past the sieve and have to be followed.
  blurred = Pattern { ..loose, tolerance_us: 124, needed: 14, max_lost: 0 }
  measure("the hardest pattern we know", [blurred], noise(10_000, 1000, 500, 2000))
}
