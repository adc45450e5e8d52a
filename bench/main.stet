// Times the driver's work for each pulse, on a chip that only replays reports.

import radar { Driver }
import random
import radar/band { Channel, Span }
import radar/evidence { Detection }
import radar/hardware { Chip, Logbook, Notice, Nvram, PulseReport, Receiver, Report, Uptime }
import radar/rules { Allowance, Pattern, Rules }
import radar/samples
import radar/simulator { Memory, airtime }

const home = Channel { first: 4, width: :mhz80 }

type Replay { now: Uptime = 0s, report: Report = :empty, detections: Int = 0 }

port Feed {
  push(report: PulseReport)
  wait_until(time: Duration)
}

Replay is Feed {
  fn push(edit self, report: PulseReport) {
    @now = report.at
    @report = :pulse(report)
  }

  fn wait_until(edit self, time: Duration) { @now = max(@now, time) }
}

Replay is Chip {
  fn now(self) -> Uptime { @now }
  fn tune(self, _receiver: Receiver, _channel: Channel) {}
  fn next_report(edit self) -> Report { replace(edit @report, :empty) }
  fn transmit(edit self, frame: [u8]) { @now += airtime(frame.size) }
  fn announce(self, _notice: Notice) {}
}

Replay is Logbook {
  fn radar(edit self, _receiver: Receiver, _detection: Detection) { @detections += 1 }
  fn reports_lost(self) { panic("the replay is in order") }
  fn write_failed(self, _cell: band.Slot) { panic("the memory is sound") }
}

// Pulses at random times, which a chip couldn't place within the channel.
fn noise(count: Size, per_second: Int, min_width_ns: u32, max_width_ns: u32) -> List<PulseReport> {
  var rng = random.new(1), at = 1s
  List.filled_by(count, _ => {
    at += Duration.from_float_seconds(-(1.0 - rng.float()).ln() / F64(per_second)) else panic("NaN")
    PulseReport { receiver: :main, at, width_ns: u32(rng.between(min_width_ns, max_width_ns)) }
  })
}

// Pulses that come in clumps, a microsecond apart, with a steady gap from one clump to the next.
fn clumps(count: Size, size: Int, gap: Duration, width_ns: u32) -> List<PulseReport> {
  List.filled_by(count, n => {
    PulseReport { receiver: :main, at: 1s + n / size * gap + n % size * 1us, width_ns }
  })
}

// In a download, the host sends 1,500-byte frames as fast as the pauses allow.
type Traffic = idle | download

fn measure(title: Str, patterns: [Pattern], reports: [PulseReport], traffic: Traffic = :idle) {
  allowed: List<Allowance> = [Allowance { channel: home, listening: 500ms }]
  var replay = Replay {}, heard = 0
  start = Clock.monotonic()
  with Chip, Logbook, Feed = edit replay, Nvram = Memory {} {
    var driver = Driver.start(Rules { ..samples.manufacturer, allowed, patterns }, home)
    for report in reports {
      while traffic == :download and driver.next_send() < report.at {
        Feed.wait_until(driver.next_send())
        if not driver.send([u8(0); 1500]) { break }
      }

      if report.at < Chip.now() { continue }
      Feed.push(report)
      driver.poll()
      heard += 1
    }
  }

  each_ns = (Clock.monotonic() - start).micros() * 1000 / heard
  Console.print(
    "{title}: {each_ns} ns a pulse, {replay.detections} detections in {replay.now.seconds()} s"
  )
}

fn measure_steady() {
  patterns = samples.manufacturer.patterns
  measure("1,000 a second, of any width", patterns, noise(3_600_000, 1000, 100, 40_000))
  measure("5,000 a second, of any width", patterns, noise(3_000_000, 5000, 100, 40_000))
  measure("2,000 a second, all like a storm radar's", patterns, noise(600_000, 2000, 500, 2000))

  // The ring stays full, and nearly every number of beats has to be tried and refused.
  loose = Pattern {
    ..samples.storm_radar,
    min_interval_us: 500,
    max_interval_us: 100_000,
    tolerance_us: 0,
    burst: 32,
    needed: 6,
  }

  measure("a pattern that keeps the sieve busy", [loose], noise(20_000, 500, 500, 2000))

  // With so much tolerance, many guesses get past the sieve and have to be followed.
  blurred = Pattern { ..loose, tolerance_us: 124, needed: 14, max_lost: 0 }
  measure("the hardest steady pattern we know", [blurred], noise(10_000, 1000, 500, 2000))
}

fn measure_staggered() {
  patterns = samples.manufacturer.patterns
  for (traffic, count) in [(Traffic.idle, 600_000), (:download, 120_000)] {
    (hail, rain) = (noise(count, 2000, 2500, 3500), noise(count, 2000, 10_000, 14_000))
    measure("staggered, {traffic}, 2,000 a second, all like hail", patterns, hail, traffic)
    measure("staggered, {traffic}, 2,000 a second, all like rain", patterns, rain, traffic)
  }

  any_width = noise(600_000, 1000, 100, 40_000)
  measure("staggered, download, 1,000 a second, of any width", patterns, any_width, :download)

  // Every pulse gives a period for nearly every number of cycles, and no lost beat rules one out.
  vague = Pattern {
    ..samples.rain_radar,
    max_interval_us: 1_000_000,
    burst: 32,
    needed: 9,
    max_lost: 32,
  }

  two = Pattern { ..vague, intervals: 2 }
  measure("the hardest staggered pattern in noise", [two], noise(1000, 300, 10_000, 14_000))

  // Each clump makes several clusters, and most pairs of those have to be tried.
  measure("the hardest staggered pattern in clumps", [vague], clumps(500, 5, 100ms, 12_000))
}

fn main() {
  measure_steady()
  measure_staggered()
}
