// The radars that many tests put on the air.

import random
import ./channels { channel_56 }
import ../../band { Span }
import ../../hardware { Chip }
import ../../rules { Pattern }
import ../../samples
import ../../simulator { Gap, Rhythm, World }

pub const steady_samples: List<Pattern> =
  samples.manufacturer.patterns.filter(it => it.intervals == 1)

// Returns one burst, which takes turns among these intervals.
pub fn burst(width_ns: u32, gaps_us: [Int], pulses: Int, span: Span = channel_56) -> Rhythm {
  gaps = gaps_us.map(us => Gap(us * 1us))
  Rhythm { span, width_ns, interval: gaps[0], stagger: gaps[1..], pulses }
}

// Adds a storm radar's burst, which starts in 1 ms, or when the chip's clock reaches `at`. Its
// eighth pulse completes a detection, 7 ms after the first.
pub fn add_storm(span: Span, at: Duration? = none, pulses: Int = 8) {
  delay = if at is some(time) { time - Chip.now() } else { 1ms }
  World.add(:rhythm(burst(1000, [1000], pulses, span)), delay)
}

pub fn draw_width(edit rng: random.Rng, pattern: Pattern) -> u32 {
  u32(rng.between(pattern.min_width_ns, pattern.max_width_ns))
}

// Returns intervals that the pattern allows, in microseconds.
pub fn draw_gaps(edit rng: random.Rng, pattern: Pattern) -> List<Int> {
  var gaps = List<Int>()
  while gaps.size < pattern.intervals {
    gap = rng.between(pattern.min_interval_us, pattern.max_interval_us)
    if gaps.all(it => (it - gap).abs() >= pattern.least_difference_us) { gaps.push(gap) }
  }

  gaps
}

// Returns a whole burst on channel 56, from any radar that the pattern allows.
pub fn draw_burst(edit rng: random.Rng, pattern: Pattern) -> Rhythm {
  gaps = draw_gaps(edit rng, pattern)
  burst(draw_width(edit rng, pattern), gaps, pattern.burst)
}
