// What the driver keeps of the pulses that it hears.

pub module

must not panic

import ./band { Span }
import ./rules { IntervalCount, PulseCount, max_burst, max_intervals }

// `at` is when the pulse ended, on the chip's clock.
pub data Pulse { at: Duration, width_ns: u32, span: Span }

// Pulses that fit one of the manufacturer's patterns.
pub data Detection {
  pattern: Int,      // Its position in the rules.
  at: Duration,      // When the last pulse ended.
  span: Span,        // All the frequencies that the pulses covered.
  interval_us: Int,  // The one that leads to the last pulse.
  missed: Int,       // How many beats between the first pulse and the last were silent.
  heard: PulseCount,
  storage: [Pulse; max_burst],  // Only the first `heard` of these count.

  // A staggered radar has more intervals. The first `intervals - 1` of these come before
  // `interval_us`, in the order of time.
  intervals: IntervalCount = 1,
  earlier_intervals_us: [Int; max_intervals - 1] = [0; max_intervals - 1],
}

// Returns all the radar's intervals in the order of time, ending with the one that leads to the
// newest pulse.
pub fn Detection.intervals_us(self) -> List<Int> {
  @earlier_intervals_us[..@intervals - 1] + [@interval_us]
}

// Returns the pulses, newest first.
pub fn Detection.pulses(self) -> [Pulse] { @storage[..@heard] }

pub spec fn Detection.is_all_after(self, time: Duration) -> Bool {
  every at in 0..@heard { @storage[at].at > time }
}

// Its span has every frequency of every pulse, so blocking that blocks them all.
pub spec fn Detection.spans_its_pulses(self) -> Bool {
  every at in 0..@heard { @span.covers(@storage[at].span) }
}

pub Detection is Shown {
  fn text(self) -> Text {
    [first, second] = @earlier_intervals_us
    gaps = match @intervals {
      1 => "{@interval_us}"
      2 => "{first} and {@interval_us}"
      else => "{first}, {second} and {@interval_us}"
    }

    "pattern {@pattern} at {@span}: {@heard} pulses {gaps} us apart, {@missed} missed"
  }
}
