// What the driver keeps of the pulses that it hears.

pub module

must not panic

import ./band { Span }
import ./rules { PulseCount, max_burst }

// `at` is when the pulse ended, on the chip's clock.
pub data Pulse { at: Duration, width_ns: u32, span: Span }

// Pulses that fit one of the manufacturer's patterns.
pub data Detection {
  pattern: Int,  // Its position in the rules.
  at: Duration,  // When the last pulse ended.
  span: Span,    // All the frequencies that the pulses covered.
  interval_us: Int,
  missed: Int,  // How many beats between the first pulse and the last were silent.
  heard: PulseCount,
  storage: [Pulse; max_burst],  // Only the first `heard` of these count.
}

// Returns the pulses, newest first.
pub fn Detection.pulses(self) -> [Pulse] { @storage[..@heard] }

pub spec fn Detection.is_all_after(self, time: Duration) -> Bool {
  every at in 0..@heard { @storage[at].at > time }
}

// Its span has every frequency of every pulse, so blocking that blocks them all.
pub spec fn Detection.spans_its_pulses(self) -> Bool {
  every at in 0..@heard { @span.covers(@storage[at].span) }
}

pub Detection is Shown {
  fn text(self) -> Text {
    "pattern {@pattern} at {@span}: {@heard} pulses {@interval_us} us apart, {@missed} missed"
  }
}
