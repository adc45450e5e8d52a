// What the manufacturer supplies: the patterns to look for, and how long to wait.

pub module

must not panic

import ./band { Channel, Slot }

// A train of pulses is at most half of the detector's ring, which leaves the rest for noise. For a
// radar with a longer burst, give this many: any part of its burst will match.
pub const max_burst = 32

pub type PulseCount = Int where 0 <= it <= max_burst

pub const max_intervals = 3

pub type IntervalCount = Int where 1 <= it <= max_intervals

// One kind of radar. It sends a burst of pulses, and we call the times at which they're due its
// beats. A steady radar has one interval. A staggered one repeats two or three in a fixed order,
// its cycle, and a beat's place is its position in that.
pub data Pattern {
  min_width_ns: u32,
  max_width_ns: u32,
  min_interval_us: u32,
  max_interval_us: u32,
  tolerance_us: u32,  // How far a pulse may be from its beat. Allow twice the timestamps' jitter.
  burst: PulseCount,  // How many beats a burst has.
  needed: PulseCount,  // How many of them have to be heard.
  max_lost: PulseCount,  // How many between those may be silent while we aren't transmitting.
  intervals: IntervalCount = 1,  // How many it takes turns among. Each is in the range above.
  least_difference_us: u32 = 0,  // Any two of them differ by this or more.
}
  where min_width_ns <= max_width_ns, "the widths are in the wrong order",
    min_interval_us <= max_interval_us, "the intervals are in the wrong order",
    4 * Int(tolerance_us) < min_interval_us, "one pulse could match two beats",
    3 <= needed <= burst, "a regular interval takes three pulses, all in one burst",
    needed >= 3 * intervals, "each interval takes three pulses",
    intervals == 1 or least_difference_us > 10 * Int(tolerance_us),
    "a steady radar's jitter could pass for a stagger",
    (intervals - 1) * Int(least_difference_us) <= Int(max_interval_us) - min_interval_us,
    "the range has no room for intervals that far apart"

pub type Wait = Duration where it >= 0s

pub type AirtimePercent = Int where 1 <= it <= 100

// Allows every slot of a channel. A listening period of 0s says that it isn't shared with radar.
pub data Allowance { channel: Channel, listening: Wait }

pub data Rules {
  allowed: List<Allowance>,
  patterns: List<Pattern>,
  move_time: Wait,    // From the pulse that completes a detection until the radio has to be gone.
  lockout: Wait,      // How long the channel stays closed after that.
  announcements: u8,  // How many times a move is announced, if there's time.

  // The time after each. It must be enough to send one or to write a cell of the memory, and then
  // to retune.
  announcement_gap: Wait,

  // How much of the time frames may fill on a channel that's shared with radar. The radio is deaf
  // while it transmits, so the rest is kept for listening.
  airtime_percent: AirtimePercent = 40,
}

// Returns a slot's listening period, or none if it isn't allowed. If it has several, the longest
// one holds.
pub fn Rules.listening(self, slot: Slot) -> Duration? {
  claim (result is not none) == @allowed.any(allowance => allowance.channel.has(slot))
  claim if result is some(period) {
    period >= 0s
      and @allowed.all(
        allowance => not allowance.channel.has(slot) or allowance.listening <= period
      )
  }

  longest = try @allowed.filter(it => it.channel.has(slot)).max_by(it => it.listening)
  longest.listening
}

pub fn Rules.allows(self, channel: Channel) -> Bool {
  for slot in channel.first..=channel.last() {
    if @listening(slot) is none { return false }
  }

  true
}
