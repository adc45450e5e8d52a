// Where a staggered radar's beats fall, and whether a pattern allows them there.

must not panic

import ../rules { IntervalCount, Pattern, PulseCount, max_burst, max_intervals }

// Times are in ticks. A whole number of microseconds can be cut into as many cycles as a burst has,
// and then halved, with no ticks left over. So nothing is rounded, even with no tolerance.
pub const ticks_per_us = 720_720

// This has room for the longest cycle.
pub type Ticks = Int where -(1 << 56) < it < 1 << 56

pub fn ticks(us: u32) -> Int { Int(us) * ticks_per_us }

// Beats and places are counted back from the newest pulse, which is on beat 0. `offsets` has the
// ages of the first beats, one for each place, and `period` is the sum of the intervals.
pub data Cycle { places: IntervalCount, period: Ticks, offsets: [Ticks; max_intervals] }

pub fn Cycle.age_of(self, beat: PulseCount) -> Int {
  beat / @places * @period + @offsets[beat % @places]
}

// The beats go through the intervals in turn.
pub proof fn takes_turns(cycle: Cycle, beat: PulseCount) {
  require beat < max_burst
  claim cycle.age_of(beat + 1) - cycle.age_of(beat) == cycle.interval(beat % cycle.places)
}

// Returns the interval that leads to a place.
pub fn Cycle.interval(self, place: Int) -> Int {
  require 0 <= place < @places

  (if place + 1 < @places { @offsets[place + 1] } else { @offsets[0] + @period }) - @offsets[place]
}

// It has as many intervals as the pattern, each in its range, and any two far enough apart.
pub spec fn Cycle.is_allowed_by(self, pattern: Pattern) -> Bool {
  @places == pattern.intervals and every place in 0..@places {
    pattern.min_interval_us * ticks_per_us
        <= @interval(place)
        <= pattern.max_interval_us * ticks_per_us
      and every other in 0..place {
        (@interval(place) - @interval(other)).abs() >= pattern.least_difference_us * ticks_per_us
      }
  }
}

pub spec fn Cycle.is_near(self, other: Cycle, pattern: Pattern) -> Bool {
  @places == other.places and @period == other.period and every place in 0..@places {
    (@offsets[place] - other.offsets[place]).abs() <= pattern.tolerance_us * ticks_per_us
  }
}

// Returns the least and the most that a pattern's intervals can add up to, in microseconds.
pub fn period_range(pattern: Pattern) -> (Int, Int) {
  spread = pattern.intervals * (pattern.intervals - 1) / 2 * Int(pattern.least_difference_us)
  (
    pattern.intervals * Int(pattern.min_interval_us) + spread,
    pattern.intervals * Int(pattern.max_interval_us) - spread,
  )
}

// A quick test, which is only true if there's no allowed radar near this cycle.
pub fn Cycle.is_far_from(self, pattern: Pattern) -> Bool {
  reach = 2 * ticks(pattern.tolerance_us)
  for place in 0..@places {
    interval = @interval(place)
    next = @interval(if place + 1 < @places { place + 1 } else { 0 })
    if interval < ticks(pattern.min_interval_us) - reach
        or interval > ticks(pattern.max_interval_us) + reach
        or (interval - next).abs() < ticks(pattern.least_difference_us) - 2 * reach {
      return true
    }
  }

  false
}

// This sorts three things, if each step puts the one at that position in order with the one before
// it. The first two steps carry the greatest to the end, and the last puts the others in order.
const sorting_steps = [1, 2, 1]

// Returns a radar that the pattern allows, with the same period and with each beat within the
// tolerance of this cycle's, if there is one. Jitter can push a fitted cycle over a limit.
pub fn Cycle.allowed_near(self, pattern: Pattern) -> Cycle? {
  require @places == pattern.intervals and @offsets[0] == 0
  claim if result is some(radar) {
    radar.is_allowed_by(pattern) and radar.is_near(self, pattern)
  }

  slack = ticks(pattern.tolerance_us)
  difference = ticks(pattern.least_difference_us)

  // The least difference is far more than the intervals can move, so they keep their order of size.
  var by_size: [Int; max_intervals] = [0, 1, 2]
  for at in sorting_steps {
    if at < @places and @interval(by_size[at]) < @interval(by_size[at - 1]) {
      by_size.swap(at - 1, at)
    }
  }

  // Make each interval as short as it can be, from the shortest up.
  var intervals = [0; max_intervals], shortest = ticks(pattern.min_interval_us), spare = @period
  for place in by_size[..@places] {
    intervals[place] = max(shortest, @interval(place) - 2 * slack)
    shortest = intervals[place] + difference
    spare -= intervals[place]
  }

  // Then hand out the rest of the period, from the longest down.
  var longest = ticks(pattern.max_interval_us)
  for place in reverse by_size[..@places] {
    extra = min(spare, min(longest, @interval(place) + 2 * slack) - intervals[place])
    if extra < 0 { return none }
    intervals[place] += extra
    longest = intervals[place] - difference
    spare -= extra
  }

  if spare > 0 { return none }

  // Start it where its beats are as far ahead of ours as they are behind.
  offsets = [0, intervals[0], intervals[0] + intervals[1]]
  var ahead = 0, behind = 0
  for place in 1..@places {
    ahead = max(ahead, offsets[place] - @offsets[place])
    behind = min(behind, offsets[place] - @offsets[place])
  }

  start = (ahead + behind).floor_div(2)
  Cycle { ..self, offsets: [offsets[0] - start, offsets[1] - start, offsets[2] - start] }
}
