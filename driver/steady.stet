// Searches for a train of a steady pattern, which ends with the newest pulse.
//
// The newest pulse completes a train if an earlier one is a whole number of the pattern's intervals
// before it, and enough of the beats between those two have a pulse. Measuring from end to end
// keeps the timestamps' jitter from adding up.

must not panic

import ./deafness { Deafness }
import ./sieve { Sieve }
import ./train { Age, Count, Position, Train, ring_size }
import ../rules { Pattern, PulseCount, max_burst }

// A train to try. It starts with the pulse at `oldest`, `intervals` beats before the newest one.
type Guess { oldest: Count, intervals: PulseCount }
  where oldest < ring_size, 0 < intervals < max_burst

// This isn't worked out from the ring's size, so that a larger ring can't raise it unnoticed.
pub const max_guesses = 2048

// Each guess is sieved, followed and checked for silence at most once.
pub spec fn is_search_within(guesses: Int) -> Bool {
  Sieve.most_heard.calls.size <= guesses
    and follow.calls.size <= guesses
    and is_silence_explained.calls.size <= guesses
    and Deafness.touches.calls.size <= guesses * 32
}

// `ages` are those of the earlier pulses, youngest first, and the newest one came at `end`.
pub fn find(pattern: Pattern, ages: [Age], end: Duration, deafness: Deafness) -> Train? {
  require ages.size <= ring_size
  claim if result is some(train) { train.is_among(ages.size) }
  claim is_search_within(max_guesses) and Sieve.of.calls.size <= 1

  if ages.size < pattern.needed - 1 { return none }

  sieve = Sieve.of(ages, pattern.tolerance_us)
  for oldest in pattern.needed - 2..ages.size {
    invariant is_search_within(oldest * max_burst)

    age = ages[oldest]
    fewest = max(pattern.needed - 1, (age - pattern.tolerance_us).ceil_div(pattern.max_interval_us))
    most = min(pattern.burst - 1, (age + pattern.tolerance_us) / pattern.min_interval_us)
    for intervals in fewest..most + 1 {
      invariant is_search_within(oldest * max_burst + intervals - fewest)

      if sieve.most_heard(age, intervals) < pattern.needed { continue }
      if follow(pattern, ages, Guess { oldest, intervals }, end, deafness) is some(train) {
        return train
      }
    }
  }

  none
}

// Walks back through the beats and the pulses together, and gives up as soon as too few of either
// are left. Times are multiplied by the number of intervals, so that nothing is divided.
fn follow(
  pattern: Pattern,
  ages: [Age],
  guess: Guess,
  end: Duration,
  deafness: Deafness,
) -> Train? {
  require guess.oldest < ages.size
  claim if result is some(train) { train.is_among(guess.oldest + 1) }

  whole = ages[guess.oldest]
  slack = Int(pattern.tolerance_us) * guess.intervals
  max_silent = guess.intervals + 1 - pattern.needed
  max_unused = guess.oldest + 2 - pattern.needed

  var members = [Position(0); max_burst], size = 0, silent: u32 = 0, at = 0
  for beat in 1..guess.intervals {
    due = whole * beat
    while at < guess.oldest and ages[at] * guess.intervals < due - slack { at += 1 }

    if at < guess.oldest and ages[at] * guess.intervals <= due + slack {
      members[size] = Position(at)
      size += 1
      at += 1
    } else {
      silent |= u32(1) << beat
    }

    if beat - size > max_silent or at - size > max_unused { return none }
  }

  if not is_silence_explained(pattern, silent, whole, guess.intervals, end, deafness) {
    return none
  }

  members[size] = Position(guess.oldest)
  intervals_us = [whole / guess.intervals, 0, 0]
  Train { members, size: size + 1, oldest_beat: guess.intervals, intervals_us }
}

// A silent beat only counts against a train if we'd have heard a pulse there. So a busy radio still
// finds radar, and a quiet one isn't fooled by a slower rhythm that lands on every other beat.
fn is_silence_explained(
  pattern: Pattern,
  silent: u32,  // A bit for each beat that has no pulse.
  whole: Age,
  intervals: PulseCount,
  end: Duration,
  deafness: Deafness,
) -> Bool {
  claim Deafness.touches.calls.size <= 32

  var lost = 0
  for beat in 1..intervals {
    if ((silent >> beat) & 1) == 0 { continue }
    due = end - whole * beat / intervals * 1us
    if not deafness.excuses(pattern, due) { lost += 1 }
    if lost > pattern.max_lost { return false }
  }

  true
}
