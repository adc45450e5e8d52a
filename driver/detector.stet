// Looks for one pattern among the pulses that one receiver hears.
//
// The newest pulse completes a train if an earlier one is a whole number of the pattern's intervals
// before it, and enough of the beats between those two have a pulse. Measuring from end to end
// keeps the timestamps' jitter from adding up. A staggered pattern has its own search, in
// stagger.stet.

must not panic

import ./candidates { Candidates, Count, Position, ring_size }
import ./deafness { Deafness }
import ./sieve { Age, Sieve }
import ./stagger
import ../band
import ../evidence { Detection, Pulse }
import ../rules { Pattern, PulseCount, max_burst }

// `ended_train` marks a pulse that completed a detection, so that a train is only reported once. It
// doesn't cut short a train that reaches other frequencies, which may not be blocked yet.
type Entry { pulse: Pulse, ended_train: Bool = false }

const unused = Pulse { at: 0s, width_ns: 0, span: band.slot_span(0) }

// Each pattern has a ring of its own, so noise of another width can't push a radar out of it.
pub type Detector {
  pub readonly number: Int,
  pub readonly pattern: Pattern,
  ring: [Entry; ring_size] = [Entry { pulse: unused }; ring_size],
  next: Position = 0,
  size: Count = 0,
  pub readonly since: Duration,  // When the ring was last emptied.
} where size == ring_size or Int(next) == size
  claim every position in 0..@size { @ring[position].pulse.at > @since }
  claim every position in 0..@size { has_width(@pattern, @ring[position].pulse) }

spec fn has_width(pattern: Pattern, pulse: Pulse) -> Bool {
  pattern.min_width_ns <= pulse.width_ns <= pattern.max_width_ns
}

// A train to try. It starts at the candidate `oldest`, `intervals` beats before the newest pulse.
type Guess { oldest: Count, intervals: PulseCount }
  where oldest < ring_size, 0 < intervals < max_burst

// The first `size` members are the candidates that are in the train. The newest pulse isn't one.
// `silent` has a bit for each beat that has no pulse, counting back from the newest.
type Train { guess: Guess, members: [Position; max_burst], size: PulseCount, silent: u32 }
  where size < max_burst

// This isn't worked out from the ring's size, so that a larger ring can't raise it unnoticed.
const max_guesses = 2048

// Each guess is sieved, followed and checked for silence at most once.
spec fn is_search_within(guesses: Int) -> Bool {
  Sieve.most_heard.calls.size <= guesses
    and follow.calls.size <= guesses
    and is_silence_explained.calls.size <= guesses
    and Deafness.touches.calls.size <= guesses * 32
}

pub fn Detector.new(number: Int, pattern: Pattern, since: Duration) -> Detector {
  Detector { number, pattern, since }
}

pub fn Detector.forget(edit self, now: Duration) { self = Detector.new(@number, @pattern, now) }

// Takes the next pulse, which can't be earlier than the last, and returns the train that it
// completes.
pub fn Detector.hear(edit self, pulse: Pulse, deafness: Deafness) -> Detection? {
  proved require pulse.at > @since
  claim never allocates
  claim terminates

  // There's one search, and each of its steps has a limit that no noise can raise.
  claim Detector.gather.calls.size <= 1 and Detector.evidence.calls.size <= 1
  claim if @pattern.intervals == 1 { is_search_within(max_guesses) and Sieve.of.calls.size <= 1 }
  claim stagger.find.calls.size <= if @pattern.intervals == 1 { 0 } else { 1 }
  claim find_train.calls.size <= if @pattern.intervals == 1 { 1 } else { 0 }

  claim @since == old @since and @number == old @number and @pattern == old @pattern

  // Each pulse of the right width starts a search, and is kept for later ones.
  claim if @pattern.min_width_ns <= pulse.width_ns <= @pattern.max_width_ns {
    @ring[old @next].pulse == pulse
      and if @pattern.intervals == 1 {
        last find_train returned train and (train is none) == (result is none)
      } else {
        last stagger.find returned train and (train is none) == (result is none)
      }
  } else {
    result is none and self == old self
  }

  claim if result is some(detection) { detection.is_all_after(@since) and detection.at == pulse.at }
  claim if result is some(detection) {
    detection.pattern == @number
      and detection.span.covers(pulse.span)
      and detection.spans_its_pulses()
  }

  // A staggered detection is never a guess.
  claim if @pattern.intervals > 1 and result is some(detection) {
    last stagger.find returned some(train)
      and train.is_no_guess(@pattern)
      and is_evidence_of(detection, train)
      and every at in 0..detection.heard { has_width(@pattern, detection.storage[at]) }
  }

  if not (@pattern.min_width_ns <= pulse.width_ns <= @pattern.max_width_ns) { return none }

  var candidates = Candidates {}
  @gather(pulse, edit candidates)
  detection = if @pattern.intervals == 1 {
    @find_steady(pulse, candidates, deafness)
  } else {
    @find_staggered(pulse, candidates, deafness)
  }

  @ring[@next] = Entry { pulse, ended_train: detection is not none }
  (@next, @size) = ((@next + 1) % ring_size, min(@size + 1, ring_size))
  detection
}

// The detection has the train's pulses and no others, and counts the beats between as missed.
spec fn is_evidence_of(detection: Detection, train: stagger.Train) -> Bool {
  detection.intervals == train.radar.places
    and detection.heard == train.size
    and detection.heard + detection.missed == train.beats[train.size - 1] + 1
    and every at in 0..train.size {
      (detection.at - detection.storage[at].at).micros() == train.ages[at]
    }
}

spec fn Detector.holds(self, candidates: Candidates) -> Bool {
  every at in 0..candidates.size { candidates.positions[at] < @size }
}

spec fn Train.is_among(self, count: Int) -> Bool {
  every at in 0..@size { @members[at] < count }
}

fn Detector.gather(self, newest: Pulse, edit candidates: Candidates) {
  claim @holds(candidates)
  claim every at in 0..candidates.size {
    candidates.ages[at] == (newest.at - @ring[candidates.positions[at]].pulse.at).micros()
  }

  oldest_age = (@pattern.burst - 1) * Int(@pattern.max_interval_us) + @pattern.tolerance_us
  var size = 0
  for back in 0..@size {
    position = (Int(@next) + ring_size - 1 - back) % ring_size
    entry = @ring[position]
    age = (newest.at - entry.pulse.at).micros()
    if not (0 <= age <= oldest_age) { break }
    if not entry.pulse.span.overlaps(newest.span) { continue }
    if entry.ended_train and entry.pulse.span.covers(newest.span) { break }

    candidates.ages[size] = age
    candidates.positions[size] = Position(position)
    size += 1
  }

  candidates.size = size
}

fn Detector.find_steady(
  self,
  newest: Pulse,
  candidates: Candidates,
  deafness: Deafness,
) -> Detection? {
  train = try find_train(@pattern, candidates, newest.at, deafness)
  interval_us = candidates.ages[train.guess.oldest] / train.guess.intervals
  @evidence(newest, candidates, train.members[..train.size], train.guess.intervals, interval_us)
}

fn Detector.find_staggered(
  self,
  newest: Pulse,
  candidates: Candidates,
  deafness: Deafness,
) -> Detection? {
  require @pattern.intervals > 1

  train = try stagger.find(@pattern, candidates.ages[..candidates.size], newest.at, deafness)
  oldest = train.size - 1
  [last, second, third] = train.intervals_us
  Detection {
    ..@evidence(newest, candidates, train.members[..oldest], train.beats[oldest], last),
    intervals: @pattern.intervals,
    earlier_intervals_us: if @pattern.intervals == 2 { [second, 0] } else { [third, second] },
  }
}

fn find_train(
  pattern: Pattern,
  candidates: Candidates,
  end: Duration,
  deafness: Deafness,
) -> Train? {
  claim if result is some(train) { train.is_among(candidates.size) }
  claim is_search_within(max_guesses) and Sieve.of.calls.size <= 1

  if candidates.size < pattern.needed - 1 { return none }

  sieve = Sieve.of(candidates.ages[..candidates.size], pattern.tolerance_us)
  for oldest in pattern.needed - 2..candidates.size {
    invariant is_search_within(oldest * max_burst)

    age = candidates.ages[oldest]
    fewest = max(pattern.needed - 1, (age - pattern.tolerance_us).ceil_div(pattern.max_interval_us))
    most = min(pattern.burst - 1, (age + pattern.tolerance_us) / pattern.min_interval_us)
    for intervals in fewest..most + 1 {
      invariant is_search_within(oldest * max_burst + intervals - fewest)

      if sieve.most_heard(age, intervals) < pattern.needed { continue }
      train = follow(pattern, candidates, Guess { oldest, intervals }) else continue
      if is_silence_explained(pattern, train, age, end, deafness) { return train }
    }
  }

  none
}

// Walks back through the beats and the candidates together, and gives up as soon as too few of
// either are left. Times are multiplied by the number of intervals, so that nothing is divided.
fn follow(pattern: Pattern, candidates: Candidates, guess: Guess) -> Train? {
  claim if result is some(train) { train.is_among(guess.oldest + 1) }

  whole = candidates.ages[guess.oldest]
  slack = Int(pattern.tolerance_us) * guess.intervals
  max_silent = guess.intervals + 1 - pattern.needed
  max_unused = guess.oldest + 2 - pattern.needed

  var members = [Position(0); max_burst], size = 0, silent: u32 = 0, at = 0
  for beat in 1..guess.intervals {
    due = whole * beat
    while at < guess.oldest and candidates.ages[at] * guess.intervals < due - slack { at += 1 }

    if at < guess.oldest and candidates.ages[at] * guess.intervals <= due + slack {
      members[size] = Position(at)
      size += 1
      at += 1
    } else {
      silent |= u32(1) << beat
    }

    if beat - size > max_silent or at - size > max_unused { return none }
  }

  members[size] = Position(guess.oldest)
  Train { guess, members, size: size + 1, silent }
}

// A silent beat only counts against a train if we'd have heard a pulse there. So a busy radio still
// finds radar, and a quiet one isn't fooled by a slower rhythm that lands on every other beat.
fn is_silence_explained(
  pattern: Pattern,
  train: Train,
  whole: Age,
  end: Duration,
  deafness: Deafness,
) -> Bool {
  claim Deafness.touches.calls.size <= 32

  var lost = 0
  for beat in 1..train.guess.intervals {
    if ((train.silent >> beat) & 1) == 0 { continue }
    due = end - whole * beat / train.guess.intervals * 1us
    if not deafness.excuses(pattern, due) { lost += 1 }
    if lost > pattern.max_lost { return false }
  }

  true
}

// The members are candidates, and the last is `oldest_beat` beats before the newest pulse.
fn Detector.evidence(
  self,
  newest: Pulse,
  candidates: Candidates,
  members: [Position],
  oldest_beat: PulseCount,
  interval_us: Int,
) -> Detection {
  require members.size < max_burst
  claim result.at == newest.at and result.pattern == @number
  claim result.span.covers(newest.span) and result.spans_its_pulses()
  claim result.heard == members.size + 1 and result.missed == oldest_beat - members.size
  claim result.storage[0] == newest and every at in 0..members.size {
    result.storage[at + 1] == @ring[candidates.positions[members[at]]].pulse
  }

  claim if newest.at > @since and @holds(candidates) and members.all(it => it < candidates.size) {
    result.is_all_after(@since)
  }

  var storage = [newest; max_burst], span = newest.span
  for at, member in members {
    pulse = @ring[candidates.positions[member]].pulse
    storage[at + 1] = pulse
    span = span.joined(pulse.span)
  }

  Detection {
    pattern: @number,
    at: newest.at,
    span,
    interval_us,
    missed: oldest_beat - members.size,
    heard: members.size + 1,
    storage,
  }
}
