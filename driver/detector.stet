// Looks for one pattern among the pulses that one receiver hears.
//
// It keeps the latest pulses in a ring, has steady.stet or stagger.stet search them for a train,
// and turns that into evidence.

must not panic

import ./deafness { Deafness }
import ./sieve { Sieve }
import ./stagger
import ./steady
import ./train { Age, Count, Position, Train, ring_size }
import ../band
import ../evidence { Detection, Pulse }
import ../rules { Pattern, max_burst, max_intervals }

// `ended_train` marks a pulse that completed a detection, so that a train is only reported once. It
// doesn't cut short a train that reaches other frequencies, which may not be blocked yet.
type Entry { pulse: Pulse, ended_train: Bool = false }

const unused = Pulse { at: 0s, width_ns: 0, span: band.slot_span(0) }

// Each pattern has a ring of its own, so noise of another width can't push a radar out of it.
pub type Detector {
  pub readonly number: Int,
  pub readonly pattern: Pattern,
  ring: [Entry; ring_size] = [Entry { pulse: unused }; ring_size],
  next: Position = 0,
  size: Count = 0,
  pub readonly since: Duration,  // When the ring was last emptied.
} where size == ring_size or Int(next) == size
  claim every position in 0..@size { @ring[position].pulse.at > @since }
  claim every position in 0..@size { has_width(@pattern, @ring[position].pulse) }

spec fn has_width(pattern: Pattern, pulse: Pulse) -> Bool {
  pattern.min_width_ns <= pulse.width_ns <= pattern.max_width_ns
}

// The earlier pulses that could share a burst with the newest, youngest first, and where they are
// in the ring.
type Candidates {
  ages: [Age; ring_size] = [0; ring_size],
  positions: [Position; ring_size] = [0; ring_size],
  size: Count = 0,
}

pub fn Detector.new(number: Int, pattern: Pattern, since: Duration) -> Detector {
  Detector { number, pattern, since }
}

pub fn Detector.forget(edit self, now: Duration) { self = Detector.new(@number, @pattern, now) }

// Takes the next pulse, which can't be earlier than the last, and returns the train that it
// completes.
pub fn Detector.hear(edit self, pulse: Pulse, deafness: Deafness) -> Detection? {
  proved require pulse.at > @since
  claim never allocates
  claim terminates

  // There's one search, and each of its steps has a limit that no noise can raise.
  claim Detector.gather.calls.size <= 1 and Detector.evidence.calls.size <= 1
  claim if @pattern.intervals == 1 {
    steady.is_search_within(steady.max_guesses) and Sieve.of.calls.size <= 1
  }

  claim stagger.find.calls.size <= if @pattern.intervals == 1 { 0 } else { 1 }
  claim steady.find.calls.size <= if @pattern.intervals == 1 { 1 } else { 0 }

  claim @since == old @since and @number == old @number and @pattern == old @pattern

  // Each pulse of the right width starts a search, and is kept for later ones.
  claim if @pattern.min_width_ns <= pulse.width_ns <= @pattern.max_width_ns {
    @ring[old @next].pulse == pulse
      and if @pattern.intervals == 1 {
        last steady.find returned train and (train is none) == (result is none)
      } else {
        last stagger.find returned found and (found is none) == (result is none)
      }
  } else {
    result is none and self == old self
  }

  claim if result is some(detection) { detection.is_all_after(@since) and detection.at == pulse.at }
  claim if result is some(detection) {
    detection.pattern == @number
      and detection.span.covers(pulse.span)
      and detection.spans_its_pulses()
  }

  // A staggered detection is never a guess.
  claim if @pattern.intervals > 1 and result is some(detection) {
    last stagger.find returned some(found)
      and found.is_no_guess(@pattern)
      and is_evidence_of(detection, found)
      and every at in 0..detection.heard { has_width(@pattern, detection.storage[at]) }
  }

  if not (@pattern.min_width_ns <= pulse.width_ns <= @pattern.max_width_ns) { return none }

  var candidates = Candidates {}
  @gather(pulse, edit candidates)
  ages = candidates.ages[..candidates.size]
  train = if @pattern.intervals == 1 {
    steady.find(@pattern, ages, pulse.at, deafness)
  } else {
    stagger.find(@pattern, ages, pulse.at, deafness)?.train
  }

  detection = if train is some(found) { @evidence(pulse, candidates, found) } else { none }
  @ring[@next] = Entry { pulse, ended_train: detection is not none }
  (@next, @size) = ((@next + 1) % ring_size, min(@size + 1, ring_size))
  detection
}

// The detection has the train's pulses and no others, and counts the beats between as missed.
spec fn is_evidence_of(detection: Detection, found: stagger.Finding) -> Bool {
  detection.intervals == found.radar.places
    and detection.heard == found.size()
    and detection.heard + detection.missed == found.beats[found.size() - 1] + 1
    and every at in 0..found.size() {
      (detection.at - detection.storage[at].at).micros() == found.ages[at]
    }
}

spec fn Detector.holds(self, candidates: Candidates) -> Bool {
  every at in 0..candidates.size { candidates.positions[at] < @size }
}

fn Detector.gather(self, newest: Pulse, edit candidates: Candidates) {
  claim @holds(candidates)
  claim every at in 0..candidates.size {
    candidates.ages[at] == (newest.at - @ring[candidates.positions[at]].pulse.at).micros()
  }

  oldest_age = (@pattern.burst - 1) * Int(@pattern.max_interval_us) + @pattern.tolerance_us
  var size = 0
  for back in 0..@size {
    position = (Int(@next) + ring_size - 1 - back) % ring_size
    entry = @ring[position]
    age = (newest.at - entry.pulse.at).micros()
    if not (0 <= age <= oldest_age) { break }
    if not entry.pulse.span.overlaps(newest.span) { continue }
    if entry.ended_train and entry.pulse.span.covers(newest.span) { break }

    candidates.ages[size] = age
    candidates.positions[size] = Position(position)
    size += 1
  }

  candidates.size = size
}

fn Detector.evidence(self, newest: Pulse, candidates: Candidates, train: Train) -> Detection {
  claim result.at == newest.at and result.pattern == @number
  claim result.intervals == @pattern.intervals
  claim result.span.covers(newest.span) and result.spans_its_pulses()
  claim result.heard == train.size + 1 and result.missed == train.oldest_beat - train.size
  claim result.storage[0] == newest and every at in 0..train.size {
    result.storage[at + 1] == @ring[candidates.positions[train.members[at]]].pulse
  }

  claim if newest.at > @since and @holds(candidates) and train.is_among(candidates.size) {
    result.is_all_after(@since)
  }

  var storage = [newest; max_burst], span = newest.span
  for at in 0..train.size {
    pulse = @ring[candidates.positions[train.members[at]]].pulse
    storage[at + 1] = pulse
    span = span.joined(pulse.span)
  }

  // A train counts its places back from the newest pulse, and a detection goes in the order of
  // time. So the last place's interval comes first, and place 0's leads to the newest pulse.
  intervals = @pattern.intervals
  var earlier_intervals_us = [0; max_intervals - 1]
  for at in 0..intervals - 1 {
    earlier_intervals_us[at] = train.intervals_us[intervals - 1 - at]
  }

  Detection {
    pattern: @number,
    at: newest.at,
    span,
    interval_us: train.intervals_us[0],
    missed: train.oldest_beat - train.size,
    heard: train.size + 1,
    storage,
    intervals,
    earlier_intervals_us,
  }
}
