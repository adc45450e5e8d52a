// Searches for a train of a staggered pattern, which ends with the newest pulse.
//
// The pulses at one place are a steady train, whose interval is the period of the cycle. So the
// period is guessed as a steady interval is, from end to end of the newest pulse's place. Folding
// all the ages by that period then makes each other place a cluster of pulses. Every guess and
// every cluster is tried, so noise can add trains but can't hide one.
//
// A cycle is fitted to the clusters, with each pulse within the tolerance of its beat. It counts if
// a radar that the pattern allows is within the tolerance of that in turn. A whole burst that
// jitters by half the tolerance can need all of both.

must not panic

import ./cycle { Cycle, Ticks, period_range, ticks, ticks_per_us }
import ./deafness { Deafness }
import ./train { Age, Count, Position, Train, ring_size }
import ../rules { IntervalCount, Pattern, PulseCount, max_burst, max_intervals }

// A train, with what shows that it's no guess. The first `size()` of `beats` and `ages` are those
// of its pulses, starting with the newest.
pub data Finding {
  train: Train = Train {},
  radar: Cycle,  // The pattern allows this one, and the pulses fit it.
  beats: [PulseCount; max_burst] = [0; max_burst],
  ages: [Age; max_burst] = [0; max_burst],
}

pub fn Finding.size(self) -> PulseCount { @train.size + 1 }

// It has enough pulses, each on a beat of its own in one burst, and two or more at every place.
// They're all within twice the tolerance of the beats of a radar that the pattern allows.
pub spec fn Finding.is_no_guess(self, pattern: Pattern) -> Bool {
  @size() >= pattern.needed
    and @beats[0] == 0
    and @beats[@size() - 1] < pattern.burst
    and (every at in 1..@size() { @beats[at - 1] < @beats[at] })
    and (every place in 0..pattern.intervals {
      @beats[..@size()].count(beat => beat % pattern.intervals == place) >= 2
    })
    and @radar.is_allowed_by(pattern)
    and every at in 0..@size() {
      (@ages[at] * ticks_per_us - @radar.age_of(@beats[at])).abs()
        <= 2 * pattern.tolerance_us * ticks_per_us
    }
}

// So one pulse can't be counted twice, or a clump of them pass for a train.
pub proof fn pulses_are_apart(found: Finding, pattern: Pattern, at: Int) {
  require found.is_no_guess(pattern) and 1 <= at < found.size()
  claim found.ages[at] - found.ages[at - 1]
    >= pattern.min_interval_us - 4 * pattern.tolerance_us
    > 0
}

pub spec fn Finding.is_among(self, ages: [Age]) -> Bool {
  @ages[0] == 0 and @train.oldest_beat == @beats[@train.size] and every at in 0..@train.size {
    @train.members[at] < ages.size and ages[@train.members[at]] == @ages[at + 1]
  }
}

// A bit for each beat, counting back from the newest. A hidden beat is neither heard nor lost.
type Beats { heard: u32, lost: u32 }

// Pulses whose folded ages are all within the tolerance of `offset`. Its beats are only looked up
// if they're needed.
type Cluster { offset: Ticks = 0, size: Count = 0, beats: Beats? = none }

type Clusters { items: [Cluster; ring_size] = [Cluster {}; ring_size], size: Count = 0 }

// A period to try, with what place 0 shows: its beats, and how many of those could be in a train.
type Trial { period: Ticks, anchor: PulseCount, beats: Beats, heard: PulseCount }

// A cycle that's fitted to the pulses, the allowed one near it, and the beats of its train.
type Fit { fitted: Cycle, radar: Cycle, heard: u32 }

spec fn Fit.suits(self, pattern: Pattern) -> Bool {
  @fitted.offsets[0] == 0 and @radar.is_allowed_by(pattern) and @radar.is_near(@fitted, pattern)
}

type Search { pattern: Pattern, ages: [Age], end: Duration, deafness: read Deafness }
  where ages.size <= ring_size

// A cycle has two or more beats, so a burst has room for no more whole cycles than this.
const max_cycles = (max_burst - 1) / 2

// Each of the ring's 64 pulses gives up to `max_cycles` periods, and any two of 64 clusters are a
// choice. These aren't worked out from the ring's size, so that a larger ring can't raise them
// unnoticed.
const max_periods = 960
const max_choices = 2016

// `ages` are those of the earlier pulses, youngest first, and the newest one came at `end`.
pub fn find(pattern: Pattern, ages: [Age], end: Duration, deafness: Deafness) -> Finding? {
  require ages.size <= ring_size and pattern.intervals > 1
  claim Search.fit.calls.size <= max_periods and pick_pulses.calls.size <= 1
  claim if result is some(found) { found.is_no_guess(pattern) and found.is_among(ages) }

  if ages.size < pattern.needed - 1 { return none }

  search = Search { pattern, ages, end, deafness }
  (shortest, longest) = period_range(pattern)

  // The oldest pulse comes first, since it gives the most exact period.
  for at, age in reverse ages {
    invariant Search.fit.calls.size <= (ages.size - at) * max_cycles

    fewest = max(1, (age - pattern.tolerance_us).ceil_div(longest))
    most = min((pattern.burst - 1) / pattern.intervals, (age + pattern.tolerance_us) / shortest)
    for cycles in fewest..most + 1 {
      // Jitter can put the period just outside its range, and the real one is then further in.
      period = (age * ticks_per_us / cycles).clamp(shortest * ticks_per_us, longest * ticks_per_us)
      if search.fit(period, cycles * pattern.intervals) is some(fit) {
        return pick_pulses(pattern, ages, fit)
      }
    }
  }

  none
}

// Looks for a train with this period that goes back at least as far as the beat `anchor`.
fn Search.fit(self, period: Ticks, anchor: PulseCount) -> Fit? {
  require @pattern.intervals > 1
  claim Search.find_clusters.calls.size <= 1 and Search.try_clusters.calls.size <= max_choices
  claim if result is some(fit) { fit.suits(@pattern) }

  places = @pattern.intervals

  // A place is taken to be heard on every beat until it's known, so a guess can be dropped early.
  hoped = Beats { heard: u32((1 << @pattern.burst) - 1), lost: 0 }
  beats = hoped.with_place(places, 0, @listen(period, 0))
  reach = try beats.train(@pattern, anchor)

  trial = Trial { period, anchor, beats, heard: (reach & first_place(places)).count_ones() }
  var clusters = Clusters {}
  @find_clusters(period, reach, edit clusters)
  count = clusters.size
  for one in 0..count {
    if places == 2 {
      if @try_clusters(trial, [one], edit clusters) is some(fit) { return fit }
      continue
    }

    for other in one + 1..count {
      // The first cluster has up to `ring_size - 1` partners, and each later one has one fewer.
      // This is twice the sum of those that are done.
      invariant 2 * Search.try_clusters.calls.size
        <= one * (2 * ring_size - 1 - one) + 2 * (other - one - 1)

      if @try_clusters(trial, [one, other], edit clusters) is some(fit) { return fit }
    }
  }

  none
}

// Tries the chosen clusters as the places after the first. The quickest tests come first.
inline fn Search.try_clusters(self, trial: Trial, chosen: [Int], edit clusters: Clusters) -> Fit? {
  places = IntervalCount(chosen.size + 1)
  var fitted = Cycle { places, period: trial.period, offsets: [0; max_intervals] }
  var most_heard = trial.heard
  for at, number in chosen {
    fitted.offsets[at + 1] = clusters.items[number].offset
    most_heard += clusters.items[number].size
  }

  if most_heard < @pattern.needed or fitted.is_far_from(@pattern) { return none }

  var beats = trial.beats
  for at, number in chosen {
    edit cluster = clusters.items[number]
    found = cluster.beats else @listen(trial.period, cluster.offset)
    cluster.beats = found
    beats = beats.with_place(places, at + 1, found)
  }

  heard = try beats.train(@pattern, trial.anchor)
  Fit { fitted, radar: try fitted.allowed_near(@pattern), heard }
}

// Returns a bit for each beat that's at place 0.
table first_place(places: Int) -> u32 {
  1    => 0xffff_ffff
  2    => 0x5555_5555
  else => 0x4924_9249
}

// Replaces one place's beats with `found`, which has them at place 0.
fn Beats.with_place(self, places: Int, place: Int, found: Beats) -> Beats {
  require 0 <= place < max_intervals

  Beats {
    heard: @heard & (~(first_place(places) <<% place) | (found.heard <<% place)),
    lost: @lost | (found.lost <<% place),
  }
}

// Returns the heard beats up to where too many are lost, if those make a train.
fn Beats.train(self, pattern: Pattern, anchor: PulseCount) -> u32? {
  if @heard.count_ones() < pattern.needed { return none }

  var too_many = @lost
  for _ in 0..min(pattern.max_lost, @lost.count_ones()) { too_many &= too_many -% 1 }

  heard = @heard & (too_many -% 1) & ~too_many
  if heard.count_ones() < pattern.needed or heard.bit_width() <= anchor { return none }
  for place in 0..pattern.intervals {
    if ((heard >> place) & first_place(pattern.intervals)).count_ones() < 2 { return none }
  }

  heard
}

// Walks back through one place's beats and the pulses together, until too many beats are lost.
fn Search.listen(self, period: Ticks, offset: Ticks) -> Beats {
  slack = ticks(@pattern.tolerance_us)
  var beats = Beats { heard: 0, lost: 0 }, lost = 0, at = 0, due: Int = offset
  for beat in 0..@pattern.burst by @pattern.intervals {
    while at < @ages.size and @ages[at] * ticks_per_us < due - slack { at += 1 }
    if at == @ages.size { break }

    if due == 0 or @ages[at] * ticks_per_us <= due + slack {
      beats.heard |= u32(1) << beat
    } else if not @deafness.excuses(@pattern, @end - due / ticks_per_us * 1us) {
      beats.lost |= u32(1) << beat
      lost += 1
      if lost > @pattern.max_lost { break }
    }

    due += period
  }

  beats
}

// Finds the clusters that could be the other places of a train within `reach`, by their offsets.
fn Search.find_clusters(self, period: Ticks, reach: u32, edit clusters: Clusters) {
  slack = ticks(@pattern.tolerance_us)

  // No other place's pulse is any closer than this to a beat of place 0.
  margin = ticks(@pattern.min_interval_us) - 3 * slack

  var folded = [Ticks(0); ring_size], size = 0, at = 0
  for cycle in 0..reach.bit_width().ceil_div(@pattern.intervals) {
    start = cycle * period
    while at < @ages.size and @ages[at] * ticks_per_us <= start + period - margin {
      offset = @ages[at] * ticks_per_us - start
      at += 1
      if offset < margin { continue }

      var to = size
      while to > 0 and folded[to - 1] > offset {
        folded[to] = folded[to - 1]
        to -= 1
      }

      folded[to] = offset
      size += 1
    }
  }

  // An error in the period spreads a place's pulses over up to twice the tolerance.
  var last = 0, count = 0
  for first in 0..size {
    while last + 1 < size and folded[last + 1] <= folded[first] + 2 * slack { last += 1 }
    if last == first { continue }

    offset = (folded[first] + folded[last]) / 2
    clusters.items[count] = Cluster { offset, size: last + 1 - first }
    count += 1
  }

  clusters.size = count
}

// Picks a pulse for each beat that the search heard, and checks that they make a train.
fn pick_pulses(pattern: Pattern, ages: [Age], fit: Fit) -> Finding? {
  require ages.size <= ring_size
  proved require fit.suits(pattern)
  claim if result is some(found) { found.is_no_guess(pattern) and found.is_among(ages) }

  slack = ticks(pattern.tolerance_us)
  var found = Finding { radar: fit.radar }, at = 0
  for beat in 1..pattern.burst {
    invariant found.beats[0] == 0 and found.beats[found.train.size] < beat
    invariant every each in 1..found.size() { found.beats[each - 1] < found.beats[each] }
    invariant every each in 0..found.size() {
      (found.ages[each] * ticks_per_us - fit.radar.age_of(found.beats[each])).abs() <= 2 * slack
    }

    if ((fit.heard >> beat) & 1) == 0 { continue }

    due = fit.fitted.age_of(beat)
    while at < ages.size and ages[at] * ticks_per_us < due - slack { at += 1 }
    if at == ages.size or ages[at] * ticks_per_us > due + slack { return none }

    found.beats[found.size()] = beat
    found.ages[found.size()] = ages[at]
    found.train.members[found.train.size] = Position(at)
    found.train.oldest_beat = beat
    found.train.size += 1
  }

  if found.size() < pattern.needed { return none }
  for place in 0..pattern.intervals {
    if found.beats[..found.size()].count(beat => beat % pattern.intervals == place) < 2 {
      return none
    }

    found.train.intervals_us[place] = try found.measure(place)
  }

  found
}

// Returns the interval that leads to a place, in microseconds. That's the mean gap between
// neighbouring pulses, which an error in the period can't spoil. If the place has none, it goes by
// the pulses that are the fewest cycles from being neighbours.
fn Finding.measure(self, place: Int) -> Int? {
  places = @radar.places
  var fewest = max_burst, total: i128 = 0, count = 0
  for later in 0..@size() {
    if @beats[later] % places != place { continue }

    for earlier in 0..@size() {
      extra_beats = @beats[earlier] - @beats[later] - 1
      cycles = extra_beats / places
      if extra_beats % places != 0 or cycles.abs() > fewest { continue }
      if cycles.abs() < fewest { (fewest, total, count) = (cycles.abs(), 0, 0) }
      total += (@ages[earlier] - @ages[later]) * ticks_per_us - cycles * @radar.period
      count += 1
    }
  }

  if count == 0 { return none }
  Int.of((total / count + ticks_per_us / 2) / ticks_per_us)
}
