// One of the chip's receivers: where it's tuned, and what it has heard there.

must only panic explicitly

import ./deafness { Deafness }
import ./detector { Detector }
import ../band { Channel }
import ../evidence { Detection, Pulse }
import ../hardware { Chip, PulseReport, Receiver }
import ../rules { Pattern }

pub type Listener {
  pub readonly receiver: Receiver,
  pub readonly channel: Channel,
  pub readonly tuned_at: Duration,
  pub readonly earliest: Duration = 0s,  // A report that's stamped before this is out of order.
  detectors: List<Detector>,
  pub readonly deafness: Deafness = Deafness.new(),
}
  claim every detector in @detectors { detector.since == @tuned_at }

  claim every method {
    @detectors.size == old @detectors.size and every at in 0..@detectors.size {
      @detectors[at].number == (old @detectors)[at].number
        and @detectors[at].pattern == (old @detectors)[at].pattern
    }
  }

// It has one detector for each of these patterns, in their order.
pub spec fn Listener.looks_for(self, patterns: [Pattern]) -> Bool {
  @detectors.size == patterns.size and every at in 0..patterns.size {
    @detectors[at].number == at and @detectors[at].pattern == patterns[at]
  }
}

pub fn Listener.start(receiver: Receiver, channel: Channel, patterns: [Pattern]) -> Listener {
  claim result.looks_for(patterns) and result.receiver == receiver and result.channel == channel
  claim Chip.tune(receiver, channel) called
  claim before Chip.now() { Chip.tune called }
  claim last Chip.now returned now and result.tuned_at == now

  Chip.tune(receiver, channel)
  now = Chip.now()
  detectors = List.filled_by(patterns.size, number => Detector.new(number, patterns[number], now))
  Listener { receiver, channel, tuned_at: now, detectors }
}

// The clock is read afterward, so that what was heard while the chip settled is left out too.
pub fn Listener.retune(edit self, channel: Channel) {
  claim Chip.tune(receiver: @receiver, channel: channel) called
  claim @channel == channel and @receiver == old @receiver
  claim before Chip.now() { Chip.tune called }
  claim last Chip.now returned now and @tuned_at == now

  Chip.tune(@receiver, channel)
  now = Chip.now()
  @channel = channel
  @tuned_at = now
  for edit detector in @detectors { detector.forget(now) }
}

// A `stale` report was still in the chip's queue when we retuned. An `impossible` one is out of
// order or from the future, so the chip may have mangled a radar's pulse.
pub type Reading = fresh(Pulse) | stale | impossible

pub fn Listener.read(edit self, report: PulseReport, now: Duration) -> Reading {
  spec is_in_order = old @earliest <= report.at <= now

  // A pulse is only dropped without a word if it's in order, and from before the retune.
  claim (result == :stale) == (is_in_order and report.at <= @tuned_at)
  claim (result is :fresh(_)) == (is_in_order and report.at > @tuned_at)
  claim @earliest == if is_in_order { report.at } else { old @earliest }
  claim if result is :fresh(pulse) {
    pulse.at == report.at
      and pulse.width_ns == report.width_ns
      and pulse.span.overlaps(@channel.span())
      and (pulse.span == report.span or pulse.span == @channel.span())
  }

  // A pulse that reaches past this channel has to block its neighbours too.
  claim if result is :fresh(pulse) and report.span is some(given) {
    pulse.span.covers(given) or not given.overlaps(@channel.span())
  }

  if not (@earliest <= report.at <= now) { return :impossible }
  @earliest = report.at
  if report.at <= @tuned_at { return :stale }

  // The pulse was somewhere on this channel, whatever the chip says.
  whole = @channel.span()
  span = if report.span is some(given) and given.overlaps(whole) { given } else { whole }
  :fresh(Pulse { at: report.at, width_ns: report.width_ns, span })
}

// The chip's queue has been found empty, so there are no more pulses from before the retune.
pub fn Listener.was_drained(edit self) { @earliest = max(@earliest, @tuned_at) }

pub fn Listener.pattern_count(self) -> Size { @detectors.size }

// Shows a pulse to one pattern's detector.
pub fn Listener.hear(edit self, pattern: Size, pulse: Pulse) -> Detection? {
  require pattern < @pattern_count()
  proved require pulse.at > @tuned_at

  // Pulses heard before a retune never count toward a detection afterward.
  claim if result is some(detection) { detection.is_all_after(@tuned_at) }
  claim @tuned_at == old @tuned_at and @channel == old @channel

  // It's that pattern's detector that answers, and it's told when we were transmitting.
  claim before Detector.hear(detector, heard, deafness) {
    detector == (old @detectors)[pattern] and heard == pulse and deafness == old @deafness
  }

  claim last Detector.hear returned answer and answer == result
  claim Detector.hear.calls.size <= 1

  @detectors[pattern].hear(pulse, @deafness)
}

pub fn Listener.was_deaf(edit self, start: Duration, end: Duration) { @deafness.add(start, end) }
