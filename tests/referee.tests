// Judges a run from the board's record alone. It's written from the rules in NOTES.md, and uses
// none of the driver's code.

import ../band
import ../band { Channel, Span }
import ../evidence { Detection }
import ../hardware { Receiver }
import ../rules { Rules }
import ../simulator
import ../simulator { Event }

// What's known of one 20 MHz channel, in the board's time.
type Strip {
  span: Span,
  period: Duration?,
  heard_since: Duration? = none,  // By either receiver, without a break.
  lockout_end: Duration? = none,
}

type Tuning { span: Span, at: Duration }

type Referee {
  rules: Rules,
  strips: List<Strip>,
  tunings: Map<Receiver, Tuning> = Map(),
  reset_at: Duration = 0s,
  leave_by: Duration? = none,  // After radar on a channel where the radio may have been sending.
}

pub data Foul { rule: Text, at: Duration }

// Returns the first broken rule.
pub fn first_foul(rules: Rules, events: [Event]) -> Foul? {
  strips = band.channels.filter(channel => channel.width == :mhz20).map(channel => {
    allowances = rules.allowed.filter(it => overlap(it.channel.span(), channel.span()))
    Strip { span: channel.span(), period: allowances.map(it => it.listening).max() }
  })

  var referee = Referee { rules, strips }
  for event in events {
    if referee.judge(event) is some(rule) { return Foul { rule, at: event.at } }
  }

  none
}

fn overlap(a: Span, b: Span) -> Bool { max(a.low_mhz, b.low_mhz) < min(a.high_mhz, b.high_mhz) }

fn Referee.judge(edit self, event: Event) -> Str? {
  // A radio that has sat out the lockout in silence has nothing left to leave.
  if @transmission(event.at) is none { @leave_by = none }

  match event.happening {
    :reset => {
      @reset_at = event.at
      @leave_by = none
      @tunings.clear()
      for edit strip in @strips { strip.heard_since = none }
    }
    :tuned(receiver, channel) => @tune(receiver, channel, event.at)
    :reports_lost => for edit strip in @strips {
      if strip.heard_since is not none { strip.heard_since = event.at }
    }
    :radar(receiver, detection) => return @detect(receiver, detection, event.at)
    :sent(_) => return @transmission(event.at)
    :announced(_) => {
      deadline = @leave_by else return @transmission(event.at)
      if event.at + simulator.announcement_time > deadline { return "announced too late" }
    }
    :write_failed(_) => {}
  }

  none
}

fn Referee.tune(edit self, receiver: Receiver, channel: Channel, now: Duration) {
  @tunings[receiver] = Tuning { span: channel.span(), at: now }
  if receiver == :main { @leave_by = none }
  for edit strip in @strips {
    is_heard = @tunings.any((_, tuning) => overlap(tuning.span, strip.span))
    strip.heard_since = if is_heard { strip.heard_since else now } else { none }
  }
}

fn Referee.detect(edit self, receiver: Receiver, detection: Detection, now: Duration) -> Str? {
  tuning = @tunings.get(receiver) else return "detected without being tuned"
  if detection.pulses().any(pulse => @reset_at + pulse.at <= tuning.at) {
    return "counted a pulse from before a retune"
  }

  deadline = @reset_at + detection.at + @rules.move_time
  is_on_main = @tunings.get(:main) is some(main) and overlap(main.span, detection.span)
  if is_on_main and (@leave_by is not none or @transmission(now) is none) {
    @leave_by = min(deadline, @leave_by else deadline)
  }

  for edit strip in @strips {
    if overlap(strip.span, detection.span) {
      strip.lockout_end = max(deadline + @rules.lockout, strip.lockout_end else 0s)
    }
  }

  none
}

fn Referee.transmission(self, now: Duration) -> Str? {
  main = @tunings.get(:main) else return "transmitted without being tuned"
  for strip in @strips {
    if not overlap(strip.span, main.span) { continue }
    period = strip.period else return "transmitted on a channel that isn't allowed"
    since = strip.heard_since else return "transmitted without listening"
    if now < since + period {
      return "transmitted before the listening period was complete"
    }

    if strip.lockout_end is some(end) {
      if now < end { return "transmitted during a lockout" }
      if now < end + period { return "transmitted without listening after a lockout" }
    }
  }

  none
}
