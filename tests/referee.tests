// Judges a run from the board's record alone. It's written from the rules in NOTES.md, and uses
// none of the driver's code.

import ./helpers/channels { home }
import ../band
import ../band { Channel, Slot, Span }
import ../evidence { Detection, Pulse }
import ../hardware { Notice, Receiver }
import ../rules { Rules, max_burst }
import ../samples
import ../simulator
import ../simulator { Event, Happening }

// What's known of one 20 MHz channel, in the board's time.
type Strip {
  span: Span,
  period: Duration?,
  heard_since: Duration? = none,  // By either receiver, without a break.
  lockout_end: Duration? = none,
  saved_by: Duration = 0s,  // A reset before this may lose the lockout. It's in the host's time.
  failures: List<Duration> = [],  // When its cell refused a write.
  detections: Int = 0,
}

// From `hurry_at`, the main receiver's retune may go ahead of any writes.
type Tuning {
  span: Span,
  at: Duration,
  hurry_at: Duration? = none,
  announcements: List<Duration> = [],
  notice: Notice? = none,  // The last one that was announced.
}

// A time when the host didn't poll. "The host's time" is the board's, less all of these.
pub data Hang { start: Duration, end: Duration }

// This is enough to retune, and then to write every cell of the slowest memory that we test.
const saving_time = 150ms

// A failed write is tried again after a second, whatever the radio is doing.
const retry_time = 1s + saving_time

type Referee {
  rules: Rules,
  hangs: List<Hang>,
  strips: List<Strip>,
  tunings: Map<Receiver, Tuning> = Map(),
  reset_at: Duration = 0s,
  leave_by: Duration? = none,  // After radar on a channel where the radio may have been sending.
  is_on_air: Bool = false,
  gone_by: Duration? = none,  // After radar where it certainly was. It's in the host's time.
}

pub data Foul { rule: Text, at: Duration }

// Returns the first broken rule.
pub fn first_foul(rules: Rules, events: [Event], hangs: [Hang] = []) -> Foul? {
  strips = band.channels.filter(channel => channel.width == :mhz20).map(channel => {
    allowances = rules.allowed.filter(it => overlap(it.channel.span(), channel.span()))
    Strip { span: channel.span(), period: allowances.map(it => it.listening).max() }
  })

  var referee = Referee { rules, hangs, strips }
  for event in events {
    if referee.judge(event) is some(rule) { return Foul { rule, at: event.at } }
  }

  none
}

fn overlap(a: Span, b: Span) -> Bool { max(a.low_mhz, b.low_mhz) < min(a.high_mhz, b.high_mhz) }

fn Referee.host_time(self, at: Duration) -> Duration {
  var time = at
  for hang in @hangs { time -= min(hang.end, at) - min(hang.start, at) }
  time
}

fn Referee.judge(edit self, event: Event) -> Str? {
  if @gone_by is some(time) and @host_time(event.at) > time { return "left too late" }

  // A radio that has sat out the lockout in silence has nothing left to leave.
  if @transmission(event.at) is none { @leave_by = none }
  if event.happening is :sent(_) | :announced(_) { @is_on_air = true }
  match event.happening {
    :reset => @reset(event.at)
    :tuned(receiver, channel) => @tune(receiver, channel, event.at)
    :reports_lost => @lose_reports(event.at)
    :radar(receiver, detection) => return @detect(receiver, detection, event.at)
    :sent(_) => return @transmission(event.at)
    :announced(notice) => return @announce(notice, event.at)
    :write_failed(cell) => {
      @strips[cell].saved_by = @host_time(event.at) + retry_time
      @strips[cell].failures.push(event.at)

      // Writes hold up everything else. One may be for a new lockout, one for the retry that comes
      // each second, and one for a detection's retry, if there has been a second detection.
      recent = @strips[cell].failures.last_items(4).count(at => event.at - at < 500ms)
      limit = if @strips[cell].detections > 1 { 3 } else { 2 }
      if recent > limit { return "tried a failing cell too often" }
    }
  }

  none
}

// Each lockout that had to be saved by now starts again in full.
fn Referee.reset(edit self, now: Duration) {
  (@reset_at, @leave_by, @gone_by, @is_on_air) = (now, none, none, false)
  @tunings.clear()

  time = @host_time(now)
  for edit strip in @strips {
    is_kept = strip.lockout_end is some(end) and now < end and strip.saved_by <= time
    lockout_end = if is_kept { now + @rules.move_time + @rules.lockout } else { none }
    strip = Strip { span: strip.span, period: strip.period, lockout_end }
  }
}

fn Referee.lose_reports(edit self, now: Duration) {
  @is_on_air = false
  if edit @tunings.get(:main) is some(main) and main.hurry_at is some(time) {
    main.hurry_at = min(time, now)
  }

  for edit strip in @strips {
    if strip.heard_since is not none { strip.heard_since = now }
  }
}

fn Referee.tune(edit self, receiver: Receiver, channel: Channel, now: Duration) {
  @tunings[receiver] = Tuning { span: channel.span(), at: now }
  if receiver == :main { (@leave_by, @gone_by, @is_on_air) = (none, none, false) }
  for edit strip in @strips {
    is_heard = @tunings.any((_, tuning) => overlap(tuning.span, strip.span))
    strip.heard_since = if is_heard { strip.heard_since else now } else { none }
  }
}

fn Referee.detect(edit self, receiver: Receiver, detection: Detection, now: Duration) -> Str? {
  tuning = @tunings.get(receiver) else return "detected without being tuned"
  if detection.pulses().any(pulse => @reset_at + pulse.at <= tuning.at) {
    return "counted a pulse from before a retune"
  }

  deadline = @reset_at + detection.at + @rules.move_time
  is_on_main = @tunings.get(:main) is some(main) and overlap(main.span, detection.span)
  if is_on_main and (@leave_by is not none or @transmission(now) is none) {
    @leave_by = min(deadline, @leave_by else deadline)
  }

  if is_on_main and @is_on_air {
    gone_by = @host_time(@reset_at + detection.at) + @rules.move_time
    @gone_by = min(gone_by, @gone_by else gone_by)
  }

  if is_on_main and edit @tunings.get(:main) is some(main) {
    main.hurry_at = min(deadline - @rules.announcement_gap, main.hurry_at else deadline)
  }

  // A detection is saved before it's logged, unless a retune is due.
  is_hurried = @tunings.get(:main)?.hurry_at is some(time) and time <= now
  saved_by = @host_time(now) + if is_hurried { saving_time } else { 0s }
  for edit strip in @strips {
    if not overlap(strip.span, detection.span) { continue }
    strip.detections += 1
    if (strip.lockout_end else 0s) <= now { strip.saved_by = max(strip.saved_by, saved_by) }
    strip.lockout_end = max(deadline + @rules.lockout, strip.lockout_end else 0s)
  }

  none
}

fn Referee.announce(edit self, notice: Notice, now: Duration) -> Str? {
  edit main = @tunings.get(:main) else return "transmitted without being tuned"

  // A new destination doesn't wait for a gap that would last until the clients or the radio leave.
  if main.notice is some(last) and last.to != notice.to and main.announcements.last() is some(at) {
    leave_at = @reset_at + min(last.at, notice.at)
    if at + @rules.announcement_gap >= leave_at { main.announcements.clear() }
  }

  main.notice = notice
  main.announcements.push(now)

  // One that's held up by a write may be close to the next, but no gap has room for three.
  recent = main.announcements.last_items(3).count(at => now - at < @rules.announcement_gap)
  if recent > 2 { return "announced too often" }

  deadline = @leave_by else return @transmission(now)
  if now + simulator.announcement_time > deadline { return "announced too late" }
  none
}

fn Referee.transmission(self, now: Duration) -> Str? {
  main = @tunings.get(:main) else return "transmitted without being tuned"
  for strip in @strips {
    if not overlap(strip.span, main.span) { continue }
    period = strip.period else return "transmitted on a channel that isn't allowed"
    since = strip.heard_since else return "transmitted without listening"
    if now < since + period {
      return "transmitted before the listening period was complete"
    }

    if strip.lockout_end is some(end) {
      if now < end { return "transmitted during a lockout" }
      if now < end + period { return "transmitted without listening after a lockout" }
    }
  }

  none
}

fn verdict(happenings: [(Duration, Happening)]) -> Text? {
  events = happenings.map(((at, happening)) => Event { at, happening })
  first_foul(samples.manufacturer, events)?.rule
}

test "the referee sees each kind of foul" {
  pulse = Pulse { at: 50s, width_ns: 1000, span: home.span() }
  found = Happening.radar(:main, Detection {
    pattern: 0,
    at: 50s,
    span: home.span(),
    interval_us: 1000,
    missed: 0,
    heard: 1,
    storage: [pulse; max_burst],
  })

  tuned = Happening.tuned(:main, home)
  sent = Happening.sent(0s)
  announced = Happening.announced(Notice { to: home, at: 0s })
  expect verdict([(0s, tuned), (45s, sent), (50s, found), (51s, announced)]) is none
  expect verdict([(0s, tuned), (44s, sent)])
    == "transmitted before the listening period was complete"
  expect verdict([(0s, tuned), (50s, found), (52s, announced)]) == "announced too late"
  expect verdict([(0s, tuned), (50s, announced), (50050ms, announced), (50099ms, announced)])
    == "announced too often"

  // Only a change that can't wait is let off the gap.
  for (at, expected) in [(50100ms, true), (50300ms, false)] {
    there = Happening.announced(Notice { to: Channel { first: 8, width: :mhz80 }, at })
    back = Happening.announced(Notice { to: home, at })
    expect (verdict([(0s, tuned), (50s, there), (50001ms, back), (50002ms, there)]) is none)
      == expected
  }

  expect verdict([(0s, tuned), (50s, found), (51s, :reset), (52s, tuned), (20m, sent)])
    == "transmitted during a lockout"

  // The lockout would have been over at 21 minutes, but the reset started it again.
  expect verdict([(0s, tuned), (50s, found), (10m, :reset), (10m, tuned), (30m, sent)])
    == "transmitted during a lockout"

  // A reset can only lose a lockout while its writes are failing.
  failures = [4, 5, 6, 7].map(cell => (50s, Happening.write_failed(Slot(cell))))
  unsaved = [(0s, tuned)] + failures + [(50s, found)]
  expect verdict(unsaved + [(51s, :reset), (52s, tuned), (2m, sent)]) is none
  expect verdict(unsaved + [(52s, :reset), (52s, tuned), (2m, sent)])
    == "transmitted during a lockout"

  failed = Happening.write_failed(4)
  expect verdict([(50s, failed), (50s, failed), (51s, failed)]) is none
  expect verdict([(50s, failed), (50s, failed), (50100ms, failed)])
    == "tried a failing cell too often"

  retried = [(0s, tuned), (50s, failed), (50s, found), (50s, failed), (50s, found), (50s, failed)]
  expect verdict(retried) is none
  expect verdict(retried + [(50100ms, found), (50100ms, failed)])
    == "tried a failing cell too often"

  expect verdict([(0s, tuned), (45s, sent), (50s, found), (52s, tuned)]) is none
  expect verdict([(0s, tuned), (45s, sent), (50s, found), (52s + 1us, tuned)]) == "left too late"
  expect verdict([(50s, tuned), (51s, found)]) == "counted a pulse from before a retune"
}
