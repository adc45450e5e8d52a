// The only code that transmits. It reads the chip's reports, and keeps the radio silent whenever
// the rules say so, whichever channels its caller picks.

must not panic

import ./listener { Listener }
import ./lockouts { Lockouts }
import ../band { Channel, Slot, slot_count }
import ../evidence { Detection }
import ../hardware { Chip, Logbook, Notice, PulseReport, Receiver }
import ../rules { Rules }

// How many reports are read in one go, so that a flood of them can't keep us from moving.
const batch_size = 64

const end_of_time: Duration = Duration.from_seconds(Int.max_value())

// `closing` follows radar on the open channel. It allows only announcements, and holds the time by
// which we have to be gone.
pub type Permit = silent | open | closing(Duration)

// Each slot's listening period, or none if it isn't allowed.
type Periods = [Duration?; slot_count]

// A receiver, and the time since which its channel has been listened to without a break.
pub data Watch { listener: Listener, since: Duration }

pub type Radio {
  pub readonly rules: Rules,
  periods: Periods,
  pub readonly lockouts: Lockouts,
  pub readonly main: Watch,
  pub readonly spare: Watch,
  pub readonly permit: Permit = :silent,
  checked_at: Duration,       // Every pulse up to this time has been dealt with.
  pub has_news: Bool = true,  // Something happened that may change which channels are best.
}

pub fn Radio.start(take rules: Rules, channel: Channel) -> Radio {
  var periods: Periods = [none; slot_count]
  for slot in 0..slot_count { periods[slot] = rules.listening(slot) }

  // Whatever was detected before the reset was detected before now.
  now = Chip.now()
  lockouts = Lockouts.load(now + rules.move_time + rules.lockout)
  main = start_watch(:main, channel, rules)
  spare = start_watch(:spare, channel, rules)
  Radio { rules, periods, lockouts, main, spare, checked_at: now }
}

fn start_watch(receiver: Receiver, channel: Channel, rules: Rules) -> Watch {
  listener = Listener.start(receiver, channel, rules.patterns)
  Watch { since: listener.tuned_at, listener }
}

pub fn Radio.channel(self) -> Channel { @main.listener.channel }

// Returns when a channel that's been listened to from `since` may be used, or none if it never may.
// Listening during a lockout doesn't count.
fn Radio.ready_at(self, channel: Channel, since: Duration) -> Duration? {
  var ready = since
  for slot in channel.first..channel.last() + 1 {
    ready = max(ready, max(since, @lockouts.ends[slot]) + try @periods[slot])
  }

  ready
}

// Returns when the radio can first transmit, if it stays where it is.
pub fn Radio.ready(self) -> Duration { @ready_at(@channel(), @main.since) else end_of_time }

// Returns when the radio could first transmit on a channel, if it moved there now.
pub fn Radio.ready_if_moved(self, channel: Channel, now: Duration) -> Duration {
  max(now, @ready_at(channel, @heard_since(channel) else now) else end_of_time)
}

pub fn Radio.is_shared(self, channel: Channel) -> Bool {
  @periods[channel.first..=channel.last()].any(period => period != 0s)
}

// Returns the time since which one of the receivers has been listening to all of a channel.
fn Radio.heard_since(self, channel: Channel) -> Duration? {
  match (@main.listener.channel.covers(channel), @spare.listener.channel.covers(channel)) {
    (true, true) => min(@main.since, @spare.since)
    (true, false) => @main.since
    (false, true) => @spare.since
    (false, false) => none
  }
}

// Reads a batch of reports, and returns true if that was all of them. Only then can the listening
// period be complete, since a radar's pulses might be among the rest.
pub fn Radio.catch_up(edit self) -> Bool {
  for _ in 0..batch_size {
    now = Chip.now()
    match Chip.next_report() {
      :empty => {
        @open_if_ready(now)
        return true
      }
      :overflow => @listen_again()
      :pulse(report) => @hear(report)
    }
  }

  false
}

fn Radio.open_if_ready(edit self, now: Duration) {
  if @permit == :silent and @ready_at(@channel(), @main.since) is some(ready) and ready <= now {
    @checked_at = now
    @permit = :open
  }
}

// We may have missed a radar, so no listening so far counts.
fn Radio.listen_again(edit self) {
  now = Chip.now()
  @permit = :silent
  @main.since = now
  @spare.since = now
  @has_news = true
  Logbook.reports_lost()
}

fn Radio.watch(self, receiver: Receiver) -> edit Watch {
  if receiver == :main { @main } else { @spare }
}

fn Radio.hear(edit self, report: PulseReport) {
  if not @is_shared(@watch(report.receiver).listener.channel) { return }

  match @watch(report.receiver).listener.read(report, Chip.now()) {
    :stale => {}
    :impossible => @listen_again()
    :fresh(pulse) => for pattern in 0..@watch(report.receiver).listener.pattern_count() {
      detection = @watch(report.receiver).listener.hear(pattern, pulse) else continue
      @give_way(report.receiver, detection)
    }
  }
}

fn Radio.give_way(edit self, receiver: Receiver, detection: Detection) {
  deadline = detection.at + @rules.move_time
  if @channel().span().overlaps(detection.span) {
    @permit = match @permit {
      :silent => :silent
      :open => :closing(deadline)
      :closing(earlier) => :closing(min(earlier, deadline))
    }
  }

  @lockouts.block(detection.span, deadline + @rules.lockout)
  @has_news = true
  Logbook.radar(receiver, detection)
}

// Sends a frame and returns true, unless the radio has to be silent or has reports left to read.
pub fn Radio.send(edit self, frame: [u8]) -> Bool {
  if not @catch_up() or @permit != :open { return false }

  start = Chip.now()
  Chip.transmit(frame)
  @main.listener.was_deaf(start, Chip.now())
  true
}

// Announces a move, if the radio may transmit and would still be gone in time.
pub fn Radio.announce(edit self, notice: Notice) {
  if not @catch_up() or @permit == :silent { return }

  start = Chip.now()
  if @permit is :closing(deadline) and start + @rules.announcement_gap > deadline { return }
  Chip.announce(notice)
  @main.listener.was_deaf(start, Chip.now())
}

// Listening that either receiver has done on the new channel still counts, unless there are unread
// reports. Those are about to become stale, and may have had a radar in them.
pub fn Radio.retune(edit self, receiver: Receiver, channel: Channel) {
  inherited = if @catch_up() { @heard_since(channel) } else { none }
  if receiver == :main { @permit = :silent }

  edit watch = @watch(receiver)
  watch.listener.retune(channel)
  watch.since = inherited else watch.listener.tuned_at
}

pub fn Radio.save_lockouts(edit self, now: Duration) { @lockouts.save(now) }
