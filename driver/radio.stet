// The only code that transmits. It reads the chip's reports, and keeps the radio silent whenever
// the rules say so, whichever channels its caller picks.

must only panic explicitly

part radio/saving

import ./listener { Listener }
import ./lockouts { Lockouts, retry_interval, was_lock_written }
import ./tracing { Tracing }
import ../band { Channel, Slot, slot_count, slot_span }
import ../evidence { Detection }
import ../hardware { Chip, Logbook, Notice, Nvram, PulseReport, Receiver, erased }
import ../rules { AirtimePercent, Rules, Wait }

// How many reports are read in one go, so that a flood of them can't keep us from moving.
const batch_size = 64

const end_of_time: Duration = Duration.from_seconds(Int.max_value())

// `closing` follows radar on the open channel. It allows only announcements, and holds the time by
// which we have to be gone. Once it's `closed`, nothing may come before the retune.
pub type Permit = silent | open | closing(Duration) | closed

spec fn Permit.is_no_looser_than(self, before: Permit) -> Bool {
  match before {
    :silent => self == :silent
    :open => true
    :closing(earlier) => self == :closed or (self is :closing(later) and later <= earlier)
    :closed => self == :closed
  }
}

spec fn Permit.keeps_deadline_of(self, before: Permit) -> Bool {
  before is :silent | :open or @is_no_looser_than(before)
}

// What the chip has shown of itself since the reset. One pulse without frequencies makes it
// `vague`.
pub type Precision = unknown | exact | vague

// Each slot's listening period, or none if it isn't allowed.
type Periods = [Wait?; slot_count]

// A receiver, and the time since which its channel has been listened to without a break.
type Watch { listener: Listener, since: Duration }

spec fn Watch.follows(self, before: Watch) -> Bool {
  @listener.channel == before.listener.channel
    and @listener.tuned_at == before.listener.tuned_at
    and (@since == before.since or any Chip.now() returned now { @since == now })
}

pub type Radio {
  pub readonly rules: Rules,
  periods: Periods,
  pub readonly lockouts: Lockouts,
  main: Watch,
  spare: Watch,
  pub readonly permit: Permit = :silent,
  checked_at: Duration,                   // Every pulse up to this time has been dealt with.
  pub readonly pause_end: Duration = 0s,  // No frame may start before this.

  pub readonly write_time: Wait = 0s,  // How long the last queued write took.
  next_round: Duration = 0s,           // When the writes that have failed are next queued.
  pub readonly precision: Precision = :unknown,

  // The last review placed the receivers by this, so their reports go by it until the next one.
  tracing: Tracing? = none,

  // Something happened that may change which channels are best, or what to do next.
  pub readonly has_news: Bool = true,
}
  claim every slot in 0..slot_count { @periods[slot] == @rules.listening(slot) }

  claim @main.listener.receiver == :main and @spare.listener.receiver == :spare
  claim @main.listener.looks_for(@rules.patterns) and @spare.listener.looks_for(@rules.patterns)

  // Nothing may be sent before the listening period is complete.
  claim if @permit is :open | :closing(_) {
    @has_listened(@main.listener.channel, @main.since, @checked_at)
  }

  // Short of a retune, listening is only ever started again, and from a time that the clock gave.
  claim every method except [watch, retune, switch] {
    @main.follows(old @main) and @spare.follows(old @spare)
  }

  // Data may only be sent once every lockout is over, and the channel was listened to after that.
  claim if @permit == :open { @is_past_lockouts(@main.listener.channel, @checked_at) }

  // Only a retune that's due can hold up the saving of a detection.
  claim @lockouts.owes_nothing() or @permit == :closed

  // No deadline for leaving is ever put off.
  claim every method except [watch] {
    if old @permit is :closing(earlier) and @permit is :closing(later) { later <= earlier }
  }

  // Nor is it dropped, except by retuning the main receiver.
  claim every method except [watch, retune, switch] { @permit.keeps_deadline_of(old @permit) }

  // Only a frame starts a pause, and only a retune of the main receiver cuts one short.
  claim every method except [watch, send, transmit] {
    @pause_end == old @pause_end or (@pause_end == 0s and Chip.tune(receiver: :main) called)
  }

  claim every method except [watch] { @rules == old @rules }
  claim every method except [watch] { @lockouts.is_marked_only_by_writes(old @lockouts) }
  claim every method except [watch, tend_memory, work_through_queue, timed_write] {
    @lockouts.is_saved_only_by_writes(old @lockouts)
  }

  // However often radar is detected, only the queue tries a cell that has refused a write.
  claim every method except [watch, tend_memory, work_through_queue, timed_write] {
    every slot in 0..slot_count {
      if (old @lockouts).has_refused(slot) {
        @lockouts.has_refused(slot) and not was_lock_written(slot)
      }
    }
  }

  // A write is only added to the queue unasked along with news, which stays until it's cleared.
  claim every method except [watch, begin_review, tend_memory, work_through_queue, timed_write] {
    @has_news or (not old @has_news and @lockouts.has_queue_of(old @lockouts))
  }

  // Nothing else takes a write off the queue.
  claim every method except [watch, tend_memory, work_through_queue, timed_write] {
    every slot in 0..slot_count {
      if (old @lockouts).is_queued(slot) { @lockouts.is_queued(slot) }
    }
  }

  // No lockout is ever shortened.
  claim every method except [watch] {
    every slot in 0..slot_count { @lockouts.ends[slot] >= old @lockouts.ends[slot] }
  }

spec fn Radio.has_listened(self, channel: Channel, since: Duration, now: Duration) -> Bool {
  every slot in 0..slot_count {
    if channel.has(slot) { @periods[slot] is some(period) and since + period <= now }
  }
}

spec fn Radio.is_past_lockouts(self, channel: Channel, now: Duration) -> Bool {
  every slot in 0..slot_count {
    if channel.has(slot) {
      @lockouts.ends[slot] <= now
        and @periods[slot] is some(period)
        and @lockouts.ends[slot] + period <= now
    }
  }
}

// Each slot whose cell didn't read as erased is locked out as if its radar had been heard just now.
pub spec fn Radio.has_restarted_lockouts(self) -> Bool {
  any Chip.now() returned now {
    every slot in 0..slot_count {
      Nvram.read(slot) returned some(erased)
        or @lockouts.ends[slot] == now + @rules.move_time + @rules.lockout
    }
  }
}

pub fn Radio.start(take rules: Rules, channel: Channel) -> Radio {
  claim result.rules == old rules
  claim result.has_restarted_lockouts()
  claim result.permit == :silent
  claim result.main.since == result.main.listener.tuned_at
  claim result.spare.since == result.spare.listener.tuned_at

  // Each receiver is tuned to the channel in its record, and its listening starts after that.
  claim before Chip.tune(_, to) { to == channel }
  claim result.channel() == channel and result.spare_channel() == channel
  claim every receiver: Receiver {
    any Listener.start(started, _, _) returned listener {
      started == receiver and result.watch(receiver).listener == listener
    }
  }

  var periods: Periods = [none; slot_count]
  for slot in 0..slot_count { periods[slot] = rules.listening(slot) }

  // Whatever was detected before the reset was detected before now.
  now = Chip.now()
  lockouts = Lockouts.load(now + rules.move_time + rules.lockout)
  main = start_watch(:main, channel, rules)
  spare = start_watch(:spare, channel, rules)
  Radio { rules, periods, lockouts, main, spare, checked_at: now }
}

fn start_watch(receiver: Receiver, channel: Channel, rules: Rules) -> Watch {
  listener = Listener.start(receiver, channel, rules.patterns)
  Watch { since: listener.tuned_at, listener }
}

pub fn Radio.channel(self) -> Channel { @main.listener.channel }

pub fn Radio.spare_channel(self) -> Channel { @spare.listener.channel }

// Clears the news, which the caller is about to act on, and settles whether a radar is traced.
pub fn Radio.begin_review(edit self, tracing: Tracing?) { (@has_news, @tracing) = (false, tracing) }

// After radar, this is the latest time to start retuning. It leaves one gap to do that in.
pub fn Radio.last_call(self) -> Duration? {
  match @permit {
    :silent | :open => none
    :closing(deadline) => deadline - @rules.announcement_gap
    :closed => 0s
  }
}

// Returns when a channel that's been listened to from `since` may be used, or none if it never may.
// Listening during a lockout doesn't count.
fn Radio.ready_at(self, channel: Channel, since: Duration) -> Duration? {
  claim if result is some(ready) {
    @has_listened(channel, since, ready) and @is_past_lockouts(channel, ready)
  }

  var ready = since
  for slot in channel.first..channel.last() + 1 {
    ready = max(ready, max(since, @lockouts.ends[slot]) + try @periods[slot])
  }

  ready
}

// Returns when the radio can first transmit, if it stays where it is.
pub fn Radio.ready(self) -> Duration { @ready_at(@channel(), @main.since) else end_of_time }

// Returns when the radio could first transmit on a channel, if it moved there now.
pub fn Radio.ready_if_moved(self, channel: Channel, now: Duration) -> Duration {
  max(now, @ready_at(channel, @heard_since(channel) else now) else end_of_time)
}

pub fn Radio.is_shared(self, channel: Channel) -> Bool {
  claim result == not every slot in 0..slot_count {
    if channel.has(slot) { @rules.listening(slot) == 0s }
  }

  @periods[channel.first..=channel.last()].any(period => period != 0s)
}

// Returns the time since which one of the receivers has been listening to all of a channel.
fn Radio.heard_since(self, channel: Channel) -> Duration? {
  match (@main.listener.channel.covers(channel), @spare.listener.channel.covers(channel)) {
    (true, true) => min(@main.since, @spare.since)
    (true, false) => @main.since
    (false, true) => @spare.since
    (false, false) => none
  }
}

// Reads a batch of reports, and returns true if that was all of them. Only then can the listening
// period be complete, since a radar's pulses might be among the rest.
pub fn Radio.catch_up(edit self) -> Bool {
  claim Chip.next_report.calls.size <= batch_size and Radio.hear.calls.size <= batch_size
  claim if result {
    last Chip.next_report returned :empty
  } else {
    Chip.next_report.calls.size == batch_size
  }

  // Listening is judged by a time from before the queue was found empty.
  claim before Radio.open_if_ready(_, time) {
    last Chip.now returned now
      and time == now
      and after Chip.now() returned _ { Chip.next_report called }
  }

  // No report is read and then dropped.
  claim after Chip.next_report() returned :pulse(pulse) { Radio.hear(report: pulse) called }
  claim after Chip.next_report() returned :overflow { Radio.listen_again called }

  // Once the queue has been empty, no report can pass for one from before a retune.
  claim if result {
    @main.listener.earliest >= @main.listener.tuned_at
      and @spare.listener.earliest >= @spare.listener.tuned_at
  }

  claim if old @permit == :silent { @last_call() is none }
  claim @checked_at == old @checked_at or any Chip.now() returned now { now == @checked_at }

  for _ in 0..batch_size {
    invariant @permit.is_no_looser_than(old @permit)

    now = Chip.now()
    match Chip.next_report() {
      :empty => {
        @main.listener.was_drained()
        @spare.listener.was_drained()
        @open_if_ready(now)
        return true
      }
      :overflow => @listen_again()
      :pulse(report) => @hear(report)
    }
  }

  false
}

fn Radio.open_if_ready(edit self, now: Duration) {
  if @permit == :silent and @ready_at(@channel(), @main.since) is some(ready) and ready <= now {
    @checked_at = now
    @permit = :open
  }
}

// We may have missed a radar, so no listening so far counts. A radio that was leaving can't
// announce any more, but still has to go.
fn Radio.listen_again(edit self) {
  claim @permit == if (old self).last_call() is none { :silent } else { :closed }
  claim last Chip.now returned now and @main.since == now and @spare.since == now

  now = Chip.now()
  @permit = if @last_call() is none { :silent } else { :closed }
  @main.since = now
  @spare.since = now
  @has_news = true
  Logbook.reports_lost()
}

fn Radio.watch(self, receiver: Receiver) -> edit Watch {
  if receiver == :main { @main } else { @spare }
}

fn Radio.hear(edit self, report: PulseReport) {
  spec listener = (old self).watch(report.receiver).listener

  // On a channel that's shared with radar, each fresh pulse is shown to every pattern.
  claim not (old self).is_shared(listener.channel) or Listener.read(report: report) called
  claim before Listener.read(reader, _, _) { reader.receiver == report.receiver }
  claim before Listener.read(_, _, time) { last Chip.now returned now and time == now }
  claim before Listener.hear(hearer, _, _) { hearer.receiver == report.receiver }
  claim after Listener.read(_, _, _) returned :impossible { Radio.listen_again called }
  claim after Listener.read(_, _, _) returned :fresh(fresh) {
    every number in 0..(old @rules).patterns.size {
      Listener.hear(pattern: number, pulse: fresh) called
    }
  }

  claim Listener.hear.calls.size <= (old @rules).patterns.size
  claim after Listener.hear(_, _, _) returned some(found) {
    Radio.give_way(receiver: report.receiver, detection: found) called
  }

  claim @permit.is_no_looser_than(old @permit)

  @precision = if report.span is none or @precision == :vague { :vague } else { :exact }
  channel = @watch(report.receiver).listener.channel
  matters = @is_shared(channel)
    or (@tracing is some(tracing) and tracing.suspects(report, channel, @lockouts))
  if not matters { return }

  match @watch(report.receiver).listener.read(report, Chip.now()) {
    :stale => {}
    :impossible => @listen_again()
    :fresh(pulse) => for pattern in 0..@watch(report.receiver).listener.pattern_count() {
      detection = @watch(report.receiver).listener.hear(pattern, pulse) else continue
      @give_way(report.receiver, detection)
    }
  }
}

fn Radio.give_way(edit self, receiver: Receiver, detection: Detection) {
  proved require detection.is_all_after(@watch(receiver).listener.tuned_at)
  spec move_by = detection.at + (old @rules).move_time

  claim every slot in 0..slot_count {
    if slot_span(slot).overlaps(detection.span) { @lockouts.ends[slot] >= move_by + @rules.lockout }
  }

  // Its cells are written, or else the retune is due, and they're written after that. One that
  // has refused is queued to be tried again, unless a detection did that in the last second.
  claim every slot in 0..slot_count {
    if slot_span(slot).overlaps(detection.span) {
      (old @lockouts).is_marked(slot)
        or was_lock_written(slot)
        or @lockouts.owes(slot)
        or @lockouts.awaits_retry(slot)
        or ((old @lockouts).has_refused(slot)
          and any Chip.now() returned now { now < (old @lockouts).extra_retry_from(slot) })
    }
  }

  // It queues a cell no more often than that.
  claim every slot in 0..slot_count {
    (@lockouts.is_queued(slot) == (old @lockouts).is_queued(slot)
        and @lockouts.extra_retry_from(slot) == (old @lockouts).extra_retry_from(slot))
      or (@lockouts.is_queued(slot)
        and any Chip.now() returned now {
          now >= (old @lockouts).extra_retry_from(slot)
            and @lockouts.extra_retry_from(slot) == now + 1s
        })
  }

  // Any announcements are over before that lockout begins.
  claim if @channel().span().overlaps(detection.span) {
    @permit is :silent | :closed or (@permit is :closing(time) and time <= move_by)
  }

  // A radio that was on the air has to leave, and no write may start after its last call to do so.
  spec has_to_leave =
    old @permit != :silent and (old self).channel().span().overlaps(detection.span)
  spec leave_at = max(move_by - (old @rules).announcement_gap, 0s)

  claim if has_to_leave { @last_call() is some(time) and time <= leave_at }
  claim before Nvram.write(_, _) {
    if has_to_leave { last Chip.now returned now and now < leave_at }
  }

  claim before Nvram.write(_, _) {
    if (old self).last_call() is some(time) { last Chip.now returned now and now < max(time, 0s) }
  }

  claim @permit.is_no_looser_than(old @permit)
  claim Logbook.radar(receiver, detection) called

  deadline = detection.at + @rules.move_time
  if @channel().span().overlaps(detection.span) {
    @permit = match @permit {
      :silent | :closed => @permit
      :open => :closing(deadline)
      :closing(earlier) => :closing(min(earlier, deadline))
    }
  }

  // Retries aren't made here, since the reports that are waiting may hold a radar to leave.
  last_call = @last_call()
  read_at = Chip.now()
  prove any Chip.now() returned now { now == read_at }
  @lockouts.block(detection.span, deadline + @rules.lockout, read_at)
  if not @lockouts.write_owed(until: last_call) { @permit = :closed }
  @has_news = true
  Logbook.radar(receiver, detection)
}

// Sends a frame and returns true, unless the radio is pausing, has to be silent or has reports left
// to read.
pub fn Radio.send(edit self, frame: [u8]) -> Bool {
  claim before Chip.transmit(_) { last Chip.next_report returned :empty }
  claim before Chip.transmit(_) {
    any Chip.now() returned now { now >= old @pause_end }
  }

  claim result == Chip.transmit called
  claim result or @pause_end == old @pause_end

  is_pausing = Chip.now() < @pause_end
  if not @catch_up() or is_pausing or @permit != :open { return false }
  @transmit(frame)
  true
}

fn Radio.transmit(edit self, frame: [u8]) {
  proved require @has_listened(@channel(), @main.since, @checked_at)
  proved require @is_past_lockouts(@channel(), @checked_at)

  // The main receiver is told that it was deaf, from the time just before to the time just after.
  claim before Chip.transmit(_) { Chip.now.calls.size == 1 }
  claim after Chip.transmit(_) returned _ { Chip.now called }
  claim Chip.now.calls.first()?.result is some(from)
    and last Chip.now returned to
    and @main.listener.deafness.ends_with(from, to)

  // Where there may be radar, it then gets its share of the time to listen.
  claim Chip.now.calls.first()?.result is some(from)
    and last Chip.now returned to
    and @pause_end
      == if @is_shared(@channel()) {
        to + pause_after(to - from, @rules.airtime_percent)
      } else {
        old @pause_end
      }

  start = Chip.now()
  Chip.transmit(frame)
  end = Chip.now()
  @main.listener.was_deaf(start, end)
  if @is_shared(@channel()) {
    @pause_end = end + pause_after(end - start, @rules.airtime_percent)
  }
}

// Returns the shortest pause that keeps a frame to its share of the time.
fn pause_after(frame: Duration, percent: AirtimePercent) -> Duration {
  spec with_pause = frame.micros() + result.micros()

  claim if frame >= 0s and result < end_of_time {
    (with_pause - 1) * percent < frame.micros() * 100 <= with_pause * percent
  }

  micros = frame.micros().mul_div(100 - percent, percent, :ceiling) else return end_of_time
  micros * 1us
}

// Announces a move, if the radio may transmit and would still be gone in time.
pub fn Radio.announce(edit self, notice: Notice) {
  claim before Chip.announce(_) { last Chip.next_report returned :empty }
  claim Chip.announce.calls.size <= 1
  claim before Radio.transmit_notice(_, _, time) { last Chip.now returned now and time == now }

  if not @catch_up() or @permit is :silent | :closed { return }

  now = Chip.now()
  if @permit is :closing(deadline) and now + @rules.announcement_gap > deadline { return }
  @transmit_notice(notice, now)
}

fn Radio.transmit_notice(edit self, notice: Notice, now: Duration) {
  proved require @has_listened(@channel(), @main.since, @checked_at)
  proved require @is_past_lockouts(@channel(), @checked_at)
    or (@permit is :closing(deadline) and now + @rules.announcement_gap <= deadline)

  // An announcement deafens the main receiver too.
  claim after Chip.announce(_) returned _ { Chip.now called }
  claim last Chip.now returned to and @main.listener.deafness.ends_with(now, to)

  Chip.announce(notice)
  @main.listener.was_deaf(now, Chip.now())
}

// Listening that either receiver has done on the new channel still counts, unless there are unread
// reports. Those are about to become stale, and may have had a radar in them.
pub fn Radio.retune(edit self, receiver: Receiver, channel: Channel) {
  claim before Radio.switch(_, _, _, keeps_listening) {
    not keeps_listening or last Chip.next_report returned :empty
  }

  claim if receiver == :main {
    @permit == :silent and @channel() == channel and @pause_end == 0s
  } else {
    @permit.keeps_deadline_of(old @permit) and @channel() == (old self).channel()
  }

  claim if receiver == :spare { @spare_channel() == channel or @last_call() is not none }
  claim if old @permit == :silent { @last_call() is none }
  claim if receiver == :main { Chip.tune(:main, channel) called }
  claim before Chip.tune(tuned, to) { tuned == receiver and to == channel }

  keeps_listening = @catch_up()

  // There may only be time for one retune, so the spare waits while the main receiver has to leave.
  if receiver == :spare and @last_call() is not none { return }
  @switch(receiver, channel, keeps_listening)
}

fn Radio.switch(edit self, receiver: Receiver, channel: Channel, keeps_listening: Bool) {
  // Listening is counted from the retune, unless a receiver was already on all of the new channel.
  claim @watch(receiver).since == @watch(receiver).listener.tuned_at
    or (keeps_listening and any other: Receiver {
      (old self).watch(other).listener.channel.covers(channel)
        and @watch(receiver).since == (old self).watch(other).since
    })

  // The writes that were put off for this retune come right after it.
  claim before Nvram.write(_, _) { Chip.tune(:main, channel) called }
  claim every slot in 0..slot_count {
    if (old @lockouts).owes(slot) { @lockouts.owes(slot) or was_lock_written(slot) }
  }

  inherited = if keeps_listening { @heard_since(channel) } else { none }
  edit watch = @watch(receiver)
  watch.listener.retune(channel)
  watch.since = inherited else watch.listener.tuned_at

  if receiver == :main {
    @permit = :silent
    @pause_end = 0s
    _ = @lockouts.write_owed()
  }
}
