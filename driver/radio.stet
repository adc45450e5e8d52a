// The only code that transmits. It reads the chip's reports, and keeps the radio silent whenever
// the rules say so, whichever channels its caller picks.
//
// This file has the radio's state, the rules that always hold of it, and the tuning of its
// receivers. Each of its other jobs has a file in radio/.

must only panic explicitly

part radio/listening, radio/reports, radio/saving, radio/sending

import ./listener { Listener }
import ./lockouts { Lockouts, retry_interval, was_lock_written }
import ./permit { Permit }
import ./tracing { Tracing }
import ../band { Channel, Slot, slot_count, slot_span }
import ../evidence { Detection }
import ../hardware { Chip, Logbook, Notice, Nvram, PulseReport, Receiver, erased }
import ../rules { AirtimePercent, Rules, Wait }

const end_of_time: Duration = Duration.from_seconds(Int.max_value())

// What the chip has shown of itself since the reset. One pulse without frequencies makes it
// `vague`.
pub type Precision = unknown | exact | vague

// Each slot's listening period, or none if it isn't allowed.
type Periods = [Wait?; slot_count]

// A receiver, and the time since which its channel has been listened to without a break.
type Watch { listener: Listener, since: Duration }

spec fn Watch.follows(self, before: Watch) -> Bool {
  @listener.channel == before.listener.channel
    and @listener.tuned_at == before.listener.tuned_at
    and (@since == before.since or any Chip.now() returned now { @since == now })
}

pub type Radio {
  pub readonly rules: Rules,
  periods: Periods,
  pub readonly lockouts: Lockouts,
  main: Watch,
  spare: Watch,
  pub readonly permit: Permit = :silent,
  checked_at: Duration,                   // Every pulse up to this time has been dealt with.
  pub readonly pause_end: Duration = 0s,  // No frame may start before this.

  pub readonly write_time: Wait = 0s,      // How long the last queued write took.
  pub readonly next_round: Duration = 0s,  // When the writes that have failed are next queued.
  pub readonly precision: Precision = :unknown,

  // The last review placed the receivers by this, so their reports go by it until the next one.
  tracing: Tracing? = none,

  // Something happened that may change which channels are best, or what to do next.
  pub readonly has_news: Bool = true,
}
  claim every slot in 0..slot_count { @periods[slot] == @rules.listening(slot) }

  claim @main.listener.receiver == :main and @spare.listener.receiver == :spare
  claim @main.listener.looks_for(@rules.patterns) and @spare.listener.looks_for(@rules.patterns)

  // Nothing may be sent before the listening period is complete.
  claim if @permit is :open | :closing(_) {
    @has_listened(@main.listener.channel, @main.since, @checked_at)
  }

  // Short of a retune, listening is only ever started again, and from a time that the clock gave.
  claim every method except [watch, retune, switch] {
    @main.follows(old @main) and @spare.follows(old @spare)
  }

  // Data may only be sent once every lockout is over, and the channel was listened to after that.
  claim if @permit == :open { @is_past_lockouts(@main.listener.channel, @checked_at) }

  // Only a retune that's due can hold up the saving of a detection.
  claim @lockouts.owes_nothing() or @permit == :closed

  // No deadline for leaving is ever put off.
  claim every method except [watch] {
    if old @permit is :closing(earlier) and @permit is :closing(later) { later <= earlier }
  }

  // Nor is it dropped, except by retuning the main receiver.
  claim every method except [watch, retune, switch] { @permit.keeps_deadline_of(old @permit) }

  // Only a frame starts a pause, and only a retune of the main receiver cuts one short.
  claim every method except [watch, send, transmit] {
    @pause_end == old @pause_end or (@pause_end == 0s and Chip.tune(receiver: :main) called)
  }

  claim every method except [watch] { @rules == old @rules }
  claim every method except [watch] { @lockouts.is_marked_only_by_writes(old @lockouts) }
  claim every method except [watch, tend_memory, work_through_queue, timed_write] {
    @lockouts.is_saved_only_by_writes(old @lockouts)
  }

  // However often radar is detected, only the queue tries a cell that has refused a write.
  claim every method except [watch, tend_memory, work_through_queue, timed_write] {
    every slot in 0..slot_count {
      if (old @lockouts).has_refused(slot) {
        @lockouts.has_refused(slot) and not was_lock_written(slot)
      }
    }
  }

  // A write is only added to the queue unasked along with news, which stays until it's cleared.
  claim every method except [watch, begin_review, tend_memory, work_through_queue, timed_write] {
    @has_news or (not old @has_news and @lockouts.has_queue_of(old @lockouts))
  }

  // Nothing else takes a write off the queue.
  claim every method except [watch, tend_memory, work_through_queue, timed_write] {
    every slot in 0..slot_count {
      if (old @lockouts).is_queued(slot) { @lockouts.is_queued(slot) }
    }
  }

  // No lockout is ever shortened.
  claim every method except [watch] {
    every slot in 0..slot_count { @lockouts.ends[slot] >= old @lockouts.ends[slot] }
  }

// Each slot whose cell didn't read as erased is locked out as if its radar had been heard just now.
pub spec fn Radio.has_restarted_lockouts(self) -> Bool {
  any Chip.now() returned now {
    every slot in 0..slot_count {
      Nvram.read(slot) returned some(erased)
        or @lockouts.ends[slot] == now + @rules.move_time + @rules.lockout
    }
  }
}

pub fn Radio.start(take rules: Rules, channel: Channel) -> Radio {
  claim result.rules == old rules
  claim result.has_restarted_lockouts()
  claim result.permit == :silent
  claim result.main.since == result.main.listener.tuned_at
  claim result.spare.since == result.spare.listener.tuned_at

  // Each receiver is tuned to the channel in its record, and its listening starts after that.
  claim before Chip.tune(_, to) { to == channel }
  claim result.channel() == channel and result.spare_channel() == channel
  claim every receiver: Receiver {
    any Listener.start(started, _, _) returned listener {
      started == receiver and result.watch(receiver).listener == listener
    }
  }

  var periods: Periods = [none; slot_count]
  for slot in 0..slot_count { periods[slot] = rules.listening(slot) }

  // Whatever was detected before the reset was detected before now.
  now = Chip.now()
  lockouts = Lockouts.load(now + rules.move_time + rules.lockout)
  main = start_watch(:main, channel, rules)
  spare = start_watch(:spare, channel, rules)
  Radio { rules, periods, lockouts, main, spare, checked_at: now }
}

fn start_watch(receiver: Receiver, channel: Channel, rules: Rules) -> Watch {
  listener = Listener.start(receiver, channel, rules.patterns)
  Watch { since: listener.tuned_at, listener }
}

pub fn Radio.channel(self) -> Channel { @main.listener.channel }

pub fn Radio.spare_channel(self) -> Channel { @spare.listener.channel }

// Clears the news, which the caller is about to act on, and settles whether a radar is traced.
pub fn Radio.begin_review(edit self, tracing: Tracing?) { (@has_news, @tracing) = (false, tracing) }

// After radar, this is the latest time to start retuning. It leaves one gap to do that in.
pub fn Radio.last_call(self) -> Duration? {
  match @permit {
    :silent | :open => none
    :closing(deadline) => deadline - @rules.announcement_gap
    :closed => 0s
  }
}

fn Radio.watch(self, receiver: Receiver) -> edit Watch {
  if receiver == :main { @main } else { @spare }
}

// Listening that either receiver has done on the new channel still counts, unless there are unread
// reports. Those are about to become stale, and may have had a radar in them.
pub fn Radio.retune(edit self, receiver: Receiver, channel: Channel) {
  claim before Radio.switch(_, _, _, keeps_listening) {
    not keeps_listening or last Chip.next_report returned :empty
  }

  claim if receiver == :main {
    @permit == :silent and @channel() == channel and @pause_end == 0s
  } else {
    @permit.keeps_deadline_of(old @permit) and @channel() == (old self).channel()
  }

  claim if receiver == :spare { @spare_channel() == channel or @last_call() is not none }
  claim if old @permit == :silent { @last_call() is none }
  claim if receiver == :main { Chip.tune(:main, channel) called }
  claim before Chip.tune(tuned, to) { tuned == receiver and to == channel }

  keeps_listening = @catch_up()

  // There may only be time for one retune, so the spare waits while the main receiver has to leave.
  if receiver == :spare and @last_call() is not none { return }
  @switch(receiver, channel, keeps_listening)
}

fn Radio.switch(edit self, receiver: Receiver, channel: Channel, keeps_listening: Bool) {
  // Listening is counted from the retune, unless a receiver was already on all of the new channel.
  claim @watch(receiver).since == @watch(receiver).listener.tuned_at
    or (keeps_listening and any other: Receiver {
      (old self).watch(other).listener.channel.covers(channel)
        and @watch(receiver).since == (old self).watch(other).since
    })

  // The writes that were put off for this retune come right after it.
  claim before Nvram.write(_, _) { Chip.tune(:main, channel) called }
  claim every slot in 0..slot_count {
    if (old @lockouts).owes(slot) { @lockouts.owes(slot) or was_lock_written(slot) }
  }

  inherited = if keeps_listening { @heard_since(channel) } else { none }
  edit watch = @watch(receiver)
  watch.listener.retune(channel)
  watch.since = inherited else watch.listener.tuned_at

  if receiver == :main {
    @permit = :silent
    @pause_end = 0s
    _ = @lockouts.write_owed()
  }
}
