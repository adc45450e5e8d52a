// When the memory's queue is filled and written. lockouts.stet says which cells need a write.
//
// Once a second, a round queues the retries and the erasures. The queue is then written one cell at
// a time, so that a slow memory can't hold up the reports or a move.

part of radio

// Starts a round if one is due, and makes the queued writes that there's time for. During a move,
// `until` is its next step. Returns when the next round is due, or none if no cell needs a write.
pub fn Radio.tend_memory(edit self, now: Duration, may_erase: Bool, until: Duration?) -> Duration? {
  claim @channel() == (old self).channel()
  claim before Lockouts.write_queued(_, _, time) { time == now }

  // When the second is up, each cell that has refused its lockout is tried, or is queued to be.
  claim every slot in 0..slot_count {
    if now >= old @next_round
        and (old @lockouts).has_refused(slot)
        and now < old @lockouts.ends[slot] {
      was_lock_written(slot) or @lockouts.awaits_retry(slot)
    }
  }

  // A write is only left in the queue for something more urgent.
  claim @has_news or not old @has_news
  claim (every slot in 0..slot_count { not @lockouts.is_queued(slot) })
    or @has_news
    or (last Chip.now returned time and not @has_time_to_write(time, until))

  // While any cell still refuses, the next round comes within a second.
  claim @next_round == old @next_round or (now >= old @next_round and @next_round == now + 1s)
  claim every slot in 0..slot_count {
    if @lockouts.has_refused(slot) { result == @next_round }
  }

  // Each detection brings a review, so a long radar would otherwise keep a failing memory busy.
  is_due = now >= @next_round
  if is_due { @lockouts.queue_round(now, may_erase) }
  @work_through_queue(now, until)

  if not @lockouts.needs_any_write(now) { return none }
  if is_due { @next_round = now + retry_interval }
  @next_round
}

// Makes the queued writes that there's time for. They're slow, so it reads the reports before each
// one, and leaves the rest in the queue if there's something more urgent to do.
fn Radio.work_through_queue(edit self, now: Duration, until: Duration? = none) {
  claim before Lockouts.write_queued(_, _, time) { time == now }
  claim before Radio.timed_write(radio, _, _, start) {
    last Chip.now returned time
      and start == time
      and radio.has_time_to_write(start, until)
      and (radio.permit == :silent or last Chip.next_report returned :empty)
  }

  claim @lockouts.keeps_retries_of(old @lockouts, now)
  claim @has_news or not old @has_news
  claim @has_news
    or (last Chip.now returned time and not @has_time_to_write(time, until))
    or every slot in 0..slot_count { not @lockouts.is_queued(slot) }

  last_call = @last_call()
  for slot in 0..slot_count {
    invariant @has_news or every each in 0..slot { not @lockouts.is_queued(each) }
    invariant every each in 0..slot_count { @lockouts.ends[each] >= old @lockouts.ends[each] }

    if not @lockouts.is_queued(slot) { continue }

    // Unread reports may hold a radar whose move time is running, unless the radio is silent.
    is_informed = @catch_up() or @permit == :silent
    if not is_informed or @last_call() != last_call {
      @has_news = true
      return
    }

    start = Chip.now()
    if not @has_time_to_write(start, until) { return }
    @timed_write(slot, now, start)
  }
}

// Says whether a write that starts now should be over before `until`, and before the last call.
fn Radio.has_time_to_write(self, now: Duration, until: Duration?) -> Bool {
  end = now + @write_time
  not (until is some(limit) and end >= limit) and not (@last_call() is some(time) and end >= time)
}

fn Radio.timed_write(edit self, slot: Slot, now: Duration, start: Duration) {
  proved require not (@last_call() is some(time) and start >= time)
  claim last Chip.now returned end and @write_time == max(end - start, 0s)
  claim @has_news == old @has_news
  claim every each in 0..slot_count {
    @lockouts.is_queued(each) == ((old @lockouts).is_queued(each) and each != slot)
  }

  claim @lockouts.keeps_retries_of(old @lockouts, now)

  @lockouts.write_queued(slot, now)
  @write_time = max(Chip.now() - start, 0s)
}
