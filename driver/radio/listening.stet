// When a channel may be used, by the listening that it has had and by its lockouts.

part of radio

spec fn Radio.has_listened(self, channel: Channel, since: Duration, now: Duration) -> Bool {
  every slot in 0..slot_count {
    if channel.has(slot) { @periods[slot] is some(period) and since + period <= now }
  }
}

spec fn Radio.is_past_lockouts(self, channel: Channel, now: Duration) -> Bool {
  every slot in 0..slot_count {
    if channel.has(slot) {
      @lockouts.ends[slot] <= now
        and @periods[slot] is some(period)
        and @lockouts.ends[slot] + period <= now
    }
  }
}

// Returns when a channel that's been listened to from `since` may be used, or none if it never may.
// Listening during a lockout doesn't count.
fn Radio.ready_at(self, channel: Channel, since: Duration) -> Duration? {
  claim if result is some(ready) {
    @has_listened(channel, since, ready) and @is_past_lockouts(channel, ready)
  }

  var ready = since
  for slot in channel.first..channel.last() + 1 {
    ready = max(ready, max(since, @lockouts.ends[slot]) + try @periods[slot])
  }

  ready
}

// Returns when the radio can first transmit, if it stays where it is.
pub fn Radio.ready(self) -> Duration { @ready_at(@channel(), @main.since) else end_of_time }

// Returns when the radio could first transmit on a channel, if it moved there now.
pub fn Radio.ready_if_moved(self, channel: Channel, now: Duration) -> Duration {
  max(now, @ready_at(channel, @heard_since(channel) else now) else end_of_time)
}

pub fn Radio.is_shared(self, channel: Channel) -> Bool {
  claim result == not every slot in 0..slot_count {
    if channel.has(slot) { @rules.listening(slot) == 0s }
  }

  @periods[channel.first..=channel.last()].any(period => period != 0s)
}

// Returns the time since which one of the receivers has been listening to all of a channel.
fn Radio.heard_since(self, channel: Channel) -> Duration? {
  match (@main.listener.channel.covers(channel), @spare.listener.channel.covers(channel)) {
    (true, true) => min(@main.since, @spare.since)
    (true, false) => @main.since
    (false, true) => @spare.since
    (false, false) => none
  }
}

fn Radio.open_if_ready(edit self, now: Duration) {
  if @permit == :silent and @ready_at(@channel(), @main.since) is some(ready) and ready <= now {
    @checked_at = now
    @permit = :open
  }
}

// We may have missed a radar, so no listening so far counts.
fn Radio.listen_again(edit self) {
  claim @permit == if (old self).last_call() is none { :silent } else { :closed }
  claim last Chip.now returned now and @main.since == now and @spare.since == now

  now = Chip.now()
  @permit = @permit.after_lost_reports()
  @main.since = now
  @spare.since = now
  @has_news = true
  Logbook.reports_lost()
}
