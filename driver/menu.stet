// Picks channels. A poor choice costs time or speed, but can't make the radio transmit when it
// mustn't, since the radio checks that for itself.
//
// If the chip can't locate pulses, a detection locks out all of its receiver's channel. A receiver
// on the whole of home would then keep both halves closed for as long as a radar came back to
// either. So while home has a lockout, we *trace* the radar: the receivers take separate parts of
// home, and only the part that has the radar is locked out again.

must only panic explicitly

import ./radio { Radio }
import ../band
import ../band { Channel }
import ../rules { Rules }

// The channel that the owner asked for, and every allowed one that's no wider.
pub type Menu {
  pub readonly home: Channel,
  channels: List<Channel>,
  has_refuge: Bool,  // There's a channel outside home that isn't shared, and so is always ready.
}
  claim every channel in @channels { channel.width.slots <= @home.width.slots }

// Returns none if the home channel isn't allowed.
pub fn Menu.of(home: Channel, rules: Rules) -> Menu? {
  claim if result is some(menu) { menu.home == home and rules.allows(home) }

  channels = band.channels.filter(channel => {
    channel.width.slots <= home.width.slots and rules.allows(channel)
  })

  has_refuge = channels.any(it => not home.has(it.first) and rules.listening(it.first) == 0s)
  if channels.has(home) { Menu { home, channels, has_refuge } } else { none }
}

pub fn Menu.is_too_wide(self, channel: Channel) -> Bool { channel.width.slots > @home.width.slots }

// Less is better. The home channel comes first, and then the wider ones.
fn Menu.rank(self, channel: Channel) -> Int {
  if channel == @home { 0 } else { 1 + @home.width.slots - channel.width.slots }
}

// Returns when the tracing of a radar ends or ended, or 0s if there's no call for it.
fn Menu.tracing_end(self, radio: Radio) -> Duration {
  if @has_refuge or @home.width == :mhz20 or not radio.is_shared(@home) { return 0s }

  end = radio.lockouts.end_of(@home)
  match radio.precision {
    :exact => 0s
    :vague => end

    // Nothing has been heard since the reset, so this leaves time to retune to home and lose no
    // listening there.
    :unknown => end - radio.rules.announcement_gap
  }
}

pub fn Menu.is_tracing(self, radio: Radio, now: Duration) -> Bool { now < @tracing_end(radio) }

// Returns when tracing next lets a receiver go elsewhere, or none if we aren't tracing.
pub fn Menu.next_release(self, radio: Radio, now: Duration) -> Duration? {
  if not @is_tracing(radio, now) { return none }

  (end, main_end) = (@tracing_end(radio), radio.lockouts.end_of(radio.channel()))
  if now < main_end { min(main_end, end) } else { end }
}

// Returns the channel that's ready soonest, and the best of those. Narrowing wins a tie.
pub fn Menu.best(self, radio: Radio, now: Duration) -> Channel {
  claim result.width.slots <= @home.width.slots

  is_tracing = @is_tracing(radio, now)
  best = @channels.min_by(channel => {
    (
      is_tracing and channel == @home,
      radio.ready_if_moved(channel, now),
      @rank(channel),
      not radio.channel().covers(channel),
    )
  }) else @home

  if is_tracing and radio.permit == :silent { @lookout(radio, best, now) } else { best }
}

// Returns where to wait for a channel's lockout to end. That takes in the rest of its half of home,
// if that's locked out for just as long, since the radar may be there.
fn Menu.lookout(self, radio: Radio, channel: Channel, now: Duration) -> Channel {
  end = radio.lockouts.end_of(channel)
  if now >= end or not @home.covers(channel) { return channel }

  around = @channels.filter(it => {
    it != @home and it.covers(channel) and radio.lockouts.end_of(it) == end
  })

  around.max_by(it => it.width.slots) else channel
}

// Says whether the radio would be on the air sooner there, or as soon and on a better channel. Any
// move is worth it for a radio that's wider than its home, or can trace a radar while it's locked
// out.
pub fn Menu.is_worth_moving(self, radio: Radio, to: Channel, now: Duration) -> Bool {
  if @is_too_wide(radio.channel()) { return true }
  if @is_tracing(radio, now) and now < radio.lockouts.end_of(radio.channel()) {
    return to != radio.channel()
  }

  (radio.ready_if_moved(to, now), @rank(to)) < (max(now, radio.ready()), @rank(radio.channel()))
}

// Returns where the spare should be, or none if there's nothing to gain.
pub fn Menu.best_spare(self, radio: Radio, now: Duration) -> Channel? {
  claim if result is some(channel) { channel.width.slots <= @home.width.slots }

  if @is_tracing(radio, now) {
    @channel_to_trace(radio, now)
  } else {
    @channel_to_check(radio, now)
  }
}

// Returns the widest part of home that the radar may be on, and that's clear of the main receiver.
// Each detection blocks the radar's own slot, so no lockout ends later than that one. While the
// radio is locked out, it may need a half, so the spare doesn't take the whole.
fn Menu.channel_to_trace(self, radio: Radio, now: Duration) -> Channel? {
  main = radio.channel()
  is_locked_out = now < radio.lockouts.end_of(main)
  parts = @channels.filter(it => {
    @home.covers(it) and not it.span().overlaps(main.span()) and not (is_locked_out and it == @home)
  })

  parts.max_by(it => (radio.lockouts.end_of(it), it.width.slots))
}

// Returns the channel to check in advance, or none if there's nothing to gain. It's either better
// than the main one, or clear of any radar that turns up there. The spare stays put in a tie, so
// that its listening isn't thrown away.
fn Menu.channel_to_check(self, radio: Radio, now: Duration) -> Channel? {
  best = try @channels.min_by(channel => {
    // Of the channels that would be a step up, the quickest to check comes first.
    ready = radio.ready_if_moved(channel, now)
    step_up = if @rank(channel) < @rank(radio.channel()) { (0, ready) } else { (1, now) }
    (
      not @is_useful_spare(radio, channel),
      max(now, radio.lockouts.end_of(channel)),
      step_up,
      @rank(channel),
      ready,
      channel != radio.spare_channel(),
    )
  })

  if @is_useful_spare(radio, best) { best } else { none }
}

fn Menu.is_useful_spare(self, radio: Radio, channel: Channel) -> Bool {
  main = radio.channel()
  radio.is_shared(channel)
    and (@rank(channel) < @rank(main) or not channel.span().overlaps(main.span()))
}
