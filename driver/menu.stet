// Picks channels. A poor choice costs time or speed, but can't make the radio transmit when it
// mustn't, since the radio checks that for itself.

must only panic explicitly

import ./radio { Radio }
import ../band
import ../band { Channel }
import ../rules { Rules }

// The channel that the owner asked for, and every allowed one that's no wider.
pub type Menu { pub readonly home: Channel, channels: List<Channel> }
  claim every channel in @channels { channel.width.slots <= @home.width.slots }

// Returns none if the home channel isn't allowed.
pub fn Menu.of(home: Channel, rules: Rules) -> Menu? {
  claim if result is some(menu) { menu.home == home and rules.allows(home) }

  channels = band.channels.filter(channel => {
    channel.width.slots <= home.width.slots and rules.allows(channel)
  })

  if channels.has(home) { Menu { home, channels } } else { none }
}

pub fn Menu.is_too_wide(self, channel: Channel) -> Bool { channel.width.slots > @home.width.slots }

// Less is better. The home channel comes first, and then the wider ones.
fn Menu.rank(self, channel: Channel) -> Int {
  if channel == @home { 0 } else { 1 + @home.width.slots - channel.width.slots }
}

// Returns the channel that's ready soonest, and the best of those. Narrowing wins a tie.
pub fn Menu.best(self, radio: Radio, now: Duration) -> Channel {
  claim result.width.slots <= @home.width.slots

  best = @channels.min_by(channel => {
    (radio.ready_if_moved(channel, now), @rank(channel), not radio.channel().covers(channel))
  })

  best else @home
}

// Says whether the radio would be on the air sooner there, or as soon and on a better channel. Any
// move is worth it for a radio that's wider than its home.
pub fn Menu.is_worth_moving(self, radio: Radio, to: Channel, now: Duration) -> Bool {
  if @is_too_wide(radio.channel()) { return true }

  (radio.ready_if_moved(to, now), @rank(to)) < (max(now, radio.ready()), @rank(radio.channel()))
}

// Returns the channel to check in advance, or none if there's nothing to gain. It's either better
// than the main one, or clear of any radar that turns up there. The spare stays put in a tie, so
// that its listening isn't thrown away.
pub fn Menu.best_spare(self, radio: Radio, now: Duration) -> Channel? {
  best = try @channels.min_by(channel => {
    // Of the channels that would be a step up, the quickest to check comes first.
    ready = radio.ready_if_moved(channel, now)
    step_up = if @rank(channel) < @rank(radio.channel()) { (0, ready) } else { (1, now) }
    (
      not @is_useful_spare(radio, channel),
      max(now, radio.lockouts.end_of(channel)),
      step_up,
      @rank(channel),
      ready,
      channel != radio.spare_channel(),
    )
  })

  if @is_useful_spare(radio, best) { best } else { none }
}

fn Menu.is_useful_spare(self, radio: Radio, channel: Channel) -> Bool {
  main = radio.channel()
  radio.is_shared(channel)
    and (@rank(channel) < @rank(main) or not channel.span().overlaps(main.span()))
}
