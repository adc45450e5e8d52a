// Picks channels. A poor choice costs time or speed, but can't make the radio transmit when it
// mustn't, since the radio checks that for itself. While a radar is traced, tracing.stet chooses
// from this menu in its own way.

must only panic explicitly

import ./radio { Radio }
import ../band
import ../band { Channel }
import ../rules { Rules }

// The channel that the owner asked for, and every allowed one that's no wider.
pub type Menu {
  pub readonly home: Channel,
  pub readonly channels: List<Channel>,

  // There's a channel outside home that isn't shared, and so is always ready.
  pub readonly has_refuge: Bool,
}
  claim every channel in @channels { channel.width.slots <= @home.width.slots }

// Returns none if the home channel isn't allowed.
pub fn Menu.of(home: Channel, rules: Rules) -> Menu? {
  claim if result is some(menu) { menu.home == home and rules.allows(home) }

  channels = band.channels.filter(channel => {
    channel.width.slots <= home.width.slots and rules.allows(channel)
  })

  has_refuge = channels.any(it => not home.has(it.first) and rules.listening(it.first) == 0s)
  if channels.has(home) { Menu { home, channels, has_refuge } } else { none }
}

pub fn Menu.is_too_wide(self, channel: Channel) -> Bool { channel.width.slots > @home.width.slots }

// Less is better. The home channel comes first, and then the wider ones.
fn Menu.rank(self, channel: Channel) -> Int {
  if channel == @home { 0 } else { 1 + @home.width.slots - channel.width.slots }
}

// Where the main receiver is best off, and whether that's reason enough to begin a move.
pub data Choice { channel: Channel, is_worth_moving: Bool }

pub fn Menu.main_choice(self, radio: Radio, now: Duration) -> Choice {
  claim result.channel.width.slots <= @home.width.slots
  claim result.is_worth_moving or radio.channel().width.slots <= @home.width.slots

  channel = @best(radio, now)
  Choice { channel, is_worth_moving: @is_worth_moving(radio, channel, now) }
}

// What a channel would cost the main receiver. The first field that differs decides, and `false`
// comes before `true`.
type MainCost { is_avoided: Bool, ready: Duration, rank: Int, is_outside_own_channel: Bool }

MainCost is Ordered

// Returns the channel that's ready soonest, and the best of those. Narrowing wins a tie.
pub fn Menu.best(self, radio: Radio, now: Duration, avoiding: Channel? = none) -> Channel {
  claim result.width.slots <= @home.width.slots

  @channels.min_by(channel => {
    MainCost {
      is_avoided: channel == avoiding,
      ready: radio.ready_if_moved(channel, now),
      rank: @rank(channel),
      is_outside_own_channel: not radio.channel().covers(channel),
    }
  }) else @home
}

// Says whether the radio would be on the air sooner there, or as soon and on a better channel. Any
// move is worth it for a radio that's wider than its home.
pub fn Menu.is_worth_moving(self, radio: Radio, to: Channel, now: Duration) -> Bool {
  if @is_too_wide(radio.channel()) { return true }

  (radio.ready_if_moved(to, now), @rank(to)) < (max(now, radio.ready()), @rank(radio.channel()))
}

// What a channel would cost the spare, in the same way.
type SpareCost {
  is_useless: Bool,
  free_at: Duration,  // Listening only counts once any lockout is over.
  is_no_step_up: Bool,
  step_up_ready: Duration,  // Of the channels that would be a step up, the quickest comes first.
  rank: Int,
  ready: Duration,
  needs_retune: Bool,  // The spare stays put in a tie, so that its listening isn't thrown away.
}

SpareCost is Ordered

// Returns the channel to check in advance, or none if there's nothing to gain. It's either better
// than the main one, or clear of any radar that turns up there.
pub fn Menu.spare_choice(self, radio: Radio, now: Duration) -> Channel? {
  claim if result is some(channel) { channel.width.slots <= @home.width.slots }

  best = try @channels.min_by(channel => {
    ready = radio.ready_if_moved(channel, now)
    is_step_up = @rank(channel) < @rank(radio.channel())
    SpareCost {
      is_useless: not @is_useful_spare(radio, channel),
      free_at: max(now, radio.lockouts.end_of(channel)),
      is_no_step_up: not is_step_up,
      step_up_ready: if is_step_up { ready } else { now },
      rank: @rank(channel),
      ready,
      needs_retune: channel != radio.spare_channel(),
    }
  })

  if @is_useful_spare(radio, best) { best } else { none }
}

fn Menu.is_useful_spare(self, radio: Radio, channel: Channel) -> Bool {
  main = radio.channel()
  radio.is_shared(channel)
    and (@rank(channel) < @rank(main) or not channel.span().overlaps(main.span()))
}
