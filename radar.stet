// A wireless router's driver for the channels that it shares with weather radar. It listens before
// it transmits, and when it finds radar it announces a move and narrows or retunes the radio. A
// second receiver checks a spare channel in advance, so that most moves cost no wait.

pub module

must only panic explicitly

import ./band { Channel, slot_count }
import ./driver/lockouts { Lockouts }
import ./driver/menu { Choice, Menu }
import ./driver/move { Move, plan }
import ./driver/radio { Radio }
import ./driver/tracing { Tracing }
import ./hardware { Chip, Notice }
import ./rules { Rules }

// These are the only ways to the air, and each has to prove that it's allowed.
claim never uses Chip.transmit except [Radio.transmit]
claim never uses Chip.announce except [Radio.transmit_notice]

// How often we look for a better channel and for lockouts that are over, if nothing else happens.
const review_interval = 1s

pub type StartError = not_allowed(Channel) | no_patterns

pub StartError is Shown {
  fn text(self) -> Text {
    match self {
      :not_allowed(channel) => "the rules don't allow channel {channel}"
      :no_patterns => "the rules share a channel with radar, but have no pattern to look for"
    }
  }
}

// `waiting` is for a lockout or a listening period, and holds when it should be over.
pub type State = waiting(Duration) | on_air | moving(Notice)

// It's unique because a copy wouldn't know of the radar that the original goes on to find.
pub unique type Driver {
  radio: Radio,
  menu: Menu,
  move: Move? = none,
  has_new_home: Bool = false,  // The owner has chosen one since the last review.
  review_at: Duration = 0s,    // Each poll works this out, and a new home brings it forward.
}
  // A move to a channel that's too wide is planned again before it's carried out.
  claim if @move is some(move) and not @has_new_home {
    move.notice.to.width.slots <= @menu.home.width.slots
  }

  // A radio that isn't retuned is already where it said that it would be.
  claim if @move is some(move) and move.ending == :stay { move.notice.to == @radio.channel() }

// Takes charge of the chip after a reset. The radio uses `home` whenever it can, and never a wider
// channel.
pub fn Driver.start(take rules: Rules, home: Channel) -> Driver fails StartError
    uses hardware.Chip, hardware.Nvram {
  claim if succeeds {
    result.radio.rules == old rules and result.radio.has_restarted_lockouts()
  }

  // Starting can't spoil a saved lockout.
  claim never uses hardware.Nvram.write

  menu = Menu.of(home, rules) else fail StartError.not_allowed(home)

  // Every listening period would pass, and the radio would transmit over any radar.
  if rules.patterns.is_empty() and rules.allowed.any(allowance => allowance.listening > 0s) {
    fail StartError.no_patterns
  }

  Driver { radio: Radio.start(rules, home), menu }
}

// The channel that the radio uses whenever it can.
pub fn Driver.home(self) -> Channel { @menu.home }

// Changes the home channel until the next reset, and asks for a poll at once, which acts on it.
pub fn Driver.set_home(edit self, home: Channel) fails StartError uses nothing {
  // Listening, lockouts and any deadline for leaving are all the radio's.
  claim identical(@radio, old @radio)
  claim @move?.next_announcement == old @move?.next_announcement

  claim if succeeds { @home() == home }
  claim if fails or home == (old self).home() {
    identical(self, old self)
  } else {
    @radio.rules.allows(home) and @next_poll() <= 0s
  }

  if home == @home() { return }

  @menu = Menu.of(home, @radio.rules) else fail StartError.not_allowed(home)
  @has_new_home = true
  @review_at = 0s
}

// Reads the chip's reports, and does whatever is due. Call it when the chip has a report, and when
// its clock reaches `next_poll`.
pub fn Driver.poll(edit self) uses hardware.Chip, hardware.Logbook, hardware.Nvram {
  // Nothing can retune, take a report or write a cell without the driver's records knowing of it.
  claim never uses Chip.tune except [Radio.retune]
  claim never uses Chip.next_report except [Radio.catch_up]
  claim never uses hardware.Nvram.write except [Lockouts.write_owed, Radio.timed_write]

  // Neither receiver goes to a channel that's wider than its home, and no move leaves it on one.
  // The spare only waits to narrow if there's new radar to leave.
  claim @home() == (old self).home()
  claim before Chip.tune(_, to) { to.width.slots <= (old self).home().width.slots }
  claim if @move is none and (old @move is not none or Driver.review called) {
    @channel().width.slots <= @home().width.slots and @has_narrowed_spare()
  }

  // Lockouts are erased by the chip's clock, and never by a time that's still to come.
  claim before Radio.tend_memory(_, time, _, _) {
    any Chip.now() returned now { time == now }
  }

  // Every detection has been written, or at least tried, by the time that the host has control.
  claim @radio.lockouts.owes_nothing()

  // So has each queued write, unless the host is asked back before another write could end. A poll
  // that has no call to see to the memory adds none.
  claim every slot in 0..slot_count {
    not @radio.lockouts.is_queued(slot)
      or ((old @radio.lockouts).is_queued(slot) and Radio.tend_memory never called)
      or @radio.has_news
      or any Chip.now() returned now { @next_poll() <= now + @radio.write_time }
  }

  // If the radio still has to leave, there's time for that, and the host is asked back before then.
  claim if @radio.last_call() is some(time) {
    last Chip.now returned now and now < time and @next_poll() <= time
  }

  // It always reads reports, and a review that's due is only put off by those that are left.
  claim Radio.catch_up called
  claim Driver.review called
    or Radio.catch_up returned false
    or any Chip.now() returned now { now < (old self).review_at }

  // The host is asked back in time for the next review.
  claim if last Driver.review returned time { @review_at <= time }

  // While a cell refuses its lockout, it's asked back for the next round too, or else at once.
  claim Radio.tend_memory never called
    or (every slot in 0..slot_count { not @radio.lockouts.has_refused(slot) })
    or @review_at <= @radio.next_round
    or any Chip.now() returned now { @review_at == now }

  // Neither a move nor unread reports keep it from seeing to the memory.
  claim Radio.tend_memory called
    or (not old @radio.has_news and any Chip.now() returned now { now < (old self).review_at })

  is_caught_up = @radio.catch_up()
  now = Chip.now()
  if not is_caught_up or @radio.has_news or now >= @review_at {
    // Choices wait until all the reports are in.
    @review_at = if is_caught_up { @review(now) } else { now }

    // A move puts off erasures, and its retries fit in between the announcements and the retune.
    is_moving = @move is not none or @radio.last_call() is not none
    until = if is_moving { @next_poll() } else { none }
    round = @radio.tend_memory(now, may_erase: is_caught_up and not is_moving, until: until)
    @review_at = min(@review_at, round else @review_at)
  }

  // Leaving can't wait. This comes last, since the steps above may find radar and spend time saving
  // it.
  if @radio.last_call() is some(time) {
    later = Chip.now()
    if later >= time { @review_at = @review(later) }
  }
}

pub fn Driver.next_poll(self) -> Duration {
  claim result <= max(@review_at, 0s)

  if @radio.has_news { 0s } else { min(@review_at, @radio.last_call() else @review_at) }
}

// Returns when the last frame's pause ends, or a time that's already come if none is running.
pub fn Driver.next_send(self) -> Duration { @radio.pause_end }

// Sends a frame and returns true, or returns false if the radio is pausing to listen or has to be
// silent for now. Either way, it then polls.
pub fn Driver.send(edit self, frame: [u8]) -> Bool
    uses hardware.Chip, hardware.Logbook, hardware.Nvram {
  claim never uses Chip except [Radio.send, Driver.poll]
  claim last Radio.send returned answer and result == answer
  claim before Chip.transmit(sent) { sent == frame }
  claim after Radio.send(_, _) returned _ { Driver.poll called }

  is_sent = @radio.send(frame)
  @poll()
  is_sent
}

pub fn Driver.channel(self) -> Channel { @radio.channel() }

// The channel that the second receiver is listening to.
pub fn Driver.spare(self) -> Channel { @radio.spare_channel() }

pub fn Driver.state(self) -> State {
  if @move is some(move) { return :moving(move.notice) }
  if @radio.permit == :open { :on_air } else { :waiting(@radio.ready()) }
}

// Returns when the last lockout of any part of a channel ends or ended, or 0s if it has had none.
pub fn Driver.lockout_end(self, channel: Channel) -> Duration { @radio.lockouts.end_of(channel) }

spec fn Driver.has_narrowed_spare(self) -> Bool {
  @spare().width.slots <= @home().width.slots or @radio.last_call() is not none
}

// The time after which it's too late to tell clients that a move has changed.
spec fn Driver.departure(self, move: Move) -> Duration {
  min(move.notice.at, @radio.last_call() else move.notice.at)
}

spec fn Driver.announces(self) -> Bool {
  @radio.permit != :silent and @radio.rules.announcements > 0 and @radio.rules.announcement_gap > 0s
}

// Chooses the channels, and takes any step that's due. Returns when to do that again.
fn Driver.review(edit self, now: Duration) -> Duration {
  claim if (old @radio).last_call() is some(time) and now >= time {
    @radio.last_call() is none and result == now
  }

  claim @move is not none or @channel().width.slots <= @home().width.slots
  claim @move is not none or @has_narrowed_spare()

  // Until the radio retunes, each announcement is followed by its gap. That only gives way to a
  // change of destination that would otherwise be announced too late.
  claim Chip.announce.calls.size <= 1
  claim if Chip.announce called {
    @move is some(move) and move.next_announcement >= now + @radio.rules.announcement_gap
  }

  claim if old @move is some(begun) and now < begun.next_announcement {
    (Chip.announce never called
        and (Radio.retune(receiver: :main) called
          or (@move is some(move) and move.next_announcement >= begun.next_announcement)))
      or (now < (old self).departure(begun) <= begun.next_announcement
        and not (@move is some(move) and move.notice.to == begun.notice.to))
  }

  // Clients leave at the time that they were given, so a change before then is announced before
  // then, and before any last call.
  claim if old @move is some(begun)
      and now < (old self).departure(begun)
      and (old self).announces() {
    @move is some(move)
      and (move.notice.to == begun.notice.to
        or Radio.announce(notice: move.notice) called
        or result <= move.next_announcement < (old self).departure(begun))
  }

  @radio.begin_review(@tracing(now))
  @move = plan(@move, @has_new_home, @main_choice(now), @radio, now)
  @has_new_home = false

  move = @move else return @stay_put(now)
  @move = move.carry_out(edit @radio, now)
  if @move is some(rest) { rest.next_step(now) } else { @end_move(now) }
}

// The spare narrows with the radio, since another move may begin before it's next placed. The next
// review is due at once, to choose from where the radio now is.
fn Driver.end_move(edit self, now: Duration) -> Duration {
  claim result == now and @has_narrowed_spare()

  if @menu.is_too_wide(@spare()) { @place_spare(now) }
  now
}

// With no move to make, there's time to retune the spare. Returns when to review again.
fn Driver.stay_put(edit self, now: Duration) -> Duration {
  claim result <= now + 1s and @has_narrowed_spare()
  claim @channel() == (old self).channel()

  @place_spare(now)
  var next = now + review_interval
  if @radio.permit != :open { next = min(next, @radio.ready()) }
  if @tracing(now) is some(tracing) { next = min(next, tracing.next_release(@radio, now)) }
  next
}

// A spare with nothing to check stays where it is, unless that's too wide. It would lock out more
// than home there.
fn Driver.place_spare(edit self, now: Duration) {
  claim @has_narrowed_spare() and @menu == old @menu and @move == old @move

  resting = if @menu.is_too_wide(@spare()) { @home() } else { @spare() }
  best = @spare_choice(now) else resting
  if best != @spare() { @radio.retune(:spare, best) }
}

// Each choice asks afresh, since a retune reads reports, and those can begin or end the tracing.
fn Driver.tracing(self, now: Duration) -> Tracing? { Tracing.of(@menu, @radio, now) }

fn Driver.main_choice(self, now: Duration) -> Choice {
  tracing = @tracing(now) else return @menu.main_choice(@radio, now)
  tracing.main_choice(@menu, @radio, now)
}

fn Driver.spare_choice(self, now: Duration) -> Channel? {
  tracing = @tracing(now) else return @menu.spare_choice(@radio, now)
  tracing.spare_choice(@menu, @radio, now)
}
