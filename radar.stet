// A wireless router's driver for the channels that it shares with weather radar. It listens before
// it transmits, and when it finds radar it announces a move and narrows or retunes the radio. A
// second receiver checks a spare channel in advance, so that most moves cost no wait.

pub module

must only panic explicitly

import ./band { Channel, slot_count }
import ./driver/lockouts { Lockouts, retry_interval, was_lock_written }
import ./driver/menu { Menu }
import ./driver/radio { Radio }
import ./hardware { Chip, Notice }
import ./rules { Rules }

// These are the only ways to the air, and each has to prove that it's allowed.
claim never uses Chip.transmit except [Radio.transmit]
claim never uses Chip.announce except [Radio.transmit_notice]

// How often we look for a better channel and for lockouts that are over, if nothing else happens.
const review_interval = 1s

pub type StartError = not_allowed(Channel) | no_patterns

pub StartError is Shown {
  fn text(self) -> Text {
    match self {
      :not_allowed(channel) => "the rules don't allow channel {channel}"
      :no_patterns => "the rules share a channel with radar, but have no pattern to look for"
    }
  }
}

// `waiting` is for a lockout or a listening period, and holds when it should be over.
pub type State = waiting(Duration) | on_air | moving(Notice)

type Move {
  notice: Notice,
  next_announcement: Duration,
  is_overridden: Bool = false,  // The home channel has changed since this was planned.
  is_called_off: Bool = false,  // A new home keeps the radio where it is, and this only says so.
}

// It's unique because a copy wouldn't know of the radar that the original goes on to find.
pub unique type Driver {
  radio: Radio,
  menu: Menu,
  move: Move? = none,
  review_at: Duration = 0s,
  retry_at: Duration = 0s,  // When the writes that have failed are next queued.
}
  // A move to a channel that's too wide is planned again before it's carried out.
  claim if @move is some(move) and not move.is_overridden {
    move.notice.to.width.slots <= @menu.home.width.slots
  }

  // A radio that isn't retuned is already where it said that it would be.
  claim if @move is some(move) and move.is_called_off { move.notice.to == @radio.channel() }

// Takes charge of the chip after a reset. The radio uses `home` whenever it can, and never a wider
// channel.
pub fn Driver.start(take rules: Rules, home: Channel) -> Driver fails StartError
    uses hardware.Chip, hardware.Nvram {
  claim if succeeds {
    result.radio.rules == old rules and result.radio.has_restarted_lockouts()
  }

  // Starting can't spoil a saved lockout.
  claim never uses hardware.Nvram.write

  menu = Menu.of(home, rules) else fail StartError.not_allowed(home)

  // Every listening period would pass, and the radio would transmit over any radar.
  if rules.patterns.is_empty() and rules.allowed.any(allowance => allowance.listening > 0s) {
    fail StartError.no_patterns
  }

  Driver { radio: Radio.start(rules, home), menu }
}

// The channel that the radio uses whenever it can.
pub fn Driver.home(self) -> Channel { @menu.home }

// Changes the home channel until the next reset, and asks for a poll at once, which acts on it.
pub fn Driver.set_home(edit self, home: Channel) fails StartError uses nothing {
  // Listening, lockouts and any deadline for leaving are all the radio's.
  claim identical(@radio, old @radio)
  claim @move?.next_announcement == old @move?.next_announcement

  claim if succeeds { @home() == home }
  claim if fails or home == (old self).home() {
    identical(self, old self)
  } else {
    @radio.rules.allows(home) and @next_poll() <= 0s
  }

  if home == @home() { return }

  @menu = Menu.of(home, @radio.rules) else fail StartError.not_allowed(home)
  if edit @move is some(move) { move.is_overridden = true }
  @review_at = 0s
}

// Reads the chip's reports, and does whatever is due. Call it when the chip has a report, and when
// its clock reaches `next_poll`.
pub fn Driver.poll(edit self) uses hardware.Chip, hardware.Logbook, hardware.Nvram {
  // Nothing can retune, take a report or write a cell without the driver's records knowing of it.
  claim never uses Chip.tune except [Radio.retune]
  claim never uses Chip.next_report except [Radio.catch_up]
  claim never uses hardware.Nvram.write except [Lockouts.write_owed, Radio.save]

  // Neither receiver goes to a channel that's wider than its home, and no move leaves it on one.
  // The spare only waits to narrow if there's new radar to leave.
  claim @home() == (old self).home()
  claim before Chip.tune(_, to) { to.width.slots <= (old self).home().width.slots }
  claim if @move is none and (old @move is not none or Driver.review called) {
    @channel().width.slots <= @home().width.slots and @has_narrowed_spare()
  }

  // Lockouts are erased by the chip's clock, and never by a time that's still to come.
  claim before Radio.save_lockouts(_, time) {
    any Chip.now() returned now { time == now }
  }

  // Every detection has been written, or at least tried, by the time that the host has control.
  claim @radio.lockouts.owes_nothing()

  // So has each retry that it queued, unless the host is asked back before another write could end.
  claim every slot in 0..slot_count {
    if @radio.lockouts.is_queued[slot] and not old @radio.lockouts.is_queued[slot] {
      @radio.has_news or any Chip.now() returned now { @next_poll() <= now + @radio.write_time }
    }
  }

  // If the radio still has to leave, there's time for that, and the host is asked back before then.
  claim if @radio.last_call() is some(time) {
    last Chip.now returned now and now < time and @next_poll() <= time
  }

  // It always reads reports, and a review that's due is only put off by those that are left.
  claim Radio.catch_up called
  claim Driver.review called
    or Radio.catch_up returned false
    or any Chip.now() returned now { now < (old self).review_at }

  // Neither a move nor unread reports keep it from seeing to the memory.
  claim Driver.tend_memory called
    or (not old @radio.has_news and any Chip.now() returned now { now < (old self).review_at })

  is_caught_up = @radio.catch_up()
  now = Chip.now()
  if not is_caught_up or @radio.has_news or now >= @review_at {
    // Choices wait until all the reports are in.
    if is_caught_up { @review(now) } else { @review_at = now }
    @tend_memory(now, is_caught_up)
  }

  // Leaving can't wait. This comes last, since the steps above may find radar and spend time saving
  // it.
  if @radio.last_call() is some(time) {
    later = Chip.now()
    if later >= time { @review(later) }
  }
}

pub fn Driver.next_poll(self) -> Duration {
  claim result <= max(@review_at, 0s)

  if @radio.has_news { 0s } else { min(@review_at, @radio.last_call() else @review_at) }
}

// Returns when the last frame's pause ends, or a time that's already come if none is running.
pub fn Driver.next_send(self) -> Duration { @radio.pause_end }

// Sends a frame and returns true, or returns false if the radio is pausing to listen or has to be
// silent for now. Either way, it then polls.
pub fn Driver.send(edit self, frame: [u8]) -> Bool
    uses hardware.Chip, hardware.Logbook, hardware.Nvram {
  claim never uses Chip except [Radio.send, Driver.poll]
  claim last Radio.send returned answer and result == answer
  claim before Chip.transmit(sent) { sent == frame }
  claim after Radio.send(_, _) returned _ { Driver.poll called }

  is_sent = @radio.send(frame)
  @poll()
  is_sent
}

pub fn Driver.channel(self) -> Channel { @radio.channel() }

// The channel that the second receiver is listening to.
pub fn Driver.spare(self) -> Channel { @radio.spare_channel() }

pub fn Driver.state(self) -> State {
  if @move is some(move) { return :moving(move.notice) }
  if @radio.permit == :open { :on_air } else { :waiting(@radio.ready()) }
}

// Returns when the last lockout of any part of a channel ends or ended, or 0s if it has had none.
pub fn Driver.lockout_end(self, channel: Channel) -> Duration { @radio.lockouts.end_of(channel) }

spec fn Driver.has_narrowed_spare(self) -> Bool {
  @spare().width.slots <= @home().width.slots or @radio.last_call() is not none
}

// The time after which it's too late to tell clients that a move has changed.
spec fn Driver.departure(self, move: Move) -> Duration {
  min(move.notice.at, @radio.last_call() else move.notice.at)
}

spec fn Driver.announces(self) -> Bool {
  @radio.permit != :silent and @radio.rules.announcements > 0 and @radio.rules.announcement_gap > 0s
}

fn Driver.review(edit self, now: Duration) {
  claim if (old @radio).last_call() is some(time) and now >= time { @radio.last_call() is none }
  claim @move is not none or @channel().width.slots <= @home().width.slots
  claim @move is not none or @has_narrowed_spare()

  // Until the radio retunes, each announcement is followed by its gap. That only gives way to a
  // change of destination that would otherwise be announced too late.
  claim Chip.announce.calls.size <= 1
  claim if Chip.announce called {
    @move is some(move) and move.next_announcement >= now + @radio.rules.announcement_gap
  }

  claim if old @move is some(begun) and now < begun.next_announcement {
    (Chip.announce never called
        and (Radio.retune(receiver: :main) called
          or (@move is some(move) and move.next_announcement >= begun.next_announcement)))
      or (now < (old self).departure(begun) <= begun.next_announcement
        and not (@move is some(move) and move.notice.to == begun.notice.to))
  }

  // Clients leave at the time that they were given, so a change before then is announced before
  // then, and before any last call.
  claim if old @move is some(begun)
      and now < (old self).departure(begun)
      and (old self).announces() {
    @move is some(move)
      and (move.notice.to == begun.notice.to
        or Radio.announce(notice: move.notice) called
        or @review_at <= move.next_announcement < (old self).departure(begun))
  }

  @radio.clear_news()
  @radio.set_tracing(@menu.is_tracing(@radio, now))
  @move = @planned_move(now)
  move = @move else return @tidy_up(now)
  @carry_out(move, now)

  // This can't be left to `tidy_up`, since another move may come first.
  if @move is none and @menu.is_too_wide(@spare()) { @place_spare(now) }
}

fn Driver.planned_move(self, now: Duration) -> Move? {
  claim if @radio.last_call() is some(time) { result is some(move) and move.notice.at <= time }

  claim result is not none or @channel().width.slots <= @home().width.slots

  // Only a new home calls a move off.
  claim if result is some(move) {
    not move.is_overridden
      and (not move.is_called_off
        or (@move is some(begun) and (begun.is_overridden or begun.is_called_off)))
  }

  best = @menu.best(@radio, now)
  announcing = @radio.rules.announcement_gap * Int(@radio.rules.announcements)
  first = @first_announcement(now)
  var move = Move { notice: Notice { to: best, at: first + announcing }, next_announcement: first }

  if @move is some(begun) and begun.is_overridden {
    if best == begun.notice.to {
      move = Move { ..begun, is_overridden: false }
    } else {
      move.is_called_off = best == @channel()
    }
  } else if @move is some(begun) {
    // Clients have been told where we're going, so that only changes if it saves them more time
    // than it takes to tell them again.
    saving = @radio.ready_if_moved(begun.notice.to, now) - @radio.ready_if_moved(best, now)
    if saving <= announcing { move = begun }
  } else if @radio.last_call() is none and not @menu.is_worth_moving(@radio, best, now) {
    return none
  }

  if @radio.last_call() is some(time) { move.notice.at = min(move.notice.at, time) }
  if @radio.permit == :silent { move.notice.at = now }
  move
}

// Returns when to first announce a new destination. That's after the last announcement's gap,
// unless the clients or the radio would have left by then, and haven't yet.
fn Driver.first_announcement(self, now: Duration) -> Duration {
  begun = @move else return now
  leave_at = min(begun.notice.at, @radio.last_call() else begun.notice.at)
  if now < leave_at <= begun.next_announcement { now } else { max(now, begun.next_announcement) }
}

fn Driver.carry_out(edit self, move: Move, now: Duration) {
  proved require @move == move

  // The radio goes where it said that it would.
  claim before Chip.announce(notice) { notice == move.notice }
  claim Chip.announce.calls.size <= 1

  // Only a move that's called off is spared the retune, and not if there's radar to leave.
  spec may_stay = move.is_called_off and (old @radio).last_call() is none

  claim if now >= move.notice.at and not may_stay {
    Chip.tune(:main, move.notice.to) called and @radio.permit == :silent
  }

  claim if may_stay { Chip.tune never called }
  claim @move is not none or @channel() == move.notice.to

  if now >= move.notice.at {
    // Radar ends in a retune, even if there's nowhere else to go.
    if not move.is_called_off or @radio.last_call() is not none {
      @radio.retune(:main, move.notice.to)
    } else if now < move.next_announcement {
      // The last announcement was late, and the next move's first has to wait for its gap.
      @review_at = move.next_announcement
      return
    }

    @move = none
    @review_at = now
    return
  }

  var next = move.next_announcement
  if now >= next {
    @radio.announce(move.notice)
    next = now + @radio.rules.announcement_gap
  }

  @move = Move { ..move, next_announcement: next }
  @review_at = min(next, move.notice.at)
}

// This can be slow, so it's never done during a move.
fn Driver.tidy_up(edit self, now: Duration) {
  claim @review_at <= now + 1s and @has_narrowed_spare()
  claim @channel() == (old self).channel()

  @place_spare(now)
  @review_at = now + review_interval
  if @radio.permit != :open { @review_at = min(@review_at, @radio.ready()) }
  if @menu.next_release(@radio, now) is some(time) { @review_at = min(@review_at, time) }
}

// A spare with nothing to check stays where it is, unless that's too wide. It would lock out more
// than home there.
fn Driver.place_spare(edit self, now: Duration) {
  claim @has_narrowed_spare() and @menu == old @menu and @move == old @move

  resting = if @menu.is_too_wide(@spare()) { @home() } else { @spare() }
  best = @menu.best_spare(@radio, now) else resting
  if best != @spare() { @radio.retune(:spare, best) }
}

// Tries failed writes again once a second, and erases old lockouts when there's nothing else to do.
fn Driver.tend_memory(edit self, now: Duration, is_caught_up: Bool) {
  claim @channel() == (old self).channel()

  // When the second is up, each cell that has refused its lockout is tried, or is queued to be.
  claim every slot in 0..slot_count {
    if now >= old @retry_at
        and (old @radio).lockouts.has_refused(slot)
        and now < old @radio.lockouts.ends[slot] {
      was_lock_written(slot) or @radio.lockouts.awaits_retry(slot)
    }
  }

  // What's left in the queue waits no longer than a write takes.
  claim (every slot in 0..slot_count { not @radio.lockouts.is_queued[slot] })
    or @radio.has_news
    or (last Chip.now returned time and @next_poll() <= time + @radio.write_time)

  // While any cell still refuses, the host is asked back within a second for the next round.
  claim @retry_at == old @retry_at or (now >= old @retry_at and @retry_at == now + 1s)
  claim every slot in 0..slot_count {
    if @radio.lockouts.has_refused(slot) { @review_at <= @retry_at }
  }

  // Each detection brings a review, so a long radar would otherwise keep a failing memory busy.
  is_due = now >= @retry_at
  is_moving = @move is not none or @radio.last_call() is not none
  if is_due {
    @radio.queue_writes(now, may_erase: is_caught_up and not is_moving)
  }

  // During a move, the writes fit in between the announcements and the retune.
  @radio.save_lockouts(now, until: if is_moving { @next_poll() } else { none })

  if not @radio.lockouts.needs_any_write(now) { return }
  if is_due { @retry_at = now + retry_interval }
  @review_at = min(@review_at, @retry_at)
}
