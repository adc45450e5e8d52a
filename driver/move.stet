// A move of the radio: where it's going, what its clients have been told, and what's due next.
//
// A move is announced, with a gap after each announcement, and then ends in a retune. Each review
// plans it again, since a radar or a new home can change where the radio should go.

must only panic explicitly

import ./menu { Choice }
import ./radio { Radio }
import ../band { Channel }
import ../hardware { Chip, Notice }

// A move ends with a `stay` if a new home has called it off. It then only tells the clients that
// the radio isn't going anywhere.
pub type Ending = retune | stay

pub data Move { notice: Notice, next_announcement: Duration, ending: Ending }

// What a move needs at one moment. It's `over` if it ends with no retune.
type Stage = announcing | in_gap | retuning | over

// Returns the move to make, or none if the radio is best off where it is. `begun` is the move
// that's under way, and `has_new_home` says that the owner has chosen since that was planned.
pub fn plan(
  begun: Move?,
  has_new_home: Bool,
  choice: Choice,
  radio: Radio,
  now: Duration,
) -> Move? {
  claim if radio.last_call() is some(time) { result is some(move) and move.notice.at <= time }
  claim result is not none or not choice.is_worth_moving
  claim if result is some(move) {
    move.notice.to == choice.channel or (not has_new_home and move.notice.to == begun?.notice.to)
  }

  // Only a new home calls a move off.
  claim if result is some(move) and move.ending == :stay {
    begun is some(earlier) and (has_new_home or earlier.ending == :stay)
  }

  move = if begun is some(earlier) {
    earlier.revised(choice.channel, has_new_home, radio, now)
  } else if radio.last_call() is not none or choice.is_worth_moving {
    Move.starting(now, choice.channel, :retune, radio)
  } else {
    return none
  }

  Move { ..move, notice: Notice { to: move.notice.to, at: move.time_to_go(radio, now) } }
}

// Returns a move that's first announced at `first`, and has time for all its announcements.
fn Move.starting(first: Duration, to: Channel, ending: Ending, radio: Radio) -> Move {
  notice = Notice { to, at: first + announcing_time(radio) }
  Move { notice, next_announcement: first, ending }
}

fn announcing_time(radio: Radio) -> Duration {
  radio.rules.announcement_gap * Int(radio.rules.announcements)
}

// Returns this move, or one that takes its place, now that the best channel is `best`.
fn Move.revised(self, best: Channel, has_new_home: Bool, radio: Radio, now: Duration) -> Move {
  is_changed = if has_new_home { best != @notice.to } else { @is_worth_changing(best, radio, now) }
  if not is_changed { return self }

  ending: Ending = if has_new_home and best == radio.channel() { :stay } else { :retune }
  Move.starting(@time_to_announce_change(radio, now), best, ending, radio)
}

// Clients have been told where we're going, so a change has to save them more time than it takes to
// tell them again.
fn Move.is_worth_changing(self, to: Channel, radio: Radio, now: Duration) -> Bool {
  radio.ready_if_moved(@notice.to, now) - radio.ready_if_moved(to, now) > announcing_time(radio)
}

// A change waits for the last announcement's gap, unless the clients or the radio would have left
// by then, and haven't yet.
fn Move.time_to_announce_change(self, radio: Radio, now: Duration) -> Duration {
  if now < @latest_departure(radio) <= @next_announcement {
    now
  } else {
    max(now, @next_announcement)
  }
}

// A radio that has to be silent can't announce anything, so it has nothing to wait for.
fn Move.time_to_go(self, radio: Radio, now: Duration) -> Duration {
  if radio.permit == :silent { now } else { @latest_departure(radio) }
}

// Radar can make the radio leave before the time that its clients were given.
fn Move.latest_departure(self, radio: Radio) -> Duration {
  min(@notice.at, radio.last_call() else @notice.at)
}

fn Move.stage(self, radio: Radio, now: Duration) -> Stage {
  is_gap_over = now >= @next_announcement
  if now < @notice.at {
    if is_gap_over { :announcing } else { :in_gap }
  } else if @ending == :retune or radio.last_call() is not none {
    // Radar ends in a retune, even if there's nowhere else to go.
    :retuning
  } else {
    // If the last announcement was late, the next move's first still has to wait for its gap.
    if is_gap_over { :over } else { :in_gap }
  }
}

// Does what's due, and returns the rest of the move, or none if it has ended.
pub fn Move.carry_out(self, edit radio: Radio, now: Duration) -> Move? {
  proved require @ending == :retune or @notice.to == radio.channel()

  // The radio goes where it said that it would.
  claim before Chip.announce(notice) { notice == @notice }
  claim Chip.announce.calls.size <= 1

  // Only a move that's called off is spared the retune, and not if there's radar to leave.
  spec may_stay = @ending == :stay and (old radio).last_call() is none

  claim if now >= @notice.at and not may_stay {
    Chip.tune(:main, @notice.to) called and radio.permit == :silent
  }

  claim if may_stay { Chip.tune never called }
  claim result is not none or radio.channel() == @notice.to

  match @stage(radio, now) {
    :announcing => {
      radio.announce(@notice)
      Move { ..self, next_announcement: now + radio.rules.announcement_gap }
    }
    :in_gap => self
    :retuning => {
      radio.retune(:main, @notice.to)
      none
    }
    :over => none
  }
}

// Returns when there's next something to carry out.
pub fn Move.next_step(self, now: Duration) -> Duration {
  if now < @notice.at { min(@next_announcement, @notice.at) } else { @next_announcement }
}
