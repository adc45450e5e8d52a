// A client does as the last announcement that it heard says, and only hears its own channel.

import random
import ./helpers/channels { home }
import ./helpers/host { run_for }
import ./helpers/radars { add_storm }
import ./referee { first_foul }
import ../band
import ../hardware { Chip, Logbook, Notice, Nvram }
import ../radar { Driver }
import ../samples
import ../simulator { Board, Event, World }

with Chip, Nvram, Logbook, World = Board.new(1)

// Expects a client that starts at home to be with the radio at each thing that the radio does, and
// at the end.
fn expect_together(events: [Event]) {
  var radio = home, client = home, pending: Notice? = none
  for event in events {
    if pending is some(notice) and notice.at <= event.at { (client, pending) = (notice.to, none) }
    match event.happening {
      :announced(notice) => pending = notice
      :tuned(:main, to) => radio = to
      :sent(_) => {}
      else => continue
    }

    expect client == radio
  }

  expect (pending?.to else client) == radio
}

fn expect_clients_follow(seed: u64) {
  var rng = random.new(seed), rules = samples.manufacturer
  for edit allowance in rules.allowed { allowance.listening = min(allowance.listening, 1s) }
  rules.lockout = 2s
  rules.announcements = [u8(1), 2, 3, 20, 30][rng.below(5)]
  allowed = band.channels.filter(it => rules.allows(it))

  var driver = Driver.start(rules, home)
  run_for(edit driver, 5s)
  start = Chip.events.size
  for _ in 0..40 {
    // README.md's limits leave out a change that's too late to announce. A storm takes 8 ms to
    // find, and up to 24 ms to save.
    is_storm = rng.chance(0.3)
    notice_time = if is_storm { 35ms } else { 10us }
    while driver.state() is :moving(notice) and notice.at < Chip.now() + notice_time {
      run_for(edit driver, 1ms)
    }

    going_to = if driver.state() is :moving(notice) { notice.to } else { driver.channel() }
    picks = [driver.channel(), going_to, driver.spare(), allowed[rng.below(allowed.size)]]
    pick = picks[rng.below(picks.size)]
    if is_storm {
      add_storm(pick.span())
      run_for(edit driver, 35ms)
    } else {
      driver.set_home(pick)
      driver.poll()
    }

    run_for(edit driver, rng.below([100, 400, 2100][rng.below(3)]) * 1ms)
    _ = driver.send("hello")
  }

  run_for(edit driver, 20s)
  expect driver.channel() == driver.home() and driver.send("hello")
  expect_together(Chip.events[start..])
  expect first_foul(rules, Chip.events) is none
}

test "whenever a choice or a radar changes a move, a client stays with the radio" (
  seed: u64,
  can_locate: Bool,
) {
  set_time_limit(120s)
  Chip.can_locate_pulses = can_locate
  expect_clients_follow(seed)
}
