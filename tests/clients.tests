// A client does as the last announcement that it heard says, and only hears its own channel.

import random
import ./helpers/channels { channel, channel_56, home }
import ./helpers/host { at_home, is_on, run_for, run_until }
import ./helpers/moves { checked, halfway_through_a_move, send_until, story }
import ./helpers/radars { add_storm }
import ./referee { first_foul }
import ../band
import ../band { Channel, Span }
import ../hardware { Chip, Logbook, Notice, Nvram }
import ../radar { Driver }
import ../rules { Rules }
import ../samples
import ../simulator { Board, Event, World }

with Chip, Nvram, Logbook, World = Board.new(1)

test "a choice after a move's last announcement is announced at once" {
  var driver = halfway_through_a_move()
  send_until(edit driver, 100250ms)
  driver.set_home(home)
  run_until(edit driver, 101s)
  expect is_on(driver, home)
  expect story(from: 100250ms)
    == ["100.25 announced 52/80", "100.35 announced 52/80", "100.45 announced 52/80"]
}

test "with one announcement, any choice during a move is announced at once" {
  var driver = at_home(Rules { ..samples.manufacturer, announcements: 1 })
  driver.set_home(checked)
  run_until(edit driver, 100001ms)
  driver.set_home(home)
  run_until(edit driver, 101s)
  expect is_on(driver, home)
  expect story() == ["100.00 announced 100/80", "100.00 announced 52/80"]
}

test "radar on the destination, after the last announcement, has its change announced at once" {
  var driver = halfway_through_a_move()
  add_storm(Span { low_mhz: 5510, high_mhz: 5530 }, at: 100243ms)
  run_until(edit driver, 101s)
  expect is_on(driver, home) and story(from: 100243ms)[0] == "100.25 announced 52/80"
}

test "a late choice while the radio leaves radar is announced at once, and it leaves in time" {
  (announcements, chosen_at, expected, there_by) = each(
    (3, 100250ms, "100.25 announced 36/20", 100600ms),
    (20, 101850ms, "101.85 announced 36/20", 102007ms),
  )

  var driver =
    Driver.start(Rules { ..samples.manufacturer, announcements: u8(announcements) }, home)
  add_storm(channel_56, at: 100s)
  run_until(edit driver, chosen_at)
  driver.set_home(channel(36, :mhz20))
  run_until(edit driver, there_by)
  expect is_on(driver, channel(36, :mhz20)) and story(from: chosen_at)[0] == expected
}

test "a change is announced at once if its gap would outlast the move time" {
  var driver = at_home(Rules { ..samples.manufacturer, move_time: 130ms })
  driver.set_home(checked)
  add_storm(home.span().joined(checked.span()), at: 100003ms)
  run_until(edit driver, 101s)
  expect story().first_items(3)
    == ["100.00 announced 100/80", "100.03 announced 36/20", "100.04 main to 36/20"]
}

test "a late announcement of a move that's called off still has its gap before the next move" {
  var driver = halfway_through_a_move()
  driver.set_home(home)
  run_until(edit driver, 100350ms)
  World.pass(140ms)
  run_until(edit driver, 100520ms)
  driver.set_home(checked)
  run_until(edit driver, 101s)
  expect story(from: 100350ms).first_items(5) == [
    "100.49 announced 52/80",
    "100.59 announced 100/80",
    "100.69 announced 100/80",
    "100.79 announced 100/80",
    "100.89 main to 100/80",
  ]
}

// Expects a client that starts at home to be with the radio at each thing that the radio does, and
// at the end.
fn expect_together(events: [Event]) {
  var radio = home, client = home, pending: Notice? = none
  for event in events {
    if pending is some(notice) and notice.at <= event.at { (client, pending) = (notice.to, none) }
    match event.happening {
      :announced(notice) => pending = notice
      :tuned(:main, to) => radio = to
      :sent(_) => {}
      else => continue
    }

    expect client == radio
  }

  expect (pending?.to else client) == radio
}

fn expect_clients_follow(seed: u64) {
  var rng = random.new(seed), rules = samples.manufacturer
  for edit allowance in rules.allowed { allowance.listening = min(allowance.listening, 1s) }
  rules.lockout = 2s
  rules.announcements = [u8(1), 2, 3, 20, 30][rng.below(5)]
  allowed = band.channels.filter(it => rules.allows(it))

  var driver = Driver.start(rules, home)
  run_for(edit driver, 5s)
  start = Chip.events.size
  for _ in 0..40 {
    // README.md's limits leave out a change that's too late to announce. A storm takes 8 ms to
    // find, and up to 24 ms to save.
    is_storm = rng.chance(0.3)
    notice_time = if is_storm { 35ms } else { 10us }
    while driver.state() is :moving(notice) and notice.at < Chip.now() + notice_time {
      run_for(edit driver, 1ms)
    }

    going_to = if driver.state() is :moving(notice) { notice.to } else { driver.channel() }
    picks = [driver.channel(), going_to, driver.spare(), allowed[rng.below(allowed.size)]]
    pick = picks[rng.below(picks.size)]
    if is_storm {
      add_storm(pick.span())
      run_for(edit driver, 35ms)
    } else {
      driver.set_home(pick)
      driver.poll()
    }

    run_for(edit driver, rng.below([100, 400, 2100][rng.below(3)]) * 1ms)
    _ = driver.send("hello")
  }

  run_for(edit driver, 20s)
  expect driver.channel() == driver.home() and driver.send("hello")
  expect_together(Chip.events[start..])
  expect first_foul(rules, Chip.events) is none
}

test "whenever a choice or a radar changes a move, a client stays with the radio" (
  seed: u64,
  can_locate: Bool,
) {
  set_time_limit(120s)
  Chip.can_locate_pulses = can_locate
  expect_clients_follow(seed)
}

// Reads the board's record as a client would, and returns the channel where it expects the router.
fn expected_channel(rules: Rules, from: Duration) -> Channel {
  var on = home, heard = List<Channel>(), quiet_until = 0s, given = 0s
  for event in Chip.events.filter(it => it.at >= from) {
    match event.happening {
      :announced(notice) => {
        // The driver counts a gap from just before it reads the reports for the last time.
        is_urgent = heard.last() != notice.to and event.at <= given <= quiet_until
        expect is_urgent or event.at >= quiet_until - 10us
        (quiet_until, given) = (event.at + rules.announcement_gap, notice.at)
        heard.push(notice.to)
      }
      :tuned(:main, to) => {
        expect to != on and heard.last_items(3) == [to, to, to]
        (on, heard) = (to, [])
      }
      else => {}
    }
  }

  expect heard.is_empty() or heard.last_items(3) == [on, on, on]
  on
}

test "however the owner chooses, data flows and no client is left behind" (seed: u64) {
  set_time_limit(120s)
  var rng = random.new(seed), rules = samples.manufacturer
  for edit allowance in rules.allowed { allowance.listening = min(allowance.listening, 1s) }
  allowed = band.channels.filter(it => rules.allows(it))

  var driver = Driver.start(rules, home)
  run_until(edit driver, 5s)
  for _ in 0..30 {
    picks = [driver.channel(), driver.spare(), allowed[rng.below(allowed.size)]]
    driver.set_home(picks[rng.below(3)])
    send_until(edit driver, Chip.now() + rng.below(4) * rng.below(200) * 1ms)
  }

  send_until(edit driver, Chip.now() + 8s)
  expect is_on(driver, driver.home()) and expected_channel(rules, from: 5s) == driver.home()
  expect first_foul(rules, Chip.events) is none
}
