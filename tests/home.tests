// The owner changes the home channel while the driver runs.

import ./helpers/channels { allowing, channel, channel_56, home, only }
import ./helpers/host { at_home, is_on, poll_by, run_for, run_until }
import ./helpers/moves { checked, halfway_through_a_move, send_until, story }
import ./helpers/radars { add_storm }
import ./referee { first_foul }
import ../band { Channel, Span, Width }
import ../hardware { Chip, Logbook, Nvram }
import ../radar { Driver }
import ../samples
import ../simulator { Board, Rhythm, World }

const slow: Channel = channel(116, :mhz80)

with Chip, Nvram, Logbook, World = Board.new(1)

// Runs until `end`, and expects the radio to be on the air on this channel after every poll.
fn stay_until(edit driver: Driver, expected: Channel, end: Duration) {
  while Chip.now() < end {
    poll_by(edit driver, end)
    expect is_on(driver, expected)
  }
}

test "a home that the spare has checked is announced and used at once, and data flows meanwhile" {
  var driver = at_home()
  expect driver.home() == home and driver.spare() == checked
  driver.set_home(checked)
  expect driver.home() == checked and driver.next_poll() <= Chip.now()

  send_until(edit driver, 100400ms)
  expect is_on(driver, checked) and driver.spare() == home
  expect story() == [
    "100.00 announced 100/80",
    "100.10 announced 100/80",
    "100.20 announced 100/80",
    "100.30 main to 100/80",
    "100.30 spare to 52/80",
  ]
}

test "a home that isn't ready is checked by the spare, while the radio stays on the air" {
  var driver = at_home()
  driver.set_home(slow)
  stay_until(edit driver, home, 100100ms)
  expect driver.spare() == slow

  stay_until(edit driver, home, 580s)
  expect story() == ["100.00 spare to 116/80"]
  run_until(edit driver, 582s)
  expect is_on(driver, slow)
}

test "a home that isn't allowed is refused, and neither that nor the present one changes anything" {
  var driver = at_home()
  next_poll = driver.next_poll()
  for refused in [channel(149, :mhz20), channel(36, :mhz40)] {
    expect driver.set_home(refused) fails :not_allowed(named) and named == refused
    expect driver.home() == home
  }

  driver.set_home(home)
  expect driver.next_poll() == next_poll
  stay_until(edit driver, home, 200s)
  expect story() == []
}

test "a home that's locked out waits for its lockout, which no choice changes or writes" {
  var driver = Driver.start(samples.manufacturer, home)
  add_storm(channel_56, at: 100s)
  run_until(edit driver, 600s)
  expect is_on(driver, checked) and driver.lockout_end(channel(56, :mhz20)) == 1_302_007ms
  writes = Nvram.memory.writes

  driver.set_home(slow)
  run_until(edit driver, 600400ms)
  stay_until(edit driver, slow, 700s)
  expect driver.lockout_end(channel(56, :mhz20)) == 1_302_007ms

  driver.set_home(home)
  stay_until(edit driver, slow, 1302s)
  expect Nvram.memory.writes == writes
  stay_until(edit driver, slow, 1347s)
  run_until(edit driver, 1350s)
  expect is_on(driver, home) and driver.lockout_end(channel(56, :mhz20)) == 1_302_007ms
}

test "a choice that's made while the radio is waiting neither shortens nor restarts the wait" {
  var driver = Driver.start(only([home, checked]), home)
  run_until(edit driver, 10s)
  driver.set_home(checked)
  while Chip.now() < 44990ms {
    expect not driver.send("hello")
    run_for(edit driver, 10ms)
  }

  run_until(edit driver, 45s)
  expect Chip.transmit never called and Chip.announce never called
  run_until(edit driver, 47s)
  expect is_on(driver, checked)
}

test "a reset forgets the choice" {
  var driver = at_home()
  driver.set_home(checked)
  run_until(edit driver, 101s)
  World.reset()
  driver = at_home()
  expect driver.home() == home and Nvram.write never called
}

test "a radio that's wider than its new home narrows without waiting for the home" {
  var driver = at_home()
  driver.set_home(channel(116, :mhz40))
  send_until(edit driver, 100400ms)
  stay_until(edit driver, channel(52, :mhz40), 580s)
  expect story() == [
    "100.00 announced 52/40",
    "100.10 announced 52/40",
    "100.20 announced 52/40",
    "100.30 main to 52/40",
    "100.30 spare to 116/40",
  ]

  run_until(edit driver, 582s)
  expect is_on(driver, channel(116, :mhz40))
}

test "narrowing to a new home costs no wait, and widening again needs a listening period" {
  var driver = at_home()
  driver.set_home(channel(60, :mhz20))
  run_until(edit driver, 100400ms)
  stay_until(edit driver, channel(60, :mhz20), 110s)

  driver.set_home(home)
  stay_until(edit driver, channel(60, :mhz20), 155s)
  run_until(edit driver, 157s)
  expect is_on(driver, home)
}

test "a waiting radio narrows without a word, and keeps the listening that it has done" {
  var driver = Driver.start(only([home, checked, slow]), home)
  run_until(edit driver, 10s)
  width = each(Width.mhz20, Width.mhz40)
  driver.set_home(channel(116, width))
  driver.poll()
  expect driver.channel() == channel(52, width)
  expect driver.state() == :waiting(45s + simulator.tune_time) and Chip.announce never called
}

test "a home that's wider than the first one opens up the wider channels" {
  var driver = Driver.start(samples.manufacturer, channel(36, :mhz20))
  run_until(edit driver, 10s)
  driver.set_home(channel(100, :mhz160))
  run_until(edit driver, 57s)
  expect is_on(driver, home) and driver.spare() == channel(100, :mhz160)
  run_until(edit driver, 59s + 8m)
  expect is_on(driver, channel(100, :mhz160))
}

test "the spare narrows with the home, so radar costs no more than if it had started there" {
  Chip.can_locate_pulses = false
  unshared = channel(36, :mhz80)
  rules = allowing([(home, 45s), (unshared, 0s)])
  var driver = Driver.start(rules, channel(36, :mhz160))
  run_until(edit driver, 100s)
  driver.set_home(home)
  run_until(edit driver, 102s)
  expect driver.spare().width.slots <= home.width.slots

  is_on_home = each(true, false)
  add_storm(if is_on_home { channel_56 } else { Span { low_mhz: 5196, high_mhz: 5204 } }, at: 200s)
  run_until(edit driver, 201s)
  expect is_on(driver, if is_on_home { unshared } else { home }) and driver.send("hello")
  expect driver.lockout_end(unshared) == 0s and Logbook.radar.calls.is_empty() != is_on_home
}

test "the spare narrows as a move ends, even if the next one begins at once" {
  var driver = Driver.start(only([channel(36, :mhz160)]), channel(36, :mhz160))
  run_until(edit driver, 100s)
  driver.set_home(home)
  while driver.channel() != home { poll_by(edit driver, driver.next_poll()) }

  driver.set_home(channel(60, :mhz40))
  driver.poll()
  expect driver.state() is :moving(_) and driver.spare().width == :mhz80
}

test "picking the channel that the radio is on calls off its move, with no retune" {
  var driver = halfway_through_a_move()
  driver.set_home(home)
  send_until(edit driver, 100600ms)
  expect is_on(driver, home)
  stay_until(edit driver, home, 200s)
  expect story(from: 100150ms)
    == ["100.20 announced 52/80", "100.30 announced 52/80", "100.40 announced 52/80"]
}

test "picking a channel that isn't ready calls off a move, if the radio is best off where it is" {
  var driver = halfway_through_a_move()
  if each(false, true) {
    // A move that's been called off stays that way through another choice.
    driver.set_home(home)
    send_until(edit driver, 100250ms)
  }

  driver.set_home(slow)
  send_until(edit driver, 101s)
  expect story(from: 100150ms) == [
    "100.20 announced 52/80",
    "100.30 announced 52/80",
    "100.40 announced 52/80",
    "100.50 spare to 116/80",
  ]
}

test "a choice that changes the destination starts the announcements again, after the gap" {
  var driver = halfway_through_a_move()
  driver.set_home(channel(each(52, 116), :mhz40))
  send_until(edit driver, 100600ms)
  expect is_on(driver, channel(52, :mhz40))
  expect story(from: 100150ms).first_items(4) == [
    "100.20 announced 52/40",
    "100.30 announced 52/40",
    "100.40 announced 52/40",
    "100.50 main to 52/40",
  ]
}

test "a choice that leaves the destination the same leaves the move as it was" {
  var driver = at_home()
  driver.set_home(channel(116, :mhz40))
  run_until(edit driver, 100150ms)
  state = driver.state()
  driver.set_home(channel(each(52, 124), :mhz40))
  driver.poll()
  expect driver.state() == state

  run_until(edit driver, 101s)
  expect story(from: 100150ms).first_items(2) == ["100.20 announced 52/40", "100.30 main to 52/40"]
}

test "a choice still overrides a move if the next poll has a backlog of reports" {
  var driver = halfway_through_a_move()
  World.add(:rhythm(Rhythm { span: channel_56, width_ns: 100, interval: 3us, pulses: 200 }), 1us)
  World.pass(1ms)
  driver.set_home(channel(52, :mhz40))
  run_until(edit driver, 100600ms)
  expect is_on(driver, channel(52, :mhz40))
  expect Chip.tune(:main, checked) never called
}

test "calling off a move doesn't cut a frame's pause short" {
  var driver = halfway_through_a_move()
  driver.set_home(home)
  run_until(edit driver, 100490ms)
  expect driver.send([u8(0); 9000])
  pause_end = driver.next_send()
  run_until(edit driver, 100510ms)
  expect is_on(driver, home) and not driver.send("hello")
  expect driver.next_send() == pause_end
}

test "radar still moves a radio whose move was called off, even if it has nowhere to go" {
  rules = only([home, checked])
  (span, to) = each((channel_56, checked), (home.span().joined(checked.span()), home))
  var driver = at_home(rules)
  driver.set_home(checked)
  run_until(edit driver, 100150ms)
  driver.set_home(home)
  add_storm(span, at: 100250ms)
  run_until(edit driver, 101s)
  expect story().filter(line => line.contains("main")).map(line => copy line[7..])
    == ["main to {to}"]
  expect driver.send("hello") == (to == checked)

  run_until(edit driver, 103s)
  expect first_foul(rules, Chip.events) is none
}

test "picking a channel that has radar doesn't keep the radio there" {
  var driver = at_home()
  driver.set_home(slow)
  add_storm(channel_56, at: 200s)
  run_until(edit driver, 200150ms)
  driver.set_home(home)
  run_until(edit driver, 200400ms)
  expect is_on(driver, channel(60, :mhz40))
  expect story(from: 200150ms).first_items(2) == ["200.21 announced 60/40", "200.31 main to 60/40"]
}

test "an owner who keeps choosing can't make the radio late in leaving radar, or too wide" {
  var driver = at_home()
  add_storm(channel_56, at: 100001ms)
  run_until(edit driver, 100050ms)
  homes = [channel(60, :mhz40), channel(100, :mhz20), checked]
  var turn = each(0..3)
  while driver.channel() == home and Chip.now() < 103s {
    turn += 1
    driver.set_home(homes[turn % 3])
    run_for(edit driver, 100ms)
  }

  expect is_on(driver, driver.home())
  expect story().first_where(line => line.contains("main")) == "101.91 main to {driver.home()}"
  expect first_foul(samples.manufacturer, Chip.events) is none
}
