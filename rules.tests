import ./samples

test "a slot that's allowed twice has the longer listening period" {
  var rules = Rules { ..samples.manufacturer, allowed: [] }
  rules.allowed.push(Allowance { channel: Channel { first: 4, width: :mhz20 }, listening: 9s })
  rules.allowed.push(Allowance { channel: Channel { first: 4, width: :mhz40 }, listening: 0s })

  expect rules.listening(4) == 9s
  expect rules.listening(5) == 0s
  expect rules.listening(6) is none
}

test "the airtime is from 1 to 100 percent, and 40 if it isn't given" {
  rules = Rules {
    allowed: [],
    patterns: [],
    move_time: 2s,
    lockout: 20m,
    announcements: 3,
    announcement_gap: 100ms,
  }

  expect rules.airtime_percent == 40 and samples.manufacturer.airtime_percent == 40
  expect [0, 1, 100, 101].map(percent => AirtimePercent.of(percent)) == [none, 1, 100, none]
}
