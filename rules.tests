import ./samples

test "a slot that's allowed twice has the longer listening period" {
  var rules = Rules { ..samples.manufacturer, allowed: [] }
  rules.allowed.push(Allowance { channel: Channel { first: 4, width: :mhz20 }, listening: 9s })
  rules.allowed.push(Allowance { channel: Channel { first: 4, width: :mhz40 }, listening: 0s })

  expect rules.listening(4) == 9s
  expect rules.listening(5) == 0s
  expect rules.listening(6) is none
}
