fn span_of(number: Int, width: Width) -> Text? {
  Channel.numbered(number, width).map(channel => "{channel.span()}")
}

test span_of {
  36, :mhz20   => "5170-5190 MHz"
  36, :mhz160  => "5170-5330 MHz"
  52, :mhz80   => "5250-5330 MHz"
  100, :mhz160 => "5490-5650 MHz"
  144, :mhz20  => "5710-5730 MHz"
  149, :mhz160 => "5735-5895 MHz"
  177, :mhz20  => "5875-5895 MHz"
  37, :mhz20   => none
  68, :mhz20   => none
  40, :mhz40   => none
  132, :mhz160 => none
}

test "the band has the usual number of channels of each width" {
  counts = Width.all.map(width => channels.count(channel => channel.width == width))
  expect counts == [28, 14, 7, 3]
}

test "spans that only touch don't overlap" {
  span = Span { low_mhz: 5250, high_mhz: 5270 }
  expect not span.overlaps(Span { low_mhz: 5270, high_mhz: 5290 })
  expect span.overlaps(Span { low_mhz: 5269, high_mhz: 5290 })
}

test "a channel covers another if it has all of its frequencies" {
  for a in channels {
    for b in channels {
      expect a.covers(b) == (a.span().joined(b.span()) == a.span())
    }
  }
}
