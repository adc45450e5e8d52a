import ../band { Span }
import ../samples { storm_radar }
import ../tests/helpers/pulses { detections, here, on_beats, pulse_at }

const elsewhere = Span { low_mhz: 5295, high_mhz: 5305 }

test "the evidence has the radar's pulses and none of the noise" {
  radar = on_beats([0, 1, 2, 4, 5, 6, 7, 8])
  found = detections(storm_radar, radar + [pulse_at(350), pulse_at(3005), pulse_at(7990)])

  expect found.size == 1
  expect found[0].pulses() == radar.reversed()
  expect "{found[0]}" == "pattern 0 at 5255-5265 MHz: 8 pulses 1000 us apart, 1 missed"
}

test "a pulse of the wrong width or frequency doesn't count" {
  last = each(pulse_at(7000, 499), pulse_at(7000, 2001), pulse_at(7000, span: elsewhere))
  expect detections(storm_radar, on_beats([0, 1, 2, 3, 4, 5, 6]) + [last]).is_empty()
}

test "a detection covers the frequencies of all its pulses" {
  wide = pulse_at(3000, span: Span { low_mhz: 5260, high_mhz: 5275 })
  found = detections(storm_radar, on_beats([0, 1, 2, 4, 5, 6, 7]) + [wide])
  expect found.map(detection => "{detection.span}") == ["5255-5275 MHz"]
}

test "a train is reported once, and doesn't hide one on another frequency" {
  first = List.filled_by(12, beat => pulse_at(beat * 1000))
  second = List.filled_by(12, beat => pulse_at(beat * 1300 + 50, span: elsewhere))
  expect detections(storm_radar, first + second).map(found => found.span) == [here, elsewhere]
}

test "one radar's detection doesn't hide another that partly overlaps it" {
  wider = Span { low_mhz: 5260, high_mhz: 5275 }
  second = List.filled_by(8, beat => pulse_at(beat * 1300 + 50, span: wider))
  found = detections(storm_radar, on_beats([0, 1, 2, 3, 4, 5, 6, 7]) + second)
  expect found.map(detection => detection.span) == [here, wider]
}

test "a storm of pulses of another width can't hide a radar" {
  noise = List.filled_by(2000, n => pulse_at(n * 4, 3000))
  expect detections(storm_radar, noise + on_beats([0, 1, 2, 3, 4, 5, 6, 7])).size == 1
}

test "a radar is found as long as its first pulse is among the last 64 of its width" {
  crowd = each(57, 58)
  noise = List.filled_by(crowd, n => pulse_at(100 + n, span: elsewhere))
  found = detections(storm_radar, noise + on_beats([0, 1, 2, 3, 4, 5, 6, 7]))
  expect found.size == if crowd + 7 <= 64 { 1 } else { 0 }
}
