import ./detector { Detector }
import ../band { Span }
import ../evidence { Detection, Pulse }
import ../samples { hail_radar, rain_radar }

const here = Span { low_mhz: 5276, high_mhz: 5284 }

fn time_of(us: Int) -> Duration { 1s + us * 1us }

fn detections(
  pattern: Pattern,
  times_us: [Int],
  deafness: Deafness = Deafness.new(),
) -> List<Detection> {
  var detector = Detector.new(0, pattern, 0s)
  times_us.sorted().filter_map(us => {
    detector.hear(Pulse { at: time_of(us), width_ns: pattern.max_width_ns, span: here }, deafness)
  })
}

// Returns the times of a burst's beats, starting from 0.
fn burst(gaps: [Int], count: Size) -> List<Int> {
  List.filled_by(count, beat => beat / gaps.size * gaps.sum() + gaps[..beat % gaps.size].sum())
}

fn is_found(gaps: [Int]) -> Bool {
  pattern = if gaps.size == 2 { hail_radar } else { rain_radar }
  not detections(pattern, burst(gaps, 30)).is_empty()
}

test is_found {
  [800, 850]       => true
  [1500, 800]      => true
  [1500, 1450]     => true
  [791, 1000]      => false
  [1000, 1509]     => false
  [795, 850]       => false
  [1000, 1033]     => false
  [500, 550, 600]  => true
  [1000, 900, 950] => true
  [500, 1000, 550] => true
  [600, 850, 600]  => false
  [600, 850, 1009] => false
}

test "the evidence has the radar's pulses and none of the noise" {
  radar = burst([600, 850, 710], 13).filter(us => us != 1450)
  found = detections(rain_radar, radar + [350, 1470, 2790, 8000])

  expect found.size == 1
  expect found[0].pulses().map(pulse => pulse.at) == radar.reversed().map(time_of)
  expect "{found[0]}" == "pattern 0 at 5276-5284 MHz: 12 pulses 600, 850 and 710 us apart, 1 missed"
}

test "a train is reported once" {
  found = detections(hail_radar, burst([1000, 1130], 29))
  expect found.map(detection => detection.at) == [time_of(9520), time_of(20_170)]
}

test "a gap can't make a train longer than a burst" {
  count = each(30, 31)
  beats = burst([1000, 1130], count)
  var deafness = Deafness.new()
  deafness.add(time_of(beats[5]), time_of(beats[count - 6]))
  found = detections(hail_radar, beats[..5] + beats[count - 5..], deafness)
  expect found.map(detection => detection.missed) == if count == 30 { [20] } else { [] }
}
