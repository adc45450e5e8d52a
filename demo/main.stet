// Half an hour in the life of a router, on the simulated board. Radar turns up three times, and
// the power fails once.

import radar { Driver }
import radar/band { Channel, Span }
import radar/hardware { Chip, Logbook, Nvram }
import radar/samples
import radar/simulator { Board, Crackle, Event, Gap, Rhythm, World }

// The router's main loop. It offers a frame about every 5 ms, and polls whenever the driver or the
// chip asks.
fn serve(edit driver: Driver, duration: Duration) {
  end = Chip.now() + duration
  while Chip.now() < end {
    _ = driver.send([u8(0); 1500])  // A real router would queue a frame that's refused.
    next_frame = Chip.now() + 3450us
    while Chip.now() < next_frame {
      World.sleep_until(min(next_frame, driver.next_poll()))
      driver.poll()
    }
  }
}

fn add_radar(center_mhz: u16, width_ns: u32, interval: Duration, stagger: [Gap] = []) {
  span = Span { low_mhz: center_mhz - 4, high_mhz: center_mhz + 4 }
  World.add(:rhythm(Rhythm { span, width_ns, interval, stagger, pulses: 20 }), 1ms)
}

fn describe(event: Event) -> Text {
  match event.happening {
    :reset => "the power failed"
    :tuned(receiver, channel) => "{receiver} tuned to {channel}"
    :sent(end) => "sent data for {(end - event.at).float_seconds().to_fixed(1)} s"
    :announced(notice) => "announced a move to {notice.to}"
    :radar(receiver, detection) => "RADAR on {receiver}, {detection}"
    :reports_lost => "the chip lost reports"
    :write_failed(cell) => "couldn't write cell {cell}"
  }
}

fn main() {
  home = Channel.numbered(52, :mhz80) else panic("52 starts an 80 MHz channel")
  var board = Board.new(1)
  with Chip, Nvram, Logbook, World = edit board {
    house = Span { low_mhz: 5170, high_mhz: 5650 }
    World.add(
      :crackle(Crackle { span: house, min_width_ns: 100, max_width_ns: 40_000, mean_gap: 4ms }),
      1us,
    )

    var driver = Driver.start(samples.manufacturer, home)
    serve(edit driver, 2m)

    // The spare has been checked, so the router retunes to it.
    add_radar(5280, 1000, 1100us)
    serve(edit driver, 20s)

    // The next spare isn't ready yet, so this time it narrows.
    add_radar(5560, 20_000, 2900us)
    serve(edit driver, 2m)

    // Both lockouts start again, and the router goes home when they're over.
    World.reset()
    driver = Driver.start(samples.manufacturer, home)
    serve(edit driver, 25m)

    // This one takes turns between two intervals.
    add_radar(5280, 3000, 1000us, stagger: [1130us])
    serve(edit driver, 40s)
  }

  for event in board.events {
    // The few frames between two announcements would only clutter the story.
    if event.happening is :sent(end) and end - event.at < 1s { continue }

    Console.print("{event.at.float_seconds().to_fixed(3).pad_start(8)} s  {describe(event)}")
  }
}
