// Runs the same day on a simulated shuttle loop twice, without the advice and with it. town.stet
// makes the calls that a real dispatcher would.

import ./town { Record, Town }

fn summary(record: Record) -> Text {
  spread = (100.0 * record.unevenness()).to_fixed(0).pad_start(3)
  wait = record.mean_wait().to_fixed(0).pad_start(4)
  "gaps {record.mean_gap().to_fixed(0)} s +-{spread}%, wait{wait} s"
}

fn main() {
  var towns = [Town.new(seed: 1, follows_advice: false), Town.new(seed: 1, follows_advice: true)]
  for edit town in towns {
    for n in 0..6 { town.add_shuttle("shuttle {n}", stop: 2 * n) }
  }

  Console.print("hour   without advice                   with advice")
  for hour in 1..=12 {
    if hour == 5 {
      Console.print("       a shuttle leaves")
      for edit town in towns { town.remove_shuttle("shuttle 2") }
    }

    if hour == 9 {
      Console.print("       two shuttles join")
      for edit town in towns {
        for n in 6..8 { town.add_shuttle("shuttle {n}", stop: 0) }
      }
    }

    var line = "{hour}".pad_start(4)
    for edit town in towns { line.add("   {summary(town.run(1h))}") }
    Console.print(line)
  }

  learned = towns[1].route.estimate("stop 1")
  Console.print("\nAt stop 1, a shuttle stops for {learned.base.to_fixed(1)} s, and another")
  Console.print("{(60.0 * learned.growth).to_fixed(1)} s for each minute of the gap ahead.")
  Console.print("The road from there takes {learned.travel.to_fixed(0)} s.")
}
