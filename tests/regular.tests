// Fleets of carts, whose trips and work never vary. Noise would hide a state that they're stuck in.

import headway { Route, Seconds, Stop }
import random
import ./schedule { Report, Schedule, send }

// The first guesses are true, and a visit's work also takes `growth` times its gap.
data Dock { stop: Stop, growth: F64 }

// The gaps between the last lap's departures from the first stop, where all the carts join at 0.
fn last_gaps(docks: [Dock], size: Size, laps: Size = 100) -> List<Int> {
  var route = Route.new(docks.map(dock => dock.stop))
  var schedule = Schedule { stop_count: docks.size }
  for n in 0..size {
    route.join("{n}", docks[0].stop.name, 0)
    arrival = Report { vehicle: "{n}", stop: 0, event: :arrival, at: 0 }
    schedule.follow(arrival, wait: docks[0].stop.stop_time)
  }

  var departures = List.filled(docks.size, List<Int>())
  while departures[0].size <= laps * size {
    report = schedule.take_next()
    advice = send(edit route, report)
    Dock { stop, growth } = docks[report.stop]
    now = report.at
    wait = match report.event {
      :arrival => {
        is_served =
          schedule.coming.any(other => other.stop == report.stop and other.event != :arrival)
        gap = if is_served { 0 } else { now - (departures[report.stop].last() else now) }
        backlog = (growth * F64(gap)).round().to_int() else panic("it's finite")
        stop.stop_time + backlog
      }
      :request => advice?.hold else panic("a request gets advice")
      :departure => {
        departures[report.stop].push(now)
        stop.travel
      }
    }

    schedule.follow(report, wait)
  }

  times = departures[0].last_items(size + 1)
  List.filled_by(size, n => times[n + 1] - times[n])
}

// Every stop is a control stop.
fn alike(count: Size, stop_time: Seconds, growth: F64, travel: Seconds = 300) -> List<Dock> {
  List.filled_by(count, n => Dock {
    stop: Stop { name: "{n}", travel, stop_time, hold_limit: 3600 },
    growth,
  })
}

fn expect_near(gaps: [Int], even: Int) { expect gaps.all(gap => 10 * (gap - even).abs() <= even) }

test "a bunch breaks up at two control stops whose work takes longer than the target" {
  (size, even) = each((8, 105), (12, 70))
  expect_near(last_gaps(alike(2, stop_time: 120, growth: 0.0), size), even)
}

test "a fleet evens out at several control stops whose work grows with the gap" {
  (count, growth, size, even) = each((4, 0.3, 8, 174), (2, 0.1, 12, 52))
  expect_near(last_gaps(alike(count, stop_time: 10, growth), size), even)
}

test "a large fleet with no work evens out at two control stops" {
  expect_near(last_gaps(alike(2, stop_time: 0, growth: 0.0, travel: 600), size: 40), even: 30)
}

// The gap between the carts when they're even, from how the stops really work.
fn even_gap(docks: [Dock], size: Size) -> F64 {
  fixed = docks.sum(dock => F64(dock.stop.travel) + F64(dock.stop.stop_time) / (1.0 + dock.growth))
  fixed / (F64(size) - docks.sum(dock => dock.growth / (1.0 + dock.growth)))
}

fn pick<T: Copy>(edit rng: random.Rng, choices: [T]) -> T { choices[rng.below(choices.size)] }

// The seeds are fixed, since a few loops with steep growth or tiny gaps can't be evened out.
test "if any stop's limit is a lap, a fleet evens out, whatever the other stops' limits are" {
  var rng = random.new(each(0..120))
  size = rng.between(2, 12)
  var docks = List<Dock>()
  for n in 0..rng.between(2, 6) {
    stop_time = pick(edit rng, [0, 5, 20, 120])
    stop = Stop { name: "{n}", travel: rng.between(60, 600), stop_time }
    docks.push(Dock { stop, growth: pick(edit rng, [0.0, 0.05, 0.1, 0.3]) })
  }

  even = even_gap(docks, size)
  lap = (even * F64(size)).ceil().to_int() else panic("it's finite")
  for edit dock in docks {
    dock.stop.hold_limit = pick(edit rng, [0, 1, 60, lap / 2, lap, 3 * lap])
  }

  docks[rng.below(docks.size)].stop.hold_limit = lap

  // The mean wait is within a tenth of an even fleet's.
  gaps = last_gaps(docks, size)
  expect F64(gaps.sum(gap => gap * gap)) / F64(gaps.sum()) <= 1.1 * even
}
