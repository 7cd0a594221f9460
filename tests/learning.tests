import headway { Advice, Estimate, Route, Seconds, Stop }
import ./loops { square }

// A vehicle that's in service just for the trip from north to east.
fn drive(edit route: Route, trip: Seconds) {
  route.join("a", "north", 0)
  route.depart("a", "north", 0)
  route.arrive("a", "east", trip)
  route.leave("a")
}

test "until something is measured, the estimate is the guess" (
  travel: Seconds,
  stop_time: Seconds,
) {
  route = Route.new([Stop { name: "gate", travel, stop_time }])
  expect route.estimate("gate")
    == Estimate { travel: F64(travel), base: F64(stop_time), growth: 0.0 }
}

test "the first trip replaces the guess, and moves the target" {
  var route = square()
  expect route.estimate("north").travel == 90.0
  drive(edit route, 150)
  expect route.estimate("north").travel == 150.0 and route.estimate("east").travel == 90.0
  route.join("a", "north", 0)
  expect route.target() == 460
  expect route.estimate("moon") fails :unknown_stop("moon")
}

test "a breakdown is ignored, and a lasting change is followed" {
  var route = square()
  for trip in [100, 100, 30_000, 100] { drive(edit route, trip) }
  expect route.estimate("north").travel == 100.0
  for _ in 0..40 { drive(edit route, 100) }
  for _ in 0..30 { drive(edit route, 160) }
  expect route.estimate("north").travel == 160.0
}

test "no travel time is learned across a lost report" {
  var route = square()
  route.join("a", "north", 0)
  route.arrive("a", "east", 500)
  route.depart("a", "east", 510)
  route.arrive("a", "west", 1000)
  expect route.stops.all(stop => route.estimate(stop.name).travel == 90.0)
}

test "a loop of one stop learns its lap" {
  var route = Route.new([Stop { name: "gate", travel: 60 }])
  route.join("a", "gate", 0)
  route.depart("a", "gate", 0)
  route.arrive("a", "gate", 75)
  expect route.target() == 75
}

// A vehicle on the square that only reports at south, and last left there at `now`.
data Rounds { route: Route, now: Seconds = 0 }

fn Rounds.new() -> Rounds {
  var route = square()
  route.join("a", "south", 0)
  route.depart("a", "south", 0)
  Rounds { route }
}

fn Rounds.visit(edit self, gap: Seconds, time: Seconds, load: Size? = none) {
  @route.arrive("a", "south", @now + gap)
  @now += gap + time
  @route.depart("a", "south", @now, load)
}

// The vehicle stays for `wait` seconds after its work is done.
fn Rounds.visit_and_wait(edit self, gap: Seconds, time: Seconds, wait: Seconds, load: Size) {
  @route.arrive("a", "south", @now + gap)
  _ = @route.ready("a", "south", @now + gap + time)
  @now += gap + time + wait
  @route.depart("a", "south", @now, load)
}

// Each stop at south takes 5 s, and a quarter of the gap.
fn busy_south() -> Rounds {
  var rounds = Rounds.new()
  for gap in [200, 400, 100, 300, 500, 240, 360, 160] { rounds.visit(gap, 5 + gap / 4) }
  rounds
}

test "it learns how stopping time grows with the gap, in spite of a night's parking" {
  var rounds = busy_south()
  rounds.visit(gap: 300, time: 30_000)
  rounds.visit(gap: 30_000, time: 20)
  estimate = rounds.route.estimate("south")
  expect estimate.base == 5.0 and estimate.growth == 0.25
}

test "a follower is expected to lose more time, the later it is" {
  for (gap, stop) in [(200, 55), (400, 105)] {
    rounds = busy_south()
    var route = rounds.route
    route.arrive("a", "west", rounds.now + 90)

    // b will reach south `gap` seconds after a left it.
    now = rounds.now + gap - 90
    route.join("b", "east", now)
    route.depart("b", "east", now)
    advice = route.ready("a", "west", now)
    expect advice.gap_behind == 90 + stop + 90
  }
}

test "the target allows for the longer stops of a smaller fleet" {
  var route = busy_south().route

  // Alone, it's away from south for 390 s, and then stops for 5 + 390 / 4, which rounds up.
  expect route.target() == 493

  // With two, each is 219 s behind the other, and stops for 5 + 171 / 4.
  route.join("b", "north", 0)
  expect route.target() == 219
}

test "the target is the whole lap of a vehicle that spends most of it at work" {
  var rounds = Rounds.new()
  for gap in [100, 200] { rounds.visit(gap, time: 9 * gap) }

  // It's away from south for 390 s, and then stops for nine times as long.
  expect rounds.route.target() == 3900
}

test "a fleet that can't keep up with its work has the longest target that there is" {
  var route = Route.new([Stop { name: "dock", travel: 0 }, Stop { name: "shelf", travel: 0 }])
  route.join("a", "shelf", 0)
  route.depart("a", "shelf", 0)
  route.depart("a", "dock", 10)

  // The work at each stop takes twice as long as the vehicle was away at the other.
  var now = 10, away = 10
  for stop in ["shelf", "dock", "shelf", "dock"] {
    route.arrive("a", stop, now)
    away *= 2
    now += away
    route.depart("a", stop, now)
  }

  expect route.target() == 1 << 40
  route.join("b", "dock", now)
  expect route.target() is some(target) and target < 100
}

test "noise never teaches a negative growth, or one that outgrows the stop" {
  var falling = Rounds.new(), steep = Rounds.new()
  falling.visit(gap: 100, time: 30)
  falling.visit(gap: 200, time: 10)
  expect falling.route.estimate("south").growth == 0.0
  expect falling.route.estimate("south").base == 20.0

  steep.visit(gap: 199, time: 10)
  steep.visit(gap: 201, time: 30)
  expect steep.route.estimate("south").growth == 0.1
}

test "a hold isn't learned as work, and nor is a wait to start" {
  var route = square()
  route.join("a", "north", 0)
  route.depart("a", "north", 0)
  route.join("b", "north", 0)
  route.depart("b", "north", 500)
  expect route.estimate("north").base == 10.0

  route.arrive("a", "north", 510)
  advice = route.ready("a", "north", 517)
  expect advice.hold == 60
  route.depart("a", "north", advice.until)
  expect route.estimate("north").base == 7.0
}

test "loads show the growth even when the gaps never vary" {
  gap = each(240, 1)
  var counted = Rounds.new(), uncounted = Rounds.new()
  for load in [8, 12, 10, 7, 13, 10] {
    counted.visit(gap, time: 4 + 3 * load, load: load)
    uncounted.visit(gap, time: 4 + 3 * load)
  }

  // Ten items turn up in each gap, and each takes 3 s.
  estimate = counted.route.estimate("south")
  expect estimate.base == 4.0 and estimate.growth == 30.0 / F64(gap)
  expect uncounted.route.estimate("south").growth == 0.0
}

test "a few loads don't outweigh many visits without them" {
  var rounds = busy_south()
  rounds.visit(gap: 200, time: 55, load: 9)
  rounds.visit(gap: 400, time: 105, load: 10)
  expect rounds.route.estimate("south").growth == 0.25
}

test "a counter that's stuck at zero leaves the gaps to show the growth" {
  var rounds = Rounds.new()
  for gap in [200, 400, 100, 300] { rounds.visit(gap, 5 + gap / 4, load: 0) }
  expect rounds.route.estimate("south").growth == 0.25
}

test "the loads of a bunch's followers don't count toward how fast items turn up" {
  var rounds = Rounds.new()
  rounds.route.join("b", "north", 0)
  rounds.route.join("c", "north", 0)

  // An item turns up every 24 s, and takes 3 s. Two more vehicles come just behind a, and help.
  for load in [8, 12, 10, 7, 13, 10] {
    arrival = rounds.now + 240
    for vehicle in ["a", "b", "c"] { rounds.route.arrive(vehicle, "south", arrival) }
    rounds.now = arrival + 4 + 3 * load
    for vehicle in ["a", "b", "c"] { rounds.route.depart(vehicle, "south", rounds.now, load) }
  }

  expect rounds.route.estimate("south").growth == 0.125
}

test "items that turn up during a hold don't count as having piled up in the gap" {
  // An item turns up every 10 s, and each stop takes 40 s and a quarter of the gap.
  var held = Rounds.new(), unheld = Rounds.new()
  for gap in [80, 160, 240] {
    time = 40 + gap / 4
    held.visit_and_wait(gap, time, wait: 600, load: (gap + time + 600) / 10)
    unheld.visit(gap, time, load: (gap + time) / 10)
  }

  expect held.route.estimate("south") == unheld.route.estimate("south")
}

test "a stop that's never empty still learns how long its work takes" {
  var route = square()
  route.join("a", "south", 0)
  route.join("b", "north", 0)
  route.arrive("b", "south", 10)
  route.depart("b", "south", 310)
  estimate = route.estimate("south")
  expect estimate.base == 300.0 and estimate.growth == 0.0
}

test "any stop that follows a line exactly is learned exactly" (
  base: u8,
  eighths: u8,
  gaps: [u8],
  has_loads: Bool,
) {
  // An item turns up every 8 s. The first two gaps make sure that they vary.
  var rounds = Rounds.new()
  for items in [300, 600] + gaps.first_items(38).map(gap => Int(gap) + 1) {
    rounds.visit(8 * items, base + eighths * items, load: if has_loads { items } else { none })
  }

  estimate = rounds.route.estimate("south")
  expect (estimate.growth - F64(eighths) / 8.0).abs() < 1e-9
  expect (estimate.base - F64(base)).abs() < 1e-6
}

test "how long vehicles wait never changes what's learned, if items keep turning up" (
  visits: [(u8, u8, u8)],
) {
  // An item turns up every 8 s, from one departure to the next. Times are counted in those.
  var held = Rounds.new(), unheld = Rounds.new()
  for (away, time, wait) in visits {
    gap = Int(away) + 1  // With no time to go round, the arrival would be refused as a repeat.
    held.visit_and_wait(8 * gap, 8 * Int(time), 8 * Int(wait), load: gap + time + wait)
    unheld.visit(8 * gap, 8 * Int(time), load: gap + time)
    expect held.route.estimate("south") == unheld.route.estimate("south")
  }
}

test "loads are used as soon as half of the visits have one" {
  var rounds = Rounds.new()
  for load in [8, 12] { rounds.visit(gap: 240, time: 4 + 3 * load, load: load) }
  for _ in 0..2 { rounds.visit(gap: 240, time: 34) }
  expect rounds.route.estimate("south").growth == 0.125
  rounds.visit(gap: 240, time: 34)
  expect rounds.route.estimate("south").growth == 0.0
}

// The route has seen that the gate's work takes `base` seconds and some eighths of the gap. A
// vehicle is there and ready, `ahead` seconds after the last left and `behind` before the next.
fn advice_at_gate(base: Seconds, eighths: Size, ahead: Seconds, behind: Seconds) -> Advice {
  var route = Route.new([
    Stop { name: "gate", travel: 100_000, hold_limit: 100_000 },
    Stop { name: "yard", travel: behind },
  ])

  var now = 0
  route.join("a", "gate", now)
  route.depart("a", "gate", now)
  for gap in [800, 1600] {
    route.arrive("a", "gate", now + gap)
    now += gap + base + eighths * gap / 8
    route.depart("a", "gate", now)
  }

  now += ahead
  route.join("b", "gate", now)
  route.join("c", "yard", now)
  route.depart("c", "yard", now)
  route.ready("b", "gate", now)
}

test "a hold allows for the work that it saves the follower" {
  // The follower comes 134 s after the hold ends and works for as long, so its gap is 268 s.
  expect advice_at_gate(base: 0, eighths: 8, ahead: 0, behind: 400).hold == 266
}

test "a held vehicle leaves halfway between the departures of its neighbors" (
  base: u8,
  eighths: u8,
  ahead: u8,
  room: u16,
) {
  behind = 1000 + Int(room)
  advice = advice_at_gate(base, eighths, ahead, behind)
  expect advice.gap_ahead == Int(ahead) and advice.gap_behind == behind

  // How much longer the follower's gap is than the vehicle's own, once its real work is done.
  growth = F64(eighths) / 8.0
  unserved = F64(behind - advice.hold)
  excess = unserved + F64(base) + growth * unserved - F64(ahead + advice.hold)

  // The prediction is rounded to a second, and one more second of holding would be too much.
  expect -0.5 <= excess < 2.0 + growth + 0.5
}

// A cart on a loop of one stop, whose visits take 60 s with a load of 4, but for a jam on visit 41.
fn with_jam(trips: [Seconds], has_loads: Bool) -> Route {
  var route = Route.new([Stop { name: "dock", travel: 10, stop_time: 30 }], patience: 60), now = 0
  route.join("cart", "dock", now)
  route.depart("cart", "dock", now)
  for index, trip in trips {
    (time, load) = if index == 40 { (600, 5) } else { (60, 4) }
    route.arrive("cart", "dock", now + trip)
    now += trip + time
    route.depart("cart", "dock", now, if has_loads { load } else { none })
  }

  route
}

fn trips_in_turn(visits: Size) -> List<Seconds> { List.filled_by(visits, n => 5 + 5 * (n % 3)) }

test "one jam with an unusual load doesn't change a stop's estimate" {
  estimate = with_jam(trips_in_turn(each(41..=80)), has_loads: true).estimate("dock")
  expect estimate.base == 60.0 and estimate.growth == 0.0
}

test "nor does one after an unusual gap" {
  trips = List.filled_by(each(41..=80), n => Seconds(if n == 40 { 11 } else { 10 }))
  estimate = with_jam(trips, has_loads: false).estimate("dock")
  expect estimate.base == 60.0 and estimate.growth == 0.0
}

test "a breakdown after a jam is noticed on time" {
  var route = with_jam(trips_in_turn(60), has_loads: true)
  route.arrive("cart", "dock", 5040)
  expect route.missing(5170).is_empty()
  expect route.missing(5171).map(each => each.due) == [5110]
}

type VisitIndex = Int where 0 <= it < 40

// A visit's gap is one more than `away`, or its arrival would be refused as a repeat.
data Circumstances { away: u16, load: u8? }

test "one odd visit doesn't outweigh 39 that took the same time" (
  time: u16,
  usual: Circumstances,
  unusual: [(VisitIndex, Circumstances)],
  odd: (VisitIndex, Circumstances),
  odd_time: u32,
) {
  // The fewer visits that differ in gap or load, the more say the odd one has.
  var visits = List.filled(40, usual), rounds = Rounds.new()
  for (index, visit) in unusual.first_items(each(0, 1, 2, 40)) { visits[index] = visit }
  visits[odd.0] = odd.1
  for index, visit in visits {
    load = visit.load.map(n => Size(n))
    rounds.visit(Int(visit.away) + 1, if index == odd.0 { odd_time } else { time }, load)
  }

  estimate = rounds.route.estimate("south")
  expect estimate.base == F64(time) and estimate.growth == 0.0
}

test "nor does it outweigh 39 that nearly did" {
  var rounds = Rounds.new()
  has_other_load = each(false, true)
  for n in 0..39 {
    rounds.visit(gap: 100, time: 59 + n % 3, load: if has_other_load and n == 20 { 5 } else { 4 })
  }

  rounds.visit(gap: 100, time: 600, load: 5)
  estimate = rounds.route.estimate("south")
  expect estimate.base > 50.0 and estimate.growth < 0.1
}

test "growth that just two of 40 visits show is learned" {
  var rounds = Rounds.new()
  has_loads = each(false, true)
  for gap in List.filled(38, 200) + [each(40, 400), each(40, 400, 800)] {
    rounds.visit(gap, time: 5 + gap / 4, load: if has_loads { gap / 8 } else { none })
  }

  estimate = rounds.route.estimate("south")
  expect estimate.base == 5.0 and estimate.growth == 0.25
}
