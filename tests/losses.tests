// What a lost report may cost, and what it mustn't.

import headway { Advice, Estimate, Route, Seconds, Stop }
import ./loops { compass, square }
import ./schedule { Report, Schedule, send }

fn one_gate() -> Route {
  Route.new([Stop { name: "gate", travel: 1000, hold_limit: 600 }])
}

test "a vehicle that's back a lap after its departure was lost waits behind one that's holding" {
  var route = one_gate()
  route.join("a", "gate", 0)
  route.join("b", "gate", 990)
  held = route.ready("b", "gate", 990)
  expect held.hold > 15

  // A dispatcher carries on after a refusal.
  route.arrive("a", "gate", 1000) catch _ {}
  expect route.ready("a", "gate", 1005).until >= held.until
}

test "a departure a lap after the last is recorded, though the arrival between them was lost" {
  var route = one_gate()
  route.join("a", "gate", 0)
  route.depart("a", "gate", 0)
  route.depart("a", "gate", 1010) catch _ {}
  route.arrive("a", "gate", 2010)
  expect route.estimate("gate").travel == 1000.0
}

test "a report from the same stop is a repeat until half of a lap's travel has passed" {
  var route = one_gate()
  route.join("a", "gate", 0)
  route.depart("a", "gate", 0)
  expect route.depart("a", "gate", 500) fails :repeated_report
  route.depart("a", "gate", 501)

  // For a vehicle that's held, that counts from the end of its hold.
  route.join("b", "gate", 501)
  expect route.ready("b", "gate", 501).until == 1001
  expect route.arrive("b", "gate", 1501) fails :repeated_report
  expect route.arrive("b", "gate", 1502) succeeds
}

test "a late vehicle isn't held because its follower's departure was lost" {
  var route = one_gate()
  route.join("a", "gate", 0)
  expect route.ready("a", "gate", 0).until == 0

  // a left at 0, so it's due back at 1000.
  route.join("b", "gate", 700)
  expect route.ready("b", "gate", 700)
    == Advice { hold: 0, until: 700, gap_ahead: 700, gap_behind: 300, target: 500 }
}

test "an early vehicle is held, though the one ahead was next heard of at another stop" {
  var route = square()
  route.join("a", "north", 0)
  expect route.ready("a", "north", 10).until == 10
  route.arrive("a", "east", 100)
  route.join("b", "north", 100)
  advice = route.ready("b", "north", 110)
  expect advice.gap_ahead == 100 and advice.hold == 60
}

test "an even fleet that only reports at the control stop is held" {
  var route = compass(patience: none)
  for (vehicle, at) in [("A", 0), ("B", 200)] {
    route.join(vehicle, "north", at)
    route.depart(vehicle, "north", at)
  }

  // B is really 200 s behind, but seems to be overdue at east.
  route.arrive("A", "north", 400)
  expect route.ready("A", "north", 400)
    == Advice { hold: 50, until: 450, gap_ahead: 200, gap_behind: 300, target: 200 }
}

test "the gap that's learned from counts from the end of a hold whose departure was lost" {
  var route = square()
  route.join("a", "north", 0)
  _ = route.ready("a", "north", 0)

  // Each stop takes 5 s, and a quarter of the gap.
  route.join("b", "west", 0)
  route.arrive("b", "north", 100)
  route.depart("b", "north", 130)
  route.arrive("b", "north", 330)
  route.depart("b", "north", 385)
  estimate = route.estimate("north")
  expect estimate.base == 5.0 and estimate.growth == 0.25
}

// B is holding at north until 135. C left west at 90, and A left north at 80.
fn held_at_north() -> Route {
  var route = compass(patience: none, hold_limit: 120)
  route.join("A", "north", 0)
  route.join("B", "west", 0)
  route.join("C", "west", 0)
  route.depart("B", "west", 0)
  route.depart("A", "north", 80)
  route.depart("C", "west", 90)
  route.arrive("B", "north", 100)
  expect route.ready("B", "north", 110).until == 135
  route
}

test "a vehicle whose arrival was lost is advised, and waits behind one that's holding" {
  var route = held_at_north()
  advice = route.ready("C", "north", 120)
  expect advice.gap_ahead == -15 and advice.until >= 135
  expect route.vehicles() == ["A", "B", "C"]
  expect route.estimate("west").travel == 100.0
}

test "a vehicle that may have come before another at the stop isn't held longer than that one" {
  // C may have reached north at any time since 90, and B did at 100.
  var route = held_at_north()
  expect route.ready("C", "north", 120).until == 135

  // If C was still at west after that, it's certainly behind B, and is held as usual.
  route = held_at_north()
  route.arrive("C", "west", 101)
  expect route.ready("C", "north", 120).until == 240
}

test "an arrival that turns up after the request is refused, and the visit teaches nothing" {
  var route = held_at_north()
  advice = route.ready("C", "north", 120)
  expect route.arrive("C", "north", 115) fails :stale_report
  expect route.arrive("C", "north", 120) fails :repeated_report

  from_b = Estimate { travel: 100.0, base: 10.0, growth: 0.0 }
  route.depart("B", "north", 135)
  expect route.estimate("north") == from_b
  route.depart("C", "north", advice.until, load: 9)
  expect route.estimate("north") == from_b
}

test "a request at the stop that a vehicle last left is accepted after half of a lap's travel" {
  var route = held_at_north()
  route.depart("B", "north", 135)
  expect route.ready("B", "north", 335) fails :not_at_stop
  expect route.ready("B", "north", 336) succeeds
}

test "a second request at a stop is accepted half of a lap's travel after the hold ended" {
  var route = held_at_north()
  expect route.ready("B", "north", 335) fails :repeated_report
  expect route.ready("B", "north", 336).gap_ahead == 201
}

test "a request that's too old to wait its turn records no arrival" {
  var route = square()
  route.join("a", "north", 0)
  route.join("c", "east", 0)
  route.depart("a", "north", 10)
  route.join("b", "north", 50)
  expect route.ready("b", "north", 60).until == 120

  expect route.ready("c", "north", 55) fails :stale_request
  expect route.vehicles() == ["c", "a", "b"]
  expect route.arrive("c", "north", 52) succeeds
}

// A fleet that follows its advice, on a loop where everything takes exactly as long as was guessed.
// The route hears every report, so a second route that misses some can be compared with it.
data Clockwork { route: Route, schedule: Schedule }

type StopCount = Int where 1 <= it <= 3

// Each vehicle joins a while after the one before it, and there are up to four.
fn Clockwork.new(stop_count: StopCount, spacings: [u8]) -> Clockwork {
  var route = Route.new(List.filled_by(stop_count, n => Stop {
    name: "{n}",
    travel: 1200 / stop_count,
    stop_time: 10,
    hold_limit: if n == 1 { 0 } else { 200 },
  }))

  var schedule = Schedule { stop_count }, at = 0
  for n, spacing in [u8(0)] + spacings.first_items(3) {
    at += spacing
    route.join("{n}", "0", at)
    route.depart("{n}", "0", at)
    departure = Report { vehicle: "{n}", stop: 0, event: :departure, at }
    schedule.follow(departure, wait: route.stops[0].travel)
  }

  Clockwork { route, schedule }
}

// Makes the next report, and returns it with any advice that it got.
fn Clockwork.step(edit self) -> (Report, Advice?) {
  report = @schedule.take_next()
  advice = send(edit @route, report)
  wait = match report.event {
    :arrival => @route.stops[report.stop].stop_time
    :request => advice?.hold else panic("a request gets advice")
    :departure => @route.stops[report.stop].travel
  }

  @schedule.follow(report, wait)
  (report, advice)
}

// The report that a visit loses.
type Loss = nothing | arrival | departure

test "a lost arrival or departure gets no other refused, and teaches no wrong time" (
  stop_count: StopCount,
  spacings: [u8],
  losses: [Loss],
) {
  var fleet = Clockwork.new(stop_count, spacings)
  var route = copy fleet.route, lost_now = Map<Text, Loss>(), visits = 0
  while visits < losses.size + 12 {
    (report, _) = fleet.step()
    if report.event == :arrival {
      lost_now[report.vehicle] = losses.get(visits) else :nothing
      visits += 1
    }

    lost = lost_now.get(report.vehicle) else panic("it has arrived")
    match (report.event, lost) {
      (:arrival, :arrival) | (:departure, :departure) => {}
      else => {
        expect send(edit route, report) succeeds
        expect send(edit route, report) fails :repeated_report
      }
    }

    for stop in route.stops {
      expect route.estimate(stop.name)
        == Estimate { travel: F64(stop.travel), base: 10.0, growth: 0.0 }
    }
  }
}

test "a fleet that follows its advice gets the same advice, whichever departures are lost" (
  stop_count: StopCount,
  spacings: [u8],
  losses: [Bool],
) {
  var fleet = Clockwork.new(stop_count, spacings)
  var route = copy fleet.route, departures = 0
  while departures < losses.size + 12 {
    (report, advice) = fleet.step()
    if report.event == :departure {
      departures += 1
      if losses.get(departures - 1) == true { continue }
    }

    expect send(edit route, report) == advice
  }
}
