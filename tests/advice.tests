import headway { Advice, Route, Stop }
import ./loops { close_pair, square }

// A left north at 10, and B came there at 50. The follower, C, isn't in service yet.
fn with_b_early() -> Route { close_pair(square(), a_left: 10, b_came: 50) }

test "an early vehicle is held, by a prediction of its follower's arrival" {
  var route = with_b_early()
  route.join("C", "west", 40)
  route.depart("C", "west", 70)

  // C is due at 160, and would leave at 170. Halfway from 10 to 170 is 90.
  expected = Advice { hold: 30, until: 90, gap_ahead: 50, gap_behind: 100, target: 133 }
  expect route.ready("B", "north", 60) == expected
}

test "the prediction adds up the stops and roads in between" {
  var route = with_b_early()
  route.join("C", "south", 55)
  advice = route.ready("B", "north", 60)
  expect advice.gap_behind == 5 + 90 + 10 + 90
  expect advice.hold == 60
}

test "with two vehicles, the one ahead is also the follower" {
  var route = with_b_early()
  expect route.ready("B", "north", 60).gap_behind == 40 + 3 * 100
}

test "nobody is held for a follower that's overdue" {
  var route = with_b_early()
  route.join("C", "west", 0)
  route.depart("C", "west", 0)
  advice = route.ready("B", "north", 95)
  expect advice.gap_behind == 0 and advice.hold == 0
}

test "nobody is held at an ordinary stop" {
  var route = square()
  route.join("A", "east", 0)
  route.depart("A", "east", 10)
  route.join("B", "east", 11)
  expect route.ready("B", "east", 12).hold == 0
}

test "a vehicle isn't held if it's alone, or the first at the stop" {
  var route = square()
  route.join("A", "north", 0)
  route.depart("A", "north", 0)
  route.arrive("A", "north", 100)
  advice = route.ready("A", "north", 100)
  expect advice.gap_behind is none and advice.hold == 0

  route = square()
  route.join("A", "north", 0)
  route.join("B", "east", 0)
  first = route.ready("A", "north", 0)
  expect first.gap_ahead is none and first.hold == 0
}

test "a follower that comes sooner than predicted waits for the held vehicle" {
  var route = with_b_early()
  expect route.ready("B", "north", 60).until == 120
  route.join("C", "north", 61)
  route.join("D", "north", 62)
  advice = route.ready("C", "north", 65)
  expect advice.gap_ahead == -55 and advice.gap_behind == 0 and advice.until == 120
}

test "the gap ahead counts from the last of those in front to go, and not from the nearest" {
  var route = with_b_early()
  expect route.ready("B", "north", 60).until == 120

  // C should finish its work at 71, long before B's hold ends.
  route.join("C", "north", 61)
  route.join("D", "north", 62)
  expect route.ready("D", "north", 65).gap_ahead == -55
}

test "a late vehicle isn't held because the departure of the one ahead was lost" {
  var route = with_b_early()
  expect route.ready("B", "north", 60).until == 120

  // Nothing more is heard from B. By the time C comes, A has been round, and has just left east.
  route.depart("A", "east", 390)
  route.join("C", "north", 400)
  advice = route.ready("C", "north", 410)
  expect advice.gap_ahead == 290 and advice.gap_behind == 270 and advice.target == 133
  expect advice.hold == 0

  // Nor does B hide the departures of those that come after it.
  route.depart("C", "north", 410)
  route.join("D", "north", 420)
  expect route.ready("D", "north", 430).gap_ahead == 20
}

test "a request that's too old to wait its turn within the limit has to be made again" {
  var route = with_b_early()
  expect route.ready("B", "north", 60).until == 120
  route.join("C", "north", 51)
  expect route.ready("C", "north", 55) fails :stale_request
  advice = route.ready("C", "north", 60)
  expect advice.hold == 60 and advice.until == 120
}

test "one vehicle's wrong clock doesn't strand another" {
  var route = with_b_early()
  route.join("C", "north", 51)
  _ = route.ready("B", "north", 1_000_000)
  expect route.ready("C", "north", 60).until <= 120
}

test "a departure far in the future is believed, until its vehicle leaves and joins again" {
  var route = with_b_early()
  route.depart("B", "north", 1_000_000)
  expect route.arrive("B", "east", 150) fails :stale_report
  route.depart("A", "west", 310)
  route.join("C", "north", 350)

  var misled = copy route
  expect misled.ready("C", "north", 360).hold == 39

  route.leave("B")
  route.join("B", "east", 360)
  advice = route.ready("C", "north", 360)
  expect advice.gap_ahead == 350 and advice.hold == 0
  expect route.depart("B", "east", 370) succeeds
}

test "the target follows the size of the fleet" {
  var route = square()
  expect route.target() is none
  route.join("A", "north", 0)
  expect route.target() == 400
  route.join("B", "south", 0)
  expect route.target() == 200
  route.leave("A")
  expect route.target() == 400
}

test "a vehicle that has left service no longer counts as the one ahead" {
  var route = with_b_early()
  route.depart("B", "north", 60)
  route.join("C", "north", 70)
  route.leave("B")
  expect route.ready("C", "north", 80).gap_ahead == 70
}

test "advice is given once for each visit, and not to a vehicle that has just left" {
  var route = with_b_early()
  expect route.ready("A", "north", 60) fails :not_at_stop
  expect route.ready("B", "north", 49) fails :stale_report
  _ = route.ready("B", "north", 60)
  expect route.ready("B", "north", 61) fails :repeated_report
  expect route.depart("B", "north", 59) fails :stale_report
}

test "a long loop and a large fleet are counted in full" {
  var route = Route.new(List.filled_by(1000, n => Stop {
    name: "{n}",
    travel: 90,
    stop_time: 10,
    hold_limit: 86_400,
  }))

  // The whole fleet is spread over the first half of the loop.
  for n in 0..500 { route.join("{n}", "{n}", 0) }
  route.depart("0", "0", 0)
  route.join("last", "0", 0)

  // The follower finishes at stop 499, and then has 501 roads and 500 stops to go.
  behind = 10 + 501 * 90 + 500 * 10
  hold = (behind + 10) / 2
  expected = Advice { hold, until: hold, gap_ahead: 0, gap_behind: behind, target: 200 }
  expect route.ready("last", "0", 0) == expected
}
