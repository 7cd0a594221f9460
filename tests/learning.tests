import headway { Route, Seconds, Stop }
import ./loops { square }

// A vehicle that's in service just for the trip from north to east.
fn drive(edit route: Route, trip: Seconds) {
  route.join("a", "north", 0)
  route.depart("a", "north", 0)
  route.arrive("a", "east", trip)
  route.leave("a")
}

test "the first trip replaces the guess, and moves the target" {
  var route = square()
  expect route.estimate("north").travel == 90.0
  drive(edit route, 150)
  expect route.estimate("north").travel == 150.0 and route.estimate("east").travel == 90.0
  route.join("a", "north", 0)
  expect route.target() == 460
  expect route.estimate("moon") fails :unknown_stop("moon")
}

test "a breakdown is ignored, and a lasting change is followed" {
  var route = square()
  for trip in [100, 100, 30_000, 100] { drive(edit route, trip) }
  expect route.estimate("north").travel == 100.0
  for _ in 0..40 { drive(edit route, 100) }
  for _ in 0..30 { drive(edit route, 160) }
  expect route.estimate("north").travel == 160.0
}

test "no travel time is learned across a lost report" {
  var route = square()
  route.join("a", "north", 0)
  route.arrive("a", "east", 500)
  route.depart("a", "east", 510)
  route.arrive("a", "west", 1000)
  expect route.stops.all(stop => route.estimate(stop.name).travel == 90.0)
}

test "a loop of one stop learns its lap" {
  var route = Route.new([Stop { name: "gate", travel: 60 }])
  route.join("a", "gate", 0)
  route.depart("a", "gate", 0)
  route.arrive("a", "gate", 75)
  expect route.target() == 75
}
