// README.md's example, and the same loop with a full vehicle and with a patience.

import headway { Advice, Missing, Route, Stop }

const stops: List<Stop> = [
  Stop { name: "station", travel: 120, hold_limit: 90 },
  Stop { name: "library", travel: 200 },
  Stop { name: "harbor", travel: 160 },
]

// The first example, up to blue's request.
fn blue_at_station() -> Route {
  var route = Route.new(stops)
  route.join("red", "station", at: 0)
  route.join("blue", "harbor", at: 0)
  route.depart("blue", "harbor", at: 0)
  route.depart("red", "station", at: 20, load: 6)
  route.arrive("red", "library", at: 140)
  route.arrive("blue", "station", at: 150)
  route
}

const held = Advice { hold: 90, until: 250, gap_ahead: 140, gap_behind: 350, target: 235 }

test "blue is held at the station, and its trip and its work are learned" {
  var route = blue_at_station()
  advice = route.ready("blue", "station", at: 160)
  expect advice == held
  route.depart("blue", "station", at: advice.until, load: 3)
  expect route.vehicles() == ["red", "blue"]
  expect route.estimate("harbor").travel == 150.0 and route.estimate("station").base == 10.0
}

test "blue isn't held if it's full" {
  var route = blue_at_station()
  expect route.ready("blue", "station", at: 160, is_full: true)
    == Advice { ..held, hold: 0, until: 160 }
}

test "blue goes missing on its way from the harbor" {
  var route = Route.new(stops, patience: 300)
  route.join("red", "station", at: 0)
  route.join("blue", "harbor", at: 0)
  route.depart("blue", "harbor", at: 0)
  route.depart("red", "station", at: 400)
  expect route.missing(at: 500)
    == [Missing { vehicle: "blue", stop: "harbor", has_left: true, due: 160 }]
  expect route.target(at: 500) == 480 and route.target() == 240
}
