// How a vehicle that says it's full is advised, and the others after it.

import headway { Advice, Missing, Route, Seconds, Stop }
import ./loops { bunch, close_pair, compass }

// A has left north at 0, B is still there, and C is due there at 100.
fn with_follower() -> Route {
  var route = close_pair(compass(patience: none))
  route.join("C", "west", 0)
  route.depart("C", "west", 0)
  route
}

// What a vehicle would be told if it had room.
fn with_room(take route: Route, vehicle: Str, stop: Str, at: Seconds) -> Advice {
  route.ready(vehicle, stop, at)
}

test "a full vehicle isn't held, and is given the same gaps and target" {
  var route = close_pair(compass(patience: none))
  expected = Advice { hold: 0, until: 10, gap_ahead: 10, gap_behind: 390, target: 200 }
  expect with_room(route, "B", "north", 10) == Advice { ..expected, hold: 190, until: 200 }
  expect route.ready("B", "north", 10, is_full: true) == expected
}

test "being full isn't remembered for the next lap, or guessed from a load" {
  var route = close_pair(compass(patience: none))
  _ = route.ready("B", "north", 10, is_full: true)
  route.depart("B", "north", 10, load: 50)
  for (stop, at) in [("east", 100), ("south", 200), ("west", 300)] {
    route.arrive("A", stop, at)
    route.depart("A", stop, at)
    route.arrive("B", stop, at + 10)
    route.depart("B", stop, at + 10)
  }

  route.arrive("A", "north", 400)
  route.depart("A", "north", 400)
  route.arrive("B", "north", 410)
  expected = Advice { hold: 190, until: 600, gap_ahead: 10, gap_behind: 390, target: 200 }
  expect route.ready("B", "north", 410) == expected
}

test "a vehicle that fills up during its hold can't ask again" {
  var route = close_pair(compass(patience: 60))
  expect route.ready("B", "north", 10).until == 200
  expect route.ready("B", "north", 20, is_full: true) fails :repeated_report
  expect route.missing(1000).map(each => each.due) == [100, 300]
}

test "the follower of a full vehicle is spaced from when it really left" {
  var route = with_follower()
  expect with_room(route, "B", "north", 10).hold == 40
  full = Advice { hold: 0, until: 10, gap_ahead: 10, gap_behind: 90, target: 133 }
  expect route.ready("B", "north", 10, is_full: true) == full
  route.depart("B", "north", 10)
  route.arrive("C", "north", 100)
  expected = Advice { hold: 105, until: 205, gap_ahead: 90, gap_behind: 300, target: 133 }
  expect route.ready("C", "north", 100) == expected
}

test "a full vehicle's request stands for its lost arrival" {
  var route = with_follower()
  _ = route.ready("B", "north", 10, is_full: true)
  route.depart("B", "north", 10)
  expect with_room(route, "C", "north", 120).hold == 95
  expected = Advice { hold: 0, until: 120, gap_ahead: 110, gap_behind: 300, target: 133 }
  expect route.ready("C", "north", 120, is_full: true) == expected
}

test "a full vehicle is due one road after it was told to go" {
  var route = close_pair(compass(patience: 60))
  _ = route.ready("B", "north", 10, is_full: true)
  a = Missing { vehicle: "A", stop: "north", has_left: true, due: 100 }
  b = Missing { vehicle: "B", stop: "north", has_left: false, due: 110 }
  expect route.missing(170) == [a]
  expect route.missing(171) == [a, b]
}

// A, B and C are back at the terminus at 600, in that order, and A has left again.
fn headless_bunch() -> Route {
  var route = bunch(hold_limit: 500, size: 3)
  expect route.ready("A", "terminus", 600).hold == 0
  route.depart("A", "terminus", 600)
  route
}

test "a full vehicle isn't held to let a bunch go one target apart" {
  var route = headless_bunch()
  expect with_room(route, "B", "terminus", 600).hold == 200
  full = Advice { hold: 0, until: 600, gap_ahead: 0, gap_behind: 0, target: 200 }
  expect route.ready("B", "terminus", 600, is_full: true) == full
  route.depart("B", "terminus", 600)
  expected = Advice { hold: 300, until: 900, gap_ahead: 0, gap_behind: 600, target: 200 }
  expect route.ready("C", "terminus", 600) == expected
}

test "a full vehicle waits for one that's holding in front, and no longer" {
  var route = headless_bunch()
  expect route.ready("B", "terminus", 600).until == 800
  expect with_room(route, "C", "terminus", 610).until == 1000
  expect route.ready("C", "terminus", 610, is_full: true).until == 800
}

test "so does one whose arrival was lost" {
  var route = with_follower()
  expect route.ready("B", "north", 10).until == 50
  expect route.ready("C", "north", 30, is_full: true).until == 50
}

test "a vehicle isn't held past a full one behind it that has been told to go" {
  var route = headless_bunch()
  expect route.ready("C", "terminus", 600, is_full: true).hold == 0
  expect route.ready("B", "terminus", 600).hold == 0
}

test "a full vehicle's visit is learned from" {
  var route = with_follower()
  route.depart("B", "north", 10)
  route.arrive("C", "north", 100)
  _ = route.ready("C", "north", 130, is_full: true)
  route.depart("C", "north", 135)
  expect route.estimate("north").base == 30.0
}
