// How the order is kept when a held vehicle's departure is reported ahead of time.

import headway { Advice, Route, Seconds }
import ./loops { compass }

// A has left north at 0. B is held there until 200, and has already reported leaving at `departs`.
// C has come at 20.
fn behind_held(departs: Seconds = 200) -> Route {
  var route = compass(patience: none)
  route.join("A", "north", 0)
  route.join("B", "north", 0)
  route.depart("A", "north", 0)
  expect route.ready("B", "north", 10).until == 200
  route.depart("B", "north", departs)
  route.join("C", "north", 20)
  route
}

test "a vehicle waits for a held one whose departure has already been reported" {
  var route = behind_held()
  route.join("D", "north", 25)
  expect route.ready("C", "north", 30)
    == Advice { hold: 170, until: 200, gap_ahead: -170, gap_behind: 0, target: 100 }
}

test "a full one waits for it too, and one with room may be held for longer" {
  (is_full, hold) = each((true, 170), (false, 270))
  var route = behind_held()
  expect route.ready("C", "north", 30, is_full).hold == hold
}

test "the wait ends with the hold or the reported departure, whichever is earlier" {
  (departs, hold) = each((25, 0), (50, 20), (100_000, 170))
  var route = behind_held(departs)
  expect route.ready("C", "north", 30, is_full: true).hold == hold
}

// A is still at work at north. B came behind it, is held until 215, and has reported leaving then.
fn before_held() -> Route {
  var route = compass(patience: none)
  route.join("A", "north", 0)
  route.join("B", "north", 0)
  expect route.ready("B", "north", 15).until == 215
  route.depart("B", "north", 215)
  route
}

test "a vehicle isn't held past a held one behind it whose departure has already been reported" {
  var route = before_held()
  expect route.ready("A", "north", 30).until == 215
}

test "once the held vehicle has gone, one that was in front of it is held as usual" {
  var route = before_held()
  expect route.ready("A", "north", each(215, 300)).hold > 0
}

test "its turn ends when it reports from another stop, or leaves service" {
  var moved_on = behind_held(), withdrawn = behind_held()
  moved_on.arrive("B", "east", 300)
  withdrawn.leave("B")
  expect moved_on.ready("C", "north", 30, is_full: true).hold == 0
  expect withdrawn.ready("C", "north", 30, is_full: true).hold == 0
}

test "a vehicle whose arrival was lost, and that may have come before the held one, goes with it" {
  var route = compass(patience: none)
  route.join("A", "west", 0)
  route.depart("A", "west", 0)
  route.join("B", "north", 50)
  route.join("C", "north", 50)
  route.depart("B", "north", 50)
  held = route.ready("C", "north", 60)
  route.depart("C", "north", held.until)
  expect route.ready("A", "north", 70).until == held.until
}

test "a request that's too old to wait for the held vehicle within the limit has to be made again" {
  var route = compass(patience: none)
  route.join("A", "north", 0)
  route.join("B", "north", 0)
  route.depart("A", "north", 150)
  route.depart("B", "north", route.ready("B", "north", 160).until)
  route.join("C", "north", 20)
  expect route.ready("C", "north", 49) fails :stale_request
  expect route.ready("C", "north", 50).until == 350
}
