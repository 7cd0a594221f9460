// How the others are advised when a held vehicle's departure is reported ahead of time.

import headway { Advice, Route, Seconds }
import ./loops { close_pair, compass }

// A has left north at 0. B is held there until 200, and has already reported leaving at `departs`.
// C has come at 20.
fn behind_held(departs: Seconds = 200) -> Route {
  var route = close_pair(compass(patience: none))
  expect route.ready("B", "north", 10).until == 200
  route.depart("B", "north", departs)
  route.join("C", "north", 20)
  route
}

test "a vehicle waits for a held one whose departure has already been reported" {
  var route = behind_held()
  route.join("D", "north", 25)
  expect route.ready("C", "north", 30)
    == Advice { hold: 170, until: 200, gap_ahead: -170, gap_behind: 0, target: 100 }
}

test "a full one waits for it too, and one with room may be held for longer" {
  (is_full, hold) = each((true, 170), (false, 270))
  var route = behind_held()
  expect route.ready("C", "north", 30, is_full).hold == hold
}

test "the wait ends with the hold or the reported departure, whichever is earlier" {
  (departs, hold) = each((25, 0), (50, 20), (100_000, 170))
  var route = behind_held(departs)
  expect route.ready("C", "north", 30, is_full: true).hold == hold
}

// A is still at work at north. B came behind it, is held until 215, and has reported leaving then.
fn before_held() -> Route {
  var route = compass(patience: none)
  route.join("A", "north", 0)
  route.join("B", "north", 0)
  expect route.ready("B", "north", 15).until == 215
  route.depart("B", "north", 215)
  route
}

test "once the held vehicle has gone, one that was in front of it is held as usual" {
  var route = before_held()
  expect route.ready("A", "north", each(215, 300)).hold > 0
}

test "its turn ends when it reports from another stop, or leaves service" {
  var moved_on = behind_held(), withdrawn = behind_held()
  moved_on.arrive("B", "east", 300)
  withdrawn.leave("B")
  expect moved_on.ready("C", "north", 30, is_full: true).hold == 0
  expect withdrawn.ready("C", "north", 30, is_full: true).hold == 0
}

test "a vehicle whose arrival was lost, and that may have come before the held one, goes with it" {
  var route = compass(patience: none)
  route.join("A", "west", 0)
  route.depart("A", "west", 0)
  route.join("B", "north", 50)
  route.join("C", "north", 50)
  route.depart("B", "north", 50)
  held = route.ready("C", "north", 60)
  route.depart("C", "north", held.until)
  expect route.ready("A", "north", 70).until == held.until
}

test "a request that's too old to wait for the held vehicle within the limit has to be made again" {
  var route = close_pair(compass(patience: none), a_left: 150)
  route.depart("B", "north", route.ready("B", "north", 160).until)
  route.join("C", "north", 20)
  expect route.ready("C", "north", 49) fails :stale_request
  expect route.ready("C", "north", 50).until == 350
}

// X left north at 0, and A has been at work there since 500. B came behind it, is held until 660,
// and has already reported leaving at `departs`.
fn late_before_held(departs: Seconds = 660) -> Route {
  var route = compass(patience: none)
  route.join("X", "north", 0)
  route.depart("X", "north", 0)
  route.join("A", "north", 500)
  route.join("B", "north", 505)
  expect route.ready("B", "north", 510).until == 660
  route.depart("B", "north", departs)
  route
}

test "a late vehicle isn't held for one behind it whose departure has already been reported" {
  var route = late_before_held()
  expect route.ready("A", "north", 530, is_full: each(false, true))
    == Advice { hold: 0, until: 530, gap_ahead: 530, gap_behind: 0, target: 133 }
}

test "the held one is behind it until its hold ends or it departs, whichever is earlier" {
  (departs, at) = each((660, 659), (550, 530), (550, 549), (100_000, 659))
  var route = late_before_held(departs)
  expect route.ready("A", "north", at)
    == Advice { hold: 0, until: at, gap_ahead: at, gap_behind: 0, target: 133 }
}

test "from the second that the held one departs, the gaps count from that" {
  departs = each(660, 550)
  var route = late_before_held(departs)
  expect route.ready("A", "north", departs)
    == Advice { hold: 150, until: departs + 150, gap_ahead: 0, gap_behind: 300, target: 133 }
}

test "a departure that's reported for after the hold's end counts from the end of the hold" {
  var route = late_before_held(departs: 700)
  expect route.ready("A", "north", 670)
    == Advice { hold: 165, until: 835, gap_ahead: -30, gap_behind: 300, target: 133 }
}

test "a held one that leaves service is no longer behind it, and its departure is forgotten" {
  var route = late_before_held()
  route.leave("B")
  expect route.ready("A", "north", 530)
    == Advice { hold: 0, until: 530, gap_ahead: 530, gap_behind: 300, target: 200 }
}

test "a vehicle has no gap ahead if the only departure is that of a held one behind it" {
  var route = before_held()
  expect route.ready("A", "north", 30)
    == Advice { hold: 0, until: 30, gap_ahead: none, gap_behind: 0, target: 200 }
}

test "the held one's departure on an earlier lap still counts" {
  var route = close_pair(compass(patience: none))
  route.depart("B", "north", 20)
  route.arrive("A", "north", 400)
  route.arrive("B", "north", 420)
  expect route.ready("B", "north", 420).until == 620
  route.depart("B", "north", 620)
  advice = route.ready("A", "north", 440)
  expect advice.hold == 0 and advice.gap_ahead == 420 and advice.gap_behind == 0
}
