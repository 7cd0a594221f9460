// Who counts as missing, and how the others are advised meanwhile.

import headway { Advice, Missing, Route, Seconds, Stop }
import ./loops { compass }

// C was due at north at 100. A has left there at 150, and B is still there.
fn with_straggler(patience: Seconds? = 60) -> Route {
  var route = compass(patience)
  route.join("C", "west", 0)
  route.depart("C", "west", 0)
  route.join("A", "north", 150)
  route.join("B", "north", 150)
  route.depart("A", "north", 150)
  route
}

test "a vehicle is missing once it's more than the patience overdue" {
  route = with_straggler()
  c = Missing { vehicle: "C", stop: "west", has_left: true, due: 100 }
  a = Missing { vehicle: "A", stop: "north", has_left: true, due: 250 }
  b = Missing { vehicle: "B", stop: "north", has_left: false, due: 250 }
  expect route.missing(160).is_empty()
  expect route.missing(161) == [c]
  expect route.missing(311) == [c, a, b]
  expect route.vehicles() == ["C", "A", "B"]
}

test "without a patience, or with the longest, nobody is ever missing" {
  expect with_straggler(patience: each(none, 1 << 40)).missing(1 << 40).is_empty()
}

test "the earliest due comes first, wherever it is in the fleet's order" {
  var route = compass()
  route.join("A", "north", 0)
  route.join("B", "south", 10)
  route.join("C", "west", 10)
  expect route.missing(1000).map(each => each.vehicle) == ["A", "C", "B"]
}

test "the work and the travel are each rounded" {
  var route = Route.new([Stop { name: "gate", travel: 100 }], patience: 0)
  route.join("A", "gate", 0)
  route.depart("A", "gate", 0)
  route.arrive("A", "gate", 100)
  route.depart("A", "gate", 110)
  route.arrive("A", "gate", 210)
  route.depart("A", "gate", 221)
  route.leave("A")
  route.join("B", "gate", 300)
  route.depart("B", "gate", 300)
  route.arrive("B", "gate", 402)

  // The work is 10.5 s. The trips were 100, 100 and 102 s, and one more makes their middle 100.5.
  route.join("C", "gate", 402)
  route.depart("C", "gate", 402)
  route.arrive("C", "gate", 503)
  expect route.estimate("gate").base == 10.5 and route.estimate("gate").travel == 100.5
  expect route.missing(1000).map(each => each.due) == [402 + 11 + 101, 503 + 11 + 101]
}

test "the target at a given time leaves out those that are missing then" {
  route = with_straggler()
  expect route.target(at: 160) == 133
  expect route.target(at: 161) == 200
  expect route.target(at: 311) is none
  expect route.target() == 133
}

const with_everyone = Advice { hold: 0, until: 160, gap_ahead: 10, gap_behind: 0, target: 133 }

test "the others are spaced without a vehicle from the second that it's missing" {
  var route = with_straggler()
  expect route.ready("B", "north", 160) == with_everyone

  route = with_straggler()
  expect route.ready("B", "north", 161)
    == Advice { hold: 189, until: 350, gap_ahead: 11, gap_behind: 389, target: 200 }

  route = with_straggler(patience: none)
  expect route.ready("B", "north", 161).hold == 0
}

test "a missing vehicle that reports again is learned from, and counts in full" {
  var route = with_straggler()
  expect route.ready("B", "north", 161).until == 350
  expect not route.missing(510).any(each => each.vehicle == "B")
  expect route.missing(511).has(Missing { vehicle: "B", stop: "north", has_left: false, due: 450 })

  route.arrive("C", "north", 200)
  expect route.missing(200).is_empty()
  expect route.estimate("west").travel == 200.0
  expect route.ready("C", "north", 210)
    == Advice { hold: 290, until: 500, gap_ahead: -140, gap_behind: 440, target: 167 }
}

test "one vehicle's wrong clock makes nobody missing for other calls" {
  var route = with_straggler()
  expect route.ready("A", "east", 1_000_000)
    == Advice { hold: 0, until: 1_000_000, gap_ahead: none, gap_behind: none, target: 400 }
  expect route.ready("B", "north", 160) == with_everyone
}

// The spare S has stood at north since 0. A left there at 100, and B has arrived at 200.
fn with_spare(patience: Seconds? = 60) -> Route {
  var route = compass(patience)
  route.join("S", "north", 0)
  route.join("A", "north", 0)
  route.depart("A", "north", 100)
  route.join("B", "west", 100)
  route.depart("B", "west", 100)
  route.arrive("A", "east", 200)
  route.depart("A", "east", 200)
  route.arrive("B", "north", 200)
  route
}

test "a spare that waits is left out of the gaps, but keeps its turn" {
  var route = with_spare()
  expect route.ready("B", "north", 210)
    == Advice { hold: 90, until: 300, gap_ahead: 110, gap_behind: 290, target: 200 }
  expect route.ready("S", "north", 220)
    == Advice { hold: 0, until: 220, gap_ahead: 120, gap_behind: 0, target: 133 }
  expect route.vehicles() == ["A", "S", "B"]

  route = with_spare(patience: none)
  advice = route.ready("B", "north", 210)
  expect advice.hold == 145 and advice.gap_ahead == 0
}

test "nobody is held past the time at which a missing vehicle behind was told to go" {
  var route = compass()
  route.join("A", "north", 0)
  route.join("S", "north", 0)
  route.join("B", "north", 0)
  expect route.ready("B", "north", 0).until == 200
  route.depart("S", "north", 400)
  advice = route.ready("A", "north", 410)
  expect advice.gap_ahead == 10 and advice.gap_behind == 390 and advice.hold == 0
}

test "a vehicle that may have come before a missing one still only waits its turn" {
  var route = with_straggler()
  route.depart("A", "east", 390)
  route.join("D", "north", 390)
  route.depart("D", "north", 390)

  // C's arrival was lost, and may have been before that of B, which is now missing.
  advice = route.ready("C", "north", 400)
  expect advice.gap_ahead == 10 and advice.gap_behind == 290 and advice.hold == 0
}

test "a spare that waits isn't serving the stop, but a missing vehicle's departure counts" {
  var route = with_spare()
  _ = route.ready("B", "north", 210)
  route.depart("B", "north", 300)
  expect route.missing(500).map(each => each.vehicle) == ["S", "A", "B"]
  route.arrive("A", "north", 500)
  route.depart("A", "north", 520)

  // The gaps were 100 and 200 s, and the work 10 and 20 s.
  estimate = route.estimate("north")
  expect estimate.base == 0.0 and estimate.growth == 0.1
}

test "the end of a missing vehicle's hold counts for the gap that's learned" {
  var route = with_spare()
  expect route.ready("B", "north", 210).until == 300
  route.arrive("A", "north", 500)
  route.depart("A", "north", 520)
  route.arrive("A", "north", 920)
  route.depart("A", "north", 960)

  // The gaps were 200 and 400 s.
  estimate = route.estimate("north")
  expect estimate.base == 0.0 and estimate.growth == 0.1
}

test "who is missing for an arrival is judged before its trip is learned" {
  var route = Route.new([Stop { name: "gate", travel: 100 }], patience: 60)
  route.join("S", "gate", 0)
  route.join("A", "gate", 0)
  route.depart("A", "gate", 0)

  // S is missing by the first guess, though it wouldn't be by this trip's 200 s.
  route.arrive("A", "gate", 200)
  route.depart("A", "gate", 220)
  route.arrive("A", "gate", 620)
  route.depart("A", "gate", 660)
  estimate = route.estimate("gate")
  expect estimate.base == 0.0 and estimate.growth == 0.1
}

test "a vehicle that leaves service and joins again starts afresh, but what it taught is kept" {
  var route = compass(patience: 60)
  route.join("A", "north", 0)
  route.depart("A", "north", 0)
  route.arrive("A", "east", 150)
  route.leave("A")
  expect route.target() is none and route.estimate("north").travel == 150.0

  route.join("A", "south", 10)
  expect route.target() == 450
  expect route.missing(170).is_empty()
  expect route.missing(171) == [Missing { vehicle: "A", stop: "south", has_left: false, due: 110 }]
}
