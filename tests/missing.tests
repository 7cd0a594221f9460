// Who counts as missing, and how the others are advised meanwhile.

import headway { Missing, Route, Seconds, Stop }

// Each road takes 100 s, and the stops take no time. Only north is a control stop.
fn compass(patience: Seconds? = 60) -> Route {
  stops: List<Stop> = [
    Stop { name: "north", travel: 100, hold_limit: 300 },
    Stop { name: "east", travel: 100 },
    Stop { name: "south", travel: 100 },
    Stop { name: "west", travel: 100 },
  ]

  Route.new(stops, patience)
}

// C was due at north at 100. A has left there at 150, and B is still there.
fn with_straggler(patience: Seconds? = 60) -> Route {
  var route = compass(patience)
  route.join("C", "west", 0)
  route.depart("C", "west", 0)
  route.join("A", "north", 150)
  route.join("B", "north", 150)
  route.depart("A", "north", 150)
  route
}

test "a vehicle is missing once it's more than the patience overdue" {
  route = with_straggler()
  c = Missing { vehicle: "C", stop: "west", has_left: true, due: 100 }
  a = Missing { vehicle: "A", stop: "north", has_left: true, due: 250 }
  b = Missing { vehicle: "B", stop: "north", has_left: false, due: 250 }
  expect route.missing(160).is_empty()
  expect route.missing(161) == [c]
  expect route.missing(311) == [c, a, b]
  expect route.vehicles() == ["C", "A", "B"]
}

test "without a patience, or with the longest, nobody is ever missing" {
  expect with_straggler(patience: each(none, 1 << 40)).missing(1 << 40).is_empty()
}

test "the earliest due comes first, wherever it is in the fleet's order" {
  var route = compass()
  route.join("A", "north", 0)
  route.join("B", "south", 10)
  route.join("C", "west", 10)
  expect route.missing(1000).map(each => each.vehicle) == ["A", "C", "B"]
}

test "the work and the travel are each rounded" {
  var route = Route.new([Stop { name: "gate", travel: 100 }], patience: 0)
  route.join("A", "gate", 0)
  route.depart("A", "gate", 0)
  route.arrive("A", "gate", 100)
  route.depart("A", "gate", 110)
  route.arrive("A", "gate", 210)
  route.depart("A", "gate", 221)
  route.leave("A")
  route.join("B", "gate", 300)
  route.depart("B", "gate", 300)
  route.arrive("B", "gate", 402)

  // The work is 10.5 s. The trips were 100, 100 and 102 s, and one more makes their middle 100.5.
  route.join("C", "gate", 402)
  route.depart("C", "gate", 402)
  route.arrive("C", "gate", 503)
  expect route.estimate("gate").base == 10.5 and route.estimate("gate").travel == 100.5
  expect route.missing(1000).map(each => each.due) == [402 + 11 + 101, 503 + 11 + 101]
}

test "the target at a given time leaves out those that are missing then" {
  route = with_straggler()
  expect route.target(at: 160) == 133
  expect route.target(at: 161) == 200
  expect route.target(at: 311) is none
  expect route.target() == 133
}
