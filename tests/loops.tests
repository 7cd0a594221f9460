// The loops, and the scenes on them, that several files of tests start from.

import headway { Route, Seconds, Stop }

// Each road takes 90 s and each stop 10 s, so a lap takes 400 s. Only north is a control stop.
pub fn square() -> Route {
  Route.new([
    Stop { name: "north", travel: 90, stop_time: 10, hold_limit: 60 },
    Stop { name: "east", travel: 90, stop_time: 10 },
    Stop { name: "south", travel: 90, stop_time: 10 },
    Stop { name: "west", travel: 90, stop_time: 10 },
  ])
}

// Each road takes 100 s, and the stops take no time. Only north is a control stop.
pub fn compass(patience: Seconds? = 60, hold_limit: Seconds = 300) -> Route {
  stops: List<Stop> = [
    Stop { name: "north", travel: 100, hold_limit },
    Stop { name: "east", travel: 100 },
    Stop { name: "south", travel: 100 },
    Stop { name: "west", travel: 100 },
  ]

  Route.new(stops, patience)
}

// A has left north, and B has joined there.
pub fn close_pair(take route: Route, a_left: Seconds = 0, b_came: Seconds = 0) -> Route {
  route.join("A", "north", 0)
  route.depart("A", "north", a_left)
  route.join("B", "north", b_came)
  route
}

pub const fleet: List<Text> = ["A", "B", "C", "D", "E", "F"]

// The first `size` of the fleet have driven a lap of 600 s, so with all six the target is 100 s.
// They got back to the terminus at 600, in order, except for the last `overdue`, which are due
// then.
pub fn bunch(
  hold_limit: Seconds,
  size: Size = 6,
  overdue: Size = 0,
  yard_limit: Seconds = 0,
  patience: Seconds? = none,
) -> Route {
  stops: List<Stop> = [
    Stop { name: "terminus", travel: 300, hold_limit },
    Stop { name: "yard", travel: 300, hold_limit: yard_limit },
  ]

  var route = Route.new(stops, patience)
  for index, vehicle in fleet[..size] {
    route.join(vehicle, "terminus", 0)
    route.depart(vehicle, "terminus", 0)
    route.arrive(vehicle, "yard", 300)
    route.depart(vehicle, "yard", 300)
    if index < size - overdue { route.arrive(vehicle, "terminus", 600) }
  }

  route
}
