// How a bunch is let go at a loop's main control stop.

import headway { Route, Seconds, Stop }
import ./loops { bunch, fleet }

// The holds of these vehicles, if they ask in this order.
fn holds(take route: Route, vehicles: [Text] = fleet, at: Seconds = 600) -> List<Int> {
  var given = List<Int>()
  for vehicle in vehicles { given.push(route.ready(vehicle, "terminus", at).hold) }
  given
}

test "a bunch is let go one target apart" {
  expect holds(bunch(hold_limit: each(500, 1 << 40))) == [0, 100, 200, 300, 400, 500]
}

test "as many of a bunch are spread out as the limit has room for" {
  expect holds(bunch(hold_limit: 200)) == [0, 0, 0, 0, 100, 200]
  expect holds(bunch(hold_limit: 300)) == [0, 0, 0, 100, 200, 300]

  // The last goes halfway between the one before it, at 300, and the first's return, at 600.
  expect holds(bunch(hold_limit: 499)) == [0, 0, 100, 200, 300, 450]
}

test "with a shorter limit, or a longer one elsewhere, only the last is held, until halfway" {
  expect holds(bunch(hold_limit: 199)) == [0, 0, 0, 0, 0, 199]
  expect holds(bunch(hold_limit: 500, yard_limit: 501)) == [0, 0, 0, 0, 0, 300]
}

test "a second control stop whose limit is no longer doesn't keep a bunch from being spread out" {
  expect holds(bunch(hold_limit: 500, yard_limit: each(1, 500))) == [0, 100, 200, 300, 400, 500]
}

test "a vehicle that's ready early leaves room for the turns of those in front" {
  expect holds(bunch(hold_limit: 500), ["D", "A", "B", "C"]) == [300, 0, 100, 200]
}

test "a bunch that asks out of order may not leave one target apart" {
  var route = Route.new([Stop { name: "terminus", travel: 600, hold_limit: 900 }])
  for vehicle in fleet[..4] {
    route.join(vehicle, "terminus", 0)
    route.depart(vehicle, "terminus", 0)
  }

  for vehicle in fleet[..4] { route.arrive(vehicle, "terminus", 600) }
  for (vehicle, hold) in [("A", 0), ("D", 300), ("C", 150), ("B", 150)] {
    advice = route.ready(vehicle, "terminus", 600)
    expect advice.hold == hold and advice.target == 150
  }
}

test "a bunch is let go in the same way if each departure is reported before the next one asks" {
  (order, expected) = each<(List<Text>, List<Int>)>(
    (fleet.reversed(), [500, 400, 300, 200, 100, 0]),
    (["D", "A", "B", "C"], [300, 0, 100, 200]),
  )

  var route = bunch(hold_limit: 500), given = List<Int>()
  for vehicle in order {
    advice = route.ready(vehicle, "terminus", 600)
    route.depart(vehicle, "terminus", advice.until)
    given.push(advice.hold)
  }

  expect given == expected
}

test "a vehicle isn't held past a held one behind it whose departure has already been reported" {
  var route = bunch(hold_limit: 500)
  expect route.ready("D", "terminus", 600).hold == 300
  route.depart("D", "terminus", 650)
  expect holds(route, ["A", "B"]) == [0, 50]
}

test "a bunch isn't spread out while a vehicle is overdue, since its arrival may have been lost" {
  expect holds(bunch(hold_limit: 500, overdue: 1)) == [0, 0, 0, 0, 0, 0]
}

test "once the overdue vehicle is missing, the rest are spread out without it" {
  route = bunch(hold_limit: 500, overdue: 1, patience: 60)
  expect holds(route, fleet[..5], at: 660) == [0, 0, 0, 0, 0]
  expect holds(route, fleet[..5], at: 661) == [0, 120, 240, 360, 480]
}

test "no turn is left in a bunch for a missing vehicle that's standing in it" {
  var route = bunch(hold_limit: 500, patience: 60)
  route.join("spare", "terminus", 0)
  expect holds(route) == [0, 100, 200, 300, 400, 500]
}

test "a bunch isn't spread out by first guesses" {
  var route = Route.new([Stop { name: "terminus", travel: 600, hold_limit: 500 }])
  for vehicle in fleet { route.join(vehicle, "terminus", 600) }
  expect holds(route) == [0, 0, 0, 0, 0, 300]
}
