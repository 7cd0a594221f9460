// How two vehicles leave when nobody can tell which came first.

import headway { Route, Seconds, Stop }

// A left south at 0, and B at 100. A's arrival at north was lost, and it's held there until 647.
fn held_in_doubt() -> Route {
  var route = Route.new([
    Stop { name: "north", travel: 600, hold_limit: 300 },
    Stop { name: "south", travel: 600 },
  ])

  route.join("A", "south", 0)
  route.join("B", "south", 0)
  route.depart("A", "south", 0)
  route.depart("B", "south", 100)
  route.join("X", "north", 595)
  route.depart("X", "north", 595)
  expect route.ready("A", "north", 610).until == 647
  route
}

test "a vehicle whose arrival is reported late leaves with a held one whose arrival was lost" {
  var route = held_in_doubt()
  route.arrive("B", "north", 605)
  advice = route.ready("B", "north", 620, is_full: each(false, true))
  expect advice.hold == 27 and advice.until == 647 and advice.gap_ahead == -27
}

test "one that came after the held one's request is held as usual" {
  var route = held_in_doubt()
  route.arrive("B", "north", each(610, 615))
  expect route.ready("B", "north", 620).hold == 300
}
