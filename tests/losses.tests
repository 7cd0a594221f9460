// What a lost report may cost, and what it mustn't.

import headway { Route, Stop }

fn one_gate() -> Route {
  Route.new([Stop { name: "gate", travel: 1000, hold_limit: 600 }])
}

test "a vehicle that's back a lap after its departure was lost waits behind one that's holding" {
  var route = one_gate()
  route.join("a", "gate", 0)
  route.join("b", "gate", 990)
  held = route.ready("b", "gate", 990)
  expect held.hold > 15

  // A dispatcher carries on after a refusal.
  route.arrive("a", "gate", 1000) catch _ {}
  expect route.ready("a", "gate", 1005).until >= held.until
}

test "a departure a lap after the last is recorded, though the arrival between them was lost" {
  var route = one_gate()
  route.join("a", "gate", 0)
  route.depart("a", "gate", 0)
  route.depart("a", "gate", 1010) catch _ {}
  route.arrive("a", "gate", 2010)
  expect route.estimate("gate").travel == 1000.0
}
