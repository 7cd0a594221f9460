import headway { Problem, Route, Stop }
import ./loops { square }

test "a loop needs stops with different names" {
  gate = Stop { name: "gate", travel: 60 }
  expect Route.new([]) fails :no_stops
  expect Route.new([gate, gate]) fails :repeated_stop("gate")
  expect Route.new([gate]).stops == [gate]
}

test "vehicles are listed in their order round the loop" {
  var route = square()
  route.join("a", "north", 0)
  route.join("b", "north", 0)
  route.join("c", "south", 0)
  route.depart("a", "north", 10)
  expect route.vehicles() == ["c", "a", "b"]

  // One may pass another on the road.
  route.depart("b", "north", 20)
  route.arrive("b", "east", 100)
  expect route.vehicles() == ["c", "b", "a"]

  route.leave("b")
  expect route.vehicles() == ["c", "a"]
}

test "a vehicle is followed through lost reports" {
  var route = square()
  route.join("a", "north", 0)
  route.join("b", "east", 0)
  route.arrive("a", "south", 200)
  expect route.vehicles() == ["a", "b"]
  route.depart("b", "west", 210)
  expect route.vehicles() == ["b", "a"]
}

test "one vehicle's report may come after another's later one" {
  var route = square()
  route.join("a", "north", 0)
  route.join("b", "north", 0)
  route.depart("b", "north", 12)
  route.depart("a", "north", 11)
  expect route.vehicles() == ["a", "b"]
}

test "unknown names are refused" {
  var route = square()
  expect route.join("a", "moon", 0) fails :unknown_stop("moon")
  expect route.arrive("a", "north", 0) fails :unknown_vehicle("a")
  expect route.leave("a") fails :unknown_vehicle("a")
  route.join("a", "north", 0)
  expect route.join("a", "east", 5) fails :already_joined("a")
  expect route.depart("a", "moon", 5) fails :unknown_stop("moon")
}

test "repeated and stale reports are refused" {
  var route = square()
  route.join("a", "north", 50)
  expect route.arrive("a", "north", 51) fails :repeated_report
  expect route.depart("a", "north", 49) fails :stale_report
  route.depart("a", "north", 50)
  expect route.arrive("a", "north", 50) fails :repeated_report
  expect route.depart("a", "north", 51) fails :repeated_report
  expect route.arrive("a", "east", 49) fails :stale_report
  expect route.arrive("a", "north", 450) succeeds
}

test "a problem's message names what was wrong" {
  expect "{Problem.unknown_stop("moon")}" == "there's no stop called moon"
  expect "{Problem.already_joined("red")}" == "vehicle red is already in service"
  expect "{Problem.no_stops}" == "a loop needs at least one stop"
  expect "{Problem.repeated_stop("gate")}" == "two stops are called gate"
  expect "{Problem.unknown_vehicle("red")}" == "vehicle red isn't in service"
  expect "{Problem.not_at_stop}" == "the vehicle isn't known to be at that stop"
  expect "{Problem.repeated_report}" == "the vehicle has already reported that"
  expect "{Problem.stale_report}" == "the report is older than the vehicle's last one"
  expect "{Problem.stale_request}"
    == "the request is older than the hold of the vehicle in front, so ask again"
}
