// How two vehicles leave when nobody can tell which came first.

import headway { Advice, Route, Seconds, Stop }

// A left south at 0, and B at 100. X has left north at 595.
fn on_their_way() -> Route {
  var route = Route.new([
    Stop { name: "north", travel: 600, hold_limit: 300 },
    Stop { name: "south", travel: 600 },
  ])

  route.join("A", "south", 0)
  route.join("B", "south", 0)
  route.depart("A", "south", 0)
  route.depart("B", "south", 100)
  route.join("X", "north", 595)
  route.depart("X", "north", 595)
  route
}

// A's arrival at north was lost, and it's held there until 647.
fn held_in_doubt() -> Route {
  var route = on_their_way()
  expect route.ready("A", "north", 610).until == 647
  route
}

test "a vehicle whose arrival is reported late leaves with a held one whose arrival was lost" {
  var route = held_in_doubt()
  route.arrive("B", "north", 605)
  advice = route.ready("B", "north", 620, is_full: each(false, true))
  expect advice.hold == 27 and advice.until == 647 and advice.gap_ahead == -27
}

test "one that came after the held one's request is held as usual" {
  var route = held_in_doubt()
  route.arrive("B", "north", each(610, 615))
  expect route.ready("B", "north", 620).hold == 300
}

test "one that came before the held one's previous report certainly came first, and doesn't wait" {
  var route = held_in_doubt()
  route.leave("A")
  route.join("A", "south", 606)
  expect route.ready("A", "north", 610).hold > 15
  var tied = copy route
  tied.arrive("B", "north", 606)
  expect tied.ready("B", "north", 620).hold > 0
  route.arrive("B", "north", 605)
  expect route.ready("B", "north", 620).hold == 0
}

test "the two leave together when the held one's departure is reported ahead of time" {
  (departs, until) = each((647, 647), (630, 630), (615, 620))
  var route = held_in_doubt()
  route.depart("A", "north", departs)
  route.arrive("B", "north", 605)
  advice = route.ready("B", "north", 620)
  expect advice.until == until and advice.gap_ahead == 620 - departs
}

test "the held one is still its follower, though that departure has been reported" {
  var route = held_in_doubt()
  route.depart("A", "north", 647)
  route.arrive("B", "north", 605)
  advice = route.ready("B", "north", 620)
  expect advice.hold == 27 and advice.gap_ahead == -27 and advice.gap_behind == 0
}

test "a request that's reported late, and stands for an arrival too, goes with the held one" {
  var route = held_in_doubt()
  expect route.ready("B", "north", 346) fails :stale_request
  expect route.ready("B", "north", 347).until == 647
}

test "nobody waits for a held one that has left service" {
  var route = held_in_doubt()
  route.arrive("B", "north", 605)
  route.leave("A")
  expect route.ready("B", "north", 620, is_full: true).hold == 0
}

test "a vehicle that certainly came behind still isn't made to pass" {
  // C is sent on at once, and A waits with D. If B waited for A, it would be held past C's time.
  var route = on_their_way()
  route.leave("X")
  route.join("C", "north", 400)
  route.join("D", "north", 401)
  expect route.ready("C", "north", 405).until == 405
  expect route.ready("D", "north", 405).until == 502
  expect route.ready("A", "north", 410).until == 502
  route.arrive("B", "north", 399)
  expect route.ready("B", "north", 400).until == 405
}

// What a vehicle really does at north, and how far its reports have got.
data Caller {
  name: Text,
  arrived: Seconds,
  work: Seconds,
  is_full: Bool,
  // This is false if its arrival has been reported, or never will be.
  owes_arrival: Bool,
  advice: Advice? = none,
}

fn each_caller(name: Str, arrived: Seconds) -> Caller {
  work = each(0, 10, 30)
  Caller { name, arrived, work, is_full: each(false, true), owes_arrival: each(false, true) }
}

fn Caller.report_next(edit self, edit route: Route, reports_ahead: Bool) {
  if @owes_arrival {
    route.arrive(@name, "north", @arrived)
    @owes_arrival = false
  } else if @advice is none {
    at = @arrived + @work
    advice = route.ready(@name, "north", at, @is_full) catch :stale_request {
      route.ready(@name, "north", at + 40, @is_full)
    }

    if reports_ahead and advice.hold > 0 { route.depart(@name, "north", advice.until) }
    @advice = advice
  }
}

test "whichever arrivals are lost or late, the second of two never passes the first while it's held" {
  var route = on_their_way()
  names = each(["A", "B"], ["B", "A"])
  var callers = [each_caller(names[0], arrived: 600), each_caller(names[1], arrived: 605)]
  reports_ahead = each(false, true)

  // The first three reports come from either, and then each has time to finish.
  for index in [each(0, 1), each(0, 1), each(0, 1), 0, 0, 1, 1] {
    callers[index].report_next(edit route, reports_ahead)
  }

  first = callers[0].advice else panic("it has asked")
  second = callers[1].advice else panic("it has asked")
  expect not (first.until - first.hold < second.until < first.until)
}
