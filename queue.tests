// Three vehicles have arrived a second apart, at a stop whose limit is 60 s.
fn three_in_line() -> Queue {
  var queue = Queue.new(60)
  for arrived, vehicle in ["a", "b", "c"] { queue.enter(vehicle, arrived) }
  queue
}

test "a late report takes its place by the time of arrival, and a tie goes behind" {
  var queue = three_in_line()
  queue.enter("d", 1)
  expect queue.visits.map(visit => visit.vehicle) == ["a", "b", "d", "c"]
}

test "a vehicle gets the hold that it wants, unless one behind it has been told to go sooner" {
  var queue = three_in_line()
  expect queue.give_hold(0, now: 10, wanted: 20).until() == 30
  expect queue.give_hold(2, now: 10, wanted: 40).until() == 50
  expect queue.give_hold(1, now: 12, wanted: 60).until() == 50

  queue = three_in_line()
  expect queue.give_hold(2, now: 10, wanted: 0).seconds == 0
  expect queue.give_hold(1, now: 12, wanted: 30).seconds == 0
}

test "vehicles that catch up with a held one wait their turn, whichever is ready first" {
  var queue = Queue.new(60)
  queue.enter("a", 0)
  expect queue.give_hold(0, now: 10, wanted: 60).until() == 70
  queue.enter("b", 20)
  queue.enter("c", 21)
  expect queue.give_hold(2, now: 25, wanted: 0).until() == 70
  expect queue.give_hold(1, now: 30, wanted: 60).until() == 70
  queue.remove(0)
  expect queue.visits.map(visit => visit.vehicle) == ["b", "c"]
}

test "a vehicle can't wait for its turn if that's further off than the limit" {
  var queue = Queue.new(60)
  queue.enter("a", 0)
  _ = queue.give_hold(0, now: 10, wanted: 55)
  queue.enter("b", 1)
  turn = queue.visits[1].turn()
  expect queue.can_wait_for_turn(turn, now: 5) and not queue.can_wait_for_turn(turn, now: 4)
}
