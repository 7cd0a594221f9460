// The target is 300 s, and the follower will stop for 20 s.
fn hold_for(ahead: Gap, behind: Seconds, limit: Seconds) -> Seconds {
  choose_hold(Spacing { ahead, behind, follower_base: 20, follower_backlog: 0, target: 300 }, limit)
}

test "an evenly spaced vehicle isn't held" {
  expect hold_for(ahead: 300, behind: 280, limit: 90) == 0
}

test "an early vehicle is held until it's halfway between its neighbors" {
  expect hold_for(ahead: 240, behind: 340, limit: 90) == 60
}

test "a long hold is given in full where the limit allows" {
  expect hold_for(ahead: 100, behind: 7280, limit: each(3600, 86_400, max_seconds)) == 3600
}

test "a hold stops at the limit" {
  expect hold_for(ahead: 0, behind: 580, limit: 90) == 90
  expect hold_for(ahead: 0, behind: 580, limit: 0) == 0
}

test "a hold ends before the follower is due" {
  expect hold_for(ahead: -60, behind: 10, limit: 90) == 9
  expect hold_for(ahead: -60, behind: 0, limit: 90) == 0
}

// The same, where a bunch may be let go one at a time.
fn hold_at_terminus(ahead: Gap, behind: Seconds, limit: Seconds, fleet_size: Size = 6) -> Seconds {
  bunch = Bunch { at_work_ahead: 0, queued_behind: 0, fleet_size }
  spacing = Spacing { ahead, behind, follower_base: 20, follower_backlog: 0, target: 300, bunch }
  choose_hold(spacing, limit)
}

test "at a terminus, a hold lasts until the vehicle's turn, and at most half a target longer" {
  expect hold_at_terminus(ahead: 100, behind: 10, limit: 900) == 200
  expect hold_at_terminus(ahead: 100, behind: 580, limit: 900) == 250
  expect hold_at_terminus(ahead: 100, behind: 1500, limit: 900) == 350
  expect hold_at_terminus(ahead: 500, behind: 1500, limit: 900) == 150
}

test "that takes a limit of two targets, and of a third of a lap" {
  expect hold_at_terminus(ahead: 100, behind: 10, limit: 600, fleet_size: 4) == 200
  expect hold_at_terminus(ahead: 100, behind: 10, limit: 599, fleet_size: 4) == 0
  expect hold_at_terminus(ahead: 100, behind: 10, limit: 1000, fleet_size: 10) == 200
  expect hold_at_terminus(ahead: 100, behind: 10, limit: 999, fleet_size: 10) == 0
}

test "a late vehicle is held only for a follower that's later still" {
  expect hold_for(ahead: 310, behind: 309, limit: 90) == 0
  expect hold_for(ahead: 310, behind: 450, limit: 90) == 80
}
