// The target is 300 s, and the follower will stop for 20 s.
fn hold_for(ahead: Gap, behind: Seconds, limit: Seconds) -> Seconds {
  choose_hold(Spacing { ahead, behind, follower_base: 20, follower_backlog: 0, target: 300 }, limit)
}

test "an evenly spaced vehicle isn't held" {
  expect hold_for(ahead: 300, behind: 280, limit: 90) == 0
}

test "an early vehicle is held until it's halfway between its neighbors" {
  expect hold_for(ahead: 240, behind: 340, limit: 90) == 60
}

test "a long hold is given in full where the limit allows" {
  expect hold_for(ahead: 100, behind: 7280, limit: each(3600, 86_400, max_seconds)) == 3600
}

test "a hold stops at the limit" {
  expect hold_for(ahead: 0, behind: 580, limit: 90) == 90
  expect hold_for(ahead: 0, behind: 580, limit: 0) == 0
}

test "a hold ends before the follower is due" {
  expect hold_for(ahead: -60, behind: 10, limit: 90) == 9
  expect hold_for(ahead: -60, behind: 0, limit: 90) == 0
}

test "a late vehicle is held only for a follower that's later still" {
  expect hold_for(ahead: 310, behind: 309, limit: 90) == 0
  expect hold_for(ahead: 310, behind: 450, limit: 90) == 80
}
