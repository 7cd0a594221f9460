// Decides how long to hold one vehicle, given the gaps on either side of it.

// About 35,000 years. It has room for any Unix time, and keeps sums of times from overflowing.
pub const max_seconds = 1 << 40

// A length of time, or a time on the caller's clock.
pub type Seconds = Int where 0 <= it <= max_seconds

// A gap ahead is negative while the vehicle ahead has yet to leave. A hold that's given at the end
// of the clock can last as long again.
pub type Gap = Int where -2 * max_seconds <= it <= max_seconds

// How a vehicle that's ready to leave a stop is placed among the others.
pub data Spacing {
  // The time since the vehicle ahead left this stop.
  ahead: Gap,
  // The time until the follower is expected to arrive here.
  behind: Seconds,
  // How long the follower will then stop, however short its own gap is.
  follower_base: Seconds,
  // How much longer it will stop for the work that piles up between now and then. The stop is
  // served during a hold, so holding for half of `behind` halves this.
  follower_backlog: Seconds,
  // The time between vehicles when they're evenly spaced.
  target: Seconds,
  // This is only given at a stop where a bunch may be let go one at a time.
  bunch: Bunch? = none,
}

// How many vehicles are around one at its stop, and in service. None of them is missing.
pub data Bunch {
  // Those in front that haven't been advised. The gap ahead takes them to leave with no hold.
  at_work_ahead: Size,
  queued_behind: Size,
  fleet_size: Size,
}

// Whether a hold isn't too long. If one fits, so does a shorter one.
pub spec fn fits(spacing: Spacing, limit: Int, hold: Int) -> Bool {
  if spacing.bunch is some(bunch) and can_spread(spacing, bunch, limit) {
    past_turn = hold - max(wait_for_turn(spacing, bunch), 0)
    return past_turn <= 0
      or (2 * past_turn <= spacing.target + 1 and stops_by_halfway(spacing, limit, hold))
  }

  stops_by_halfway(spacing, limit, hold)
}

// How long it is until the vehicle's turn, if the bunch leaves one target apart.
spec fn wait_for_turn(spacing: Spacing, bunch: Bunch) -> Int {
  max(bunch.at_work_ahead, 1) * spacing.target - spacing.ahead
}

// The limit is at least two targets and a third of a lap, and the last in the queue could wait
// for its turn within it.
spec fn can_spread(spacing: Spacing, bunch: Bunch, limit: Int) -> Bool {
  0 < 2 * spacing.target <= limit
    and bunch.fleet_size * spacing.target <= 3 * limit
    and max(wait_for_turn(spacing, bunch), 0) + bunch.queued_behind * spacing.target <= limit
}

// Whether a hold is within the limit, ends before the follower is due, and leaves the departure no
// nearer to the follower's than to that of the vehicle ahead.
spec fn stops_by_halfway(spacing: Spacing, limit: Int, hold: Int) -> Bool {
  unserved = spacing.behind - hold

  // What the follower's backlog has to make up, if its gap is to be the longer one.
  shortfall = spacing.ahead + hold - unserved - spacing.follower_base
  hold <= limit
    and unserved > 0
    and shortfall * spacing.behind <= spacing.follower_backlog * unserved
}

pub fn choose_hold(spacing: Spacing, limit: Seconds) -> Seconds {
  claim result <= limit
  claim if spacing.ahead > spacing.target and spacing.ahead > spacing.behind { result == 0 }

  // The vehicle is gone before its follower is due, unless a bunch is being spread out. Then it
  // leaves room within the limit for all that are queued behind it.
  claim result == 0
    or result < spacing.behind
    or (spacing.bunch is some(bunch)
      and can_spread(spacing, bunch, limit)
      and result + bunch.queued_behind * spacing.target <= limit)

  // A vehicle that's closing on the one ahead, and has room behind it, is held.
  claim if limit > 0 and spacing.behind > max(spacing.ahead, 0) + 1 { result > 0 }

  // Unless it's late, it gets the longest hold that fits.
  claim result == 0 or fits(spacing, limit, result)
  claim (spacing.ahead > spacing.target and spacing.ahead > spacing.behind)
    or not fits(spacing, limit, result + 1)

  if is_late(spacing) { return 0 }
  to_halfway = hold_to_halfway(spacing, limit)
  to_turn = hold_to_turn(spacing, limit) else return to_halfway

  // The last of a bunch has most of a lap behind it. If it were held for half of that, the rest
  // would come round and bunch up behind it again.
  to_halfway.clamp(to_turn, to_turn + spacing.target.ceil_div(2))
}

fn hold_to_halfway(spacing: Spacing, limit: Seconds) -> Seconds {
  claim result == 0 or stops_by_halfway(spacing, limit, result)
  claim not stops_by_halfway(spacing, limit, result + 1)

  // How much longer the follower's gap would be than this vehicle's, with no hold.
  excess = spacing.behind + spacing.follower_base + spacing.follower_backlog - spacing.ahead
  if excess <= 0 or spacing.behind == 0 { return 0 }

  // Each second of holding moves a second from the gap behind to the gap ahead, and saves the
  // follower a share of its backlog. So holding for all of `behind` would cut the excess by this.
  full_cut = 2 * spacing.behind + spacing.follower_backlog
  to_midpoint = excess.mul_div(spacing.behind, full_cut, :floor) else never
  min(to_midpoint, min(limit, spacing.behind - 1))
}

// The hold that lets a bunch go one target apart, or none if the limit is too short for that. A
// bunch that's held to its limit leaves as a bunch, and has only been slowed down.
fn hold_to_turn(spacing: Spacing, limit: Seconds) -> Seconds? {
  bunch = try spacing.bunch
  target = i128(spacing.target)

  // With less than this, the town's fleets often did worse than by holding to halfway.
  is_generous = 0 < 2 * target <= limit and bunch.fleet_size * target <= 3 * limit
  hold = max(max(bunch.at_work_ahead, 1) * target - spacing.ahead, 0)
  if is_generous and hold + bunch.queued_behind * target <= limit { Int(hold) } else { none }
}

fn is_late(spacing: Spacing) -> Bool {
  spacing.ahead > spacing.target and spacing.ahead > spacing.behind
}
