// Decides how long to hold one vehicle, given the gaps on either side of it.

// About 35,000 years. It has room for any Unix time, and keeps sums of times from overflowing.
pub const max_seconds = 1 << 40

// A length of time, or a time on the caller's clock.
pub type Seconds = Int where 0 <= it <= max_seconds

// A gap ahead is negative while the vehicle ahead has yet to leave. A hold that's given at the end
// of the clock can last as long again.
pub type Gap = Int where -2 * max_seconds <= it <= max_seconds

// How a vehicle that's ready to leave a stop is placed among the others.
pub data Spacing {
  // The time since the vehicle ahead left this stop.
  ahead: Gap,
  // The time until the follower is expected to arrive here.
  behind: Seconds,
  // How long the follower will then stop, however short its own gap is.
  follower_base: Seconds,
  // How much longer it will stop for the work that piles up between now and then. The stop is
  // served during a hold, so holding for half of `behind` halves this.
  follower_backlog: Seconds,
  // The time between vehicles when they're evenly spaced.
  target: Seconds,
}

// Whether a hold is within the limit, ends before the follower is due, and leaves the departure no
// nearer to the follower's than to that of the vehicle ahead. If one fits, so does a shorter one.
pub spec fn fits(spacing: Spacing, limit: Int, hold: Int) -> Bool {
  unserved = spacing.behind - hold

  // What the follower's backlog has to make up, if its gap is to be the longer one.
  shortfall = spacing.ahead + hold - unserved - spacing.follower_base
  hold <= limit
    and unserved > 0
    and shortfall * spacing.behind <= spacing.follower_backlog * unserved
}

pub fn choose_hold(spacing: Spacing, limit: Seconds) -> Seconds {
  claim result <= limit
  claim if spacing.ahead > spacing.target and spacing.ahead > spacing.behind { result == 0 }

  // The vehicle is gone before its follower is due.
  claim result == 0 or result < spacing.behind

  // A vehicle that's closing on the one ahead, and has room behind it, is held.
  claim if limit > 0 and spacing.behind > max(spacing.ahead, 0) + 1 { result > 0 }

  // Unless it's late, it gets the longest hold that fits.
  claim result == 0 or fits(spacing, limit, result)
  claim (spacing.ahead > spacing.target and spacing.ahead > spacing.behind)
    or not fits(spacing, limit, result + 1)

  // How much longer the follower's gap would be than this vehicle's, with no hold.
  excess = spacing.behind + spacing.follower_base + spacing.follower_backlog - spacing.ahead
  if is_late(spacing) or excess <= 0 or spacing.behind == 0 { return 0 }

  // Each second of holding moves a second from the gap behind to the gap ahead, and saves the
  // follower a share of its backlog. So holding for all of `behind` would cut the excess by this.
  full_cut = 2 * spacing.behind + spacing.follower_backlog
  to_midpoint = excess.mul_div(spacing.behind, full_cut, :floor) else never
  min(to_midpoint, min(limit, spacing.behind - 1))
}

fn is_late(spacing: Spacing) -> Bool {
  spacing.ahead > spacing.target and spacing.ahead > spacing.behind
}
