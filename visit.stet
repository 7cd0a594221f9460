// One vehicle's visit to a stop, and when it counts for the others there.
//
// A visit ends when its vehicle reports leaving, unless the vehicle was held. That report may have
// been made ahead of time, so the visit is kept, and is called *departing*. The vehicle goes when
// its hold ends or it departs, whichever is earlier (`goes_at`). This is all that it counts for:
// - Those behind it, or tied with it, wait until it goes (`held_until`).
// - Until then, it's at the stop for one whose arrival was lost (`is_at_stop`).
// - Until then, it's behind those that came first (`is_behind`). They aren't held past it, have a
//   gap behind of 0, and count it in their bunch.
// - Until then, their gap ahead takes its departure on an earlier lap in place of the one that it
//   has reported, unless they're tied with it (`is_certainly_behind`).
//
// For everything else it's on the road. The visit is dropped when the vehicle reports from another
// stop or a later lap, or leaves service.

import ./policy { Seconds }

pub data Hold { from: Seconds, seconds: Seconds }

pub fn Hold.until(self) -> Int { @from + @seconds }

// Vehicles take turns in order of arrival, and those in the same second in the order reported.
pub data Turn { arrived: Seconds, number: Int }

pub fn Turn.is_before(self, other: Turn) -> Bool {
  @arrived < other.arrived or (@arrived == other.arrived and @number < other.number)
}

pub data Visit {
  vehicle: Text,
  arrived: Seconds,
  // How many arrivals the stop had been told of before this one.
  number: Int,
  // How long the stop had gone unserved when the vehicle arrived, if that's known.
  gap: Seconds? = none,
  // If its arrival was lost, the time of its report before. It really came at some time since then.
  lost_after: Seconds? = none,
  // A vehicle has no hold until its work at the stop is done.
  hold: Hold? = none,
  // If it's departing, the time that it reported.
  departs: Seconds? = none,
  // If it's departing, its departure from here on an earlier lap, which that has replaced on
  // record.
  left_before: Seconds? = none,
}

pub fn Visit.turn(self) -> Turn { Turn { arrived: @arrived, number: @number } }

pub fn Visit.is_held(self) -> Bool { @hold is some(hold) and hold.seconds > 0 }

// When the vehicle goes, or none if it has yet to be advised.
pub fn Visit.goes_at(self) -> Int? {
  until = try @hold?.until()
  min(until, @departs else until)
}

// The same, or 0 if it wasn't held, since nobody waits for it then.
pub fn Visit.held_until(self) -> Int {
  if @is_held() and @goes_at() is some(time) { time } else { 0 }
}

// The vehicle is taken to be at the stop until at least this time.
pub fn Visit.stays_until(self) -> Int { @goes_at() else @arrived }

// One that hasn't reported leaving stays on record, however long ago it was told to go.
pub fn Visit.is_at_stop(self, now: Seconds) -> Bool { @departs is none or now < @held_until() }

pub fn Visit.is_behind(self, turn: Turn, now: Seconds) -> Bool {
  turn.is_before(@turn()) and @is_at_stop(now)
}

// Whether it's behind that turn on record, but was held without knowing of it, and may really have
// come first. Nobody can tell, so the two leave together. A tie lasts even after this one has gone.
pub fn Visit.is_tied_with(self, turn: Turn) -> Bool {
  first = @lost_after else return false
  @is_held() and @number < turn.number and first <= turn.arrived < @arrived
}

pub fn Visit.is_certainly_behind(self, turn: Turn, now: Seconds) -> Bool {
  @is_behind(turn, now) and not @is_tied_with(turn)
}

// The rest are terms for claims. They say the same again, so that one slip can't change both.

// It has been advised, and goes by this time.
pub spec fn Visit.goes_by(self, time: Int) -> Bool {
  hold = @hold else return false
  hold.from + hold.seconds <= time or (@departs is some(departs) and departs <= time)
}

// It has reported leaving, and has really gone by now.
pub spec fn Visit.has_gone(self, now: Int) -> Bool { @departs is not none and @goes_by(now) }

// It came after that turn, and hasn't gone.
pub spec fn Visit.waits_behind(self, turn: Turn, now: Int) -> Bool {
  turn.is_before(@turn()) and not @has_gone(now)
}

// The departure that it has reported doesn't count yet for that turn's gap ahead.
pub spec fn Visit.has_yet_to_leave_for(self, turn: Turn, now: Int) -> Bool {
  @waits_behind(turn, now) and not @is_tied_with(turn)
}
