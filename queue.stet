// The vehicles that are at one stop, and the holds that they've been given. This is what keeps a
// hold from reordering them, however wrong the prediction behind it turns out to be.

import ./policy { Seconds }

pub data Hold { from: Seconds, seconds: Seconds }

pub fn Hold.until(self) -> Int { @from + @seconds }

pub data Visit {
  vehicle: Text,
  arrived: Seconds,
  // How long the stop had gone unserved when the vehicle arrived, if that's known.
  gap: Seconds? = none,
  // A vehicle has no hold until its work at the stop is done.
  hold: Hold? = none,
}

// The vehicle is taken to be at the stop until at least this time.
pub fn Visit.stays_until(self) -> Int { @hold?.until() else @arrived }

// When the vehicle's hold ends, or 0 if it isn't being held.
fn Visit.held_until(self) -> Int {
  if @hold is some(hold) and hold.seconds > 0 { hold.until() } else { 0 }
}

// The visits are in order of arrival, and those in the same second are in the order reported.
pub type Queue { pub readonly limit: Seconds, pub readonly visits: List<Visit> }
  claim every visit in @visits {
    if visit.hold is some(hold) { hold.seconds <= @limit and hold.from >= visit.arrived }
  }
  claim every j in 0..@visits.size {
    every i in 0..j { @visits[i].arrived <= @visits[j].arrived }
  }

  // Nobody is held past the time at which a vehicle behind it has been told to leave.
  claim every j in 0..@visits.size {
    every i in 0..j { keeps_order(@visits[i], @visits[j]) }
  }

spec fn keeps_order(front: Visit, back: Visit) -> Bool {
  first = front.hold else return true
  second = back.hold else return true
  first.seconds == 0 or first.from + first.seconds <= second.from + second.seconds
}

pub spec fn Queue.others(self, vehicle: Str) -> [Visit] {
  @visits.filter(visit => visit.vehicle != vehicle)
}

pub fn Queue.new(limit: Seconds) -> Queue { Queue { limit, visits: [] } }

// Where a newcomer goes. A report may come late, so that isn't always last.
pub fn Queue.place_for(self, arrived: Seconds) -> Size {
  @visits.find_where(visit => visit.arrived > arrived) else @visits.size
}

pub fn Queue.enter(edit self, vehicle: Str, arrived: Seconds, gap: Seconds? = none) {
  claim @others(vehicle) == (old self).others(vehicle)

  @visits.insert(@place_for(arrived), Visit { vehicle, arrived, gap })
}

pub fn Queue.remove(edit self, place: Size) {
  require place < @visits.size

  _ = @visits.remove(place)
}

// Whether any vehicle here but this one arrived from `first` to `last`.
pub fn Queue.has_others_between(self, vehicle: Str, first: Seconds, last: Seconds) -> Bool {
  @visits.any(visit => visit.vehicle != vehicle and first <= visit.arrived <= last)
}

// When the last of the holds in front of `place` ends, or 0 if nobody there is being held.
pub fn Queue.turn_time(self, place: Size) -> Int {
  require place <= @visits.size

  claim every i in 0..place { @visits[i].held_until() <= result }
  claim result == 0 or any i in 0..place { @visits[i].held_until() == result }

  @visits[..place].map(visit => visit.held_until()).max() else 0
}

// This is only false if a vehicle in front was given its hold at a later time than `now`.
pub fn Queue.can_wait_for_turn(self, place: Size, now: Seconds) -> Bool {
  require place <= @visits.size

  claim result or any i in 0..place { @visits[i].hold is some(hold) and hold.from > now }

  @turn_time(place) <= now + @limit
}

// Gives a vehicle the hold that's nearest to the one wanted and keeps it in its turn. It waits for
// those that are holding in front of it, and goes no later than any behind it has been told to.
pub fn Queue.give_hold(edit self, place: Size, now: Seconds, wanted: Seconds) -> Hold {
  require place < @visits.size and @visits[place].arrived <= now and wanted <= @limit
  proved require @visits[place].hold is none and @can_wait_for_turn(place, now)

  claim @visits == (old @visits).with_item_at(place, Visit { ..old @visits[place], hold: result })
  claim @others(@visits[place].vehicle) == (old self).others(@visits[place].vehicle)
  claim result.from == now

  // It only gets more than it wants for one in front, and only less for one behind.
  claim result.seconds <= wanted or any i in 0..place {
    @visits[i].hold is some(theirs) and theirs.seconds > 0 and theirs.until() == result.until()
  }

  claim result.seconds >= wanted or any i in place + 1..@visits.size {
    @visits[i].hold is some(theirs) and theirs.until() <= result.until()
  }

  wait = max(@turn_time(place) - now, 0)
  var end = now + wanted
  for visit in @visits[place + 1..] {
    if visit.hold is some(theirs) { end = min(end, theirs.until()) }
  }

  hold = Hold { from: now, seconds: max(wait, end - now) }
  @visits[place].hold = hold
  hold
}
