// The vehicles that are at one stop, and the holds that they've been given. This is what keeps a
// hold from reordering them, however wrong the prediction behind it turns out to be.

import ./policy { Seconds }

pub data Hold { from: Seconds, seconds: Seconds }

pub fn Hold.until(self) -> Int { @from + @seconds }

pub data Visit {
  vehicle: Text,
  arrived: Seconds,
  // How many arrivals the stop had been told of before this one.
  number: Int,
  // How long the stop had gone unserved when the vehicle arrived, if that's known.
  gap: Seconds? = none,
  // If its arrival was lost, the time of its report before. It really came at some time since then.
  lost_after: Seconds? = none,
  // A vehicle has no hold until its work at the stop is done.
  hold: Hold? = none,
}

// The vehicle is taken to be at the stop until at least this time.
pub fn Visit.stays_until(self) -> Int { @hold?.until() else @arrived }

// Vehicles take turns in order of arrival, and those in the same second in the order reported.
pub data Turn { arrived: Seconds, number: Int }

pub fn Turn.is_before(self, other: Turn) -> Bool {
  @arrived < other.arrived or (@arrived == other.arrived and @number < other.number)
}

pub fn Visit.turn(self) -> Turn { Turn { arrived: @arrived, number: @number } }

// When the vehicle's hold ends, or 0 if it isn't being held.
pub fn Visit.held_until(self) -> Int {
  if @hold is some(hold) and hold.seconds > 0 { hold.until() } else { 0 }
}

// Whether it's behind that turn on record, but was held without knowing of it, and may really have
// come first. Nobody can tell, so the two leave together.
pub fn Visit.is_tied_with(self, turn: Turn) -> Bool {
  first = @lost_after else return false
  @held_until() > 0 and @number < turn.number and first <= turn.arrived < @arrived
}

// A held vehicle that has reported leaving. That may have been ahead of time, so it keeps its turn.
pub data Leaver { visit: Visit, departs: Seconds }

// It's at the stop until its hold ends or it departs, whichever is earlier.
pub fn Leaver.until(self) -> Int { min(@visit.held_until(), @departs) }

pub type Queue {
  pub readonly limit: Seconds,
  // Those that haven't reported leaving, in their turns.
  pub readonly visits: List<Visit> = [],
  // These only count for keeping the order. Each is on the road from this stop.
  pub readonly leavers: List<Leaver> = [],
  pub readonly arrivals: Int = 0,
}
  claim every visit in @visits {
    if visit.hold is some(hold) { hold.seconds <= @limit and hold.from >= visit.arrived }
  }
  claim every j in 0..@visits.size {
    every i in 0..j { @visits[i].turn().is_before(@visits[j].turn()) }
  }
  claim every visit in @visits { visit.number < @arrivals }
  claim every leaver in @leavers {
    leaver.visit.hold is some(hold) and 0 < hold.seconds <= @limit
  }

  // Nobody is held past the time at which a vehicle behind it has been told to leave.
  claim every j in 0..@visits.size {
    every i in 0..j { keeps_order(@visits[i], @visits[j]) }
  }
  claim every leaver in @leavers {
    every back in @visits {
      if leaver.visit.turn().is_before(back.turn()) and back.hold is some(hold) {
        leaver.until() <= hold.until()
      }
    }
  }

spec fn keeps_order(front: Visit, back: Visit) -> Bool {
  first = front.hold else return true
  second = back.hold else return true
  first.seconds == 0 or first.from + first.seconds <= second.from + second.seconds
}

pub spec fn Queue.others(self, vehicle: Str) -> [Visit] {
  @visits.filter(visit => visit.vehicle != vehicle)
}

pub spec fn Queue.other_leavers(self, vehicle: Str) -> [Leaver] {
  @leavers.filter(leaver => leaver.visit.vehicle != vehicle)
}

pub fn Queue.new(limit: Seconds) -> Queue { Queue { limit } }

pub fn Queue.turn_for(self, arrived: Seconds) -> Turn { Turn { arrived, number: @arrivals } }

// Where a newcomer goes. A report may come late, so that isn't always last.
pub fn Queue.place_for(self, arrived: Seconds) -> Size {
  @visits.find_where(visit => visit.arrived > arrived) else @visits.size
}

pub fn Queue.enter(
  edit self,
  vehicle: Str,
  arrived: Seconds,
  gap: Seconds? = none,
  lost_after: Seconds? = none,
) {
  claim @others(vehicle) == (old self).others(vehicle)

  @visits.insert(@place_for(arrived), Visit {
    vehicle,
    arrived,
    number: @arrivals,
    gap,
    lost_after,
  })

  @arrivals += 1
}

pub fn Queue.remove(edit self, place: Size) {
  require place < @visits.size

  _ = @visits.remove(place)
}

// Keeps the turn of a vehicle that has reported leaving, if it was held.
pub fn Queue.keep_turn(edit self, place: Size, departs: Seconds) {
  require place < @visits.size

  visit = @visits[place]
  if visit.held_until() > 0 { @leavers.push(Leaver { visit, departs }) }
}

pub fn Queue.release_turn(edit self, vehicle: Str) {
  @leavers.retain(leaver => leaver.visit.vehicle != vehicle)
}

// Whether any vehicle but this one is here at `now`, and arrived from `first` until then.
pub fn Queue.has_others_since(self, vehicle: Str, first: Seconds, now: Seconds) -> Bool {
  @visits.any(visit => visit.vehicle != vehicle and first <= visit.arrived <= now)
    or @leavers.any(
      leaver => leaver.visit.vehicle != vehicle
        and first <= leaver.visit.arrived <= now < leaver.until()
    )
}

// When the last of the held vehicles in front goes, or 0 if there are none.
pub fn Queue.turn_time(self, turn: Turn) -> Int {
  claim every visit in @visits {
    if visit.turn().is_before(turn) { visit.held_until() <= result }
  }

  claim every leaver in @leavers {
    if leaver.visit.turn().is_before(turn) { leaver.until() <= result }
  }

  claim result == 0
    or (any visit in @visits {
      visit.turn().is_before(turn) and visit.held_until() == result
    })
    or any leaver in @leavers {
      leaver.visit.turn().is_before(turn) and leaver.until() == result
    }

  var last = 0
  for visit in @visits {
    if visit.turn().is_before(turn) { last = max(last, visit.held_until()) }
  }

  for leaver in @leavers {
    if leaver.visit.turn().is_before(turn) { last = max(last, leaver.until()) }
  }

  last
}

// When the last of the vehicles that are tied with this turn goes, if there are any.
pub fn Queue.tied_time(self, turn: Turn) -> Int? {
  var last: Int? = none
  for visit in @visits {
    if visit.is_tied_with(turn) { last = max(last else 0, visit.held_until()) }
  }

  for leaver in @leavers {
    if leaver.visit.is_tied_with(turn) { last = max(last else 0, leaver.until()) }
  }

  last
}

// This is only false if a vehicle that it has to wait for was given its hold at a later time than
// `now`.
pub fn Queue.can_wait_for_turn(self, turn: Turn, now: Seconds) -> Bool {
  claim result or @has_hold_after(now)

  max(@turn_time(turn), @tied_time(turn) else 0) <= now + @limit
}

pub spec fn Queue.has_hold_after(self, now: Int) -> Bool {
  (any visit in @visits { visit.hold is some(hold) and hold.from > now })
    or any leaver in @leavers { leaver.visit.hold is some(hold) and hold.from > now }
}

// Gives a vehicle the hold that's nearest to the one wanted and keeps it in its turn. It waits for
// those that are holding in front of it, and goes no later than any behind it has been told to.
pub fn Queue.give_hold(edit self, place: Size, now: Seconds, wanted: Seconds) -> Hold {
  require place < @visits.size and @visits[place].arrived <= now and wanted <= @limit
  proved require @visits[place].hold is none and @can_wait_for_turn(@visits[place].turn(), now)

  claim @visits == (old @visits).with_item_at(place, Visit { ..old @visits[place], hold: result })
  claim @others(@visits[place].vehicle) == (old self).others(@visits[place].vehicle)
  claim result.from == now

  // It only gets more than it wants for one in front, and only less for one behind.
  claim result.seconds <= wanted or any i in 0..place {
    @visits[i].hold is some(theirs) and theirs.seconds > 0 and theirs.until() == result.until()
  }

  claim result.seconds >= wanted or any i in place + 1..@visits.size {
    @visits[i].hold is some(theirs) and theirs.until() <= result.until()
  }

  turn = @visits[place].turn()
  wait = max(@turn_time(turn) - now, 0)
  var end = now + wanted
  for visit in @visits[place + 1..] {
    if visit.hold is some(theirs) { end = min(end, theirs.until()) }
  }

  for leaver in @leavers {
    if turn.is_before(leaver.visit.turn()) and leaver.until() > now {
      end = min(end, leaver.until())
    }
  }

  hold = Hold { from: now, seconds: max(wait, end - now) }
  @visits[place].hold = hold
  hold
}
