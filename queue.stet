// The vehicles that are at one stop, and the holds that they've been given. This is what keeps a
// hold from reordering them, however wrong the prediction behind it turns out to be.

import ./policy { Seconds }

pub data Hold { from: Seconds, seconds: Seconds }

pub fn Hold.until(self) -> Int { @from + @seconds }

pub data Visit {
  vehicle: Text,
  arrived: Seconds,
  // How many arrivals the stop had been told of before this one.
  number: Int,
  // How long the stop had gone unserved when the vehicle arrived, if that's known.
  gap: Seconds? = none,
  // If its arrival was lost, the time of its report before. It really came at some time since then.
  lost_after: Seconds? = none,
  // A vehicle has no hold until its work at the stop is done.
  hold: Hold? = none,
}

// The vehicle is taken to be at the stop until at least this time.
pub fn Visit.stays_until(self) -> Int { @hold?.until() else @arrived }

// Vehicles take turns in order of arrival, and those in the same second in the order reported.
pub data Turn { arrived: Seconds, number: Int }

pub fn Turn.is_before(self, other: Turn) -> Bool {
  @arrived < other.arrived or (@arrived == other.arrived and @number < other.number)
}

pub fn Visit.turn(self) -> Turn { Turn { arrived: @arrived, number: @number } }

// When the vehicle's hold ends, or 0 if it isn't being held.
pub fn Visit.held_until(self) -> Int {
  if @hold is some(hold) and hold.seconds > 0 { hold.until() } else { 0 }
}

// Whether it's behind that turn on record, but was held without knowing of it, and may really have
// come first. Nobody can tell, so the two leave together.
pub fn Visit.is_tied_with(self, turn: Turn) -> Bool {
  first = @lost_after else return false
  @held_until() > 0 and @number < turn.number and first <= turn.arrived < @arrived
}

// A held vehicle that has reported leaving. That may have been ahead of time, so it keeps its turn.
pub data Leaver {
  visit: Visit,
  departs: Seconds,
  // Its departure from this stop on an earlier lap, which this one has replaced on record.
  left_before: Seconds?,
}

// It's at the stop until its hold ends or it departs, whichever is earlier.
pub fn Leaver.until(self) -> Int { min(@visit.held_until(), @departs) }

// Whether it's still at the stop, and behind that turn.
pub fn Leaver.is_behind(self, turn: Turn, now: Seconds) -> Bool {
  turn.is_before(@visit.turn()) and now < @until()
}

pub type Queue {
  pub readonly limit: Seconds,
  // Those that haven't reported leaving, in their turns.
  pub readonly visits: List<Visit> = [],
  // These count for the order, and for the gaps of those in front. Each is on the road from here.
  pub readonly leavers: List<Leaver> = [],
  pub readonly arrivals: Int = 0,
}
  claim every visit in @visits {
    if visit.hold is some(hold) { hold.seconds <= @limit and hold.from >= visit.arrived }
  }
  claim every j in 0..@visits.size {
    every i in 0..j { @visits[i].turn().is_before(@visits[j].turn()) }
  }
  claim every visit in @visits { visit.number < @arrivals }
  claim every leaver in @leavers {
    leaver.visit.hold is some(hold) and 0 < hold.seconds <= @limit
  }
  claim every first in @leavers {
    every second in @leavers {
      first.visit.vehicle != second.visit.vehicle or first == second
    }
  }

  // Nobody is held past the time at which a vehicle behind it has been told to leave.
  claim every j in 0..@visits.size {
    every i in 0..j { keeps_order(@visits[i], @visits[j]) }
  }
  claim every leaver in @leavers {
    every back in @visits {
      if leaver.visit.turn().is_before(back.turn()) and back.hold is some(hold) {
        leaver.until() <= hold.until()
      }
    }
  }

spec fn keeps_order(front: Visit, back: Visit) -> Bool {
  first = front.hold else return true
  second = back.hold else return true
  first.seconds == 0 or first.from + first.seconds <= second.from + second.seconds
}

pub spec fn Queue.others(self, vehicle: Str) -> [Visit] {
  @visits.filter(visit => visit.vehicle != vehicle)
}

pub spec fn Queue.other_leavers(self, vehicle: Str) -> [Leaver] {
  @leavers.filter(leaver => leaver.visit.vehicle != vehicle)
}

pub fn Queue.new(limit: Seconds) -> Queue { Queue { limit } }

pub fn Queue.turn_for(self, arrived: Seconds) -> Turn { Turn { arrived, number: @arrivals } }

// Where a newcomer goes. A report may come late, so that isn't always last.
pub fn Queue.place_for(self, arrived: Seconds) -> Size {
  @visits.find_where(visit => visit.arrived > arrived) else @visits.size
}

pub fn Queue.enter(
  edit self,
  vehicle: Str,
  arrived: Seconds,
  gap: Seconds? = none,
  lost_after: Seconds? = none,
) {
  claim @others(vehicle) == (old self).others(vehicle)

  @visits.insert(@place_for(arrived), Visit {
    vehicle,
    arrived,
    number: @arrivals,
    gap,
    lost_after,
  })

  @arrivals += 1
}

pub fn Queue.remove(edit self, place: Size) {
  require place < @visits.size

  _ = @visits.remove(place)
}

// Removes a vehicle that has reported leaving, but keeps its turn if it was held.
pub fn Queue.let_go(edit self, place: Size, departs: Seconds, left_before: Seconds?) {
  require place < @visits.size
  proved require every leaver in @leavers { leaver.visit.vehicle != @visits[place].vehicle }

  visit = @visits.remove(place)
  if visit.held_until() > 0 { @leavers.push(Leaver { visit, departs, left_before }) }
}

pub fn Queue.release_turn(edit self, vehicle: Str) {
  @leavers.retain(leaver => leaver.visit.vehicle != vehicle)
}

// Whether any vehicle but this one is here at `now`, and arrived from `first` until then.
pub fn Queue.has_others_since(self, vehicle: Str, first: Seconds, now: Seconds) -> Bool {
  @visits.any(visit => visit.vehicle != vehicle and first <= visit.arrived <= now)
    or @leavers.any(
      leaver => leaver.visit.vehicle != vehicle
        and first <= leaver.visit.arrived <= now < leaver.until()
    )
}

// How many vehicles are behind the one at `place`, counting held ones that have reported leaving
// but have yet to go. One of those can't be missing.
pub fn Queue.count_behind(self, place: Size, now: Seconds, missing: Set<Text>) -> Size {
  require place < @visits.size

  turn = @visits[place].turn()
  @visits[place + 1..].count(visit => not missing.has(visit.vehicle))
    + @leavers.count(leaver => leaver.is_behind(turn, now))
}

// When the last of the held vehicles in front goes, or 0 if there are none.
fn Queue.turn_time(self, turn: Turn) -> Int {
  claim @fronts_go_by(turn, result)
  claim result == 0 or @has_front_until(turn, result)

  var last = 0
  for visit in @visits {
    if visit.turn().is_before(turn) { last = max(last, visit.held_until()) }
  }

  for leaver in @leavers {
    if leaver.visit.turn().is_before(turn) { last = max(last, leaver.until()) }
  }

  last
}

// When the last of the vehicles that are tied with this turn goes, if there are any.
fn Queue.tied_time(self, turn: Turn) -> Int? {
  claim (result is not none) == @has_tie(turn)
  claim if result is some(time) { @ties_go_by(turn, time) and @has_tie_until(turn, time) }

  var last: Int? = none
  for visit in @visits {
    if visit.is_tied_with(turn) { last = max(last else 0, visit.held_until()) }
  }

  for leaver in @leavers {
    if leaver.visit.is_tied_with(turn) { last = max(last else 0, leaver.until()) }
  }

  last
}

// This is only false if a vehicle that it waits for was given its hold later than `now`.
pub fn Queue.can_wait_for_turn(self, turn: Turn, now: Seconds) -> Bool {
  claim result == (@fronts_go_by(turn, now + @limit) and @ties_go_by(turn, now + @limit))
  claim result or @has_hold_after(now)

  max(@turn_time(turn), @tied_time(turn) else 0) <= now + @limit
}

// Gives a vehicle the hold that's nearest to the one wanted and keeps it in its turn. It waits for
// those that are holding in front of it, and goes no later than any behind it has been told to.
// If it's tied with a held vehicle, all that it wants is to go with that one.
pub fn Queue.give_hold(edit self, place: Size, now: Seconds, wanted: Seconds) -> Hold {
  require place < @visits.size and @visits[place].arrived <= now and wanted <= @limit
  proved require @visits[place].hold is none and @can_wait_for_turn(@visits[place].turn(), now)

  spec own = (old @visits[place]).turn()

  claim @visits == (old @visits).with_item_at(place, Visit { ..old @visits[place], hold: result })
  claim @others(@visits[place].vehicle) == (old self).others(@visits[place].vehicle)
  claim result.from == now
  claim @keeps_leavers_order(own, now, result.until())

  // It only gets more than it wants for one that it waits for, and only less for one behind.
  claim (result.seconds <= wanted and not @has_tie(own)) or @only_waits(own, now, result.until())
  claim result.seconds >= wanted or @has_tie(own) or @has_back_by(own, now, result.until())
  claim @ties_go_by(own, result.until()) or @has_back_by(own, now, result.until())

  turn = @visits[place].turn()
  wait = max(@turn_time(turn) - now, 0)
  var end = @tied_time(turn) else (now + wanted)
  for visit in @visits[place + 1..] {
    if visit.hold is some(theirs) { end = min(end, theirs.until()) }
  }

  for leaver in @leavers {
    if leaver.is_behind(turn, now) { end = min(end, leaver.until()) }
  }

  hold = Hold { from: now, seconds: max(wait, end - now) }
  @visits[place].hold = hold
  hold
}

// The rest are terms for claims, about the vehicles around one turn.

pub spec fn Queue.has_hold_after(self, now: Int) -> Bool {
  (any visit in @visits { visit.hold is some(hold) and hold.from > now })
    or any leaver in @leavers { leaver.visit.hold is some(hold) and hold.from > now }
}

// Every held vehicle in front goes by this time.
pub spec fn Queue.fronts_go_by(self, turn: Turn, time: Int) -> Bool {
  (every visit in @visits {
    if visit.turn().is_before(turn) { visit.held_until() <= time }
  })
    and every leaver in @leavers {
      if leaver.visit.turn().is_before(turn) { leaver.until() <= time }
    }
}

// One of them goes just then.
pub spec fn Queue.has_front_until(self, turn: Turn, time: Int) -> Bool {
  (any visit in @visits { visit.turn().is_before(turn) and visit.held_until() == time })
    or any leaver in @leavers {
      leaver.visit.turn().is_before(turn) and leaver.until() == time
    }
}

pub spec fn Queue.has_tie(self, turn: Turn) -> Bool {
  (any visit in @visits { visit.is_tied_with(turn) })
    or any leaver in @leavers { leaver.visit.is_tied_with(turn) }
}

pub spec fn Queue.ties_go_by(self, turn: Turn, time: Int) -> Bool {
  (every visit in @visits {
    if visit.is_tied_with(turn) { visit.held_until() <= time }
  })
    and every leaver in @leavers {
      if leaver.visit.is_tied_with(turn) { leaver.until() <= time }
    }
}

spec fn Queue.has_tie_until(self, turn: Turn, time: Int) -> Bool {
  (any visit in @visits { visit.is_tied_with(turn) and visit.held_until() == time })
    or any leaver in @leavers { leaver.visit.is_tied_with(turn) and leaver.until() == time }
}

// A held one that's behind has reported leaving, but is still here.
pub spec fn Queue.has_leaver_behind(self, turn: Turn, now: Int) -> Bool {
  any leaver in @leavers { turn.is_before(leaver.visit.turn()) and now < leaver.until() }
}

// One that's behind, and is still on record or still here, has been told to go by this time.
pub spec fn Queue.has_back_by(self, turn: Turn, now: Int, time: Int) -> Bool {
  (any visit in @visits {
    turn.is_before(visit.turn()) and visit.hold is some(hold) and hold.until() <= time
  })
    or any leaver in @leavers {
      turn.is_before(leaver.visit.turn()) and now < leaver.until() <= time
    }
}

// A stay from `now` until `end` is no hold, or ends with that of a vehicle in front, or is no
// longer than that of one that's tied with it.
pub spec fn Queue.only_waits(self, turn: Turn, now: Int, end: Int) -> Bool {
  end == now or @has_front_until(turn, end) or not @ties_go_by(turn, end - 1)
}

// It passes no held vehicle that has reported leaving. Nor is it held past one that's behind it and
// still here, unless that one is going early, and so passes another in front as well.
pub spec fn Queue.keeps_leavers_order(self, turn: Turn, now: Int, end: Int) -> Bool {
  every leaver in @leavers {
    (if leaver.visit.turn().is_before(turn) { leaver.until() <= end })
      and if turn.is_before(leaver.visit.turn()) and now < leaver.until() < end {
        @has_front_until(turn, end)
      }
  }
}
