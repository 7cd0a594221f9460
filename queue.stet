// The vehicles that are at one stop, and the holds that they've been given. This is what keeps a
// hold from reordering them, however wrong the prediction behind it turns out to be.

import ./policy { Seconds }
import ./visit { Hold, Turn, Visit }

pub type Queue {
  pub readonly limit: Seconds,
  // Those that haven't reported leaving, in their turns.
  pub readonly visits: List<Visit> = [],
  // The held ones that have. Each is on the road from here, and visit.stet says what it counts for.
  pub readonly departing: List<Visit> = [],
  pub readonly arrivals: Int = 0,
}
  claim every visit in @all() {
    if visit.hold is some(hold) { hold.seconds <= @limit and hold.from >= visit.arrived }
  }
  claim every j in 0..@visits.size {
    every i in 0..j { @visits[i].turn().is_before(@visits[j].turn()) }
  }
  claim every visit in @visits { visit.number < @arrivals and visit.departs is none }
  claim every visit in @departing { visit.is_held() and visit.departs is not none }
  claim every first in @departing {
    every second in @departing { first.vehicle != second.vehicle or first == second }
  }

  // Nobody is held past the time at which a vehicle behind it has been told to leave. That leaves
  // out a departing one behind, which may have chosen to go sooner.
  claim every front in @all() {
    every back in @visits {
      if front.turn().is_before(back.turn()) { keeps_order(front, back) }
    }
  }

spec fn keeps_order(front: Visit, back: Visit) -> Bool {
  first = front.hold else return true
  second = back.hold else return true
  first.seconds == 0 or front.goes_by(second.from + second.seconds)
}

// Every visit that has a turn here, departing or not.
pub spec fn Queue.all(self) -> [Visit] { @visits + @departing }

// The same for the code, which goes through them without copying any.
fn Queue.for_each(self, f: fn(Visit)) {
  for visit in @visits { f(visit) }
  for visit in @departing { f(visit) }
}

fn Queue.any(self, f: fn(Visit) -> Bool) -> Bool { @visits.any(f) or @departing.any(f) }

pub spec fn Queue.others(self, vehicle: Str) -> [Visit] {
  @visits.filter(visit => visit.vehicle != vehicle)
}

pub spec fn Queue.others_departing(self, vehicle: Str) -> [Visit] {
  @departing.filter(visit => visit.vehicle != vehicle)
}

pub fn Queue.new(limit: Seconds) -> Queue { Queue { limit } }

pub fn Queue.turn_for(self, arrived: Seconds) -> Turn { Turn { arrived, number: @arrivals } }

// Where a newcomer goes. A report may come late, so that isn't always last.
pub fn Queue.place_for(self, arrived: Seconds) -> Size {
  @visits.find_where(visit => visit.arrived > arrived) else @visits.size
}

pub fn Queue.enter(
  edit self,
  vehicle: Str,
  arrived: Seconds,
  gap: Seconds? = none,
  lost_after: Seconds? = none,
) {
  claim @others(vehicle) == (old self).others(vehicle)

  @visits.insert(@place_for(arrived), Visit {
    vehicle,
    arrived,
    number: @arrivals,
    gap,
    lost_after,
  })

  @arrivals += 1
}

pub fn Queue.remove(edit self, place: Size) {
  require place < @visits.size

  _ = @visits.remove(place)
}

// Removes a vehicle that has reported leaving, but keeps its turn if it was held.
pub fn Queue.let_go(edit self, place: Size, departs: Seconds, left_before: Seconds?) {
  require place < @visits.size
  proved require every other in @departing { other.vehicle != @visits[place].vehicle }

  spec vehicle = (old @visits[place]).vehicle

  claim @others(vehicle) == (old self).others(vehicle)
  claim @others_departing(vehicle) == (old self).others_departing(vehicle)

  visit = @visits.remove(place)
  if visit.is_held() { @departing.push(Visit { ..visit, departs, left_before }) }
}

pub fn Queue.release_turn(edit self, vehicle: Str) {
  @departing.retain(visit => visit.vehicle != vehicle)
}

// Whether any vehicle but this one is here at `now`, and arrived from `first` until then.
pub fn Queue.has_others_since(self, vehicle: Str, first: Seconds, now: Seconds) -> Bool {
  @any(
    other => first <= other.arrived <= now and other.is_at_stop(now) and other.vehicle != vehicle
  )
}

// How many vehicles are behind the one at `place`. One that's departing can't be missing yet.
pub fn Queue.count_behind(self, place: Size, now: Seconds, missing: Set<Text>) -> Size {
  require place < @visits.size

  turn = @visits[place].turn()
  @visits[place + 1..].count(visit => not missing.has(visit.vehicle))
    + @departing.count(visit => visit.is_behind(turn, now))
}

// When the vehicles around one turn go.
data Neighbors {
  // The last of the held ones in front, or 0 if there are none.
  in_front: Int = 0,
  // The last of those that are tied with it.
  tied: Int? = none,
  // The first of those behind it that have been advised.
  behind: Int? = none,
}

fn Queue.neighbors(self, turn: Turn, now: Seconds) -> Neighbors {
  claim @fronts_go_by(turn, result.in_front)
  claim result.in_front == 0 or @has_front_until(turn, result.in_front)
  claim (result.tied is not none) == @has_tie(turn)
  claim if result.tied is some(time) { @ties_go_by(turn, time) and @has_tie_until(turn, time) }
  claim if result.behind is some(time) { @has_back_by(turn, now, time) }
  claim every time: Int {
    if @has_back_by(turn, now, time) { result.behind is some(first) and first <= time }
  }

  var in_front = 0, tied: Int? = none, behind: Int? = none
  @for_each(other => {
    time = other.goes_at() else return
    if other.turn().is_before(turn) {
      in_front = max(in_front, other.held_until())
    } else {
      if other.is_tied_with(turn) { tied = max(tied else time, time) }
      if other.is_behind(turn, now) { behind = min(behind else time, time) }
    }
  })

  Neighbors { in_front, tied, behind }
}

// This is only false if a vehicle that it waits for was given its hold later than `now`.
pub fn Queue.can_wait_for_turn(self, turn: Turn, now: Seconds) -> Bool {
  claim result == (@fronts_go_by(turn, now + @limit) and @ties_go_by(turn, now + @limit))
  claim result or @has_hold_after(now)

  goes = @neighbors(turn, now)
  max(goes.in_front, goes.tied else 0) <= now + @limit
}

// Gives a vehicle the hold that's nearest to the one wanted and keeps it in its turn. It waits for
// those that are holding in front of it, and goes no later than any behind it has been told to.
// If it's tied with a held vehicle, all that it wants is to go with that one.
pub fn Queue.give_hold(edit self, place: Size, now: Seconds, wanted: Seconds) -> Hold {
  require place < @visits.size and wanted <= @limit
  proved require @can_give_hold(place, now)

  spec own = (old @visits[place]).turn()

  claim @visits == (old @visits).with_item_at(place, Visit { ..old @visits[place], hold: result })
  claim @others(@visits[place].vehicle) == (old self).others(@visits[place].vehicle)
  claim result.from == now
  claim @keeps_departing_order(own, now, result.until())

  // It only gets more than it wants for one that it waits for, and only less for one behind.
  claim (result.seconds <= wanted and not @has_tie(own)) or @only_waits(own, now, result.until())
  claim result.seconds >= wanted or @has_tie(own) or @has_back_by(own, now, result.until())
  claim @ties_go_by(own, result.until()) or @has_back_by(own, now, result.until())

  goes = @neighbors(@visits[place].turn(), now)
  wanted_end = goes.tied else (now + wanted)
  end = max(min(wanted_end, goes.behind else wanted_end), goes.in_front)
  hold = Hold { from: now, seconds: max(end - now, 0) }
  @visits[place].hold = hold
  hold
}

// The rest are terms for claims, about the vehicles around one turn.

// The vehicle at `place` has come, has yet to be advised, and can wait its turn within the limit.
pub spec fn Queue.can_give_hold(self, place: Int, now: Int) -> Bool {
  visit = @visits.get(place) else return false
  visit.arrived <= now
    and visit.hold is none
    and @fronts_go_by(visit.turn(), now + @limit)
    and @ties_go_by(visit.turn(), now + @limit)
}

pub spec fn Queue.has_hold_after(self, now: Int) -> Bool {
  any visit in @all() { visit.hold is some(hold) and hold.from > now }
}

// Every held vehicle in front goes by this time.
pub spec fn Queue.fronts_go_by(self, turn: Turn, time: Int) -> Bool {
  every visit in @all() {
    if visit.turn().is_before(turn) { visit.held_until() <= time }
  }
}

// One of them goes just then.
pub spec fn Queue.has_front_until(self, turn: Turn, time: Int) -> Bool {
  any visit in @all() { visit.turn().is_before(turn) and visit.held_until() == time }
}

pub spec fn Queue.has_tie(self, turn: Turn) -> Bool {
  any visit in @all() { visit.is_tied_with(turn) }
}

pub spec fn Queue.ties_go_by(self, turn: Turn, time: Int) -> Bool {
  every visit in @all() {
    if visit.is_tied_with(turn) { visit.held_until() <= time }
  }
}

spec fn Queue.has_tie_until(self, turn: Turn, time: Int) -> Bool {
  any visit in @all() { visit.is_tied_with(turn) and visit.held_until() == time }
}

// A held one that's behind has reported leaving, but is still here.
pub spec fn Queue.has_departing_behind(self, turn: Turn, now: Int) -> Bool {
  any visit in @departing { visit.waits_behind(turn, now) }
}

// This vehicle is departing, and that doesn't count yet for the turn's gap ahead.
pub spec fn Queue.has_yet_to_leave_for(self, vehicle: Str, turn: Turn, now: Int) -> Bool {
  any visit in @departing {
    visit.vehicle == vehicle and visit.has_yet_to_leave_for(turn, now)
  }
}

// One that's behind has been told to go by this time.
pub spec fn Queue.has_back_by(self, turn: Turn, now: Int, time: Int) -> Bool {
  any visit in @all() { visit.waits_behind(turn, now) and visit.goes_by(time) }
}

// A stay from `now` until `end` is no hold, or ends with that of a vehicle in front, or is no
// longer than that of one that's tied with it.
pub spec fn Queue.only_waits(self, turn: Turn, now: Int, end: Int) -> Bool {
  end == now or @has_front_until(turn, end) or not @ties_go_by(turn, end - 1)
}

// It passes no departing vehicle. Nor is it held past one that's behind it and still here, unless
// that one is going early, and so passes another in front as well.
pub spec fn Queue.keeps_departing_order(self, turn: Turn, now: Int, end: Int) -> Bool {
  every visit in @departing {
    (if visit.turn().is_before(turn) { visit.goes_by(end) })
      and if visit.waits_behind(turn, now) and visit.goes_by(end - 1) {
        @has_front_until(turn, end)
      }
  }
}
