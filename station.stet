// What's known about one stop, and the road from there to the next.

import ./policy { Seconds }
import ./queue { Queue }
import ./stopping { StopTime }
import ./travel { TravelTime }
import ./visit { Turn, Visit }

pub data Departure { vehicle: Text, at: Seconds }

pub type Station {
  pub queue: Queue,
  // The vehicles on their way to the next stop, in the order that they left.
  pub readonly road: List<Departure> = [],
  // When each vehicle that's in service last left, with the most recent at the end.
  pub readonly departures: List<Departure> = [],
  pub travel: TravelTime,
  pub stop_time: StopTime,
}
  claim in_time_order(@road)
  claim in_time_order(@departures)

  // Only a vehicle's latest departure is kept, so the list doesn't grow with the laps.
  claim every vehicle: Text {
    @departures.count(departure => departure.vehicle == vehicle) <= 1
  }

spec fn in_time_order(departures: [Departure]) -> Bool {
  every j in 0..departures.size {
    every i in 0..j { departures[i].at <= departures[j].at }
  }
}

// The times are first guesses.
pub fn Station.new(hold_limit: Seconds, travel: Seconds, stop_time: Seconds) -> Station {
  Station {
    queue: Queue.new(hold_limit),
    travel: TravelTime.new(travel),
    stop_time: StopTime.new(stop_time),
  }
}

// A position in a station's queue or on its road.
pub type Spot = in_queue(Size) | on_road(Size)

pub fn Station.has(self, spot: Spot) -> Bool {
  match spot {
    :in_queue(place) => place < @queue.visits.size
    :on_road(place) => place < @road.size
  }
}

// How many times a vehicle is listed here, at the stop or on the road.
pub spec fn Station.listings(self, vehicle: Str) -> Int {
  @queue.visits.count(visit => visit.vehicle == vehicle)
    + @road.count(departure => departure.vehicle == vehicle)
}

// How many vehicles are here, at the stop or on the road, that aren't missing.
pub fn Station.count_without(self, missing: Set<Text>) -> Size {
  @queue.visits.count(visit => not missing.has(visit.vehicle))
    + @road.count(departure => not missing.has(departure.vehicle))
}

pub spec fn Station.is_at(self, vehicle: Str, spot: Spot) -> Bool {
  match spot {
    :in_queue(place) => place < @queue.visits.size and @queue.visits[place].vehicle == vehicle
    :on_road(place) => place < @road.size and @road[place].vehicle == vehicle
  }
}

// Each departing vehicle is on the road, and its departure is on record.
pub spec fn Station.has_sent_off_departing(self) -> Bool {
  every visit in @queue.departing {
    visit.departs is some(at)
      and has_departure(@road, visit.vehicle, at)
      and has_departure(@departures, visit.vehicle, at)
  }
}

// What's kept of a held vehicle's visit, once it has reported leaving.
pub spec fn Station.as_departing(self, visit: Visit, departs: Seconds) -> Visit {
  left_before = @departures.first_where(departure => departure.vehicle == visit.vehicle)?.at
  Visit { ..visit, departs, left_before }
}

// Whether the departures that count for this turn's gap ahead were all by `time`.
pub spec fn Station.has_all_left_by(
  self,
  turn: Turn,
  now: Int,
  missing: Set<Text>,
  time: Int,
) -> Bool {
  (every departure in @departures {
    missing.has(departure.vehicle)
      or @queue.has_yet_to_leave_for(departure.vehicle, turn, now)
      or departure.at <= time
  })
    and every visit in @queue.departing {
      if visit.has_yet_to_leave_for(turn, now) and visit.left_before is some(at) { at <= time }
    }
}

// One of them was just then.
pub spec fn Station.has_one_left_at(
  self,
  turn: Turn,
  now: Int,
  missing: Set<Text>,
  time: Int,
) -> Bool {
  (any departure in @departures {
    not missing.has(departure.vehicle)
      and not @queue.has_yet_to_leave_for(departure.vehicle, turn, now)
      and departure.at == time
  })
    or any visit in @queue.departing {
      visit.has_yet_to_leave_for(turn, now) and visit.left_before is some(at) and at == time
    }
}

spec fn has_departure(departures: [Departure], vehicle: Str, at: Int) -> Bool {
  any entry in departures { entry.vehicle == vehicle and entry.at == at }
}

// The other vehicles have kept their places, their order, their holds and their past departures.
pub spec fn Station.keeps_others(self, before: Station, vehicle: Str) -> Bool {
  @queue.others(vehicle) == before.queue.others(vehicle)
    and @queue.others_departing(vehicle) == before.queue.others_departing(vehicle)
    and others(@road, vehicle) == others(before.road, vehicle)
    and others(@departures, vehicle) == others(before.departures, vehicle)
}

// A visit is on record as ending with its hold, or its arrival if it had none, but by `latest`.
pub spec fn Station.records_leaving(self, visit: Visit, latest: Int) -> Bool {
  end = if visit.hold is some(hold) { hold.from + hold.seconds } else { visit.arrived }
  any entry in @departures {
    entry.vehicle == visit.vehicle and entry.at == min(end, latest)
  }
}

spec fn others(departures: [Departure], vehicle: Str) -> [Departure] {
  departures.filter(departure => departure.vehicle != vehicle)
}

pub fn Station.find(self, vehicle: Str) -> Spot? {
  claim if result is some(spot) { @is_at(vehicle, spot) }
  claim (result is none) == (@listings(vehicle) == 0)

  if @queue.visits.find_where(visit => visit.vehicle == vehicle) is some(place) {
    return :in_queue(place)
  }

  :on_road(try @road.find_where(departure => departure.vehicle == vehicle))
}

pub fn Station.last_report(self, spot: Spot) -> Seconds {
  require @has(spot)

  match spot {
    :in_queue(place) => @queue.visits[place].hold?.from else @queue.visits[place].arrived
    :on_road(place) => @road[place].at
  }
}

// The last time at which a vehicle is known to be at the stop, or has been told to be.
pub fn Station.stays_until(self, spot: Spot) -> Int {
  require @has(spot)

  match spot {
    :in_queue(place) => @queue.visits[place].stays_until()
    :on_road(place) => @road[place].at
  }
}

pub fn Station.remove(edit self, spot: Spot) {
  require @has(spot)

  claim if (old self).has_sent_off_departing() { @has_sent_off_departing() }
  claim every vehicle: Text {
    if (old self).is_at(vehicle, spot) { @keeps_others(old self, vehicle) }
  }

  claim every vehicle: Text {
    @listings(vehicle)
      == (old self).listings(vehicle) - if (old self).is_at(vehicle, spot) { 1 } else { 0 }
  }

  match spot {
    :in_queue(place) => @queue.remove(place)
    :on_road(place) => @queue.release_turn(@road.remove(place).vehicle)
  }
}

// Removes a vehicle that has reported from further on at `at`. If it was last heard of at the stop,
// its departure was lost, so it's taken to have left as soon as it could.
pub fn Station.move_on(edit self, spot: Spot, at: Seconds) {
  require @has(spot)

  claim if (old self).has_sent_off_departing() { @has_sent_off_departing() }
  claim every vehicle: Text {
    if (old self).is_at(vehicle, spot) { @keeps_others(old self, vehicle) }
  }

  claim every vehicle: Text {
    @listings(vehicle)
      == (old self).listings(vehicle) - if (old self).is_at(vehicle, spot) { 1 } else { 0 }
  }

  claim match spot {
    :in_queue(place) => @records_leaving(old @queue.visits[place], at)
    :on_road(_) => @departures == old @departures
  }

  if spot is :in_queue(place) {
    visit = @queue.visits[place]
    @record(visit.vehicle, min(visit.stays_until(), at))
  }

  @remove(spot)
}

// The gap that the visit of a vehicle which arrives at `at` is learned with. A missing vehicle
// isn't at work, but the work that it did counts.
pub fn Station.gap_for_learning(self, at: Seconds, missing: Set<Text>) -> Seconds? {
  left = @departures.last()?.at
  @time_since_served(at, left, visit => visit.hold is none and missing.has(visit.vehicle))
}

// The gap that its work is predicted from, which is as if the missing had been taken out of
// service.
pub fn Station.gap_for_predicting(self, at: Seconds, missing: Set<Text>) -> Seconds? {
  left = @departures.last_where(departure => not missing.has(departure.vehicle))?.at
  @time_since_served(at, left, visit => missing.has(visit.vehicle))
}

// How long work has been piling up at `at`. That's since the departure at `left`, or since a visit
// served the stop, if that's less. It's none if there's been neither.
fn Station.time_since_served(
  self,
  at: Seconds,
  left: Seconds?,
  is_ignored: fn(Visit) -> Bool,
) -> Seconds? {
  var gap: Seconds? = left.map(time => max(at - time, 0))
  for visit in @queue.visits {
    if visit.arrived > at { break }
    if is_ignored(visit) { continue }
    hold = visit.hold else return 0
    since = max(at - hold.until(), 0)
    gap = min(gap else since, since)
  }

  gap
}

// The last departure that counts for this turn's gap ahead. A departing vehicle that's certainly
// behind it hasn't left, whatever it has reported, so its departure on an earlier lap counts.
pub fn Station.last_departure_for(self, turn: Turn, now: Seconds, missing: Set<Text>) -> Seconds? {
  claim (result is none) == @has_all_left_by(turn, now, missing, -1)
  claim if result is some(time) {
    @has_all_left_by(turn, now, missing, time) and @has_one_left_at(turn, now, missing, time)
  }

  var still_here = Set<Str>(), earlier: Seconds? = none
  for index, visit in @queue.departing {
    invariant every name: Text {
      still_here.has(name) == any each in @queue.departing[..index] {
        each.vehicle == name and each.has_yet_to_leave_for(turn, now)
      }
    }

    // `earlier` is the last of those vehicles' earlier departures.
    invariant every each in @queue.departing[..index] {
      if each.has_yet_to_leave_for(turn, now) and each.left_before is some(at) {
        at <= (earlier else -1)
      }
    }

    if not visit.is_certainly_behind(turn, now) { continue }
    still_here.add(visit.vehicle)
    earlier = later(earlier, visit.left_before)
  }

  last = @departures.last_where(
    departure => not missing.has(departure.vehicle) and not still_here.has(departure.vehicle)
  )

  later(earlier, last?.at)
}

fn later(a: Seconds?, b: Seconds?) -> Seconds? {
  time = b else return a
  max(a else time, time)
}

// Learns from the visit of a vehicle that's leaving at `at`. Time spent holding isn't work, and if
// it were counted, each hold would lengthen the target and so call for longer holds.
pub fn Station.learn_from_visit(edit self, place: Size, at: Seconds, load: Size?) {
  require place < @queue.visits.size and @last_report(:in_queue(place)) <= at

  claim if (old @queue.visits[place]).gap is none { identical(self, old self) }

  visit = @queue.visits[place]
  gap = visit.gap else return
  finished = visit.hold?.from else at
  work = finished - visit.arrived
  boarded = load.map(items => load_before_hold(items, gap + work, at - finished))
  @stop_time.learn(gap, work, boarded)
}

// Items keep turning up during a hold, and are in the load though they were no part of the work.
// They're taken to come at the same rate as in the seconds before it.
fn load_before_hold(load: Size, before: Size, held: Seconds) -> Size {
  if held == 0 { load } else { load.mul_div(before, before + held, :half_even) else never }
}

// Puts a vehicle that's at the stop on the road. If it was held, it keeps its turn.
pub fn Station.let_go(edit self, place: Size, at: Seconds) {
  require place < @queue.visits.size

  spec visit = old @queue.visits[place]

  claim if (old self).has_sent_off_departing() { @has_sent_off_departing() }
  claim @keeps_others(old self, visit.vehicle)
  claim every vehicle: Text { @listings(vehicle) == (old self).listings(vehicle) }
  claim has_departure(@road, visit.vehicle, at) and has_departure(@departures, visit.vehicle, at)
  claim if visit.is_held() { @queue.departing.has((old self).as_departing(visit, at)) }

  vehicle = @queue.visits[place].vehicle
  left_before = @departures.first_where(departure => departure.vehicle == vehicle)?.at
  @send_off(vehicle, at)
  @queue.let_go(place, at, left_before)
}

pub fn Station.send_off(edit self, vehicle: Str, at: Seconds) {
  claim if (old self).has_sent_off_departing() { @has_sent_off_departing() }
  claim @keeps_others(old self, vehicle)

  @record(vehicle, at)
  insert_by_time(edit @road, Departure { vehicle, at })
}

fn Station.record(edit self, vehicle: Str, at: Seconds) {
  claim if (old self).has_sent_off_departing() { @has_sent_off_departing() }
  claim others(@departures, vehicle) == others(old @departures, vehicle)

  @forget(vehicle)
  insert_by_time(edit @departures, Departure { vehicle, at })
}

// Forgets a vehicle's last departure, and any turn that it has kept since.
pub fn Station.forget(edit self, vehicle: Str) {
  claim if (old self).has_sent_off_departing() { @has_sent_off_departing() }
  claim @keeps_others(old self, vehicle)
  claim every departure in @departures { departure.vehicle != vehicle }

  @queue.release_turn(vehicle)
  @departures.retain(departure => departure.vehicle != vehicle)
}

// How much longer a vehicle is expected to stay. One whose work is overdue may go at any moment.
// One whose hold has ended is taken to have left then, and so this is negative.
pub fn Station.time_left(self, visit: Visit, now: Seconds) -> F64 {
  if visit.hold is some(hold) { return F64(hold.until() - now) }
  max(F64(visit.arrived - now) + @stop_time.expected(visit.gap), 0.0)
}

fn insert_by_time(edit departures: List<Departure>, take departure: Departure) {
  place = departures.find_where(other => other.at > departure.at) else departures.size
  departures.insert(place, departure)
}
