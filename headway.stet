// Advises vehicles on a loop how long to hold at each stop, so that they don't bunch.

pub module

// No report, however odd, should be able to crash a dispatcher.
must only panic explicitly

import ./forecast
import ./policy { Bunch, Gap, Spacing }
import ./station { Departure, Spot, Station }
import ./visit { Hold, Turn, Visit }

part lemmas, terms

// A length of time, or a time on any clock that the whole fleet shares, such as Unix time.
pub type Seconds = policy.Seconds

pub data Stop {
  name: Text,
  // A first guess at the time from leaving this stop to reaching the next.
  travel: Seconds,
  // A first guess at how long the work here takes.
  stop_time: Seconds = 0,
  // The longest hold that may be given here. A stop is a control stop if this is above zero.
  hold_limit: Seconds = 0,
}

// What a vehicle should do now that its work at a stop is done, and why. The gaps and the target
// leave out any vehicle that's missing.
pub data Advice {
  hold: Seconds,
  // When the hold ends. Vehicles that are given the same time leave in the order that they came.
  until: Int,
  // The time since the vehicle ahead left this stop, which is negative if it has yet to. It's none
  // if no vehicle that's in service has left here, or is in front.
  gap_ahead: Int?,
  // The time until the follower is expected here. It's none if there's no other vehicle.
  gap_behind: Seconds?,
  // The time between vehicles when they're evenly spaced.
  target: Seconds,
}

// What has been learned about a stop, in seconds.
pub data Estimate {
  // The time from leaving this stop to reaching the next.
  travel: F64,
  // The work here takes `base + growth * gap`, if the stop has gone unserved for `gap` seconds.
  base: F64,
  growth: F64,
}

// A vehicle that should have reached its next stop more than the loop's patience ago.
pub data Missing {
  vehicle: Text,
  // The stop where it was last heard of, and whether it reported leaving there.
  stop: Text,
  has_left: Bool,
  // When it should have reached the stop after that one.
  due: Int,
}

// Why a call was refused. A call that's refused changes nothing.
pub type Problem =
  | no_stops
  | repeated_stop(Text)
  | unknown_stop(Text)
  | unknown_vehicle(Text)
  | already_joined(Text)
  | not_at_stop
  | repeated_report
  | stale_report
  | stale_request

Problem is Shown {
  fn text(self) -> Text {
    match self {
      :no_stops => "a loop needs at least one stop"
      :repeated_stop(name) => "two stops are called {name}"
      :unknown_stop(name) => "there's no stop called {name}"
      :unknown_vehicle(name) => "vehicle {name} isn't in service"
      :already_joined(name) => "vehicle {name} is already in service"
      :not_at_stop => "the vehicle isn't known to be at that stop"
      :repeated_report => "the vehicle has already reported that"
      :stale_report => "the report is older than the vehicle's last one"
      :stale_request => "the request is older than the hold of the vehicle in front, so ask again"
    }
  }
}

// A loop, and the vehicles that are on it. Each stop has the station with the same index.
pub type Route { pub readonly stops: List<Stop>, patience: Seconds?, stations: List<Station> }
  where stations.size == stops.size and stops.size > 0
  claim every i in 0..@stops.size { @stations[i].queue.limit == @stops[i].hold_limit }
  claim has_distinct_names(@stops)
  claim every pub method { @stops == old @stops and @patience == old @patience }

  // No vehicle is in two places.
  claim every vehicle: Text { listings(@stations, vehicle) <= 1 }

  // A vehicle only keeps its turn at a stop that it has left while it's on the road from there.
  claim every station in @stations { station.has_sent_off_departing() }

  // No report loses a vehicle, or brings one back.
  claim every pub method except [join, leave] {
    every name: Text { @is_in_service(name) == (old self).is_in_service(name) }
  }

// Where a vehicle is.
data Position { station: Size, spot: Spot }

// The fleet that a vehicle is spaced among. The size and the target leave out the missing.
data Fleet { missing: Set<Text>, size: Size, target: Seconds }

// The stops are in the order that they're visited, and the last leads back to the first. A vehicle
// is missing once it's more than `patience` overdue at its next stop, and never if there's none.
pub fn Route.new(take stops: List<Stop>, patience: Seconds? = none) -> Route fails Problem {
  claim succeeds == (not (old stops).is_empty() and has_distinct_names(old stops))
  claim if succeeds { result.stops == old stops and result.patience == patience }
  claim if succeeds {
    every vehicle: Text { not result.is_in_service(vehicle) }
  }

  if stops.is_empty() { fail :no_stops }

  var names = Set<Text>()
  for index, stop in stops {
    invariant every name: Text {
      names.has(name) == any i in 0..index { stops[i].name == name }
    }

    if names.has(stop.name) { fail :repeated_stop(stop.name) }
    names.add(stop.name)
  }

  stations = stops.map(stop => Station.new(stop.hold_limit, stop.travel, stop.stop_time))
  Route { stops, patience, stations }
}

// Puts a vehicle into service at a stop. This stands for its arrival there, but nothing is learned
// from the visit, since the vehicle may be waiting to start.
pub fn Route.join(edit self, vehicle: Str, stop: Str, at: Seconds) fails Problem {
  claim if fails { identical(self, old self) }
  claim succeeds == (@has_stop(stop) and not (old self).is_in_service(vehicle))
  claim if succeeds { @has_arrived(vehicle, stop, at) }
  claim every other: Text {
    other == vehicle or @is_in_service(other) == (old self).is_in_service(other)
  }

  claim keeps_others(old @stations, @stations, vehicle)
    and keeps_departures(old @stations, @stations)

  here = @index_of(stop)
  if @find(vehicle) is not none { fail :already_joined(vehicle) }
  @stations[here].queue.enter(vehicle, at)
}

// Takes a vehicle out of service, wherever it is.
pub fn Route.leave(edit self, vehicle: Str) fails Problem {
  claim if fails { identical(self, old self) }
  claim succeeds == (old self).is_in_service(vehicle)
  claim every other: Text {
    @is_in_service(other) == (other != vehicle and (old self).is_in_service(other))
  }

  claim keeps_others(old @stations, @stations, vehicle)
  claim if succeeds {
    every station in @stations {
      every departure in station.departures { departure.vehicle != vehicle }
    }
  }

  position = @find(vehicle) else fail :unknown_vehicle(vehicle)
  @stations[position.station].remove(position.spot)

  // Its follower's gap now reaches to the vehicle that was ahead of it.
  for edit station in @stations { station.forget(vehicle) }
}

// Reports that a vehicle has reached a stop. It needn't be the next one, since a stop may be
// skipped or a report lost.
pub fn Route.arrive(edit self, vehicle: Str, stop: Str, at: Seconds) fails Problem {
  claim if fails { identical(self, old self) }
  claim if succeeds { @has_arrived(vehicle, stop, at) }
  claim keeps_others(old @stations, @stations, vehicle)

  // The only departure that changes is one that was lost, from the stop where it was standing.
  claim if succeeds and (old self).find(vehicle) is some(was) {
    has_moved_on(old @stations, @stations, was, at)
  }

  // It's accepted from any vehicle that was last heard of somewhere else, and no later.
  claim if @has_stop(stop) and (old self).was_elsewhere(vehicle, stop, at) { succeeds }

  // A repeat never cuts a hold short.
  claim if (old self).is_staying(vehicle, stop, at) { fails }

  here = @index_of(stop)
  from = @position_before(vehicle, at)

  // Unless it has left or had time to go round, this is the arrival that's already known.
  was_moving = from.spot is :on_road(_)
  elapsed = at - @last_report(from)
  has_left = was_moving and elapsed > 0
  if from.station == here and not has_left and not @may_be_back(from, at) { fail :repeated_report }

  // This trip may change when the others are due, so they're judged before it's learned.
  missing = @missing_besides(vehicle, at)
  if was_moving and here == (from.station + 1) % @stops.size {
    @stations[from.station].travel.learn(elapsed)
  }

  @stations[from.station].move_on(from.spot, at)
  prove every name: Text {
    listings(@stations, name) == if name == vehicle { 0 } else { listings(old @stations, name) }
  }

  @stations[here].queue.enter(vehicle, at, @stations[here].gap_for_learning(at, missing))
}

// Reports that a vehicle has finished its work at a stop, and returns how long it should hold
// there. Ask once for each visit. It's only needed at control stops, and elsewhere the hold is 0.
// If the vehicle's arrival was lost, this stands for that too, but nothing is learned from it.
// A vehicle that's full only waits for those that are holding in front. That isn't remembered.
pub fn Route.ready(edit self, vehicle: Str, stop: Str, at: Seconds, is_full: Bool = false) -> Advice
    fails Problem {
  spec was_expected = (old self).awaits_advice(vehicle, stop)
  spec must_only_wait = is_full or (old self).may_have_come_first(vehicle, stop, at)
  spec missing = (old self).missing_besides(vehicle, at)

  claim if fails { identical(self, old self) }
  claim keeps_others(old @stations, @stations, vehicle)
  claim keeps_estimates(old @stations, @stations)

  // A vehicle that's at work at the stop gets its advice, unless a hold there was given later.
  claim if (old self).is_at_work(vehicle, stop, at) { succeeds }

  // So does one that was last heard of somewhere else, and no later.
  claim if (old self).was_elsewhere(vehicle, stop, at) and (old self).can_ask(stop, at) { succeeds }

  // A repeat never cuts a hold short.
  claim if not was_expected and (old self).is_staying(vehicle, stop, at) { fails }

  // It keeps its turn. If its arrival was lost, its last stop is dealt with as `arrive` does, and
  // it goes behind all that had come by now, with no gap to learn from.
  claim if succeeds and (old self).find(vehicle) is some(was) {
    if was_expected {
      @find(vehicle) == was and keeps_departures(old @stations, @stations)
    } else {
      has_moved_on(old @stations, @stations, was, at) and @standing(vehicle).has_come_last(at)
    }
  }

  // The advice is the hold that the stop's queue has on record, so the queue's order applies to it.
  claim if succeeds { @has_been_advised(vehicle, stop, result) }

  // The hold is within this stop's limit, which is 0 if it isn't a control stop.
  claim if succeeds {
    0 <= result.hold <= @limit_at(stop) and result.until == at + result.hold
  }

  // A late vehicle is never held.
  claim if succeeds and result.gap_ahead is some(ahead) and result.gap_behind is some(behind) {
    if ahead > result.target and ahead > behind { result.hold == 0 }
  }

  // A departing one that's still behind it leaves it no gap behind. Nor does that one's report get
  // it held, if it's first at the stop and nobody has really left there for more than a target.
  claim if succeeds and @standing(vehicle).has_departing_behind(at) { result.gap_behind == 0 }
  claim if succeeds and @standing(vehicle).has_departing_behind(at) {
    if @standing(vehicle).is_first_and_late(at, missing, result.target) { result.hold == 0 }
  }

  // A full vehicle is only held if it could otherwise pass one that's holding, and for no longer.
  claim if succeeds and is_full { @standing(vehicle).only_waits(result) }

  // It's never told to leave before one that came first has finished holding, nor held past the
  // time at which one that came later has been told to leave.
  claim if succeeds { @standing(vehicle).keeps_order(result) }

  // The same goes for those that are departing. And it waits for any that's tied with it.
  claim if succeeds { @standing(vehicle).keeps_departing_order(result) }
  claim if succeeds { @standing(vehicle).waits_for_ties(result) }

  // With a longer gap behind than ahead, it's held at a control stop, unless it only waits its
  // turn. But a missing one that's behind it may have been told to go already.
  claim if succeeds and is_closing_up(result) and @limit_at(stop) > 0 and not must_only_wait {
    result.hold > 0 or @standing(vehicle).is_tied() or @standing(vehicle).is_before_advised(missing)
  }

  // The gap ahead is the one on record, and the target is the route's, without those missing.
  claim if succeeds {
    @standing(vehicle).has_gap_ahead(at, missing, result.gap_ahead)
  }

  claim if succeeds {
    result.target
      == (old self).target_for((old self).vehicles().count(name => not missing.has(name)))
  }

  // The hold has exactly the length that evens out the gaps, as far as its turn allows.
  claim if succeeds {
    standing = @standing(vehicle)
    counted = Fleet { missing, size: (old self).fleet_size(missing), target: result.target }
    gaps =
      @spacing_of(standing.here, standing.place, at, counted, result.gap_ahead, result.gap_behind)
    standing.has_right_length(result, if must_only_wait { none } else { gaps })
  }

  here = @index_of(stop)
  from = @position_before(vehicle, at)
  fleet = @fleet_around(vehicle, at)
  (place, may_be_first) = @accept_request(vehicle, from, here, at)
  gap_ahead = forecast.gap_ahead(@stations[here], place, at, fleet.missing)
  gap_behind = forecast.gap_behind(@stations, here, place, at, fleet.missing)

  // A full vehicle can pick nobody up while it holds. One that may have come first could be passed,
  // if it were held for longer than those in front.
  only_waits = is_full or may_be_first
  spacing = if only_waits { none } else { @spacing(here, place, at, fleet, gap_ahead, gap_behind) }
  limit = @stops[here].hold_limit
  wanted = if spacing is some(known) { policy.choose_hold(known, limit) } else { 0 }
  spec before = self
  hold = @stations[here].queue.give_hold(place, at, wanted)
  until = hold.until()
  advice = Advice { hold: hold.seconds, until, gap_ahead, gap_behind, target: fleet.target }

  // The rest only proves the claims.
  prove only_waits == must_only_wait
  proof missing_have_gone(old self, here, at)
  proof gap_ahead_counts_holds(before.stations[here], place, at, fleet.missing, gap_ahead)
  proof is_found_at(self, vehicle, here, place)
  proof hold_keeps_spacing(before, self, here, place, hold, at, fleet)
  proof places_follow_turns(@standing(vehicle), advice)
  proof nearest_hold_is_right(@standing(vehicle), advice, spacing, wanted)
  proof late_gap_exceeds_target(@standing(vehicle), at, fleet.missing, advice)
  advice
}

// Reports that a vehicle has left a stop, even if its arrival there was never reported. The load,
// if it was counted, is how many riders or items it took on here, including during its hold.
// A held vehicle may report this ahead of time, and is still behind those in front until it goes.
pub fn Route.depart(edit self, vehicle: Str, stop: Str, at: Seconds, load: Size? = none)
    fails Problem {
  claim if fails { identical(self, old self) }
  claim if succeeds { @has_departed(vehicle, stop, at) }
  claim keeps_others(old @stations, @stations, vehicle)

  // If it was standing at another stop, its lost departure from there is recorded too.
  claim if succeeds and (old self).find(vehicle) is some(was) and was.spot is :in_queue(place) {
    @stops[was.station].name == stop
      or @stations[was.station].records_leaving(old @stations[was.station].queue.visits[place], at)
  }

  // If it was held here, it keeps its turn.
  claim if succeeds and (old self).find(vehicle) is some(was) and was.spot is :in_queue(place) {
    visit = old @stations[was.station].queue.visits[place]
    if @stops[was.station].name == stop and visit.is_held() {
      @stations[was.station].queue.departing.has(
        (old @stations[was.station]).as_departing(visit, at)
      )
    }
  }

  // It's accepted from a vehicle that's at the stop, or whose arrival there was lost.
  claim if (old self).is_standing(vehicle, stop, at) { succeeds }
  claim if @has_stop(stop) and (old self).was_elsewhere(vehicle, stop, at) { succeeds }

  here = @index_of(stop)
  from = @position_before(vehicle, at)
  if from.station == here and from.spot is :in_queue(place) {
    @stations[here].learn_from_visit(place, at, load)
    @stations[here].let_go(place, at)
    return
  }

  if from.station == here and not @may_be_back(from, at) { fail :repeated_report }
  @stations[from.station].move_on(from.spot, at)
  @stations[here].send_off(vehicle, at)
}

// The time between vehicles when they're evenly spaced, or none if there are none in service.
// Given a time, it leaves out those that are missing then, and is none if they all are.
pub fn Route.target(self, at: Seconds? = none) -> Seconds? {
  claim result
    == @target_for(@vehicles().count(name => not (at is some(now) and @is_missing(name, now))))

  fleet_size = @fleet_size(if at is some(now) { @missing_names(now) } else { Set() })
  if fleet_size == 0 { none } else { forecast.even_gap(@stations, fleet_size) }
}

pub fn Route.estimate(self, stop: Str) -> Estimate fails Problem {
  station = @stations[@index_of(stop)]
  Estimate {
    travel: station.travel.expected,
    base: station.stop_time.base,
    growth: station.stop_time.growth,
  }
}

// The vehicles in service, starting with the one that's furthest past the first stop. Each is
// followed by the next, and the last by the first.
pub fn Route.vehicles(self) -> List<Text> {
  claim every vehicle: Text {
    result.count(name => name == vehicle) == listings(@stations, vehicle)
  }

  claim every missing: Set<Text> { counts_match(result, @stations, missing) }

  var names = List<Text>()
  for index, station in reverse @stations {
    invariant every vehicle: Text {
      names.count(name => name == vehicle) == listings(@stations[index..], vehicle)
    }

    invariant every missing: Set<Text> { counts_match(names, @stations[index..], missing) }

    spec further = names
    for place, departure in station.road {
      invariant names == further + station.road[..place].map(each => each.vehicle)

      names.push(departure.vehicle)
    }

    spec moving = names
    for place, visit in station.queue.visits {
      invariant names == moving + station.queue.visits[..place].map(each => each.vehicle)

      names.push(visit.vehicle)
    }
  }

  names
}

// The vehicles that are missing at `at`, starting with the one that was due first. Ties are in the
// fleet's order. They're still in service, and count again when they report.
pub fn Route.missing(self, at: Seconds) -> List<Missing> {
  claim every entry in result { @describes_missing(entry, at) }
  claim every vehicle: Text {
    if @is_missing(vehicle, at) { lists(result, vehicle) }
  }

  claim every j in 0..result.size {
    every i in 0..j { result[i].due <= result[j].due }
  }

  patience = @patience else return []
  var found = List<Missing>()
  for index, station in reverse @stations {
    stop = @stops[index].name
    for place, departure in station.road {
      invariant every entry in found { @describes_missing(entry, at) }

      due = forecast.due(station, :on_road(place))
      if at > due + patience {
        found.push(Missing { vehicle: departure.vehicle, stop, has_left: true, due })
      }
    }

    for place, visit in station.queue.visits {
      invariant every i in index + 1..@stations.size {
        lists_all_due_before(found, @stations[i], at - patience)
      }

      invariant every each in station.road {
        if due_from_road(station, each) < at - patience { lists(found, each.vehicle) }
      }

      invariant every i in 0..place {
        if due_from_stop(station, station.queue.visits[i]) < at - patience {
          lists(found, station.queue.visits[i].vehicle)
        }
      }

      due = forecast.due(station, :in_queue(place))
      if at > due + patience {
        found.push(Missing { vehicle: visit.vehicle, stop, has_left: false, due })
      }
    }
  }

  found.sort_by_int(each => each.due)
  found
}

fn Route.missing_names(self, at: Seconds) -> Set<Text> {
  claim every name: Text { result.has(name) == @is_missing(name, at) }

  Set.of(@missing(at).map(each => each.vehicle))
}

// A vehicle is never missing for its own report.
fn Route.missing_besides(self, vehicle: Str, at: Seconds) -> Set<Text> {
  claim every name: Text {
    result.has(name) == (name != vehicle and @is_missing(name, at))
  }

  var names = @missing_names(at)
  names.swap_remove(vehicle)
  names
}

fn Route.fleet_size(self, missing: Set<Text>) -> Size {
  claim result == @vehicles().count(vehicle => not missing.has(vehicle))

  // Listing the vehicles would copy every name.
  size = @stations.sum(station => i128(station.count_without(missing)))
  Size.of(size) else panic("the fleet fits in memory")
}

// The fleet as it counts for the request of a vehicle that's in service.
fn Route.fleet_around(self, vehicle: Str, at: Seconds) -> Fleet {
  claim identical(result.missing, @missing_besides(vehicle, at))
  claim result.size == @fleet_size(result.missing) and result.target == @target_for(result.size)

  missing = @missing_besides(vehicle, at)
  size = @fleet_size(missing)
  if size == 0 { panic("this vehicle is in service") }
  Fleet { missing, size, target: forecast.even_gap(@stations, size) }
}

fn Route.index_of(self, name: Str) -> Size fails Problem {
  claim if succeeds { result < @stops.size and @stops[result].name == name }

  @stops.find_where(stop => stop.name == name) else fail :unknown_stop(name)
}

fn Route.find(self, vehicle: Str) -> Position? {
  claim (result is not none) == @is_in_service(vehicle)
  claim if result is some(found) {
    found.station < @stations.size and @stations[found.station].is_at(vehicle, found.spot)
  }

  for index, station in @stations {
    if station.find(vehicle) is some(spot) { return Position { station: index, spot } }
  }

  none
}

// Where a vehicle was before a report that it makes at `at`. Only its own reports have to be in
// order, since those of different vehicles may be delayed by different amounts.
fn Route.position_before(self, vehicle: Str, at: Seconds) -> Position fails Problem {
  claim if succeeds { @find(vehicle) == result }

  position = @find(vehicle) else fail :unknown_vehicle(vehicle)
  if at < @last_report(position) { fail :stale_report }
  position
}

// Returns the place in the queue at `here` of a vehicle that asks for advice, and puts it there if
// its arrival was lost. It also says whether that may have been before one that's now in front.
fn Route.accept_request(
  edit self,
  vehicle: Str,
  from: Position,
  here: Size,
  at: Seconds,
) -> (Size, Bool) fails Problem {
  proved require here < @stations.size and from.station < @stations.size
  proved require @stations[from.station].is_at(vehicle, from.spot)
  proved require @stations[from.station].last_report(from.spot) <= at

  claim if succeeds { @stations[here].is_at(vehicle, :in_queue(result.0)) }
  claim if succeeds { @stations[here].queue.can_give_hold(result.0, at) }
  claim every other in @stations[here].queue.all() {
    other.vehicle == vehicle or (old @stations[here].queue).all().has(other)
  }

  queue = @stations[here].queue
  known = @known_place(from, here, at)
  turn = if known is some(place) { queue.visits[place].turn() } else { queue.turn_for(at) }

  // Any answer would break either the limit or the order.
  if not queue.can_wait_for_turn(turn, at) { fail :stale_request }
  if known is some(place) { return (place, false) }

  // A lost arrival may have been at any time since the vehicle's last report.
  since = @last_report(from)
  may_be_first = queue.has_others_since(vehicle, since, at)
  (@fill_in_arrival(vehicle, from, here, since, at), may_be_first)
}

// What the policy needs to know of the vehicle at `place`, which is none without both gaps.
fn Route.spacing(
  self,
  here: Size,
  place: Size,
  at: Seconds,
  fleet: Fleet,
  gap_ahead: Gap?,
  gap_behind: Seconds?,
) -> Spacing? {
  require here < @stations.size and place < @stations[here].queue.visits.size

  claim result == @spacing_of(here, place, at, fleet, gap_ahead, gap_behind)

  ahead = try gap_ahead
  behind = try gap_behind
  stop_time = @stations[here].stop_time
  follower_base = forecast.whole_seconds(stop_time.base)
  follower_backlog = forecast.whole_seconds(stop_time.growth * F64(behind))
  bunch = forecast.bunch(@stations, here, place, fleet.size, at, fleet.missing)
  prove (bunch is not none) == @lets_go_in_turn(here, at, fleet.missing)
  Spacing { ahead, behind, follower_base, follower_backlog, target: fleet.target, bunch }
}

// The place in the queue of a vehicle that asks for advice at `here`, or none if this is a visit
// whose arrival was lost.
fn Route.known_place(self, from: Position, here: Size, at: Seconds) -> Size? fails Problem {
  require from.station < @stations.size and @stations[from.station].has(from.spot)

  if from.station != here { return none }
  if from.spot is :in_queue(place) and @stations[here].queue.visits[place].hold is none {
    return place
  }

  if @may_be_back(from, at) { return none }
  fail if from.spot is :on_road(_) { Problem.not_at_stop } else { Problem.repeated_report }
}

// Records an arrival that was lost, and returns its place in the queue. It may have been at any
// time from `since` to `at`, so the trip isn't learned, and the visit gets no gap to be learned
// from.
fn Route.fill_in_arrival(
  edit self,
  vehicle: Str,
  from: Position,
  here: Size,
  since: Seconds,
  at: Seconds,
) -> Size {
  proved require here < @stations.size and from.station < @stations.size
  proved require @stations[from.station].is_at(vehicle, from.spot)

  claim @stops == old @stops and @patience == old @patience
  claim keeps_others(old @stations, @stations, vehicle)
  claim keeps_estimates(old @stations, @stations)
  claim has_moved_on(old @stations, @stations, from, at)
  claim every name: Text { listings(@stations, name) == listings(old @stations, name) }
  claim result < @stations[here].queue.visits.size
  claim @stations[here].queue.visits[result].vehicle == vehicle
    and @stations[here].queue.visits[result].gap is none
    and @stations[here].queue.visits[result].hold is none
  claim @stations[here].queue.visits[result].turn() == (old @stations[here].queue).turn_for(at)
  claim @stations[here].queue.visits[result].lost_after == since
  claim every index, other in @stations[here].queue.visits {
    (index <= result) == (other.arrived <= at)
  }

  claim every index, other in @stations[here].queue.visits {
    index == result or (old @stations[here].queue.visits).has(other)
  }

  claim every visit in @stations[here].queue.departing {
    (old @stations[here].queue.departing).has(visit)
  }

  @stations[from.station].move_on(from.spot, at)
  place = @stations[here].queue.place_for(at)
  @stations[here].queue.enter(vehicle, at, lost_after: since)
  place
}

fn Route.last_report(self, position: Position) -> Seconds {
  require position.station < @stations.size and @stations[position.station].has(position.spot)

  @stations[position.station].last_report(position.spot)
}

// Whether a report from the same stop as a vehicle's last belongs to a later lap, with the reports
// between them lost. It does if it's nearer to a lap later than to no time at all.
fn Route.may_be_back(self, position: Position, at: Seconds) -> Bool {
  require position.station < @stations.size and @stations[position.station].has(position.spot)

  away = at - @stations[position.station].stays_until(position.spot)
  2 * away > forecast.whole_seconds(forecast.lap_travel(@stations))
}
