// Works out the gaps around a vehicle, from where the others are and how long things take.
// The vehicles in `missing` are left out, as if they had just been taken out of service.

import ./policy { Bunch, Gap, Seconds, max_seconds }
import ./station { Spot, Station }
import ./visit { Turn, Visit }

// The time since the vehicle ahead of `place` left the station, which is none if no vehicle that's
// in service has been there. If some are still in front, or are tied with it, this counts from when
// the last should go.
pub fn gap_ahead(station: Station, place: Size, now: Seconds, missing: Set<Text>) -> Gap? {
  require place < station.queue.visits.size

  claim is_gap_ahead(station, place, now, missing, result)

  turn = station.queue.visits[place].turn()
  var gap: Gap? = station.last_departure_for(turn, now, missing).map(left => now - left)
  for visit in station.queue.visits {
    if not counts_as_ahead(visit, turn, missing) { continue }
    since = time_since_leaving(station, visit, now)
    gap = min(gap else since, since)
  }

  gap
}

fn counts_as_ahead(visit: Visit, turn: Turn, missing: Set<Text>) -> Bool {
  (visit.turn().is_before(turn) or visit.is_tied_with(turn)) and not missing.has(visit.vehicle)
}

// Whether a gap begins with the last to go, of those that have left, are in front or are tied with
// it.
pub spec fn is_gap_ahead(
  station: Station,
  place: Int,
  now: Seconds,
  missing: Set<Text>,
  gap: Int?,
) -> Bool {
  if not 0 <= place < station.queue.visits.size { return false }
  turn = station.queue.visits[place].turn()
  fronts = those_ahead(station, turn, missing)
  seconds = gap else return fronts.is_empty() and station.has_all_left_by(turn, now, missing, -1)
  start = now - seconds
  station.has_all_left_by(turn, now, missing, start)
    and (every front in fronts { leaves_at(station, front, now) <= start })
    and (station.has_one_left_at(turn, now, missing, start)
      or any front in fronts { leaves_at(station, front, now) == start })
}

pub spec fn those_ahead(station: Station, turn: Turn, missing: Set<Text>) -> [Visit] {
  station.queue.visits.filter(
    front => (front.turn().is_before(turn) or front.is_tied_with(turn))
      and not missing.has(front.vehicle)
  )
}

// This is the end of its hold, or else a prediction, which is never in the past.
spec fn leaves_at(station: Station, visit: Visit, now: Seconds) -> Int {
  if visit.hold is some(hold) { return hold.from + hold.seconds }
  now + whole_seconds(station.time_left(visit, now))
}

// A vehicle is taken to leave when its hold ends. If it were waited for after that, one lost report
// of a departure would make those behind it seem early, however late they were.
fn time_since_leaving(station: Station, visit: Visit, now: Seconds) -> Gap {
  hold = visit.hold else return -whole_seconds(station.time_left(visit, now))
  now - hold.until()
}

// The time until another vehicle reaches station `here`, which is none if there's no other.
//
// This goes once round the loop, keeping the soonest time at which any vehicle can reach each stop.
// It assumes no holds beyond those already given, so it errs toward an early follower.
pub fn gap_behind(
  stations: [Station],
  here: Size,
  place: Size,
  now: Seconds,
  missing: Set<Text>,
) -> Seconds? {
  require here < stations.size and place < stations[here].queue.visits.size

  claim result == 0
    or every visit in stations[here].queue.visits[place + 1..] { missing.has(visit.vehicle) }
  claim result == 0
    or not stations[here].queue.has_departing_behind(stations[here].queue.visits[place].turn(), now)

  if stations[here].queue.count_behind(place, now, missing) > 0 { return 0 }

  // Those in front are a lap behind as well, which matters when there's nobody else.
  visits = stations[here].queue.visits
  var soonest = visits[..place]
    .filter_map(visit => if missing.has(visit.vehicle) {
      none
    } else {
      stations[here].time_left(visit, now)
    })
    .min()
  soonest = next_arrival(stations[here], soonest, now, missing)
  for step in 1..stations.size {
    station = stations[(here + step) % stations.size]
    soonest = next_arrival(station, next_departure(station, soonest, now, missing), now, missing)
  }

  whole_seconds(try soonest)
}

// The time until a vehicle leaves the station, counting one that's `arrival` seconds from it.
fn next_departure(station: Station, arrival: F64?, now: Seconds, missing: Set<Text>) -> F64? {
  var soonest = arrival.map(wait => {
    gap = station.gap_for_predicting(whole_seconds(F64(now) + wait), missing)
    wait + station.stop_time.expected(gap)
  })

  for visit in station.queue.visits {
    if not missing.has(visit.vehicle) { soonest = sooner(soonest, station.time_left(visit, now)) }
  }

  soonest
}

// The time until a vehicle reaches the end of the station's road, counting one that sets off in
// `departure` seconds. One that's overdue is expected at any moment.
fn next_arrival(station: Station, departure: F64?, now: Seconds, missing: Set<Text>) -> F64? {
  var start = departure
  if station.road.first_where(each => not missing.has(each.vehicle)) is some(leader) {
    start = sooner(start, F64(leader.at - now))
  }

  max((try start) + station.travel.expected, 0.0)
}

fn sooner(a: F64?, b: F64) -> F64 { min(a else b, b) }

// The vehicles around `place`, or none if a bunch here shouldn't be let go one target apart.
pub fn bunch(
  stations: [Station],
  here: Size,
  place: Size,
  fleet_size: Size,
  now: Seconds,
  missing: Set<Text>,
) -> Bunch? {
  require here < stations.size and place < stations[here].queue.visits.size

  // Those holds would add up if several stops gave them, so only the main control stop does, which
  // is the first with the longest limit. And a target that rests on a first guess may be far off.
  limit = stations[here].queue.limit
  for index, station in stations {
    outranks = station.queue.limit > limit or (station.queue.limit == limit and index < here)
    if outranks or not station.travel.is_measured() { return none }
  }

  // One that's overdue may be here already, with its arrival lost. It would have to wait for the
  // last of the bunch, and be passed by the others.
  if has_overdue(stations[(here + stations.size - 1) % stations.size], now, missing) { return none }

  visits = stations[here].queue.visits
  at_work_ahead =
    visits[..place].count(visit => visit.hold is none and not missing.has(visit.vehicle))
  queued_behind = stations[here].queue.count_behind(place, now, missing)
  Bunch { at_work_ahead, queued_behind, fleet_size }
}

// Whether a vehicle on the station's road should have reached the end of it by now.
pub fn has_overdue(station: Station, now: Seconds, missing: Set<Text>) -> Bool {
  next_arrival(station, none, now, missing) == 0.0
}

// When the vehicle at `spot` should reach the next stop.
pub fn due(station: Station, spot: Spot) -> Int {
  require station.has(spot)

  var leaves = station.stays_until(spot)
  if spot is :in_queue(place) and station.queue.visits[place].hold is none {
    leaves += whole_seconds(station.stop_time.expected(station.queue.visits[place].gap))
  }

  leaves + whole_seconds(station.travel.expected)
}

// The time that a lap spends on the roads.
pub fn lap_travel(stations: [Station]) -> F64 { stations.sum(station => station.travel.expected) }

// The time between vehicles if a fleet of this size is evenly spaced and never held. One that can't
// keep up with its work has gaps that grow without end, so it gets the longest time that there is.
pub fn even_gap(stations: [Station], fleet_size: Size) -> Seconds {
  require fleet_size > 0

  // A lap takes `fixed + busy * headway`, and that has to be one headway for each vehicle.
  fixed = lap_travel(stations) + stations.sum(station => station.stop_time.fixed_time())
  busy = stations.sum(station => station.stop_time.busy_share())
  spare = F64(fleet_size) - busy
  if spare > 0.0 { whole_seconds(fixed / spare) } else { max_seconds }
}

// A prediction that's past the end of the clock is as good as never.
pub fn whole_seconds(time: F64) -> Seconds { time.round().to_int_clamped(0, max_seconds) }
