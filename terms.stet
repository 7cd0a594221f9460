// The terms that headway.stet's claims are written in. None of this is ever run.

part of headway

spec fn has_distinct_names(stops: [Stop]) -> Bool {
  every j in 0..stops.size {
    every i in 0..j { stops[i].name != stops[j].name }
  }
}

spec fn listings(stations: [Station], vehicle: Str) -> Int {
  stations.sum(station => station.listings(vehicle))
}

// The names and the stations have the same number of vehicles that aren't missing.
spec fn counts_match(names: [Text], stations: [Station], missing: Set<Text>) -> Bool {
  names.count(name => not missing.has(name))
    == stations.sum(station => i128(station.count_without(missing)))
}

spec fn Route.is_in_service(self, vehicle: Str) -> Bool { listings(@stations, vehicle) > 0 }

// No vehicle is in two places, so `find` returns any place where it is.
proof fn is_found_at(route: Route, vehicle: Str, here: Size, place: Size) {
  require here < route.stations.size and route.stations[here].is_at(vehicle, :in_queue(place))

  claim route.find(vehicle) == Position { station: here, spot: :in_queue(place) }
}

spec fn Route.has_stop(self, name: Str) -> Bool {
  any stop in @stops { stop.name == name }
}

spec fn Route.has_arrived(self, vehicle: Str, stop: Str, at: Int) -> Bool {
  any index, station in @stations {
    @stops[index].name == stop and any visit in station.queue.visits {
      visit.vehicle == vehicle and visit.arrived == at and visit.hold is none
    }
  }
}

spec fn Route.has_departed(self, vehicle: Str, stop: Str, at: Int) -> Bool {
  any index, station in @stations {
    @stops[index].name == stop
      and (any entry in station.road { entry.vehicle == vehicle and entry.at == at })
      and any entry in station.departures { entry.vehicle == vehicle and entry.at == at }
  }
}

// It's at the stop, and has reported nothing later than `at`.
spec fn Route.is_standing(self, vehicle: Str, stop: Str, at: Int) -> Bool {
  was = @find(vehicle) else return false
  :in_queue(place) = was.spot else return false
  visit = @stations[was.station].queue.visits[place]
  @stops[was.station].name == stop and (visit.hold?.from else visit.arrived) <= at
}

// It's standing at the stop with no hold, and nobody there was given one later than `at`.
spec fn Route.is_at_work(self, vehicle: Str, stop: Str, at: Int) -> Bool {
  was = @find(vehicle) else return false
  @is_standing(vehicle, stop, at)
    and @awaits_advice(vehicle, stop)
    and not @stations[was.station].queue.has_hold_after(at)
}

// It's known to be at the stop, and has yet to be advised there.
spec fn Route.awaits_advice(self, vehicle: Str, stop: Str) -> Bool {
  was = @find(vehicle) else return false
  :in_queue(place) = was.spot else return false
  @stops[was.station].name == stop and @stations[was.station].queue.visits[place].hold is none
}

// Its arrival was lost, and another that's at the stop has come since it was last heard of.
spec fn Route.may_have_come_first(self, vehicle: Str, stop: Str, at: Int) -> Bool {
  was = @find(vehicle) else return false
  not @awaits_advice(vehicle, stop) and any index, station in @stations {
    @stops[index].name == stop and any other in station.queue.all() {
      other.vehicle != vehicle
        and @last_report(was) <= other.arrived <= at
        and not other.has_gone(at)
    }
  }
}

// One of the missing is behind it at its stop, and has been advised there.
spec fn Route.is_before_advised(self, vehicle: Str, missing: Set<Text>) -> Bool {
  position = @find(vehicle) else return false
  :in_queue(place) = position.spot else return false
  any index, back in @stations[position.station].queue.visits {
    index > place and missing.has(back.vehicle) and back.hold is not none
  }
}

// A held vehicle whose arrival was lost may have come before it, though that's behind it on record.
spec fn Route.is_tied(self, vehicle: Str) -> Bool {
  position = @find(vehicle) else return false
  :in_queue(place) = position.spot else return false
  queue = @stations[position.station].queue
  queue.has_tie(queue.visits[place].turn())
}

// It's on record as arriving at `at`, after any others that did, and with no gap.
spec fn Route.has_come_last(self, vehicle: Str, at: Int) -> Bool {
  position = @find(vehicle) else return false
  :in_queue(place) = position.spot else return false
  visits = @stations[position.station].queue.visits
  visits[place].arrived == at
    and visits[place].gap is none
    and every index, other in visits { (index <= place) == (other.arrived <= at) }
}

// There's such a stop, and nobody there was given a hold later than `at`.
spec fn Route.can_ask(self, stop: Str, at: Int) -> Bool {
  @has_stop(stop) and every index, station in @stations {
    @stops[index].name != stop or not station.queue.has_hold_after(at)
  }
}

// It's at the stop, and `at` is no later than the end of its hold, or its arrival if it has none.
spec fn Route.is_staying(self, vehicle: Str, stop: Str, at: Int) -> Bool {
  was = @find(vehicle) else return false
  :in_queue(place) = was.spot else return false
  visit = @stations[was.station].queue.visits[place]
  @stops[was.station].name == stop
    and at <= if visit.hold is some(hold) { hold.from + hold.seconds } else { visit.arrived }
}

// It's at another stop or on the road from one, and has reported nothing later than `at`.
spec fn Route.was_elsewhere(self, vehicle: Str, stop: Str, at: Int) -> Bool {
  was = @find(vehicle) else return false
  name = @stops[was.station].name
  name != stop and match was.spot {
    :in_queue(_) => @is_standing(vehicle, name, at)
    :on_road(place) => @stations[was.station].road[place].at <= at
  }
}

spec fn keeps_others(before: [Station], after: [Station], vehicle: Str) -> Bool {
  before.size == after.size
    and every i in 0..before.size { after[i].keeps_others(before[i], vehicle) }
}

spec fn keeps_departures(before: [Station], after: [Station]) -> Bool {
  before.size == after.size
    and every i in 0..before.size { before[i].departures == after[i].departures }
}

// If the vehicle was standing at a stop, it's recorded as having left. No other departure changes.
spec fn has_moved_on(before: [Station], after: [Station], was: Position, at: Int) -> Bool {
  before.size == after.size and every i in 0..before.size {
    if i == was.station and was.spot is :in_queue(place) {
      place < before[i].queue.visits.size
        and after[i].records_leaving(before[i].queue.visits[place], at)
    } else {
      after[i].departures == before[i].departures
    }
  }
}

spec fn keeps_estimates(before: [Station], after: [Station]) -> Bool {
  before.size == after.size and every i in 0..before.size {
    identical(before[i].travel, after[i].travel)
      and identical(before[i].stop_time, after[i].stop_time)
  }
}

// With no spacing to go by, or if it's tied with a held one, a vehicle only waits its turn.
spec fn has_right_length(queue: Queue, place: Size, advice: Advice, spacing: Spacing?) -> Bool {
  visit = queue.visits.get(place) else return false
  known = spacing else return only_waits(queue, place, advice)
  if queue.has_tie(visit.turn()) { return only_waits(queue, place, advice) }
  (policy.fits(known, queue.limit, advice.hold) or only_waits(queue, place, advice))
    and is_long_enough(queue, visit, advice, known)
}

spec fn only_waits(queue: Queue, place: Size, advice: Advice) -> Bool {
  visit = queue.visits.get(place) else return false
  queue.only_waits(visit.turn(), advice.until - advice.hold, advice.until)
}

// Unless the vehicle is late, one more second wouldn't fit, or would let one behind it go first.
spec fn is_long_enough(queue: Queue, visit: Visit, advice: Advice, spacing: Spacing) -> Bool {
  (spacing.ahead > spacing.target and spacing.ahead > spacing.behind)
    or not policy.fits(spacing, queue.limit, advice.hold + 1)
    or queue.has_back_by(visit.turn(), advice.until - advice.hold, advice.until)
}

// This is none without both gaps.
spec fn Route.spacing_of(
  self,
  here: Size,
  place: Size,
  fleet_size: Size,
  at: Seconds,
  missing: Set<Text>,
  advice: Advice,
) -> Spacing? {
  station = try @stations.get(here)
  ahead = policy.Gap.of(try advice.gap_ahead) else return none
  behind = try advice.gap_behind
  follower_base = forecast.whole_seconds(station.stop_time.base)
  follower_backlog = forecast.whole_seconds(station.stop_time.growth * F64(behind))
  visits = station.queue.visits
  if place >= visits.size { return none }
  bunch: Bunch? = if @lets_go_in_turn(here, at, missing) {
    at_work_ahead =
      visits[..place].count(visit => visit.hold is none and not missing.has(visit.vehicle))
    queued_behind = visits[place + 1..].count(visit => not missing.has(visit.vehicle))
      + station.queue.departing.count(visit => visit.waits_behind(visits[place].turn(), at))
    Bunch { at_work_ahead, queued_behind, fleet_size }
  } else {
    none
  }

  Spacing { ahead, behind, follower_base, follower_backlog, target: advice.target, bunch }
}

// This is the first stop with the longest limit, every road has been timed, and nobody is overdue
// here.
spec fn Route.lets_go_in_turn(self, here: Size, at: Seconds, missing: Set<Text>) -> Bool {
  before = @stations.get(if here == 0 { @stations.size - 1 } else { here - 1 }) else return false
  limit = @stops.get(here)?.hold_limit else return false
  (every index, stop in @stops {
    if index < here { stop.hold_limit < limit } else { stop.hold_limit <= limit }
  })
    and (every station in @stations { station.travel.is_measured() })
    and not forecast.has_overdue(before, at, missing)
}

spec fn Route.target_for(self, fleet_size: Size) -> Seconds? {
  if fleet_size == 0 { none } else { forecast.even_gap(@stations, fleet_size) }
}

// When a vehicle is due at the next stop, if it has reported leaving and if it hasn't.
spec fn due_from_road(station: Station, departure: Departure) -> Int {
  departure.at + forecast.whole_seconds(station.travel.expected)
}

spec fn due_from_stop(station: Station, visit: Visit) -> Int {
  work = forecast.whole_seconds(station.stop_time.expected(visit.gap))
  leaves = if visit.hold is some(hold) { hold.from + hold.seconds } else { visit.arrived + work }
  leaves + forecast.whole_seconds(station.travel.expected)
}

spec fn Route.is_missing(self, vehicle: Str, at: Int) -> Bool {
  patience = @patience else return false
  any station in @stations {
    (any each in station.road {
      each.vehicle == vehicle and at > due_from_road(station, each) + patience
    })
      or any each in station.queue.visits {
        each.vehicle == vehicle and at > due_from_stop(station, each) + patience
      }
  }
}

// The entry says where a vehicle is and when it was due, which was more than the patience ago.
spec fn Route.describes_missing(self, entry: Missing, at: Int) -> Bool {
  patience = @patience else return false
  at > entry.due + patience and any index, station in @stations {
    @stops[index].name == entry.stop
      and if entry.has_left {
        any each in station.road {
          each.vehicle == entry.vehicle and due_from_road(station, each) == entry.due
        }
      } else {
        any each in station.queue.visits {
          each.vehicle == entry.vehicle and due_from_stop(station, each) == entry.due
        }
      }
  }
}

spec fn lists(entries: [Missing], vehicle: Str) -> Bool {
  any entry in entries { entry.vehicle == vehicle }
}

// The entries include every vehicle at the station, or on its road, that was due before `time`.
spec fn lists_all_due_before(entries: [Missing], station: Station, time: Int) -> Bool {
  (every each in station.road {
    if due_from_road(station, each) < time { lists(entries, each.vehicle) }
  })
    and every each in station.queue.visits {
      if due_from_stop(station, each) < time { lists(entries, each.vehicle) }
    }
}

// No vehicle is in two places, so one that's missing is past due from the stop where it stands.
proof fn missing_holds_are_over(route: Route, here: Size, at: Int) {
  require here < route.stations.size

  claim every visit in route.stations[here].queue.visits {
    if route.is_missing(visit.vehicle, at) and visit.hold is some(hold) { hold.until() < at }
  }

  prove every place, visit in route.stations[here].queue.visits {
    every index, station in route.stations {
      (every each in station.road { each.vehicle != visit.vehicle })
        and every its_place, each in station.queue.visits {
          if each.vehicle == visit.vehicle { index == here and its_place == place }
        }
    }
  } by {
    is_only_at(route, visit.vehicle, here, place)
  }
}

// Nor is one that has reported leaving missing before it goes.
proof fn missing_departing_are_gone(route: Route, here: Size, at: Int) {
  require here < route.stations.size

  claim every visit in route.stations[here].queue.departing {
    if route.is_missing(visit.vehicle, at) and visit.departs is some(departs) { departs < at }
  }

  prove every departure in route.stations[here].road {
    if route.is_missing(departure.vehicle, at) { departure.at < at }
  } by {
    prove listings(route.stations, departure.vehicle) <= 1
  }
}

proof fn is_only_at(route: Route, vehicle: Str, here: Size, place: Size) {
  require here < route.stations.size and route.stations[here].is_at(vehicle, :in_queue(place))

  claim every station in route.stations {
    every each in station.road { each.vehicle != vehicle }
  }

  claim every index, station in route.stations {
    every its_place, each in station.queue.visits {
      if each.vehicle == vehicle { index == here and its_place == place }
    }
  }

  prove listings(route.stations, vehicle) <= 1
}
