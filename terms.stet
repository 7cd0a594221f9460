// The terms that headway.stet's claims are written in. None of this is ever run.

part of headway

spec fn has_distinct_names(stops: [Stop]) -> Bool {
  every j in 0..stops.size {
    every i in 0..j { stops[i].name != stops[j].name }
  }
}

spec fn listings(stations: [Station], vehicle: Str) -> Int {
  stations.sum(station => station.listings(vehicle))
}

// The names and the stations have the same number of vehicles that aren't missing.
spec fn counts_match(names: [Text], stations: [Station], missing: Set<Text>) -> Bool {
  names.count(name => not missing.has(name))
    == stations.sum(station => i128(station.count_without(missing)))
}

spec fn Route.is_in_service(self, vehicle: Str) -> Bool { listings(@stations, vehicle) > 0 }

spec fn Route.has_stop(self, name: Str) -> Bool {
  any stop in @stops { stop.name == name }
}

// This is -1 if there's no such stop.
spec fn Route.limit_at(self, name: Str) -> Int {
  @stops.first_where(stop => stop.name == name)?.hold_limit else -1
}

spec fn Route.has_arrived(self, vehicle: Str, stop: Str, at: Int) -> Bool {
  any index, station in @stations {
    @stops[index].name == stop and any visit in station.queue.visits {
      visit.vehicle == vehicle and visit.arrived == at and visit.hold is none
    }
  }
}

spec fn Route.has_departed(self, vehicle: Str, stop: Str, at: Int) -> Bool {
  any index, station in @stations {
    @stops[index].name == stop
      and (any entry in station.road { entry.vehicle == vehicle and entry.at == at })
      and any entry in station.departures { entry.vehicle == vehicle and entry.at == at }
  }
}

// It's at the stop, and has reported nothing later than `at`.
spec fn Route.is_standing(self, vehicle: Str, stop: Str, at: Int) -> Bool {
  was = @find(vehicle) else return false
  :in_queue(place) = was.spot else return false
  visit = @stations[was.station].queue.visits[place]
  @stops[was.station].name == stop and (visit.hold?.from else visit.arrived) <= at
}

// It's standing at the stop with no hold, and nobody there was given one later than `at`.
spec fn Route.is_at_work(self, vehicle: Str, stop: Str, at: Int) -> Bool {
  was = @find(vehicle) else return false
  @is_standing(vehicle, stop, at)
    and @awaits_advice(vehicle, stop)
    and not @stations[was.station].queue.has_hold_after(at)
}

// It's known to be at the stop, and has yet to be advised there.
spec fn Route.awaits_advice(self, vehicle: Str, stop: Str) -> Bool {
  was = @find(vehicle) else return false
  :in_queue(place) = was.spot else return false
  @stops[was.station].name == stop and @stations[was.station].queue.visits[place].hold is none
}

// Its arrival was lost, and another that's at the stop has come since it was last heard of.
spec fn Route.may_have_come_first(self, vehicle: Str, stop: Str, at: Int) -> Bool {
  was = @find(vehicle) else return false
  not @awaits_advice(vehicle, stop) and any index, station in @stations {
    @stops[index].name == stop and any other in station.queue.all() {
      other.vehicle != vehicle
        and @last_report(was) <= other.arrived <= at
        and not other.has_gone(at)
    }
  }
}

// It's at the stop, and has this advice's hold on record there.
spec fn Route.has_been_advised(self, vehicle: Str, stop: Str, advice: Advice) -> Bool {
  position = @find(vehicle) else return false
  :in_queue(place) = position.spot else return false
  given = @stations[position.station].queue.visits[place].hold else return false
  @stops[position.station].name == stop
    and given.seconds == advice.hold
    and given.until() == advice.until
}

// The gap behind is longer than the gap ahead, by enough for a hold of a second.
spec fn is_closing_up(advice: Advice) -> Bool {
  ahead = advice.gap_ahead else return false
  behind = advice.gap_behind else return false
  behind > max(ahead, 0) + 1
}

// There's such a stop, and nobody there was given a hold later than `at`.
spec fn Route.can_ask(self, stop: Str, at: Int) -> Bool {
  @has_stop(stop) and every index, station in @stations {
    @stops[index].name != stop or not station.queue.has_hold_after(at)
  }
}

// It's at the stop, and `at` is no later than the end of its hold, or its arrival if it has none.
spec fn Route.is_staying(self, vehicle: Str, stop: Str, at: Int) -> Bool {
  was = @find(vehicle) else return false
  :in_queue(place) = was.spot else return false
  visit = @stations[was.station].queue.visits[place]
  @stops[was.station].name == stop
    and at <= if visit.hold is some(hold) { hold.from + hold.seconds } else { visit.arrived }
}

// It's at another stop or on the road from one, and has reported nothing later than `at`.
spec fn Route.was_elsewhere(self, vehicle: Str, stop: Str, at: Int) -> Bool {
  was = @find(vehicle) else return false
  name = @stops[was.station].name
  name != stop and match was.spot {
    :in_queue(_) => @is_standing(vehicle, name, at)
    :on_road(place) => @stations[was.station].road[place].at <= at
  }
}

spec fn keeps_others(before: [Station], after: [Station], vehicle: Str) -> Bool {
  before.size == after.size
    and every i in 0..before.size { after[i].keeps_others(before[i], vehicle) }
}

spec fn keeps_departures(before: [Station], after: [Station]) -> Bool {
  before.size == after.size
    and every i in 0..before.size { before[i].departures == after[i].departures }
}

// If the vehicle was standing at a stop, it's recorded as having left. No other departure changes.
spec fn has_moved_on(before: [Station], after: [Station], was: Position, at: Int) -> Bool {
  before.size == after.size and every i in 0..before.size {
    if i == was.station and was.spot is :in_queue(place) {
      place < before[i].queue.visits.size
        and after[i].records_leaving(before[i].queue.visits[place], at)
    } else {
      after[i].departures == before[i].departures
    }
  }
}

spec fn keeps_estimates(before: [Station], after: [Station]) -> Bool {
  before.size == after.size and every i in 0..before.size {
    identical(before[i].travel, after[i].travel)
      and identical(before[i].stop_time, after[i].stop_time)
  }
}

// Where a vehicle stands, in the queue of the station with the index `here`. The terms that follow
// are about one that has just been advised.
spec data Standing { here: Int, station: Station, place: Int }

// The place is -1 if it isn't in a queue, which `has_been_advised` rules out.
spec fn Route.standing(self, vehicle: Str) -> Standing {
  if @find(vehicle) is some(position) and position.spot is :in_queue(place) {
    return Standing { here: position.station, station: @stations[position.station], place }
  }

  Standing { here: 0, station: @stations[0], place: -1 }
}

spec fn Standing.turn(self) -> Turn { @station.queue.visits[@place].turn() }

// It's on record as arriving at `at`, after any others that did, and with no gap.
spec fn Standing.has_come_last(self, at: Int) -> Bool {
  visits = @station.queue.visits
  visits[@place].arrived == at
    and visits[@place].gap is none
    and every index, other in visits { (index <= @place) == (other.arrived <= at) }
}

spec fn Standing.has_departing_behind(self, at: Int) -> Bool {
  @station.queue.has_departing_behind(@turn(), at)
}

// Nobody is in front of it or tied with it, or has really left in the last `target` seconds.
spec fn Standing.is_first_and_late(self, at: Int, missing: Set<Text>, target: Int) -> Bool {
  forecast.those_ahead(@station, @turn(), missing).is_empty()
    and @station.has_all_left_by(@turn(), at, missing, at - target - 1)
}

// A held vehicle whose arrival was lost may have come before it, though that's behind it on record.
spec fn Standing.is_tied(self) -> Bool { @station.queue.has_tie(@turn()) }

// One of the missing is behind it, and has been advised.
spec fn Standing.is_before_advised(self, missing: Set<Text>) -> Bool {
  any index, back in @station.queue.visits {
    index > @place and missing.has(back.vehicle) and back.hold is not none
  }
}

spec fn Standing.has_gap_ahead(self, at: Seconds, missing: Set<Text>, gap: Int?) -> Bool {
  forecast.is_gap_ahead(@station, @place, at, missing, gap)
}

spec fn Standing.keeps_order(self, advice: Advice) -> Bool {
  every index, other in @station.queue.visits {
    if other.hold is some(theirs) {
      if index < @place {
        theirs.seconds == 0 or theirs.until() <= advice.until
      } else {
        advice.hold == 0 or advice.until <= theirs.until()
      }
    }
  }
}

spec fn Standing.keeps_departing_order(self, advice: Advice) -> Bool {
  @station.queue.keeps_departing_order(@turn(), advice.until - advice.hold, advice.until)
}

// It goes no sooner than those that are tied with it, unless one behind it has been told to.
spec fn Standing.waits_for_ties(self, advice: Advice) -> Bool {
  @station.queue.ties_go_by(@turn(), advice.until) or @is_cut_short(advice)
}

// One more second would let one behind it go first.
spec fn Standing.is_cut_short(self, advice: Advice) -> Bool {
  @station.queue.has_back_by(@turn(), advice.until - advice.hold, advice.until)
}

spec fn Standing.only_waits(self, advice: Advice) -> Bool {
  @station.queue.only_waits(@turn(), advice.until - advice.hold, advice.until)
}

// With no spacing to go by, or if it's tied with a held one, a vehicle only waits its turn.
spec fn Standing.has_right_length(self, advice: Advice, spacing: Spacing?) -> Bool {
  known = spacing else return @only_waits(advice)
  if @is_tied() { return @only_waits(advice) }
  (policy.fits(known, @station.queue.limit, advice.hold) or @only_waits(advice))
    and @is_long_enough(advice, known)
}

// Unless the vehicle is late, one more second wouldn't fit, or would let one behind it go first.
spec fn Standing.is_long_enough(self, advice: Advice, spacing: Spacing) -> Bool {
  (spacing.ahead > spacing.target and spacing.ahead > spacing.behind)
    or not policy.fits(spacing, @station.queue.limit, advice.hold + 1)
    or @is_cut_short(advice)
}

// This is none without both gaps.
spec fn Route.spacing_of(
  self,
  here: Size,
  place: Size,
  at: Seconds,
  fleet: Fleet,
  gap_ahead: Int?,
  gap_behind: Seconds?,
) -> Spacing? {
  station = @stations[here]
  ahead = Gap.of(try gap_ahead) else return none
  behind = try gap_behind
  follower_base = forecast.whole_seconds(station.stop_time.base)
  follower_backlog = forecast.whole_seconds(station.stop_time.growth * F64(behind))
  bunch = @bunch_of(here, place, fleet.size, at, fleet.missing)
  Spacing { ahead, behind, follower_base, follower_backlog, target: fleet.target, bunch }
}

spec fn Route.bunch_of(
  self,
  here: Size,
  place: Size,
  fleet_size: Size,
  at: Seconds,
  missing: Set<Text>,
) -> Bunch? {
  if not @lets_go_in_turn(here, at, missing) { return none }
  queue = @stations[here].queue
  at_work_ahead =
    queue.visits[..place].count(visit => visit.hold is none and not missing.has(visit.vehicle))
  queued_behind = queue.visits[place + 1..].count(visit => not missing.has(visit.vehicle))
    + queue.departing.count(visit => visit.waits_behind(queue.visits[place].turn(), at))
  Bunch { at_work_ahead, queued_behind, fleet_size }
}

// This is the first stop with the longest limit, every road has been timed, and nobody is overdue
// here.
spec fn Route.lets_go_in_turn(self, here: Size, at: Seconds, missing: Set<Text>) -> Bool {
  before = @stations.get(if here == 0 { @stations.size - 1 } else { here - 1 }) else return false
  limit = @stops.get(here)?.hold_limit else return false
  (every index, stop in @stops {
    if index < here { stop.hold_limit < limit } else { stop.hold_limit <= limit }
  })
    and (every station in @stations { station.travel.is_measured() })
    and not forecast.has_overdue(before, at, missing)
}

spec fn Route.target_for(self, fleet_size: Size) -> Seconds? {
  if fleet_size == 0 { none } else { forecast.even_gap(@stations, fleet_size) }
}

// When a vehicle is due at the next stop, if it has reported leaving and if it hasn't.
spec fn due_from_road(station: Station, departure: Departure) -> Int {
  departure.at + forecast.whole_seconds(station.travel.expected)
}

spec fn due_from_stop(station: Station, visit: Visit) -> Int {
  work = forecast.whole_seconds(station.stop_time.expected(visit.gap))
  leaves = if visit.hold is some(hold) { hold.from + hold.seconds } else { visit.arrived + work }
  leaves + forecast.whole_seconds(station.travel.expected)
}

spec fn Route.is_missing(self, vehicle: Str, at: Int) -> Bool {
  patience = @patience else return false
  any station in @stations {
    (any each in station.road {
      each.vehicle == vehicle and at > due_from_road(station, each) + patience
    })
      or any each in station.queue.visits {
        each.vehicle == vehicle and at > due_from_stop(station, each) + patience
      }
  }
}

// The entry says where a vehicle is and when it was due, which was more than the patience ago.
spec fn Route.describes_missing(self, entry: Missing, at: Int) -> Bool {
  patience = @patience else return false
  at > entry.due + patience and any index, station in @stations {
    @stops[index].name == entry.stop
      and if entry.has_left {
        any each in station.road {
          each.vehicle == entry.vehicle and due_from_road(station, each) == entry.due
        }
      } else {
        any each in station.queue.visits {
          each.vehicle == entry.vehicle and due_from_stop(station, each) == entry.due
        }
      }
  }
}

spec fn lists(entries: [Missing], vehicle: Str) -> Bool {
  any entry in entries { entry.vehicle == vehicle }
}

// The entries include every vehicle at the station, or on its road, that was due before `time`.
spec fn lists_all_due_before(entries: [Missing], station: Station, time: Int) -> Bool {
  (every each in station.road {
    if due_from_road(station, each) < time { lists(entries, each.vehicle) }
  })
    and every each in station.queue.visits {
      if due_from_stop(station, each) < time { lists(entries, each.vehicle) }
    }
}
