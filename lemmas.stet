// The lemmas that headway.stet's proofs use. None of this is ever run.

part of headway

// No vehicle is in two places, so `find` returns any place where it is.
proof fn is_found_at(route: Route, vehicle: Str, here: Size, place: Size) {
  require here < route.stations.size and route.stations[here].is_at(vehicle, :in_queue(place))

  claim route.find(vehicle) == Position { station: here, spot: :in_queue(place) }
}

// A vehicle that's missing was told to go before now.
proof fn missing_have_gone(route: Route, here: Size, at: Int) {
  require here < route.stations.size

  claim every visit in route.stations[here].queue.all() {
    if route.is_missing(visit.vehicle, at) { visit.held_until() <= at }
  }

  missing_holds_are_over(route, here, at)
  missing_departing_are_gone(route, here, at)
}

// So unless a vehicle's gap ahead has yet to begin, it has nobody to wait for.
proof fn gap_ahead_counts_holds(
  station: Station,
  place: Size,
  at: Seconds,
  missing: Set<Text>,
  gap: Int?,
) {
  require station.has_sent_off_departing()
  require forecast.is_gap_ahead(station, place, at, missing, gap)
  require every visit in station.queue.all() {
    if missing.has(visit.vehicle) { visit.held_until() <= at }
  }

  spec turn = station.queue.visits[place].turn()

  claim if not (gap is some(ahead) and ahead <= 0) {
    station.queue.fronts_go_by(turn, at) and station.queue.ties_go_by(turn, at)
  }
}

// Giving a vehicle its hold changes neither its gap ahead nor its spacing.
proof fn hold_keeps_spacing(
  before: Route,
  after: Route,
  here: Size,
  place: Size,
  hold: Hold,
  at: Seconds,
  fleet: Fleet,
) {
  require here < before.stations.size and after.stations.size == before.stations.size
  require place < before.stations[here].queue.visits.size

  spec missing = fleet.missing
  spec was = before.stations[here]
  spec station = after.stations[here]

  require station.queue.visits
    == was.queue.visits.with_item_at(place, Visit { ..was.queue.visits[place], hold })
  require station.queue.departing == was.queue.departing and station.departures == was.departures
  require identical(station.stop_time, was.stop_time)
  require after.lets_go_in_turn(here, at, missing) == before.lets_go_in_turn(here, at, missing)

  claim every gap: Int? {
    if forecast.is_gap_ahead(was, place, at, missing, gap) {
      forecast.is_gap_ahead(station, place, at, missing, gap)
    }
  }

  claim every ahead: Int? {
    every behind: Seconds? {
      after.spacing_of(here, place, at, fleet, ahead, behind)
        == before.spacing_of(here, place, at, fleet, ahead, behind)
    }
  }

  prove station.queue.visits[..place] == was.queue.visits[..place]
}

// The queue keeps its order by turns, and the visits' places are in that order too.
proof fn places_follow_turns(standing: Standing, advice: Advice) {
  spec queue = standing.station.queue

  require 0 <= standing.place < queue.visits.size
  require queue.visits[standing.place].hold is some(given)
    and given.seconds == advice.hold
    and given.until() == advice.until

  claim standing.keeps_order(advice)
  claim if standing.is_cut_short(advice) {
    standing.has_departing_behind(advice.until - advice.hold)
      or any index, back in queue.visits { index > standing.place and back.hold is not none }
  }
}

// The hold that's nearest to the policy's, and keeps the vehicle's turn, has the right length.
proof fn nearest_hold_is_right(
  standing: Standing,
  advice: Advice,
  spacing: Spacing?,
  wanted: Seconds,
) {
  spec queue = standing.station.queue

  require 0 <= standing.place < queue.visits.size
  require wanted == if spacing is some(known) { policy.choose_hold(known, queue.limit) } else { 0 }
  require (advice.hold <= wanted and not standing.is_tied()) or standing.only_waits(advice)
  require advice.hold >= wanted or standing.is_tied() or standing.is_cut_short(advice)

  claim standing.has_right_length(advice, spacing)
}

// A vehicle that's first at the stop, long after anyone left, has a gap ahead to match.
proof fn late_gap_exceeds_target(
  standing: Standing,
  at: Seconds,
  missing: Set<Text>,
  advice: Advice,
) {
  require standing.has_gap_ahead(at, missing, advice.gap_ahead)

  claim if standing.is_first_and_late(at, missing, advice.target)
      and advice.gap_ahead is some(ahead) {
    ahead > advice.target
  }
}

// No vehicle is in two places, so one that's missing is past due from the stop where it stands.
proof fn missing_holds_are_over(route: Route, here: Size, at: Int) {
  require here < route.stations.size

  claim every visit in route.stations[here].queue.visits {
    if route.is_missing(visit.vehicle, at) and visit.hold is some(hold) { hold.until() < at }
  }

  prove every place, visit in route.stations[here].queue.visits {
    every index, station in route.stations {
      (every each in station.road { each.vehicle != visit.vehicle })
        and every its_place, each in station.queue.visits {
          if each.vehicle == visit.vehicle { index == here and its_place == place }
        }
    }
  } by {
    is_only_at(route, visit.vehicle, here, place)
  }
}

// Nor is one that has reported leaving missing before it goes.
proof fn missing_departing_are_gone(route: Route, here: Size, at: Int) {
  require here < route.stations.size

  claim every visit in route.stations[here].queue.departing {
    if route.is_missing(visit.vehicle, at) and visit.departs is some(departs) { departs < at }
  }

  prove every departure in route.stations[here].road {
    if route.is_missing(departure.vehicle, at) { departure.at < at }
  } by {
    prove listings(route.stations, departure.vehicle) <= 1
  }
}

proof fn is_only_at(route: Route, vehicle: Str, here: Size, place: Size) {
  require here < route.stations.size and route.stations[here].is_at(vehicle, :in_queue(place))

  claim every station in route.stations {
    every each in station.road { each.vehicle != vehicle }
  }

  claim every index, station in route.stations {
    every its_place, each in station.queue.visits {
      if each.vehicle == vehicle { index == here and its_place == place }
    }
  }

  prove listings(route.stations, vehicle) <= 1
}
