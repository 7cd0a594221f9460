// The terms that headway.stet's claims are written in. None of this is ever run.

part of headway

spec fn has_distinct_names(stops: [Stop]) -> Bool {
  every j in 0..stops.size {
    every i in 0..j { stops[i].name != stops[j].name }
  }
}

spec fn listings(stations: [Station], vehicle: Str) -> Int {
  stations.sum(station => station.listings(vehicle))
}

spec fn Route.is_in_service(self, vehicle: Str) -> Bool { listings(@stations, vehicle) > 0 }

spec fn Route.has_stop(self, name: Str) -> Bool {
  any stop in @stops { stop.name == name }
}

// Unless the vehicle is late or a gap is missing, one more second wouldn't fit.
spec fn is_long_enough(station: Station, advice: Advice) -> Bool {
  spacing = spacing_of(station, advice) else return true
  is_late = spacing.ahead > spacing.target and spacing.ahead > spacing.behind
  is_late or not policy.fits(spacing, station.queue.limit, advice.hold + 1)
}

// A hold that doesn't fit the gaps is only given to wait for a vehicle in front, and ends with its.
spec fn is_needed(station: Station, turn: Int, advice: Advice) -> Bool {
  advice.hold == 0
    or (spacing_of(station, advice) is some(spacing)
      and policy.fits(spacing, station.queue.limit, advice.hold))
    or any index, front in station.queue.visits {
      index < turn and front.hold is some(hold) and hold.from + hold.seconds == advice.until
    }
}

spec fn spacing_of(station: Station, advice: Advice) -> Spacing? {
  ahead = policy.Gap.of(try advice.gap_ahead) else return none
  behind = try advice.gap_behind
  follower_stop = forecast.whole_seconds(station.stop_time.expected(behind))
  Spacing { ahead, behind, follower_stop, target: advice.target }
}
