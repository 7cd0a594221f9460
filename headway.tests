// Helpers for the tests in tests/ that have to reach inside a Route.

import ./stopping { StopTime }

// Goes back to the first guesses at how long the stops take.
pub fn forget_stop_times(edit route: Route) {
  for index, stop in route.stops {
    route.stations[index].stop_time = StopTime.new(stop.stop_time)
  }
}

pub fn copy_stop_times(from: Route, edit to: Route) {
  for index, station in from.stations { to.stations[index].stop_time = station.stop_time }
}
