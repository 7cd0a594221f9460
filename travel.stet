// Learns how long one road takes.

import ./policy { Seconds }
import ./samples { remember, typical }

pub type TravelTime { trips: List<F64>, pub readonly expected: F64 }

// The guess is only used until the first trip.
pub fn TravelTime.new(guess: Seconds) -> TravelTime {
  TravelTime { trips: [], expected: F64(guess) }
}

pub fn TravelTime.is_measured(self) -> Bool { not @trips.is_empty() }

pub fn TravelTime.learn(edit self, trip: Seconds) {
  remember(edit @trips, F64(trip))
  @expected = typical(@trips)
}
