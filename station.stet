// What's known about one stop, and the road from there to the next.

import ./policy { Seconds }
import ./queue { Queue }

pub data Departure { vehicle: Text, at: Seconds }

pub data Station {
  queue: Queue,
  // The vehicles on their way to the next stop, in the order that they left.
  road: List<Departure> = [],
}

// A position in a station's queue or on its road.
pub type Spot = in_queue(Size) | on_road(Size)

pub fn Station.find(self, vehicle: Str) -> Spot? {
  if @queue.visits.find_where(visit => visit.vehicle == vehicle) is some(place) {
    return :in_queue(place)
  }

  :on_road(try @road.find_where(departure => departure.vehicle == vehicle))
}

pub fn Station.last_report(self, spot: Spot) -> Seconds {
  match spot {
    :in_queue(place) => @queue.visits[place].hold?.from else @queue.visits[place].arrived
    :on_road(place) => @road[place].at
  }
}

pub fn Station.remove(edit self, spot: Spot) {
  match spot {
    :in_queue(place) => @queue.remove(place)
    :on_road(place) => _ = @road.remove(place)
  }
}

pub fn Station.send_off(edit self, vehicle: Str, at: Seconds) {
  insert_by_time(edit @road, Departure { vehicle, at })
}

fn insert_by_time(edit departures: List<Departure>, take departure: Departure) {
  place = departures.find_where(other => other.at > departure.at) else departures.size
  departures.insert(place, departure)
}
