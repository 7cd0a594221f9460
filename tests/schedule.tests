// Steps a fleet round a loop, one report at a time. Each test decides how long things take.

import headway { Advice, Route, Seconds }

pub type Event = arrival | request | departure

// The event happens at `at`, and the route hears of it `delay` later.
pub data Report { vehicle: Text, stop: Size, event: Event, at: Seconds, delay: Seconds = 0 }

pub fn send(edit route: Route, report: Report) -> Advice? {
  stop = route.stops[report.stop].name
  match report.event {
    :arrival => route.arrive(report.vehicle, stop, report.at)
    :request => return route.ready(report.vehicle, stop, report.at)
    :departure => route.depart(report.vehicle, stop, report.at)
  }

  none
}

// The report that each vehicle will make next. Those that are heard in the same second come in the
// order that they were added, after any departures if those go first.
pub data Schedule { stop_count: Size, departures_first: Bool = false, coming: List<Report> = [] }

pub fn Schedule.take_next(edit self) -> Report {
  index = @coming.find_min_by(
    report => (report.at + report.delay, @departures_first and report.event != :departure)
  )

  @coming.remove(index else panic("there's a vehicle"))
}

// Adds the report that the same vehicle makes next, `wait` seconds after this one.
pub fn Schedule.follow(edit self, report: Report, wait: Seconds, delay: Seconds = 0) {
  (event, stop) = match report.event {
    :arrival => (Event.request, report.stop)
    :request => (Event.departure, report.stop)
    :departure => (Event.arrival, (report.stop + 1) % @stop_count)
  }

  @coming.push(Report { vehicle: report.vehicle, stop, event, at: report.at + wait, delay })
}
