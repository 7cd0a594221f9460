// Tells two routes about one fleet. One hears of each held vehicle's departure as soon as it's
// advised, and the other when it happens. They have to give the same advice.

import random
import ../headway { Route, Seconds, Stop, copy_stop_times, forget_stop_times }
import ./schedule { Report, Schedule }

data Twins { early: Route, punctual: Route, is_learning: Bool }

// One route learns from a visit sooner than the other, so both are given the same stopping times.
fn Twins.share_learning(edit self) {
  if not @is_learning { forget_stop_times(edit @early) }
  copy_stop_times(from: @early, edit @punctual)
}

fn Twins.arrive(edit self, vehicle: Str, stop: Str, at: Seconds) {
  @early.arrive(vehicle, stop, at)
  @punctual.arrive(vehicle, stop, at)
}

// Returns when the vehicle leaves, which is at once if its request is too old to be answered.
fn Twins.ready(edit self, vehicle: Str, stop: Str, at: Seconds, is_full: Bool) -> Int {
  advice = @punctual.ready(vehicle, stop, at, is_full) catch problem {
    expect @early.ready(vehicle, stop, at, is_full) fails problem

    // A quick lap of a loop with one stop can't be told from a repeat without its arrival.
    if problem == :not_at_stop {
      @arrive(vehicle, stop, at)
      return @ready(vehicle, stop, at, is_full)
    }

    expect problem == :stale_request
    @early.depart(vehicle, stop, at)
    return at
  }

  expect @early.ready(vehicle, stop, at, is_full) == advice
  @early.depart(vehicle, stop, advice.until)
  advice.until
}

fn draw_stops(edit rng: random.Rng) -> List<Stop> {
  var stops = List<Stop>()
  for n in 0..rng.between(1, 3) {
    hold_limit = rng.choice([0, 40, 300, 2000]) else panic("there are limits")
    stops.push(Stop { name: "{n}", travel: rng.between(100, 300), stop_time: 20, hold_limit })
  }

  stops
}

// The vehicles start in a bunch, and their work varies so much that they often finish out of turn.
// A late report can be given a different gap to learn from, so with those no work is learned.
test "reporting a departure ahead of time changes nobody's advice, except by what's learned" (
  seed: Int,
  has_late_reports: Bool,
) {
  var rng = random.new(seed)
  stops = draw_stops(edit rng)
  route = Route.new(stops, patience: if rng.chance(0.5) { 60 } else { none })
  var twins = Twins { early: route, punctual: route, is_learning: not has_late_reports }

  // A vehicle whose hold ends in the second that another asks has gone by then.
  var schedule = Schedule { stop_count: stops.size, departures_first: true }
  for n in 0..rng.between(2, 8) {
    twins.early.join("{n}", "0", 0)
    twins.punctual.join("{n}", "0", 0)
    schedule.coming.push(Report { vehicle: "{n}", stop: 0, event: :request, at: rng.below(100) })
  }

  for _ in 0..300 {
    report = schedule.take_next()
    Report { vehicle, at, .. } = report
    stop = stops[report.stop]
    delay = if has_late_reports { rng.below(40) } else { 0 }
    twins.share_learning()
    match report.event {
      :arrival => {
        if rng.chance(0.8) { twins.arrive(vehicle, stop.name, at) }
        schedule.follow(report, wait: rng.below(100), delay)
      }
      :request => {
        until = twins.ready(vehicle, stop.name, at, is_full: rng.chance(0.1))
        schedule.follow(report, wait: until - at)
      }
      :departure => {
        twins.punctual.depart(vehicle, stop.name, at)
        schedule.follow(report, wait: stop.travel + rng.below(200), delay)
      }
    }
  }
}
