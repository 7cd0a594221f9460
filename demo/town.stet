// A simulated shuttle loop, a second at a time. Riders turn up at random, and traffic varies.

import headway { Route, Seconds, Stop }
import random

const door_time = 6
const boarding_time = 3
const riders_per_second = 0.03

// The shape of a town. The defaults are the demo's.
pub data Plan {
  stop_count: Size = 12,
  // Stop 0 is a control stop, and so is each that's this many further on.
  control_every: Size = 3,
  hold_limit: Seconds = 180,
  // The mean time on the shortest road.
  shortest_road: Seconds = 70,
  reports_loads: Bool = true,
}

// The mean time from this stop to the next.
pub fn Plan.road_time(self, stop: Size) -> Int { @shortest_road + 20 * (stop % 4) }

type Activity =
  | driving(Seconds)   // It arrives at this time.
  | boarding(Seconds)  // It's busy until this time.
  | holding(Int)       // It leaves at this time.

data Shuttle { name: Text, stop: Size, arrived: Seconds, load: Size = 0, activity: Activity }
data Platform { riders: Size = 0, last_departure: Seconds? = none }

// What happened over a stretch of time.
pub data Record {
  // The times between departures, at every stop.
  gaps: List<Int> = [],
  holds: List<Int> = [],
  // How often a shuttle left a stop while one that came before it was still holding there.
  passed_while_held: Int = 0,
}

// How long a rider who turns up at random waits, on average.
pub fn Record.mean_wait(self) -> F64 { F64(@gaps.sum(gap => gap * gap)) / F64(2 * @gaps.sum()) }

pub fn Record.mean_gap(self) -> F64 { F64(@gaps.sum()) / F64(@gaps.size) }

// The standard deviation of the gaps, as a share of their mean. It's 0 if they're all the same.
pub fn Record.unevenness(self) -> F64 {
  mean = @mean_gap()
  (@gaps.sum(gap => (F64(gap) - mean).powi(2)) / F64(@gaps.size)).sqrt() / mean
}

pub type Town {
  pub readonly route: Route,
  plan: Plan,
  follows_advice: Bool,
  rng: random.Rng,
  now: Seconds = 0,
  platforms: List<Platform>,
  // In order of their latest arrivals, so that those released together leave in their turn.
  shuttles: List<Shuttle> = [],
}

// The route is only told that each road takes a minute, and has to learn the rest.
pub fn Town.new(seed: Int, follows_advice: Bool, plan: Plan = Plan {}) -> Town {
  stops = List.filled_by(plan.stop_count, index => Stop {
    name: "stop {index}",
    travel: 60,
    hold_limit: if index % plan.control_every == 0 { plan.hold_limit } else { 0 },
  })

  platforms = List.filled(plan.stop_count, Platform {})
  Town { route: Route.new(stops), plan, follows_advice, rng: random.new(seed), platforms }
}

pub fn Town.add_shuttle(edit self, name: Str, stop: Size) {
  @route.join(name, @route.stops[stop].name, @now)
  @shuttles.push(Shuttle { name, stop, arrived: @now, activity: :boarding(@now) })
}

pub fn Town.remove_shuttle(edit self, name: Str) {
  @route.leave(name)
  @shuttles.retain(shuttle => shuttle.name != name)
}

pub fn Town.run(edit self, time: Duration) -> Record {
  var record = Record {}
  for _ in 0..time.seconds() {
    @now += 1
    for edit platform in @platforms {
      if @rng.chance(riders_per_second) { platform.riders += 1 }
    }

    for index in 0..@shuttles.size { @advance(index, edit record) }
    @shuttles.sort_by(shuttle => shuttle.arrived)
  }

  record
}

fn Town.advance(edit self, index: Size, edit record: Record) {
  if @shuttles[index].activity is :driving(until) and until <= @now { @arrive(index) }
  if @shuttles[index].activity is :boarding(until) and until <= @now { @board(index, edit record) }
  if @shuttles[index].activity is :holding(until) and until <= @now { @depart(index, edit record) }
}

fn Town.arrive(edit self, index: Size) {
  edit shuttle = @shuttles[index]
  shuttle.stop = (shuttle.stop + 1) % @plan.stop_count
  shuttle.arrived = @now
  shuttle.load = 0
  shuttle.activity = :boarding(@now + door_time)
  @route.arrive(shuttle.name, @route.stops[shuttle.stop].name, @now)
}

// Takes on the next rider, or asks for advice if there are no more.
fn Town.board(edit self, index: Size, edit record: Record) {
  edit shuttle = @shuttles[index]
  edit platform = @platforms[shuttle.stop]
  if platform.riders > 0 {
    platform.riders -= 1
    shuttle.load += 1
    shuttle.activity = :boarding(@now + boarding_time)
    return
  }

  advice = @route.ready(shuttle.name, @route.stops[shuttle.stop].name, @now)
  until = if @follows_advice { advice.until } else { @now }
  record.holds.push(until - @now)
  shuttle.activity = :holding(until)
}

fn Town.depart(edit self, index: Size, edit record: Record) {
  stop = @shuttles[index].stop
  if @shuttles[..index].any(other => other.stop == stop and other.activity is :holding(_)) {
    record.passed_while_held += 1
  }

  edit platform = @platforms[stop]
  if platform.last_departure is some(last) { record.gaps.push(@now - last) }
  platform.last_departure = @now

  // Riders who came during a hold have boarded by now.
  edit shuttle = @shuttles[index]
  shuttle.load += replace(edit platform.riders, 0)
  load: Size? = if @plan.reports_loads { shuttle.load } else { none }
  @route.depart(shuttle.name, @route.stops[stop].name, @now, load)
  shuttle.activity = :driving(@now + @plan.road_time(stop) + @rng.between(-15, 15))
}
