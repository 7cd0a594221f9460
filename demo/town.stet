// A simulated shuttle loop, a second at a time. Riders turn up at random, and traffic varies.

import headway { Advice, Route, Seconds, Stop }
import random
import ./radio { Event, Radio, Reception, Report }

const door_time = 6
const boarding_time = 3
const riders_per_second = 0.03

// The shape of a town. The defaults are the demo's.
pub data Plan {
  stop_count: Size = 12,
  // Stop 0 is a control stop, and so is each that's this many further on.
  control_every: Size = 3,
  hold_limit: Seconds = 180,
  // The mean time on the shortest road.
  shortest_road: Seconds = 70,
  reports_loads: Bool = true,
  reception: Reception = Reception {},
  patience: Seconds? = none,
  // Without this, there's always room. A fifth of those aboard get off at each stop.
  seats: Size? = none,
  reports_full: Bool = true,
  // Whether the dispatcher reports a departure as soon as it has the advice, with no load.
  reports_ahead: Bool = false,
}

// The mean time from this stop to the next.
pub fn Plan.road_time(self, stop: Size) -> Int { @shortest_road + 20 * (stop % 4) }

type Activity =
  | driving(Seconds)   // It arrives at this time.
  | boarding(Seconds)  // It's busy until this time.
  | asking(Int)        // It's waiting for advice, and leaves without any at this time.
  | holding(Int)       // It leaves at this time.

data Shuttle {
  name: Text,
  stop: Size,
  arrived: Seconds,
  load: Size = 0,
  aboard: Size = 0,
  activity: Activity,
}

data Platform { riders: Size = 0, last_departure: Seconds? = none }

fn Shuttle.is_full(self, seats: Size?) -> Bool { @aboard == seats }

fn Shuttle.take_on(edit self, edit platform: Platform) {
  platform.riders -= 1
  @load += 1
  @aboard += 1
}

// What happened over a stretch of time.
pub data Record {
  // The times between departures, at every stop.
  gaps: List<Int> = [],
  holds: List<Int> = [],
  // How often a shuttle was told to leave a stop while one that came before it was holding there.
  passed_while_held: Int = 0,
  // How often a shuttle was held with a true gap ahead above the target and its gap behind.
  held_while_late: Int = 0,
  refused_reports: Int = 0,
  // How many riders turned up, and the seconds that riders spent on the platforms.
  riders: Int = 0,
  waiting: Int = 0,
}

// How long a rider who turns up at random waits, on average.
pub fn Record.mean_wait(self) -> F64 { F64(@gaps.sum(gap => gap * gap)) / F64(2 * @gaps.sum()) }

// The same by counting, and so with the riders that a full shuttle left behind.
pub fn Record.counted_wait(self) -> F64 { F64(@waiting) / F64(@riders) }

pub fn Record.mean_gap(self) -> F64 { F64(@gaps.sum()) / F64(@gaps.size) }

// The standard deviation of the gaps, as a share of their mean. It's 0 if they're all the same.
pub fn Record.unevenness(self) -> F64 {
  mean = @mean_gap()
  (@gaps.sum(gap => (F64(gap) - mean).powi(2)) / F64(@gaps.size)).sqrt() / mean
}

pub type Town {
  pub readonly route: Route,
  plan: Plan,
  follows_advice: Bool,
  rng: random.Rng,
  radio: Radio,
  now: Seconds = 0,
  platforms: List<Platform>,
  // In order of their latest arrivals, so that those released together leave in their turn.
  shuttles: List<Shuttle> = [],
  // The latest report that the route has accepted from each shuttle.
  heard: Map<Text, Report> = Map(),
}

// The route is only told that each road takes a minute, and has to learn the rest.
pub fn Town.new(seed: Int, follows_advice: Bool, plan: Plan = Plan {}) -> Town {
  stops = List.filled_by(plan.stop_count, index => Stop {
    name: "stop {index}",
    travel: 60,
    hold_limit: if index % plan.control_every == 0 { plan.hold_limit } else { 0 },
  })

  platforms = List.filled(plan.stop_count, Platform {})
  radio = Radio.new(seed, plan.reception)
  route = Route.new(stops, plan.patience)
  Town { route, plan, follows_advice, rng: random.new(seed), radio, platforms }
}

pub fn Town.add_shuttle(edit self, name: Str, stop: Size) {
  @route.join(name, @route.stops[stop].name, @now)
  @heard[name] = Report { shuttle: name, stop, at: @now, event: :arrived }
  @shuttles.push(Shuttle { name, stop, arrived: @now, activity: :boarding(@now) })
}

pub fn Town.remove_shuttle(edit self, name: Str) {
  @route.leave(name)
  _ = @heard.swap_remove(name)
  @lose_shuttle(name)
}

// The shuttle vanishes without a word, so the route still has it in service.
pub fn Town.lose_shuttle(edit self, name: Str) { @shuttles.retain(shuttle => shuttle.name != name) }

pub fn Town.run(edit self, time: Duration) -> Record {
  var record = Record {}
  for _ in 0..time.seconds() {
    @now += 1
    for edit platform in @platforms {
      if @rng.chance(riders_per_second) {
        platform.riders += 1
        record.riders += 1
      }

      record.waiting += platform.riders
    }

    @deliver(edit record)
    for index in 0..@shuttles.size { @advance(index, edit record) }
    @shuttles.sort_by(shuttle => shuttle.arrived)
  }

  record
}

fn Town.advance(edit self, index: Size, edit record: Record) {
  if @shuttles[index].activity is :driving(until) and until <= @now { @arrive(index, edit record) }
  if @shuttles[index].activity is :boarding(until) and until <= @now { @board(index, edit record) }
  if @shuttles[index].activity is :asking(until) and until <= @now { @depart(index, edit record) }
  if @shuttles[index].activity is :holding(until) and until <= @now {
    if @would_pass(index) { record.passed_while_held += 1 }
    @depart(index, edit record)
  }
}

// Those that arrive in the same second take turns in the order that the route hears of them, so
// with delays neither can be said to have come first.
fn Town.would_pass(self, index: Size) -> Bool {
  me = @shuttles[index]
  @shuttles[..index].any(
    other => other.stop == me.stop
      and other.activity is :holding(_)
      and (other.arrived < me.arrived or @plan.reception.max_delay == 0)
  )
}

fn Town.arrive(edit self, index: Size, edit record: Record) {
  edit shuttle = @shuttles[index]
  shuttle.stop = (shuttle.stop + 1) % @plan.stop_count
  shuttle.arrived = @now
  shuttle.load = 0
  shuttle.aboard -= shuttle.aboard / 5
  shuttle.activity = :boarding(@now + door_time)
  @report(index, :arrived, edit record)
}

// Takes on the next rider, or asks for advice if there are no more or there's no room.
fn Town.board(edit self, index: Size, edit record: Record) {
  edit shuttle = @shuttles[index]
  edit platform = @platforms[shuttle.stop]
  if platform.riders > 0 and not shuttle.is_full(@plan.seats) {
    shuttle.take_on(edit platform)
    shuttle.activity = :boarding(@now + boarding_time)
    return
  }

  // An answer is only worth waiting for at a control stop.
  is_control = @route.stops[shuttle.stop].hold_limit > 0
  shuttle.activity = :asking(@now + if is_control { @plan.reception.max_delay } else { 0 })
  @report(index, :ready, edit record)
}

fn Town.depart(edit self, index: Size, edit record: Record) {
  stop = @shuttles[index].stop
  edit platform = @platforms[stop]
  if platform.last_departure is some(last) { record.gaps.push(@now - last) }
  platform.last_departure = @now

  // Riders who came during a hold have boarded by now.
  edit shuttle = @shuttles[index]
  while platform.riders > 0 and not shuttle.is_full(@plan.seats) { shuttle.take_on(edit platform) }
  is_reported = @plan.reports_ahead and shuttle.activity is :holding(_)
  shuttle.activity = :driving(@now + @plan.road_time(stop) + @rng.between(-15, 15))
  if is_reported { return }
  @report(index, :departed(if @plan.reports_loads { shuttle.load } else { none }), edit record)
}

fn Town.report(edit self, index: Size, event: Event, edit record: Record) {
  shuttle = @shuttles[index]
  is_full = @plan.reports_full and shuttle.is_full(@plan.seats)
  @radio.send(Report { shuttle: shuttle.name, stop: shuttle.stop, at: @now, event, is_full })
  @deliver(edit record)
}

// If a report is refused, the dispatcher just carries on.
fn Town.deliver(edit self, edit record: Record) {
  while @radio.receive(@now) is some(report) {
    @dispatch(report, edit record) catch _ { record.refused_reports += 1 }
  }
}

fn Town.dispatch(edit self, report: Report, edit record: Record) {
  stop = @route.stops[report.stop].name
  match report.event {
    :arrived => @route.arrive(report.shuttle, stop, report.at)
    :ready => {
      advice = @route.ready(report.shuttle, stop, report.at, report.is_full)
      @answer(report, advice, edit record)
    }
    :departed(load) => @route.depart(report.shuttle, stop, report.at, load)
  }

  @heard[report.shuttle] = report
}

// Passes the advice on to the shuttle that asked, if it's still waiting.
fn Town.answer(edit self, request: Report, advice: Advice, edit record: Record) {
  index = @shuttles.find_where(shuttle => shuttle.name == request.shuttle) else return
  if @shuttles[index].stop != request.stop or @shuttles[index].activity is not :asking(_) { return }
  if advice.hold > 0 and @is_late(index, request.at, advice) { record.held_while_late += 1 }
  until = if @follows_advice { advice.until } else { request.at }
  record.holds.push(until - request.at)
  @shuttles[index].activity = :holding(until)
  if @plan.reports_ahead {
    @route.depart(request.shuttle, @route.stops[request.stop].name, until)
  }
}

// This goes by when the shuttle ahead really left, even if that report never got through.
fn Town.is_late(self, index: Size, at: Seconds, advice: Advice) -> Bool {
  me = @shuttles[index]
  here = @shuttles.filter(other => other.stop == me.stop and other.activity is not :driving(_))
  if here.any(other => other.name != me.name and other.arrived <= me.arrived) { return false }

  // The route knows where these are. One whose hold ends this second has gone, and the rest are
  // right behind.
  reported = here.filter(other => @plan.reports_ahead and other.activity is :holding(_))
  if reported.any(other => other.activity is :holding(until) and until <= at) { return false }
  behind = if reported.is_empty() { advice.gap_behind else 0 } else { 0 }

  // If a shuttle's `ready` and departure are both lost, nothing tells that from a long stop until
  // it goes missing. The same goes for a spare that has joined.
  missing = @route.missing(at).map(each => each.vehicle)
  at_work = @heard.values().filter(
    report => report.stop == me.stop
      and report.event == :arrived
      and not missing.has(report.shuttle)
  )
  if at_work.any(report => report.shuttle != me.name and report.at <= me.arrived) { return false }

  left = @platforms[me.stop].last_departure else return false
  at - left > max(advice.target, behind)
}
