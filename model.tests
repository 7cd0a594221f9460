// Runs generated reports, sensible or not, against a plain account of where each vehicle is.

import random
import ./headway { Advice, Missing, Problem, Route, Seconds, Stop }
import ./stopping { StopTime }

type Vehicle = a | b | c | d
type Place = Int where 0 <= it < 3

type Step =
  | join(Vehicle, Place)
  | leave(Vehicle)
  | arrive(Vehicle, Place)
  | ready(Vehicle, Place, Bool)  // The last says whether it's full.
  | depart(Vehicle, Place, u8?)
  | proceed(Vehicle, u8?)  // Whichever report would normally come next.

const loops: List<List<Stop>> = [
  [
    Stop { name: "0", travel: 100, stop_time: 10, hold_limit: 200 },
    Stop { name: "1", travel: 50 },
    Stop { name: "2", travel: 0, stop_time: 30, hold_limit: 15 },
  ],
  // Holds here run to hours, and are often short of the limit.
  [
    Stop { name: "0", travel: 9000, stop_time: 45, hold_limit: 1 << 40 },
    Stop { name: "1", travel: 700, hold_limit: 3600 },
    Stop { name: "2", travel: 2000, stop_time: 600, hold_limit: 400 },
  ],
  [Stop { name: "0", travel: 500, stop_time: 5, hold_limit: 300 }],
  // A bunch may be let go one at a time at the first stop with the longest limit.
  [
    Stop { name: "0", travel: 100, hold_limit: 599 },
    Stop { name: "1", travel: 100, hold_limit: 600 },
    Stop { name: "2", travel: 100, hold_limit: 600 },
  ],
  [Stop { name: "0", travel: 200, stop_time: 5 }, Stop { name: "1", travel: 100, hold_limit: 400 }],
  [Stop { name: "0", travel: 500, stop_time: 5, hold_limit: 1 << 40 }],
]

const patiences: List<Seconds?> = [none, 0, 150]

type State = working | holding(Int) | moving

data Tracked {
  stop: Place,
  state: State,
  last_report: Int,
  // The time of its arrival, and then the number of the step, which settles a tie.
  turn: (Int, Int),
  gap: Int? = none,
  // The time of its report before this visit, if its request stood for its arrival.
  lost_after: Int? = none,
  // Whether it was given a hold above 0 on this visit.
  is_held: Bool = false,
}

// The visit of a held vehicle that has reported leaving, with its hold cut short if that's for an
// earlier time. It had last left that stop at `left_before`.
data KeptVisit { visit: Tracked, left_before: Int? }

fn Tracked.held_until(self) -> Int? {
  if @is_held and @state is :holding(until) { until } else { none }
}

fn Tracked.is_held_past(self, at: Int) -> Bool { @held_until() is some(until) and at < until }

// Its request stood for its arrival, and this arrival was reported afterward, and is dated before
// that request but not before its previous report.
fn Tracked.is_tied_with(self, turn: (Int, Int)) -> Bool {
  @lost_after is some(previous) and turn.1 > @turn.1 and previous <= turn.0 < @turn.0
}

fn Tracked.is_working_at(self, stop: Place) -> Bool { @stop == stop and @state == :working }

// What should have been learned at a stop. The model only decides which visits are measured, and
// leaves the fitting to a StopTime of its own, which learning.tests checks.
data Learned { trips: List<Int> = [], stop_time: StopTime }

data Model {
  route: Route,
  patience: Seconds?,
  learned: List<Learned>,
  fleet: Map<Vehicle, Tracked> = Map(),
  kept: Map<Vehicle, KeptVisit> = Map(),
  departures: Map<(Vehicle, Place), Int> = Map(),
  steps: Int = 0,
}

// Three vehicles are in service, so that most steps have something to act on.
fn Model.new(stops: [Stop], patience: Seconds?) -> Model {
  learned = stops.map(stop => Learned { stop_time: StopTime.new(stop.stop_time) })
  var model = Model { route: Route.new(stops, patience), patience, learned }
  for vehicle in [Vehicle.a, :b, :c] { _ = model.apply(:join(vehicle, 0), 0) }
  model
}

fn Model.after(self, stop: Place) -> Place { (stop + 1) % @route.stops.size }

fn Model.resolve(self, step: Step) -> Step {
  :proceed(vehicle, load) = step else return step
  tracked = @fleet.get(vehicle) else return :join(vehicle, 0)
  match tracked.state {
    :working => :ready(vehicle, tracked.stop, false)
    :holding(_) => :depart(vehicle, tracked.stop, load)
    :moving => :arrive(vehicle, @after(tracked.stop))
  }
}

fn Model.refusal(self, step: Step, at: Int) -> Problem? {
  if step is :join(_, stop) | :arrive(_, stop) | :ready(_, stop, _) | :depart(_, stop, _) {
    if stop >= @route.stops.size { return :unknown_stop("{stop}") }
  }

  match step {
    :join(vehicle, _) => if @fleet.has(vehicle) { :already_joined(vehicle.name) } else { none }
    :leave(vehicle) => if @fleet.has(vehicle) { none } else { :unknown_vehicle(vehicle.name) }
    :arrive(vehicle, stop) | :ready(vehicle, stop, _) | :depart(vehicle, stop, _) => {
      tracked = @fleet.get(vehicle) else return :unknown_vehicle(vehicle.name)
      if at < tracked.last_report { return :stale_report }
      is_there = tracked.stop == stop and tracked.state != :moving
      has_left = tracked.stop == stop and tracked.state == :moving
      is_same_lap = @is_same_lap(tracked, at)
      if step is :ready(_, _, _) and has_left and is_same_lap { return :not_at_stop }
      is_repeat = match step {
        :arrive(_, _) => (is_there and is_same_lap) or (has_left and at == tracked.last_report)
        :ready(_, _, _) => is_there and tracked.state != :working and is_same_lap
        else => has_left and is_same_lap
      }

      if is_repeat { return :repeated_report }
      if step is not :ready(_, _, _) { return none }
      turn = if tracked.is_working_at(stop) { tracked.turn } else { (at, @steps + 1) }
      if @would_wait_too_long(stop, turn, at) { :stale_request } else { none }
    }
    :proceed(_, _) => panic("the step has been resolved")
  }
}

fn Model.is_same_lap(self, tracked: Tracked, at: Int) -> Bool {
  since = if tracked.state is :holding(until) { until } else { tracked.last_report }
  at <= since + rounded(@route.stops.sum(stop => @route.estimate(stop.name).travel)) / 2
}

fn Model.would_wait_too_long(self, stop: Place, turn: (Int, Int), at: Int) -> Bool {
  latest = at + @route.stops[stop].hold_limit
  (@goes_with(stop, turn) is some(until) and until > latest)
    or @in_line_at(stop, at).any(other => other.turn < turn and other.is_held_past(latest))
}

fn send(edit route: Route, step: Step, at: Seconds) -> Advice? {
  match step {
    :join(vehicle, stop) => route.join(vehicle.name, "{stop}", at)
    :leave(vehicle) => route.leave(vehicle.name)
    :arrive(vehicle, stop) => route.arrive(vehicle.name, "{stop}", at)
    :ready(vehicle, stop, is_full) => return route.ready(vehicle.name, "{stop}", at, is_full)
    :depart(vehicle, stop, load) => route.depart(vehicle.name, "{stop}", at, load.map(n => Int(n)))
    :proceed(_, _) => panic("the step has been resolved")
  }

  none
}

// Takes a step in both the route and the model, and returns the advice if there was any.
fn Model.apply(edit self, step: Step, at: Seconds) -> Advice? {
  refusal = @refusal(step, at)
  missing = @missing_at(at)
  before = @route
  if step is :ready(vehicle, stop, _) { @expect_full_to_match(vehicle, stop, at, refusal) }
  advice = send(edit @route, step, at) catch problem {
    expect refusal == problem
    return none
  }

  expect refusal is none
  @steps += 1
  match step {
    :join(vehicle, stop) => @fleet[vehicle] = @reported(stop, :working, at)
    :leave(vehicle) => @take_out(vehicle)
    :arrive(vehicle, stop) => @arrive(vehicle, stop, at, missing)
    :ready(vehicle, stop, is_full) => {
      given = advice else panic("ready returns advice")
      may_be_first = @ask(vehicle, stop, at, given)
      @expect_rules(vehicle, given, only_waits: may_be_first or is_full)
      expect_same_without(missing, before, vehicle, stop, at, given)
    }
    :depart(vehicle, stop, load) => @depart(vehicle, stop, at, load)
    :proceed(_, _) => panic("the step has been resolved")
  }

  @expect_route_to_agree(at)
  advice
}

fn Model.tracked(self, vehicle: Vehicle) -> Tracked {
  @fleet.get(vehicle) else panic("it's in the fleet")
}

// A vehicle that has just been heard of at a stop, in this step.
fn Model.reported(self, stop: Place, state: State, at: Int) -> Tracked {
  Tracked { stop, state, last_report: at, turn: (at, @steps) }
}

fn Model.arrive(edit self, vehicle: Vehicle, stop: Place, at: Int, missing: [Vehicle]) {
  @measure_trip(vehicle, stop, at)
  @move_on(vehicle, at)
  gap = @time_since_served(stop, at, missing)
  @fleet[vehicle] = Tracked { ..@reported(stop, :working, at), gap }
}

// Returns whether its arrival was lost, and may have been before that of another at the stop.
fn Model.ask(edit self, vehicle: Vehicle, stop: Place, at: Int, given: Advice) -> Bool {
  was = @tracked(vehicle)
  var visit = was, may_be_first = false
  if not was.is_working_at(stop) {
    @move_on(vehicle, at)
    may_be_first = @in_line_at(stop, at).any(other => was.last_report <= other.turn.0 <= at)
    visit = Tracked { ..@reported(stop, :working, at), lost_after: was.last_report }
  }

  is_held = given.until > at
  @fleet[vehicle] = Tracked { ..visit, state: :holding(given.until), last_report: at, is_held }
  may_be_first
}

fn Model.depart(edit self, vehicle: Vehicle, stop: Place, at: Int, load: u8?) {
  @measure_visit(vehicle, stop, at, load)
  was = @tracked(vehicle)
  left_before = @departures.get((vehicle, stop))
  @move_on(vehicle, at)
  if was.stop == stop and was.held_until() is some(until) {
    @kept[vehicle] = KeptVisit {
      visit: Tracked { ..was, state: :holding(min(until, at)) },
      left_before,
    }
  }

  @fleet[vehicle] = @reported(stop, :moving, at)
  @departures[(vehicle, stop)] = at
}

fn Model.expect_route_to_agree(self, at: Seconds) {
  expect @route.vehicles() == @in_order().map(vehicle => Text(vehicle.name))
  for later in [0, 200, 5000] { @expect_missing(min(at + later, 1 << 40)) }
  @expect_estimates()
  @expect_target(@route.target(), @fleet.size)
}

// Really taking the missing out of service makes no difference to the gaps or the target.
fn expect_same_without(
  missing: [Vehicle],
  take route: Route,
  vehicle: Vehicle,
  stop: Place,
  at: Seconds,
  given: Advice,
) {
  for other in missing.filter(other => other != vehicle) { route.leave(other.name) }
  same = route.ready(vehicle.name, "{stop}", at)
  expect given == Advice { ..same, hold: given.hold, until: given.until }
}

// Tries a request both ways. Being full may shorten the hold, and changes nothing else.
fn Model.expect_full_to_match(self, vehicle: Vehicle, stop: Place, at: Seconds, refusal: Problem?) {
  var full = copy @route, roomy = copy @route
  if refusal is some(problem) {
    expect full.ready(vehicle.name, "{stop}", at, is_full: true) fails problem
    expect roomy.ready(vehicle.name, "{stop}", at) fails problem
    return
  }

  sent_on = full.ready(vehicle.name, "{stop}", at, is_full: true)
  usual = roomy.ready(vehicle.name, "{stop}", at)
  expect sent_on.hold <= usual.hold
  expect sent_on == Advice { ..usual, hold: sent_on.hold, until: at + sent_on.hold }
  if sent_on.hold == usual.hold { expect full == roomy }
}

fn Model.in_order(self) -> List<Vehicle> {
  @fleet.entry_list()
    .sorted_by(entry => (-entry.value.stop, entry.value.state != :moving, entry.value.turn))
    .map(entry => entry.key)
}

fn Model.due(self, tracked: Tracked) -> Int {
  leaves = match tracked.state {
    :moving => tracked.last_report
    :holding(until) => until
    :working => tracked.last_report + rounded(@stop_time(tracked.stop, tracked.gap))
  }

  leaves + rounded(@route.estimate("{tracked.stop}").travel)
}

fn Model.is_missing(self, tracked: Tracked, at: Int) -> Bool {
  @patience is some(patience) and at - @due(tracked) > patience
}

fn Model.missing_at(self, at: Int) -> List<Vehicle> {
  @fleet.filter((_, tracked) => @is_missing(tracked, at)).keys()
}

// The fleet that a vehicle is advised by. The route in it is only good for its estimates.
fn Model.as_seen_by(self, vehicle: Vehicle, at: Int) -> Model {
  var model = copy self
  for other in @missing_at(at).filter(other => other != vehicle) { model.take_out(other) }
  me = @tracked(vehicle)
  for other, kept in @kept {
    if kept.visit.stop == me.stop and me.turn < kept.visit.turn and kept.visit.is_held_past(at) {
      model.take_back_departure(other, me)
    }
  }

  model
}

// A held vehicle is put back behind `me`, as if it hadn't reported leaving. If they're tied, that
// report still counts for the gap ahead.
fn Model.take_back_departure(edit self, vehicle: Vehicle, me: Tracked) {
  kept = @kept.swap_remove(vehicle) else panic("it isn't missing before it goes")
  @fleet[vehicle] = kept.visit
  if kept.visit.is_tied_with(me.turn) { return }
  _ = @departures.swap_remove((vehicle, me.stop))
  if kept.left_before is some(at) { @departures[(vehicle, me.stop)] = at }
}

fn Model.take_out(edit self, vehicle: Vehicle) {
  _ = @fleet.swap_remove(vehicle)
  _ = @kept.swap_remove(vehicle)
  @departures.retain((key, _) => key.0 != vehicle)
}

fn Model.expect_missing(self, at: Seconds) {
  var missing = List<Missing>()
  for vehicle in @in_order() {
    tracked = @tracked(vehicle)
    if not @is_missing(tracked, at) { continue }
    has_left = tracked.state == :moving
    due = @due(tracked)
    missing.push(Missing { vehicle: vehicle.name, stop: "{tracked.stop}", has_left, due })
  }

  expect @route.missing(at) == missing.sorted_by(each => each.due)
  @expect_target(@route.target(at), @fleet.size - missing.size)
}

// A vehicle that was standing at a stop has left it, whether or not that was reported.
fn Model.move_on(edit self, vehicle: Vehicle, at: Int) {
  was = @fleet.swap_remove(vehicle) else panic("it wasn't refused")
  _ = @kept.swap_remove(vehicle)
  match was.state {
    :working => @departures[(vehicle, was.stop)] = was.last_report
    :holding(until) => @departures[(vehicle, was.stop)] = min(until, at)
    :moving => {}
  }
}

// Only a trip straight from the stop before is measured, with both ends reported.
fn Model.measure_trip(edit self, vehicle: Vehicle, stop: Place, at: Int) {
  was = @tracked(vehicle)
  if was.state == :moving and @after(was.stop) == stop {
    @learned[was.stop].trips.push(at - was.last_report)
  }
}

// The work runs from the arrival to the `ready`, or to the departure if there wasn't one. Only the
// share of the load that had turned up by then counts.
fn Model.measure_visit(edit self, vehicle: Vehicle, stop: Place, at: Int, load: u8?) {
  was = @tracked(vehicle)
  if was.stop == stop and was.gap is some(gap) {
    finished = if was.state == :working { at } else { was.last_report }
    piling_up = was.turn.0 - gap
    share = if at == finished { (1, 1) } else { (finished - piling_up, at - piling_up) }
    items = load.map(n => Int(n).mul_div(share.0, share.1, :half_even) else panic("it's a share"))
    @learned[stop].stop_time.learn(gap, finished - was.turn.0, items)
  }
}

fn Model.expect_estimates(self) {
  for index, stop in @route.stops {
    estimate = @route.estimate(stop.name)
    expect [estimate.travel, estimate.base, estimate.growth].all(x => x.is_finite() and x >= 0.0)
    learned = @learned[index]
    expect estimate.base == learned.stop_time.base and estimate.growth == learned.stop_time.growth

    var trips = learned.trips.last_items(40).sorted()
    for _ in 0..(trips.size + 1) / 4 { trips = copy trips[1..trips.size - 1] }
    mean = if trips.is_empty() { F64(stop.travel) } else { F64(trips.sum()) / F64(trips.size) }
    expect estimate.travel == mean
  }
}

// At the even gap, a lap takes one gap for each vehicle. So that has to lie between the two values
// that round to the target. A fleet that can't keep up with its work falls behind at any gap.
fn Model.expect_target(self, given: Seconds?, fleet_size: Int) {
  expect (given is none) == (fleet_size == 0)
  target = given else return
  size = F64(fleet_size)
  shorter = F64(target) - 0.5
  longer = F64(target) + 0.5
  if target > 0 { expect @lap(shorter) >= size * shorter * (1.0 - 1e-12) }
  if target < 1 << 40 { expect @lap(longer) <= size * longer * (1.0 + 1e-12) }
}

// With vehicles `gap` apart, a stop takes s = base + growth * (gap - s).
fn Model.lap(self, gap: F64) -> F64 {
  estimates = @route.stops.map(stop => @route.estimate(stop.name))
  estimates.sum(each => each.travel + (each.base + each.growth * gap) / (1.0 + each.growth))
}

fn Model.standing_at(self, stop: Place) -> List<Tracked> {
  @fleet.values().filter(tracked => tracked.stop == stop and tracked.state != :moving)
}

fn Model.kept_at(self, stop: Place) -> List<Tracked> {
  @kept.filter_map((_, kept) => if kept.visit.stop == stop { kept.visit } else { none })
}

// For keeping the order, a held vehicle is at its stop until it goes, whatever it has reported.
fn Model.in_line_at(self, stop: Place, at: Int) -> List<Tracked> {
  @standing_at(stop) + @kept_at(stop).filter(visit => visit.is_held_past(at))
}

// The end of the hold of any that's tied with this turn.
fn Model.goes_with(self, stop: Place, turn: (Int, Int)) -> Int? {
  tied = (@standing_at(stop) + @kept_at(stop)).filter(other => other.is_tied_with(turn))
  tied.filter_map(other => other.held_until()).max()
}

fn Model.time_since_served(self, stop: Place, at: Int, missing: [Vehicle] = []) -> Int? {
  var served = @departures.filter_map((key, left) => if key.1 == stop { left } else { none })
  for vehicle, other in @fleet {
    if other.stop != stop or other.turn.0 > at { continue }
    if other.state is :holding(until) { served.push(until) }
    if other.state == :working and not missing.has(vehicle) { served.push(at) }
  }

  max(at - (try served.max()), 0)
}

fn Model.expect_rules(self, vehicle: Vehicle, advice: Advice, only_waits: Bool) {
  me = @tracked(vehicle)
  expect 0 <= advice.hold <= @route.stops[me.stop].hold_limit
  expect advice.until == me.last_report + advice.hold
  seen = @as_seen_by(vehicle, me.last_report)
  seen.expect_target(advice.target, seen.fleet.size)
  expect advice.target == @route.target(me.last_report)
  expect (advice.gap_behind is none) == (seen.fleet.size == 1)
  if seen.standing_at(me.stop).any(other => other.turn > me.turn) { expect advice.gap_behind == 0 }
  if advice.gap_ahead is some(ahead) and advice.gap_behind is some(behind) {
    if ahead > advice.target and ahead > behind { expect advice.hold == 0 }
  }

  for other in @standing_at(me.stop) {
    :holding(until) = other.state else continue
    if other.turn < me.turn and other.is_held { expect until <= advice.until }
    if other.turn > me.turn { expect advice.hold == 0 or advice.until <= until }
  }

  expect advice.gap_ahead == seen.gap_ahead(me)
  var wanted = if only_waits { 0 } else { seen.evening_hold(me, advice) }
  if @goes_with(me.stop, me.turn) is some(until) { wanted = until - me.last_report }
  for other in @in_line_at(me.stop, me.last_report) {
    if other.turn > me.turn and other.state is :holding(until) {
      wanted = min(wanted, until - me.last_report)
    }
  }

  expect advice.hold == max(@wait_for_turn(me), wanted)
}

fn Model.wait_for_turn(self, me: Tracked) -> Int {
  var wait = 0
  for other in @in_line_at(me.stop, me.last_report) {
    if other.turn < me.turn and other.held_until() is some(until) {
      wait = max(wait, until - me.last_report)
    }
  }

  wait
}

fn Model.evening_hold(self, me: Tracked, advice: Advice) -> Int {
  ahead = advice.gap_ahead else return 0
  behind = advice.gap_behind else return 0
  if ahead > advice.target and ahead > behind { return 0 }
  halfway = @halfway_hold(me, ahead, behind)
  wait = @wait_in_bunch(me, ahead, advice.target) else return halfway
  max(wait, min(halfway, wait + (advice.target + 1) / 2))
}

// How long it is until the vehicle's turn, if those at the stop are to be let go one target apart.
fn Model.wait_in_bunch(self, me: Tracked, ahead: Int, target: Int) -> Int? {
  limit = @route.stops[me.stop].hold_limit
  longest = @route.stops.map(stop => stop.hold_limit).max()
  if @route.stops.find_where(stop => stop.hold_limit == longest) != me.stop { return none }
  if @learned.any(learned => learned.trips.is_empty()) { return none }
  if target == 0 or limit < 2 * target or 3 * limit < @fleet.size * target { return none }
  for _, other in @fleet {
    is_coming = other.state == :moving and @after(other.stop) == me.stop
    if is_coming and @time_to_reach(other, me.stop, me.last_report) == 0.0 { return none }
  }

  queue = @standing_at(me.stop)
  at_work = queue.count(other => other.turn < me.turn and other.state == :working)
  wait = max(max(at_work, 1) * target - ahead, 0)
  last_wait = wait + target * queue.count(other => other.turn > me.turn)
  if last_wait <= limit { wait } else { none }
}

// Searches for the longest hold that's allowed, and doesn't take the vehicle past the midpoint.
fn Model.halfway_hold(self, me: Tracked, ahead: Int, behind: Int) -> Int {
  estimate = @route.estimate("{me.stop}")
  base = rounded(estimate.base)
  backlog = i128(rounded(estimate.growth * F64(behind)))
  var hold = 0
  for bit in reverse 0..=40 {
    longer = hold + (1 << bit)
    if longer > @route.stops[me.stop].hold_limit or longer >= behind { continue }
    unserved = behind - longer
    if ahead + longer <= unserved + base + backlog * unserved / behind { hold = longer }
  }

  hold
}

// The time since the last to go of those that have left the stop, or are in front there.
fn Model.gap_ahead(self, me: Tracked) -> Int? {
  now = me.last_report
  var times = @departures.filter_map((key, at) => if key.1 == me.stop { at } else { none })
  for other in @standing_at(me.stop).filter(other => other.turn < me.turn) {
    times.push(match other.state {
      :holding(until) => until
      else => now + rounded(@work_left(other, now))
    })
  }

  if @goes_with(me.stop, me.turn) is some(until) { times.push(until) }
  now - (try times.max())
}

// No prediction reaches further than the clock does.
fn rounded(time: F64) -> Int {
  min(time.round(), F64(1 << 40)).to_int() else panic("it's finite")
}

fn Model.work_left(self, tracked: Tracked, now: Int) -> F64 {
  max(F64(tracked.turn.0 - now) + @stop_time(tracked.stop, tracked.gap), 0.0)
}

fn Model.stop_time(self, stop: Place, gap: Int?) -> F64 {
  estimate = @route.estimate("{stop}")
  estimate.base + estimate.growth * F64(gap else 0)
}

// Follows one vehicle by itself, until it next reaches `goal`.
fn Model.time_to_reach(self, tracked: Tracked, goal: Place, now: Int) -> F64 {
  var time = match tracked.state {
    :working => @work_left(tracked, now)
    :holding(until) => F64(until - now)
    :moving => F64(tracked.last_report - now)
  }

  var stop = tracked.stop
  loop {
    time = max(time + @route.estimate("{stop}").travel, 0.0)
    stop = @after(stop)
    if stop == goal { return time }
    arrival = (F64(now) + time).round().to_int() else panic("times are small")
    time += @stop_time(stop, @time_since_served(stop, arrival))
  }
}

fn Model.gap_behind(self, vehicle: Vehicle, now: Int) -> Int? {
  me = @tracked(vehicle)
  if @standing_at(me.stop).any(other => other.turn > me.turn) { return 0 }
  others = @fleet.values().filter(other => other.turn != me.turn)
  (try others.map(other => @time_to_reach(other, me.stop, now)).min()).round().to_int()
}

// This only holds while the reports are in time order.
fn Model.expect_gap_behind(self, vehicle: Vehicle, now: Int, advice: Advice) {
  expect advice.gap_behind == @as_seen_by(vehicle, now).gap_behind(vehicle, now)
}

fn each_model() -> Model {
  Model.new(loops[each(0..loops.size)], patiences[each(0..patiences.size)])
}

// Each step is followed by a few ordinary ones, so that vehicles get round the loop.
fn with_progress(step: Step, movers: [Vehicle]) -> List<Step> {
  var steps: List<Step> = [step]
  for vehicle in movers { steps.push(:proceed(vehicle, none)) }
  steps
}

test "the gap behind is the soonest that any other vehicle could come" (
  script: [(Step, u8, List<Vehicle>)],
) {
  var model = each_model(), now = 0
  for (first, pause, movers) in script {
    for planned in with_progress(first, movers) {
      now += pause
      step = model.resolve(planned)
      if model.apply(step, now) is some(advice) and step is :ready(vehicle, _, _) {
        model.expect_gap_behind(vehicle, now, advice)
      }
    }
  }
}

test "the rules hold when the vehicles' clocks disagree" (script: [(Step, u8, List<Vehicle>)]) {
  var model = each_model(), now = 0
  for (first, skew, movers) in script {
    for planned in with_progress(first, movers) {
      now += 5
      _ = model.apply(model.resolve(planned), now + skew)
    }
  }
}

test "the rules hold for any times at all" (script: [(Step, Seconds, List<Vehicle>)]) {
  var model = each_model()
  for (first, at, movers) in script {
    for planned in with_progress(first, movers) { _ = model.apply(model.resolve(planned), at) }
  }
}

test "until some vehicle is missing, a patience changes no answer" (
  script: [(Step, u8, List<Vehicle>)],
) {
  stops = loops[each(0..loops.size)]
  var patient = Model.new(stops, each(0, 150, 2000)), plain = Model.new(stops, none), now = 0
  for (first, pause, movers) in script {
    for planned in with_progress(first, movers) {
      now += pause / 8
      if not patient.route.missing(now).is_empty() { return }
      step = plain.resolve(planned)
      expect patient.apply(step, now) == plain.apply(step, now)
      expect patient.route.vehicles() == plain.route.vehicles()
      for stop in stops {
        expect patient.route.estimate(stop.name) == plain.route.estimate(stop.name)
      }
    }
  }
}

// Each departure is dated up to 255 s after it's reported, so before its hold ends or after.
test "the rules hold when departures are reported ahead of time" (
  script: [(Step, u8, List<Vehicle>)],
) {
  var model = Model.new(loops[each(0..loops.size)], patience: 150), now = 0
  for (first, lead, movers) in script {
    for planned in with_progress(first, movers) {
      now += 10
      step = model.resolve(planned)
      _ = model.apply(step, if step is :depart(_, _, _) { now + lead } else { now })
    }
  }
}

// A long run of ordinary reports, with some mishaps. Each F64 is the chance of one.
data Run {
  steps: Size = 1000,
  longest_pause: Seconds = 60,
  has_loads: Bool = false,
  // A report of any kind is lost, so the vehicle makes a later one in its place.
  lost_report: F64 = 0.0,
  lost_arrival: F64 = 0.0,
  full: F64 = 0.0,
  // A report is dated up to 100 s before it's made.
  late: F64 = 0.0,
  // Whether each departure is reported with the advice.
  reports_ahead: Bool = false,
}

// Nothing is drawn for what's certain.
fn happens(edit rng: random.Rng, chance: F64) -> Bool {
  chance == 1.0 or (chance > 0.0 and rng.chance(chance))
}

fn Run.draw_step(self, model: Model, vehicle: Vehicle, edit rng: random.Rng) -> Step {
  var step = model.resolve(:proceed(vehicle, if @has_loads { u8(rng.below(20)) } else { none }))
  if happens(edit rng, @lost_report) {
    step = match step {
      :arrive(_, stop) if rng.chance(0.5) => :ready(vehicle, stop, false)
      :arrive(_, stop) | :ready(_, stop, _) => :depart(vehicle, stop, none)
      :depart(_, stop, _) => :arrive(vehicle, model.after(stop))
      else => step
    }
  }

  if step is :arrive(_, stop) and happens(edit rng, @lost_arrival) {
    step = :ready(vehicle, stop, false)
  }

  if step is :ready(_, stop, _) { :ready(vehicle, stop, happens(edit rng, @full)) } else { step }
}

fn expect_rules_through(run: Run, seed: Int) {
  is_in_order = run.late == 0.0 and not run.reports_ahead
  var model = each_model(), rng = random.new(seed), now = if is_in_order { 0 } else { 100 }
  for _ in 0..run.steps {
    now += rng.below(run.longest_pause)
    vehicle = rng.choice(Vehicle.all) else panic("there are vehicles")
    step = run.draw_step(model, vehicle, edit rng)
    at = now - if happens(edit rng, run.late) { rng.below(100) } else { 0 }
    advice = model.apply(step, at) else continue
    if is_in_order { model.expect_gap_behind(vehicle, at, advice) }
    if run.reports_ahead {
      // It may plan to leave before its hold ends, or after.
      departs = max(at, advice.until + 50 * rng.between(-1, 1))
      _ = model.apply(:depart(vehicle, model.tracked(vehicle).stop, none), departs)
    }
  }
}

// Generated scripts are too short to fill the memory of 40 trips and visits, and few of their
// requests are full.
test "the rules hold through a long run, in which one report in ten is lost" {
  run = Run { has_loads: true, lost_report: 0.1, full: each(0.0, 0.4) }
  expect_rules_through(run, seed: each(0..3))
}

// Few generated scripts leave a vehicle at work in front of a held one that has reported leaving.
test "the rules hold through a long run, in which each departure is reported with the advice" {
  run = Run { steps: 600, lost_arrival: 0.3, late: 0.3, reports_ahead: true }
  expect_rules_through(run, seed: each(0..2))
}

// Few generated scripts lose an arrival, hold that vehicle, and then date another's arrival
// earlier.
test "the rules hold through a long run, in which arrivals are lost and reports are late" {
  expect_rules_through(Run { longest_pause: 30, lost_arrival: 0.4, late: 1.0 }, seed: each(0..2))
}
