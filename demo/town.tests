// These run whole fleets in the simulated town. The seeds are fixed, since what's expected of a
// fleet is likely and not certain.

// Each shuttle starts `apart` stops after the one before it, so by default they're in one bunch.
fn town_with(
  size: Size,
  seed: Int,
  plan: Plan = Plan {},
  apart: Size = 0,
  follows_advice: Bool = true,
) -> Town {
  var town = Town.new(seed, follows_advice, plan)
  for n in 0..size { town.add_shuttle("shuttle {n}", stop: apart * n) }
  town
}

// Runs the town, and expects the rules that hold however even the fleet is.
fn Town.run_by_the_rules(edit self, time: Duration) -> Record {
  record = @run(time)
  expect record.passed_while_held == 0 and record.held_while_late == 0

  // A shuttle whose request was refused would leave without waiting its turn.
  expect record.refused_reports == 0
  record
}

// Gives the fleet time to settle, and returns the record of the two hours after that.
fn Town.settle(edit self, time: Duration = 3h) -> Record {
  _ = @run_by_the_rules(time)
  @run_by_the_rules(2h)
}

// How the reports get through, with the bounds on an even fleet's unevenness, and on its mean gap
// in targets. A bunch of two has an unevenness of 1, and a larger one has more. With lost or late
// reports the gaps vary more, and the wait for an answer adds to each lap.
table Link | unevenness: F64 | stretch: F64 {
  good     | 0.3             | 1.2
  poor     | 0.45            | 1.3
}

fn expect_to_even_out(edit town: Town, link: Link = :good) {
  settled = town.settle()
  expect settled.unevenness() < link.unevenness

  // The holds add little to the lap that the target is a share of.
  target = town.route.target() else panic("the fleet is in service")
  expect 0.95 < settled.mean_gap() / F64(target) < link.stretch
}

// The mean of a wait over several days, each of which has its own seed.
fn mean_of_days(days: Size, wait_on: fn(Int) -> F64) -> F64 {
  List.filled_by(days, seed => wait_on(seed)).sum() / F64(days)
}

test "without the advice, an even fleet bunches" {
  var town = town_with(size: 6, seed: each(0..3), apart: 2, follows_advice: false)
  expect town.settle().unevenness() > 1.5
}

test "with the advice, a fleet evens out, whether it starts spread out or in one bunch" {
  var town = town_with(size: 6, seed: each(0..3), apart: each(0, 2))
  expect_to_even_out(edit town)
}

test "the fleet is respaced when a shuttle leaves, and when two join" {
  var town = town_with(size: 6, seed: each(0..3), apart: 2)
  _ = town.run(2h)
  town.remove_shuttle("shuttle 2")
  expect_to_even_out(edit town)
  town.add_shuttle("shuttle 6", stop: 0)
  town.add_shuttle("shuttle 7", stop: 0)
  expect_to_even_out(edit town)
}

// Shapes of town, each with the size of its fleet.
const fleets: List<(Plan, Size)> = [
  (Plan {}, 6),
  // Two shuttles, so that the one ahead is also the follower.
  (Plan { stop_count: 6, control_every: 2, hold_limit: 300 }, 2),
  (Plan { stop_count: 4, control_every: 4 }, 2),
  // One control stop, and roads so long that each has several shuttles on it.
  (Plan { stop_count: 2, control_every: 2, hold_limit: 600, shortest_road: 600 }, 3),
  (Plan { stop_count: 1, shortest_road: 1200 }, 4),
  // The same roads with more shuttles, so that one lost departure isn't put right for three turns.
  (Plan { stop_count: 2, control_every: 1, hold_limit: 300, shortest_road: 600 }, 6),
  // Every stop is a control stop.
  (Plan { control_every: 1 }, 6),
  // Nobody counts the riders.
  (Plan { reports_loads: false }, 6),
]

test "in each shape of town, a bunch only breaks up with the advice" {
  seed = each(0..3)
  (plan, size) = fleets[each(0..fleets.size)]
  var unadvised = town_with(size, seed, plan, follows_advice: false)
  expect unadvised.settle().unevenness() > 0.9

  var advised = town_with(size, seed, plan)
  expect_to_even_out(edit advised)
}

test "in each shape of town, the fleet is respaced when a shuttle joins, and when one leaves" {
  (plan, size) = fleets[each(0..fleets.size)]
  var town = town_with(size, seed: each(0..3), plan)
  _ = town.run(3h)
  town.add_shuttle("extra", stop: 0)
  expect_to_even_out(edit town)
  town.remove_shuttle("shuttle 0")
  expect_to_even_out(edit town)
}

test "a fleet evens out, and is respaced, when its reports are up to 20 s late" {
  (plan, size) = fleets[each(0..fleets.size)]
  delayed = Plan { ..plan, reception: Reception { max_delay: 20 } }
  var town = town_with(size, seed: each(0..3), delayed)
  expect_to_even_out(edit town, :poor)
  town.add_shuttle("extra", stop: 0)
  expect_to_even_out(edit town, :poor)
}

test "a fleet evens out when one report in 20 is lost, whether or not the rest are late" {
  (plan, size) = fleets[each(0..fleets.size)]
  lossy = Plan { ..plan, reception: Reception { loss: 0.05, max_delay: each(0, 20) } }
  var town = town_with(size, seed: each(0..3), lossy)
  expect_to_even_out(edit town, :poor)
}

test "on a loop of one stop, the advice still halves the unevenness when reports are lost" {
  seed = each(0..3)
  plan = Plan { stop_count: 1, shortest_road: 1200, reception: Reception { loss: 0.05 } }
  var advised = town_with(size: 4, seed, plan)
  var unadvised = town_with(size: 4, seed, plan, follows_advice: false)
  expect advised.settle().unevenness() < unadvised.settle().unevenness() / 2.0
}

// The shuttles of a bunch board riders side by side, so all but its head have a load and no gap.
// Those loads mustn't count toward the growth, or every hold would run to the limit.
test "a generous limit doesn't keep a bunch together" {
  plan = Plan { stop_count: 4, control_every: 4, hold_limit: 900 }
  var town = town_with(size: 6, seed: each(0..3), plan)

  // Six shuttles that are about 80 s apart drift a good deal in a lap with one control stop. A
  // single bunch of them would measure 2.2.
  expect town.settle().unevenness() < 0.6
}

test "a fleet that stays in one bunch doesn't learn a wild growth or target" {
  plan = Plan { reports_loads: each(true, false) }
  var town = town_with(size: each(3, 6), seed: each(0..3), plan, follows_advice: false)
  for _ in 0..5 {
    _ = town.run(1h)

    // The true growth is 0.1, and an even fleet of three would be 600 s apart.
    expect town.route.stops.all(stop => town.route.estimate(stop.name).growth < 0.5)
    expect town.route.target() is some(target) and target < 900
  }
}

// The head of a bunch takes all the riders, and so loses more time between two control stops than
// a hold of 90 s can give back. The bunch may then never break up.
test "with limits too short to break up a bunch, the advice still helps, and keeps the order" {
  seed = each(0..3)
  var advised = town_with(size: 6, seed, Plan { hold_limit: 90 })
  var unadvised = town_with(size: 6, seed, Plan { hold_limit: 90 }, follows_advice: false)
  record = advised.run(5h)
  expect record.mean_wait() < unadvised.run(5h).mean_wait()
  expect record.passed_while_held == 0 and record.holds.max() == 90
}

test "what's learned is close to how the town really works" {
  var town = town_with(size: 6, seed: each(0..3), apart: 2)
  _ = town.run(5h)
  estimates = town.route.stops.map(stop => town.route.estimate(stop.name))
  for stop, estimate in estimates {
    expect (estimate.travel - F64(town.plan.road_time(stop))).abs() < 8.0
  }

  // Riders keep coming while others board.
  busy = riders_per_second * F64(boarding_time)
  growth = estimates.sum(estimate => estimate.growth) / F64(estimates.size)
  expect (growth - busy / (1.0 - busy)).abs() < 0.015
}

// The mean wait once the fleet has settled.
fn usual_wait(plan: Plan, size: Size, apart: Size = 0, days: Size = 8) -> F64 {
  mean_of_days(days, seed => {
    var town = town_with(size, seed, plan, apart)
    town.settle().mean_wait()
  })
}

// The demo's town, with only stop 0 as a control stop.
fn terminus(hold_limit: Seconds) -> Plan { Plan { control_every: 12, hold_limit } }

test "six shuttles spread out on a loop that only holds at its terminus" {
  (limit, apart) = each((900, 0), (900, 2), (1800, 0))
  expect usual_wait(terminus(limit), size: 6, apart) < 240.0
}

test "a limit of two targets is enough to spread them out" {
  (limit, size) = each((900, 5), (600, 6))
  expect usual_wait(terminus(limit), size) < 240.0
}

test "twelve shuttles spread out on a loop that only holds at its terminus" {
  expect usual_wait(terminus(900), size: 12) < 110.0
}

// The last column is the wait if no bunch is ever let go one target apart.
test "short limits or many control stops do at most a tenth worse than holding to halfway" {
  (plan, size, apart, halfway_wait) = each(
    (Plan {}, 6, 0, 138.0),
    (Plan {}, 12, 1, 67.0),
    (Plan {}, 20, 0, 50.0),
    (terminus(900), 3, 0, 490.0),
    (terminus(300), 6, 2, 278.0),
    // Every stop is a control stop, and holding to the target at each would add up.
    (Plan { control_every: 1, hold_limit: 900 }, 8, 0, 98.0),
    // The limit is three targets, but a small part of the lap.
    (Plan { stop_count: 2, control_every: 2, hold_limit: 120, shortest_road: 600 }, 32, 0, 80.0),
    // The limit is a third of the lap, but hardly more than one target.
    (terminus(750), 3, 0, 553.0),
    // The limit only seems generous by the first guesses, which are a quarter of the truth.
    (Plan { ..terminus(900), shortest_road: 200 }, 4, 0, 1094.0),
  )
  expect usual_wait(plan, size, apart) <= 1.1 * halfway_wait
}

// What riders would wait if the shuttles were perfectly even, from how the town really works.
fn even_wait(plan: Plan, size: Size) -> F64 {
  fixed = List.filled_by(plan.stop_count, stop => plan.road_time(stop) + door_time).sum()
  busy = F64(plan.stop_count * boarding_time) * riders_per_second
  F64(fixed) / (F64(size) - busy) / 2.0
}

test "with one control stop and a limit of a lap or more, no fleet stays bunched" {
  stop_count = each(4, 8, 12)
  size = each(3, 5, 8, 12)
  plan = Plan { stop_count, control_every: stop_count, hold_limit: each(2400, 1 << 40) }

  // A fleet that travels in pairs has twice the wait.
  expect usual_wait(plan, size) < 1.6 * even_wait(plan, size)
}

test "several control stops with limits of a lap or more do no worse than by holding to halfway" {
  (control_every, size, halfway_wait) =
    each((1, 8, 98.0), (3, 6, 141.0), (3, 20, 52.0), (6, 12, 99.0))
  expect usual_wait(Plan { control_every, hold_limit: 3600 }, size) <= 1.05 * halfway_wait
}

test "a fleet that's only held at its terminus keeps its order when reports are lost or late" {
  reception = Reception { loss: each(0.0, 0.05), max_delay: each(0, 20) }
  expect usual_wait(Plan { ..terminus(900), reception }, size: 6) < 300.0
}

test "no held shuttle is passed when departures are reported as soon as the advice is given" {
  (plan, size) = (fleets + [(terminus(900), 6), (terminus(900), 12)])[each(0..fleets.size + 2)]
  for seed in 0..8 {
    var town = town_with(size, seed, Plan { ..plan, reports_ahead: true })
    _ = town.run_by_the_rules(5h)
  }
}

test "reporting departures ahead of time gets no late shuttle held, and costs riders little" {
  (shape, size) = each((terminus(900), 6), (terminus(900), 12), (Plan {}, 6))
  plan = Plan { ..shape, reports_loads: false }
  punctual = usual_wait(plan, size, days: 32)
  early = usual_wait(Plan { ..plan, reports_ahead: true }, size, days: 32)
  expect (early - punctual).abs() <= 0.1 * punctual
}

type Mishap = breakdown | idle_spare

// The mean wait of six shuttles, over eight days, from one hour after the mishap until three.
fn wait_after(mishap: Mishap, plan: Plan) -> F64 {
  mean_of_days(8, seed => {
    var town = town_with(size: 6, seed, plan)
    _ = town.run_by_the_rules(3h)
    if mishap == :idle_spare { town.add_shuttle("spare", stop: 0) }
    lost = if mishap == :idle_spare { "spare" } else { "shuttle 1" }
    town.lose_shuttle(lost)
    settled = town.settle(1h)
    expect town.route.missing(town.now).map(each => each.vehicle) == [Text(lost)]
    expect town.route.vehicles().has(lost)
    settled.mean_wait()
  })
}

test "the fleet is respaced without a shuttle that vanishes" {
  expect wait_after(:breakdown, Plan { ..terminus(900), patience: 300 }) < 240.0
}

test "the fleet stays even though a spare joins and never moves" {
  expect wait_after(:idle_spare, Plan { ..terminus(900), patience: 300 }) < 200.0
}

test "a fleet with a patience copes with lost and late reports, which can look like breakdowns" {
  (plan, size) = fleets[each(0..fleets.size)]
  reception = Reception { loss: 0.05, max_delay: each(0, 20) }
  patient = Plan { ..plan, reception, patience: 300 }
  var town = town_with(size, seed: each(0..3), patient)
  expect_to_even_out(edit town, :poor)
}

// The counted wait of five shuttles' riders, over eight days. With 50 seats each, they can barely
// carry everyone.
fn crowded_wait(plan: Plan, follows_advice: Bool = true) -> F64 {
  mean_of_days(8, seed => {
    var town = town_with(size: 5, seed, Plan { ..plan, seats: 50 }, follows_advice: follows_advice)
    town.settle().counted_wait()
  })
}

test "on a crowded loop, sending full shuttles on beats both holding them and giving no advice" {
  reception = each(Reception {}, Reception { loss: 0.05, max_delay: 20 })
  plan = Plan { ..each(Plan {}, terminus(900)), reception }
  sent_on = crowded_wait(plan)
  expect sent_on < 0.9 * crowded_wait(Plan { ..plan, reports_full: false })
  expect sent_on < crowded_wait(plan, follows_advice: false)
}
