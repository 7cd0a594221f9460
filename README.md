# headway
A Stet package that keeps shuttles, carts or patrols evenly spaced on a loop. A late vehicle finds more waiting work and falls further behind, until the fleet travels in a bunch. You report arrivals, departures and loads, and it tells each vehicle how long to hold so that this doesn't happen.

Add it with `stet add DIR transit/headway`, where DIR is this folder.

```stet
import transit/headway { Route, Stop }

fn main() {
  // The times are first guesses, in seconds. A stop with a hold_limit is a control stop.
  var route = Route.new([
    Stop { name: "station", travel: 120, hold_limit: 90 },
    Stop { name: "library", travel: 200 },
    Stop { name: "harbor", travel: 160 },
  ])

  route.join("red", "station", at: 0)
  route.join("blue", "harbor", at: 0)
  route.depart("blue", "harbor", at: 0)
  route.depart("red", "station", at: 20, load: 6)
  route.arrive("red", "library", at: 140)
  route.arrive("blue", "station", at: 150)

  // Blue's riders are aboard. Ask now, and not on arrival, so that work isn't confused with holding.
  advice = route.ready("blue", "station", at: 160)
  Console.print("hold for {advice.hold} s")  // hold for 90 s
  route.depart("blue", "station", at: advice.until, load: 3)
}
```

| Call | What it does |
|-|-|
| `Route.new(stops, patience)` | Describes the loop. The last stop leads back to the first. The patience is optional, and is how overdue a vehicle may be before it's missing. |
| `join(vehicle, stop, at)`, `leave(vehicle)` | Puts a vehicle into service, or takes it out. The holds that follow respace the fleet. Join when it's about to start, since others may be held behind it. |
| `arrive(vehicle, stop, at)` | Reports an arrival. |
| `ready(vehicle, stop, at, is_full)` | Reports that the work is done, and returns the hold, when it ends, both gaps and the target. Call it once on every visit to a control stop. Saying whether the vehicle is full is optional. |
| `depart(vehicle, stop, at, load)` | Reports a departure. The load is optional, and counts the riders or items taken on, including during the hold. |
| `target()`, `estimate(stop)`, `vehicles()` | Return the even gap, what has been learned about a stop, and the fleet's order. |
| `missing(at)`, `target(at)` | Return who is missing at that time, and the even gap without them, which is none if they all are. |

Times are whole seconds on any clock that the fleet shares, such as `Clock.now().seconds()`. Reports may be lost, and different vehicles' may come out of order. One that's repeated, stale or names something unknown fails with a `Problem`. If an arrival is lost, `ready` stands for it, so the vehicle still gets its advice. Call `leave` for a vehicle that parks or breaks down, or the others will be spaced around it until it's missing.

**If an arrival is lost, nobody can tell which of two vehicles came first,** only that it came between its previous report and its `ready`. If another's arrival is dated in that stretch, and one of the two is held, the other waits until that hold ends and gets no more. The route can't tell them which goes first, and a vehicle that's really late may be made to wait. If several others at the stop are told to leave at different times, the one whose arrival was lost may still be passed. So may a held vehicle whose follower's request is lost.

A departure may be reported ahead of time, as in the example. The vehicle keeps its turn until its hold ends, or until the time that you gave if that's earlier. Until then, one that's still at work in front is advised as if you hadn't reported it, so a late one isn't held for it. Give the end of the hold as the time. If you give a later one, it counts from the end of the hold, and a late vehicle then seems early. If other reports are late, an early departure report may move others' advice a little.

**A time far in the future is believed,** since the package has no clock. That vehicle's later reports are then refused as stale. If it was a departure, every vehicle at that stop seems early, and may be held to the limit however late it is. To put it right, call `leave` and then `join` for the vehicle that sent it. A trip or a visit that was learned from that time is outvoted by the next few.

## Vehicles that are full
A vehicle with no room left can't pick anyone up while it holds. Say so when it asks, and it isn't held to even out the gaps.

```stet
// In place of blue's request above, which got 90 s.
advice = route.ready("blue", "station", at: 160, is_full: true)
Console.print("hold for {advice.hold} s")  // hold for 0 s
```

Its advice has the same gaps and target as if it had room. Still obey the hold, since a full vehicle waits for one that's holding in front of it at the stop, or that may be, and so doesn't pass it. Being full applies to that one request. It isn't remembered, and is never guessed from a load.

**This helps on a crowded loop, but can lengthen waits a little where vehicles are only full now and then,** since each one that's sent on leaves the gaps less even.

## Vehicles that go missing
Give the loop a patience, in seconds, and it notices a vehicle that breaks down, or a spare that joins and waits. Without one, nobody is ever missing.

```stet
var route = Route.new(stops, patience: 300)  // These are the stops above.
route.join("red", "station", at: 0)
route.join("blue", "harbor", at: 0)
route.depart("blue", "harbor", at: 0)
route.depart("red", "station", at: 400)

// Blue was due at the station at 160, so it has been missing since 461.
for each in route.missing(at: 500) {
  Console.print("{each.vehicle} was last heard of at {each.stop}")  // blue, at harbor
}

// Now route.target(at: 500) is 480, and route.target() is still 240.
```

A vehicle is due at its next stop one road's travel after it left its last, or should have. It's missing once it's more than the patience overdue. `missing` gives each one's `vehicle`, the `stop` where it was last heard of, whether it `has_left` there, and when it was `due`, with the earliest due first. Asking changes nothing.

The others are advised as if each missing vehicle had been taken out of service. But it stays in service and keeps its turn at a stop, and it counts in full as soon as it reports again. Each call judges who is missing by its own time, so one wrong clock makes nobody missing for other calls.

**A dead radio looks like a breakdown,** so the others are spaced without a vehicle that may still be running. So does a long enough run of stops that are skipped or unreported.

**A patience shorter than ordinary delays makes waits worse,** since vehicles that are only late drop in and out of the spacing. It also makes it likelier that a vehicle whose arrival was lost is passed while it waits. Allow for traffic, late reports and poor first guesses.

## How it decides
Each road's time is learned from its last 40 trips, and each stop's as `base + growth × gap` from its last 40 visits, ignoring the extremes. Once a stop has had 40, one odd visit can't teach it a growth. From these it predicts when the follower will arrive. It holds a vehicle until it's halfway between its neighbors, but no longer than the limit, and lets it go before the follower is due. If the follower comes anyway, that one is held until the first has gone. Vehicles that are given the same time must leave in the order that they came.

That only holds back the last vehicle of a bunch, which often isn't enough. So the *main* control stop, which is the first of those with the longest limit, does more. It holds as many of the bunch as the limit has room for, and lets them go one target apart, provided that its limit is at least two targets and a third of a lap. This starts once every road has been timed. NOTES.md has the exact rule.

Holding can't beat a loop whose limits are too short. To break up a bunch, a hold has to outlast the extra work that the bunch's head does before the next control stop. **If yours stays bunched, raise one control stop's limit to a lap,** and report every stop. Two targets and a third of a lap is often enough, but anything less may not help, and nor may more control stops with short limits. If the gaps then leave the main stop even but drift apart further on, add control stops along the way. Report loads if you can, since without them a long loop may take all day to even out.

**A limit of a lap evens out nearly every regular fleet, but not all.** A few loops stay uneven, mostly those where the growth is 0.3 or more at four or more stops, or the target is only a few seconds or far shorter than a stop's work. Of 4,000 drawn loops with several control stops, 3 kept waits 11 to 26% above an even fleet's. It's likelier with only one control stop.

## The demo
demo/main.stet runs a day of simulated shuttles twice, with one leaving and two joining. Riders wait about 13 minutes without the advice, and 2 or 3 with it. Build it with `stet build demo/main.stet -o tmp/demo`, and run `tmp/demo`.

## What's proved
These rules hold whatever is reported, with two limits. They call a vehicle *tied* with a held one whose `ready` stood for its arrival, if its own arrival was reported afterward, and dated before that `ready` but not before that one's previous report. Working out who is tied is only tested.
- **They go by what the route has been told.** A vehicle whose arrival was lost counts as arriving when it calls `ready`, and a silent one as being where it was last heard of. So with lost or late reports, a vehicle that's really late may be held, and a held one may be passed.
- **They take the predictions as given.** These are only tested: the gap behind (even whether there is one, and that it leaves out the missing) in all but the one case below, the target's value, the expected work and travel and their rounding, whether a road has been timed, and whether a vehicle is overdue at a bunch's stop. That the holds even out a fleet is only tested too.

**Holds**
- A hold is a whole number of seconds from zero to the limit that you gave the stop, so there's none at an ordinary stop.
- A vehicle isn't held if its advice's gap ahead exceeds both the target and the gap behind.
- Of the vehicles on record at a stop, none is held past the time at which one behind it is told to leave, however wrong the predictions are.
- A held vehicle that reports leaving keeps its turn until its hold ends or it departs, whichever is earlier, and only while it's on the road from that stop. None behind it is told to leave sooner. One in front that asks before then isn't held past it, except to wait for another that's further in front.
- One in front that asks before then has a gap behind of 0, and counts the held one in its bunch. It gets no hold if it's first at the stop, isn't tied, and nobody has left there for more than a target, apart from the reports of held ones that are still behind it.
- A vehicle waits for any that's tied with it, unless one behind it has been told to go sooner, and gets no more to even out the gaps.
- A full vehicle is only held until the hold of one in front of it at the stop ends, or for no longer than one that's tied with it. That it gets the same gaps and target as it would with room is only tested.
- A vehicle that has room and both gaps, and isn't late or tied, gets exactly the hold that NOTES.md gives:
  - Usually that's the longest that's within the limit, ends before its follower is due, and doesn't take it past halfway between its neighbors.
  - A bunch is spread out just when NOTES.md says, not counting the missing. A hold then ends at the vehicle's turn, or at most half a target later.
  - The hold is only stretched to end with that of a vehicle in front, and only cut because one behind has been told to go. Missing vehicles count for both.
  - If its arrival was lost, and it may have come before another that's there, it only waits for those in front.
- The gap ahead counts from the last departure on record at the stop, or from when the last vehicle that's in front or tied with it should go, if that's later. For a held one that's still behind it and isn't tied with it, the departure that counts is the one before the one that it has reported. The gap ahead and the target leave out any other vehicle that's missing.

**Missing vehicles**
- `missing(at)` lists the vehicles that are more than the patience past due, and no others, with the earliest due first. Each has the right stop, due time and `has_left`. Without a patience it lists none.
- `target(at)` counts just the vehicles that aren't missing, and is none only if there are no such vehicles.
- Going missing takes no vehicle out of service, and doesn't cost it its turn.

**Reports**
- Each vehicle in service is in exactly one place, and `vehicles()` lists it once. Only `join` and `leave` change who's in service.
- An arrival or a departure that's accepted is recorded at its stop, with its time. If the vehicle was last heard of standing at another stop, it's recorded as having left there. When a vehicle leaves service, every stop forgets its departures.
- A `ready` that stands for a lost arrival puts the vehicle behind all that had come by then, and deals with its last stop as `arrive` does. The stop learns nothing from that visit. No `ready` changes an estimate.
- Until a vehicle's hold ends or it reports leaving, a repeat of its arrival or request is refused, so that can't cut the hold short.
- No call changes another vehicle's place, turn, hold or past departures, or the order of the others.
- `join` is accepted for any new vehicle at a known stop, and `leave` for any that's in service.
- If a vehicle's reports are in time order, `arrive`, `ready` and `depart` are accepted when it was last at another stop. So is `depart` when it's at this stop, and `ready` when it's at work here. But `ready` may be refused if a hold here was given at a later time, even to a vehicle that has since reported leaving.
- A call that's refused changes nothing.
- No index, conversion or sum of times can crash a call, if its arguments are in range.

## What's checked at run time
A time, a limit or a patience has to be from 0 to 2^40 seconds, and a load from 0 to 2^56. Anything else, such as a Unix time in milliseconds, panics where you pass it in. The package also checks that a vehicle which asks for advice counts toward the target, and that the fleet's size fits in a `Size`.

## What's only tested
- **Against a plain model** (model.tests), on generated reports for up to four vehicles and three stops, some of them late or ahead of time: which vehicles are tied, which `Problem` a call fails with, the order of `vehicles()`, each hold, the target, the travel times, and which visits are learned from. The gap behind is compared too, when the reports are in time order. One example has 1,000 stops and 500 vehicles.
- **Against that model, with a patience:** all of that, and that `missing` lists each vehicle once, with ties in the fleet's order, and the gap that a visit is learned with. Each advice's gaps and target are also compared with those of a route from which the missing vehicles really were taken out. And until one is missing, every answer is compared with that of a route with no patience.
- **Against that model, with full vehicles:** each request is tried both full and with room. The two have to be accepted or refused alike, with the same gaps and target. The full one's hold is never longer, and if it's the same, so is all that the route has on record.
- **Against a route that hears of each departure when it happens** (tests/early_against_punctual.tests), with 2 to 8 vehicles on 1 to 3 stops: that reporting each one with its advice changes no advice, if both routes are given the same stopping times. Some arrivals are lost. Late reports are only tried with work that doesn't grow with the gap.
- **By examples and generated lines** (tests/learning.tests): fitting a stop's base and growth, that one odd visit doesn't outweigh 39 that agree, that holds don't change what's learned, and that a held vehicle ends up halfway once its follower's work is done.
- **With a fleet that runs like clockwork** (tests/losses.tests): that lost departures don't change its advice, and that a lost arrival or departure gets no other refused and teaches no wrong time.
- **With two vehicles whose real order is known** (tests/unknown_order.tests): that the second never passes the first while it's held, whichever arrivals are lost and however their reports are interleaved.
- **With regular fleets** (tests/regular.tests), with fixed seeds: that 2 to 12 vehicles on 120 loops of 2 to 6 stops, one of them with a limit of a lap and the rest with any limit, have a mean wait within a tenth of an even fleet's after 100 laps.
- **In the simulated town** (demo/town.tests), with fixed seeds: that a fleet evens out, and does so again after a vehicle joins or leaves. The towns have 1 to 12 stops, from one control stop to all of them, and 2 to 8 vehicles, with loads and without. Fleets also have to even out, with no report refused, when reports are up to 20 s late, and when one in 20 is lost. Heavier losses aren't tested, and with one in five lost, a long loop with one control stop stays uneven.
- **In towns with one control stop:** that with a limit of a lap or more, 3 to 12 shuttles on 4 to 12 stops have a mean wait within 1.6 times that of a perfectly even fleet. On 12 stops with a limit of 900 s, six shuttles give under 240 s, or 300 s with lost and late reports, and twelve give under 110 s. Five give under 240 s too, as do six with a limit of 600 s. Nine other towns, with up to 32 shuttles, mustn't be more than a tenth worse than by holding to halfway, nor four with several long limits more than a twentieth.
- **In towns with a patience of 300 s:** that six shuttles on that loop with a limit of 900 s give under 240 s after one vanishes, and under 200 s after a spare joins and never moves. The towns with lost and late reports have to even out with that patience too.
- **In towns where each departure is reported with its advice,** over 32 days: that the mean wait is within a tenth of that with departures reported when they happen. There are six or twelve shuttles with one control stop, or six with the demo's.
- **In crowded towns,** with five shuttles of 50 seats: that sending the full ones on cuts the wait by more than a tenth, and beats giving no advice, with or without lost and late reports.
- **Also in the town:** that no vehicle is held when its real gap ahead exceeds the advice's target and gap behind, and that none is told to pass one that's holding, even when departures are reported ahead of time. NOTES.md has the cases in which lost or late reports hide that from the route.
