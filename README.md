# headway
This Stet package keeps shuttles, carts or patrols evenly spaced on a loop. A late vehicle finds more waiting work and falls further behind, until the fleet travels in a bunch. You report arrivals, departures and loads, and the package tells each vehicle how long to wait at a stop so that this doesn't happen.

That wait is a *hold*, and a stop where you allow one is a *control stop*. The *target* is the time between vehicles when they're evenly spaced. A vehicle's *gap ahead* is the time since the one before it left the stop, and its *gap behind* is the time until the next is expected.

## A first program
Create a project with `stet new dispatch tool empty`. In its folder, run `stet add DIR transit/headway`, where DIR is this package's folder. Put this in src/main.stet, and `stet run` prints `hold for 90 s`.

```stet
import transit/headway { Route, Stop }

fn main() {
  // The times are first guesses, in seconds. A stop with a hold_limit is a control stop.
  var route = Route.new([
    Stop { name: "station", travel: 120, hold_limit: 90 },
    Stop { name: "library", travel: 200 },
    Stop { name: "harbor", travel: 160 },
  ])

  route.join("red", "station", at: 0)
  route.join("blue", "harbor", at: 0)
  route.depart("blue", "harbor", at: 0)
  route.depart("red", "station", at: 20, load: 6)
  route.arrive("red", "library", at: 140)
  route.arrive("blue", "station", at: 150)

  // Blue's riders are aboard. Ask now, and not on arrival, so that work isn't confused with holding.
  advice = route.ready("blue", "station", at: 160)
  Console.print("hold for {advice.hold} s")
  route.depart("blue", "station", at: advice.until, load: 3)
}
```

To see a whole day of simulated shuttles, run `stet run demo/main.stet` in this folder. Their riders wait about 13 minutes without the advice, and 2 or 3 with it.

## The calls
| Call | What it does |
|-|-|
| `Route.new(stops, patience)` | Describes the loop, whose last stop leads back to the first. The patience is optional. |
| `join(vehicle, stop, at)`, `leave(vehicle)` | Puts a vehicle into service, or takes it out. The holds that follow respace the fleet. |
| `arrive(vehicle, stop, at)` | Reports an arrival. |
| `ready(vehicle, stop, at, is_full)` | Reports that the work is done, and returns the hold, when it ends, both gaps and the target. Call it once on every visit to a control stop. |
| `depart(vehicle, stop, at, load)` | Reports a departure. The optional load counts the riders or items taken on, including during the hold. |
| `target()`, `estimate(stop)`, `vehicles()` | Return the target, what has been learned about a stop, and the fleet's order. |
| `missing(at)`, `target(at)` | Return who is missing at that time, and the target without them, which is none if they all are. |

Times are whole seconds on any clock that the fleet shares, such as `Clock.now().seconds()`. Reports may be lost, and different vehicles' may come out of order. If an arrival is lost, `ready` stands for it. A report that's repeated, is older than that vehicle's last or names something unknown fails with a `Problem`.

**You can report a departure ahead of time,** as the example does. The vehicle keeps its turn until its hold ends, or until the time that you gave if that's earlier. Vehicles that are given the same time must leave in the order that they came.

**A full vehicle isn't held to even out the gaps,** if you pass `is_full: true`. Blue would get no hold that way. Still obey the advice, since a full vehicle waits for one that's holding in front of it.

**With a patience, the route notices a breakdown.** After `Route.new(stops, patience: 300)`, a vehicle is *missing* once it's more than 300 s overdue at its next stop. The others are spaced without it, until it reports again. `missing(at)` says where each one was last heard of and when it was due. Without a patience, nobody is ever missing.

## How it decides
It learns each road's time from its last 40 trips, and each stop's as `base + growth × gap` from its last 40 visits, ignoring the extremes. From these it predicts when the next vehicle will come, and holds this one until it's halfway between its neighbors, or for the stop's limit if that's less.

That only holds back the last vehicle of a bunch. So the *main* control stop, which is the first of those with the longest limit, lets a bunch go one target apart, if its limit is at least two targets and a third of a lap. NOTES.md has the exact rules.

## Limits
**The loop**
- Holding can't even out a loop whose limits are too short. If yours stays bunched, raise one control stop's limit to a lap. More control stops with short limits may not help, though they do if the gaps leave the main stop even and drift apart further on.
- Even a limit of a lap leaves a few loops uneven, mostly where the growth is 0.3 or more at four or more stops, or the target is only a few seconds or far shorter than a stop's work. Of 4,000 drawn loops with several control stops, 3 kept waits 11 to 26% above an even fleet's. It's likelier with only one control stop.
- A bunch that asks out of order may not leave one target apart.
- When traffic clears, holds keep the old pace until the new one is learned, which can take hours.
- Sending full vehicles on helps a crowded loop, but can lengthen waits a little where they're only full now and then.

**What you report**
- Report every stop, or even a fleet that's evenly spaced may be held. Report arriving when the vehicle joins the line at a stop, and not when its turn comes.
- Loads only help where work piles up with the gap, and there a long loop may take all day to even out without them. They can teach a growth of 0 if a bunch's followers take on nobody.
- Join a vehicle when it's about to start, and call `leave` when it parks or breaks down. Without a patience, a spare that joins and waits can get late vehicles held.
- A departure that's reported for after the hold's end counts from the end of the hold. A late vehicle that asks between the two seems early, and may be held.
- A time far in the future is believed, since the package has no clock. That vehicle's later reports are refused, and others at that stop may be held to the limit however late they are. To put it right, call `leave` and then `join` for it.
- A time, a limit or a patience has to be from 0 to 2^40 seconds, and a load from 0 to 2^56. Anything else, such as a Unix time in milliseconds, panics where you pass it in.

**Lost and late reports**
- The route only knows what it's told. So with lost or late reports, a vehicle that's really late may be held, and a held one may be passed, as by a follower whose request was lost.
- If an arrival is lost, nobody can tell which of two vehicles came first. If one is held, the other waits until that hold ends, even if it's late, and gets no more. The route can't say which goes first. If several others leave at different times, the one whose arrival was lost may be passed.
- With late reports, an early departure report may move others' advice a little.
- With one report in five lost, a long loop with one control stop stays uneven.
- With a patience, a dead radio looks like a breakdown, and so does a long run of skipped or unreported stops.
- A patience shorter than ordinary delays makes waits worse, and makes it likelier that a vehicle whose arrival was lost is passed. Allow for traffic, late reports and poor first guesses.

## What's proved
These hold whatever is reported. They go by what the route has been told, and take its predictions as given.
- A hold is a whole number of seconds from zero to the stop's limit, so there's none at an ordinary stop.
- A vehicle isn't held if its advice's gap ahead exceeds both the target and the gap behind.
- Of the vehicles that are on record at a stop, none is held past the time at which one behind it is told to leave, however wrong the predictions are.
- When a held vehicle reports its departure ahead of time, none behind it is then told to leave before it goes. One in front that asks meanwhile has a gap behind of 0. That one gets no hold if it's certainly first, and nobody has really left the stop for more than a target.
- A full vehicle is only held to wait for one that's holding in front of it, or that may be.
- A vehicle with room gets exactly the hold that NOTES.md works out from its gaps and the target, unless a lost arrival leaves its turn in doubt.
- The gap ahead counts from the last departure on record, or from when those in front should go. It and the target leave out any other vehicle that's missing.
- `missing(at)` lists the vehicles that are more than the patience overdue and no others, with the right stop and due time, and the earliest due first.
- Each vehicle in service is in exactly one place, and only `join` and `leave` change who's in service. No call changes another vehicle's place, turn, hold or past departures.
- If a vehicle's reports are in time order, one from a new stop is accepted, and so are its first request and its departure there. But a request may be refused if a hold there was given at a later time. Arrivals and departures are recorded with their times.
- A repeated arrival or request can't cut a hold short, and a call that's refused changes nothing.
- No index, conversion or sum of times can crash a call whose arguments are in range. Two things are checked on each call instead: that the fleet's size fits in a `Size`, and that a vehicle which asks for advice counts toward the target.

## What's only tested
- **That the holds even out a fleet** is tested with fixed seeds, in simulated towns of up to 12 stops and 32 shuttles (demo/town.tests) and on 120 loops of carts that never vary (tests/regular.tests). Some towns have shuttles that join, leave, vanish or fill up, reports that are up to 20 s late, or one report in 20 lost. The towns also check that nobody is really passed while held, or held while late, as far as the route could know.
- **The predictions** are tested by examples, and against a plain model on generated reports for up to four vehicles and three stops (model.tests). That covers the gap behind, the target's value, the expected work and travel, and whether an overdue vehicle or an untimed road keeps a bunch from being spread out.
- **The same model** checks whose turn is in doubt, which `Problem` a call fails with, the order of `vehicles()`, and which trips and visits are learned from. It also checks that being full changes neither the gaps nor the target, and that the others get the gaps that they would if a missing vehicle had left service.
- **Learning a stop's base and growth** is tested by examples and generated visits (tests/learning.tests), including that holds don't change them, and that one odd visit doesn't outweigh 39 that agree.
- **Lost reports** are tested with a fleet that runs like clockwork (tests/losses.tests), and with two vehicles whose real order is known (tests/unknown_order.tests).
- **That an early departure report changes nobody's advice** is tested against a route that hears of each departure when it happens (tests/early_against_punctual.tests). Both are given the same stopping times, and late reports are only tried with work that doesn't grow.
