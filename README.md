# headway
A Stet package that keeps shuttles, carts or patrols evenly spaced on a loop. A late vehicle finds more waiting work and falls further behind, until the fleet travels in a bunch. You report arrivals, departures and loads, and it tells each vehicle how long to hold so that this doesn't happen.

Add it with `stet add DIR transit/headway`, where DIR is this folder.

```stet
import transit/headway { Route, Stop }

fn main() {
  // The times are first guesses, in seconds. A stop with a hold_limit is a control stop.
  var route = Route.new([
    Stop { name: "station", travel: 120, hold_limit: 90 },
    Stop { name: "library", travel: 200 },
    Stop { name: "harbor", travel: 160 },
  ])

  route.join("red", "station", at: 0)
  route.join("blue", "harbor", at: 0)
  route.depart("blue", "harbor", at: 0)
  route.depart("red", "station", at: 20, load: 6)
  route.arrive("red", "library", at: 140)
  route.arrive("blue", "station", at: 150)

  // Blue's riders are aboard. Ask now, and not on arrival, so that work isn't confused with holding.
  advice = route.ready("blue", "station", at: 160)
  Console.print("hold for {advice.hold} s")  // hold for 90 s
  route.depart("blue", "station", at: advice.until, load: 3)
}
```

| Call | What it does |
|-|-|
| `Route.new(stops)` | Describes the loop. The last stop leads back to the first. |
| `join(vehicle, stop, at)`, `leave(vehicle)` | Puts a vehicle into service, or takes it out. The holds that follow respace the fleet. |
| `arrive(vehicle, stop, at)` | Reports an arrival. |
| `ready(vehicle, stop, at)` | Reports that the work is done, and returns the hold, when it ends, both gaps and the target. Call it once on every visit to a control stop. |
| `depart(vehicle, stop, at, load)` | Reports a departure. The load is optional, and counts the riders or items taken on. |
| `target()`, `estimate(stop)`, `vehicles()` | Return the even gap, what has been learned about a stop, and the fleet's order. |

Times are whole seconds on any clock that the fleet shares, such as `Clock.now().seconds()`. Reports may be lost, and different vehicles' may come out of order. One that's repeated, stale or names something unknown fails with a `Problem`. Call `leave` for a vehicle that parks or breaks down, or the others will be spaced around it.

## How it decides
Each road's time is learned from its last 40 trips, and each stop's as `base + growth × gap` from its last 40 visits, ignoring the extremes. From these it predicts when the follower will arrive. It holds a vehicle until it's halfway between its neighbors, but no longer than the limit, and lets it go before the follower is due. If the follower comes anyway, that one is held until the first has gone. Vehicles that are given the same time must leave in the order that they came.

Holding can't beat a loop whose limits are too short. To break up a bunch, a hold has to outlast the extra work that the bunch's head does before the next control stop. If yours stays bunched, raise the limits or add control stops.

## The demo
demo/main.stet runs a day of simulated shuttles twice, with one leaving and two joining. Riders wait about 13 minutes without the advice, and 2 or 3 with it. Build it with `stet build demo/main.stet -o tmp/demo`, and run `tmp/demo`.

## What's proved
- A hold is a whole number of seconds from zero to the limit that you gave the stop, so there's none at an ordinary stop.
- A vehicle isn't held if its gap ahead exceeds both the target and its gap behind, as its advice gives them.
- At a control stop, it is held if its gap behind is at least 2 s, and at least 2 s more than its gap ahead.
- Of the vehicles that are known to be at a stop, none is held past the time at which one that arrived behind it is told to leave, however wrong the predictions are.
- A call that's refused changes nothing.
- No index, conversion or sum of times can crash a call. That a vehicle which asks for advice counts toward the target is checked on every call.

The rest is only tested. Where each vehicle is, which reports are refused and the two gaps are compared with a plain model, on generated reports. The learning and the target are tested by examples. That a fleet evens out, and does so again after a change, is tested in the simulated town.
