# Notes

## Rules that must always hold
1. A hold is a whole number of seconds from zero to the stop's limit, so nobody is held anywhere but at a control stop.
2. A vehicle whose gap ahead already exceeds both the target and its gap behind is never held.
3. Following the advice never lets a held vehicle be passed by one that came behind it, even if that one's arrival was lost, or a departure was reported ahead of time.
4. A fleet that follows the advice spreads out evenly, if the limits allow and its vehicles have room, and does so again after a vehicle joins or leaves. For nearly every regular fleet, a limit of a lap at any one control stop is enough, however many others there are. README.md's limits give the exceptions.
5. A report that's refused changes nothing.
6. While a vehicle is missing, every other gets the gaps and the target that it would get if that one had just been taken out of service. But it stays in service, and keeps its turn.
7. A vehicle whose request says that it's full is never held just to even out the gaps. That applies to that request alone, and never lengthens its hold, or changes its gaps or its target.
8. If 39 of a stop's last 40 visits took the same time, that's its base and its growth is 0, whatever the other's time, gap or load.
9. Reporting a held vehicle's departure ahead of time never gets a late one in front of it held before that hold ends. If it's for the end of the hold, it changes nobody's advice, except through what's learned, or a little if other reports are late.

## Other rules
**The hold**
- A hold is worked out as follows, where `ahead`, `behind` and `target` are those in the advice. Steps 2 to 4 leave out every missing vehicle. Steps 5 and 6 keep the order, and so count them, and apply to a full vehicle too.
  1. The *wanted* hold is 0, and steps 2 to 4 are skipped, if the vehicle is full, or a gap is none, or `ahead` exceeds both `target` and `behind`, or it *may have come first*. They're skipped too if it's *tied* with a held vehicle, and then the wanted hold lasts until that one goes, even if it's full. Both terms are defined below.
  2. Take the stop's `base`, and its `growth × behind` as `backlog`, each to the nearest second. Then `halfway = (behind + base + backlog - ahead) × behind / (2 × behind + backlog)`, rounded down, but at most the limit and `behind - 1`, and at least 0. So it's 0 if `behind` is 0, which it is whenever another vehicle is behind at the stop.
  3. Count the vehicles in front at the stop that haven't been advised, and call that `n`, or 1 if there are none. Then `wait = n × target - ahead`, and at least 0. The bunch is *spread out* if all of these hold:
     - This is the main control stop.
     - A trip has been learned on every road. So it never is if some stop is always skipped or unreported.
     - `target` is above 0, and the limit is at least `2 × target`, and at least a third of `target ×` the number of vehicles in service.
     - `wait`, plus one `target` for each vehicle that's behind at the stop, is within the limit.
     - No vehicle on the road from the stop before is overdue, which it is once it has been there for that road's `travel`. A missing one doesn't count, though it may really be at the stop with its arrival lost, and then may be passed.
  4. If the bunch is spread out, the wanted hold is `halfway`, but at least `wait`, and at most `wait` plus half of `target`, rounded up. Otherwise it's `halfway`.
  5. If a vehicle behind at the stop has been advised, the hold is cut to end no later than its `until`, but not below 0.
  6. If a vehicle in front at the stop was given a hold above 0, the hold is stretched to end no sooner than that one.
- A hold is never revised once it's given, even if a vehicle then joins or leaves. Whether the vehicle was full is no part of what's on record.
- "Never reorders" means that no hold makes a vehicle leave a stop after one that arrived behind it. Those that arrive in the same second take turns in the order that their reports came in. Vehicles may still pass each other on the road, or by finishing their work sooner, and the advice then follows their new order. One whose every report was lost from its arrival at a stop until its `ready` there a lap later keeps its old turn, and so may pass.

**The gaps and the target**
- The target is the lap time that has been learned, shared among the vehicles in service that aren't missing. If the fleet can't keep up with its work, the target is 2^40, and holds still even out the gaps on either side.
- If vehicles are still in front at the stop, the gap ahead counts from when the last of them should go. It's none if no vehicle in service has been to the stop before, since every stop forgets the departures of one that leaves service. The gap behind is none if the vehicle is alone.
- A follower that's overdue is expected at any moment, and holds that it hasn't been given yet aren't predicted.
- For both gaps and for learning, a silent vehicle that has called `ready` is taken to leave when its hold ends. But it stays on record at the stop, so one in front of it has a gap behind of 0 and isn't held past that time. One that hasn't called `ready` is taken to be still at work, until it reports again or goes missing.

**A departure that's reported ahead of time**
- A vehicle that was given a hold above 0 and reports leaving *goes* when its hold ends or at its reported departure, whichever is earlier. Before that second it counts as at the stop, with that time as its `until`, for steps 5 and 6, for `stale_request`, and for whether another may have come first.
- Before that second, a vehicle in front of it has a gap behind of 0, and counts it as behind in a bunch. Unless the two are tied, that one's gap ahead leaves out the reported departure, and counts the held one's departure on an earlier lap, if there was one.
- For everything else it has left. It loses its turn when it reports from another stop or a later lap, or leaves service.

**Missing vehicles**
- A vehicle is *due* at its next stop one road's `travel` after it's taken to leave its last. That's at its departure, if reported, or else when its hold ends, if it has been advised. Otherwise it's at its arrival or joining, plus `base + growth × gap` for that visit's gap, or just `base` if it has none. The estimates are those that stand when the call begins, and the work and the travel are each rounded to the nearest second.
- Each call judges who is missing by its own time, and no vehicle is missing for its own report. Once one is no longer missing it counts in full, past departures included.
- `missing` lists those that were due in the same second in the fleet's order.

**Lost, repeated and late reports**
- A second arrival at a stop with no departure between, or a second departure with no arrival, is a repeat until half of a lap's travel time has passed since the first, or since the hold ended. After that it's the next lap's. If a vehicle reports from two stops in the same second, a repeat of the first is accepted, and puts it back there.
- A `ready` from a vehicle that was last at another stop, or on the road from one, counts as its arrival at that time and then its request. If the arrival turns up afterwards, it's stale or a repeat.
- The same goes for a `ready` at the stop that the vehicle last left, or where it already has advice, once more than half of a lap's travel time has passed since it left or its hold ended. Until then it fails with `not_at_stop` or `repeated_report`, so a dispatcher has to keep an answer in case it has to send it again.
- Such a vehicle *may have come first* if another that's still on record at the stop, missing or not, arrived from the time of its last report to that of its `ready`.
- A vehicle is *tied* with a held one whose `ready` stood for its arrival, if its own arrival there is reported after that `ready`, and is dated before it but not before that one's previous report. A `join`, or a `ready` that stands for an arrival, counts as one. It's given no hold to even out the gaps, even if the other has gone by the time that it asks, and the other counts as in front for its gap ahead and for `stale_request`. For all else the order is by the times on record, so its gap behind is 0 while the other is there, and step 5 still cuts its hold for one that certainly came behind it. The tie ends when the held one reports from another stop or a later lap, or leaves service.
- When a vehicle that was at a stop reports from further on, its lost departure is put at the end of its hold, or at its arrival if it didn't call `ready`, but never after the new report.
- `ready` fails with `stale_request` if its time is so far before the end of a hold in front that waiting would break the limit. Ask again with the present time.
- A loop that passes one place twice needs two names for it.

**Learning**
- No travel time is learned across a lost report or a skipped stop, unless a whole lap's arrivals and departures are lost, which looks like one slow trip. No stopping time is learned from the visit on which a vehicle joins, the first visit to a stop, or one whose arrival was lost.
- The work runs from the arrival to the `ready`, or to the departure if there was none.
- The gap that a visit is learned with ignores a missing vehicle that's at the stop and hasn't been advised. A missing vehicle's past departures, and the end of any hold, still count for that gap, and its own reports are learned from.
- Once a stop has 40 visits, it takes two of them to show growth. If just two differ from the rest in gap, or in load, the lesser growth is learned. Before that one visit is enough, since it may be the head of a bunch, so an early jam can mislead until the 40th.
- The growth has no limit. Until a stop has seen a long gap, a bunch can teach it a growth of 6 where the truth is 0.1, which makes gaps behind and the target too long.
- A load only helps the learning, and never makes a vehicle count as full. Loads are used once at least half of a stop's recent visits have one. The load of a vehicle that found another at the stop doesn't count toward how fast work turns up there, and nor does the share of a load that would have turned up after `ready`.
