# Reviews

## 2027-01-09, of a302ba3
I called the package from a separate program, after `stet add`. I tried README.md's first example, full and with room, and the demo; about 1,000 clockwork fleets of 2 to 12 vehicles; 900 eight-hour days in the town with lost or late reports; stops built from a known line; ties, wrong clocks, odd names and the largest times and loads. With 1,000 stops and 500 vehicles a request took 0.04 ms, or 1 ms with nearly all of them missing. I found no panic on input that's in range, and nothing wrong that comes from being full.

### Bug 1: a bunch never breaks up if each control stop's work takes as long as the target
**Input.** Two stops, each with `travel: 300, stop_time: 120, hold_limit: 3600`. Eight vehicles join at the first at 0. Every road takes exactly 300 s and every visit's work 120 s. Each vehicle reports everything at once, and departs at its advice's `until`. Run 100 laps.

**Right answer.** Departures about 105 s apart, which is the route's own target. NOTES.md's rule 5 says that a fleet spreads out evenly if the limits allow, and these are over four laps. The same fleet reaches exactly 105 s if the second stop's limit is 0.

**What it did.** It gave no hold after 1,800 s, and the last lap's gaps were 315, 0, 0, 0, 32, 121, 154 and 218. So four vehicles travel together for good, and with twelve vehicles, eight do. Seven stay bunched too (target 120), and six even out (target 140). Starting them 10 s apart, or with limits of 600, is no better. README.md's advice for a loop that stays bunched, to raise the limits or add control stops, doesn't help, and here the added control stop is what does the harm.

### Bug 2: a held vehicle is passed if its arrival was lost and its follower's is reported late
**Input.** The stops are north (travel 600, limit 300) and south (travel 600). A really reaches north at 600, and that report is lost. B reaches it at 605, and that report comes a few seconds late. The calls, in order:

```stet
route.join("A", "south", 0)
route.join("B", "south", 0)
route.depart("A", "south", 0)
route.depart("B", "south", 100)
route.join("X", "north", 595)
route.depart("X", "north", 595)
_ = route.ready("A", "north", 610)  // It's held until 647.
route.arrive("B", "north", 605)
advice = route.ready("B", "north", 620)
```

**Right answer.** B leaves no sooner than A. SPEC.md says that advice never reorders the vehicles, and NOTES.md's rule 4 adds "even if that one's arrival was lost". None of the exceptions in NOTES.md fits: both vehicles were advised, and nobody else was on record at north when A asked. B isn't late either, with a gap ahead of 25 and a target of 368.

**What it did.** B got no hold, and so leaves at 620 and passes A, which holds until 647. If A's arrival gets through, B waits.

### Bug 3: true loads can turn a stop's learned growth into 0
**Input.** One stop, with a travel of 1040. Five vehicles join and depart at 0, and then come round in a bunch for eight laps. The first arrives 1,000 s after the last departure, takes on 30 riders and departs 96 s later. Each of the other four arrives 10 s after the last departure, takes on none and departs 6 s later. So riders come at about 0.03 a second and take 3 s each, and every visit is on one straight line.

**Right answer.** A growth of about 0.09. SPEC.md says that the package learns how stopping time grows with the gap, and README.md recommends loads as a help. The same reports without their loads give a base of 5.09 and a growth of 0.091.

**What it did.** With the loads, `estimate` gave a base of 6 and a growth of 0, so it expects 6 s of work from a head that has taken 96 s on every lap. This is the mildest of the three, since I didn't see it keep a fleet bunched.

### For the owner to decide
NOTES.md or README.md allows or names each of these, at least in part. I saw each one, and each could hurt a user.
1. **A vehicle whose arrival was lost can be held when it's late, and then passed,** though SPEC.md rules out both. It happened on one of the 300 days with both lost and late reports. The vehicle came first, with a real gap ahead of 541 s, a gap behind of 424 and a target of 255. It was held for 271 s, and the second to come was sent on. Is that rare enough?
2. **Without a patience, one spare that joins and waits gets late vehicles held.** On four roads of 100 s, a vehicle that was 900 s overdue got the whole limit of 300 s, with a gap ahead of 0. Should there be a patience by default?
3. **One wrong clock spoils a stop's advice, and a patience doesn't notice.** README.md warns of a departure far in the future. Such a `ready` does the same, and a vehicle 800 s overdue got the whole limit. After such an arrival, the next request there had a gap behind of 0, and a hold of 0 in place of about 200 s. The sender isn't listed as missing. And a Unix time in milliseconds panics, where a dispatcher might expect a `Problem`.
4. **An even fleet is held if it only reports at the control stop.** Two vehicles exactly 200 s apart on four roads of 100 s got a gap behind of 300 and a hold of 50 s, since an overdue follower is always put at the end of its first road. Should README.md say that every stop has to be reported?
5. **A bunch only leaves one target apart if it asks in order.** A, B, C and D reached the only control stop (limit 900, target 150) at 600. Asking in that order, they were to leave at 600, 750, 900 and 1050. Asking as A, D, C, B, it was 600, 750, 750 and 900, with B and C together.
6. **A lost departure of a vehicle that came second and left first costs the other its hold.** B was sent on at 15, and A was ready at 30. A got gaps of 15 and 370 and a hold of 177 s if B's departure was reported, and gaps of 30 and 0 and no hold if not. The hold follows steps 2 and 5 in NOTES.md, but another line there says that for both gaps, a silent vehicle is taken to leave when its hold ends. Which is meant?
