# Reviews

## 2027-01-09, of a302ba3
I called the package from a separate program, after `stet add`. I tried README.md's first example, full and with room, and the demo; about 1,000 clockwork fleets of 2 to 12 vehicles; 900 eight-hour days in the town with lost or late reports; stops built from a known line; ties, wrong clocks, odd names and the largest times and loads. With 1,000 stops and 500 vehicles a request took 0.04 ms, or 1 ms with nearly all of them missing. I found no panic on input that's in range, and nothing wrong that comes from being full.

### Bug 1: a bunch never breaks up if each control stop's work takes as long as the target
**Input.** Two stops, each with `travel: 300, stop_time: 120, hold_limit: 3600`. Eight vehicles join at the first at 0. Every road takes exactly 300 s and every visit's work 120 s. Each vehicle reports everything at once, and departs at its advice's `until`. Run 100 laps.

**Right answer.** Departures about 105 s apart, which is the route's own target. NOTES.md's rule 5 says that a fleet spreads out evenly if the limits allow, and these are over four laps. The same fleet reaches exactly 105 s if the second stop's limit is 0.

**What it did.** It gave no hold after 1,800 s, and the last lap's gaps were 315, 0, 0, 0, 32, 121, 154 and 218. So four vehicles travel together for good, and with twelve vehicles, eight do. Seven stay bunched too (target 120), and six even out (target 140). Starting them 10 s apart, or with limits of 600, is no better. README.md's advice for a loop that stays bunched, to raise the limits or add control stops, doesn't help, and here the added control stop is what does the harm.

### Bug 2: a held vehicle is passed if its arrival was lost and its follower's is reported late
**Input.** The stops are north (travel 600, limit 300) and south (travel 600). A really reaches north at 600, and that report is lost. B reaches it at 605, and that report comes a few seconds late. The calls, in order:

```stet
route.join("A", "south", 0)
route.join("B", "south", 0)
route.depart("A", "south", 0)
route.depart("B", "south", 100)
route.join("X", "north", 595)
route.depart("X", "north", 595)
_ = route.ready("A", "north", 610)  // It's held until 647.
route.arrive("B", "north", 605)
advice = route.ready("B", "north", 620)
```

**Right answer.** B leaves no sooner than A. SPEC.md says that advice never reorders the vehicles, and NOTES.md's rule 4 adds "even if that one's arrival was lost". None of the exceptions in NOTES.md fits: both vehicles were advised, and nobody else was on record at north when A asked. B isn't late either, with a gap ahead of 25 and a target of 368.

**What it did.** B got no hold, and so leaves at 620 and passes A, which holds until 647. If A's arrival gets through, B waits.

### Bug 3: true loads can turn a stop's learned growth into 0
**Input.** One stop, with a travel of 1040. Five vehicles join and depart at 0, and then come round in a bunch for eight laps. The first arrives 1,000 s after the last departure, takes on 30 riders and departs 96 s later. Each of the other four arrives 10 s after the last departure, takes on none and departs 6 s later. So riders come at about 0.03 a second and take 3 s each, and every visit is on one straight line.

**Right answer.** A growth of about 0.09. SPEC.md says that the package learns how stopping time grows with the gap, and README.md recommends loads as a help. The same reports without their loads give a base of 5.09 and a growth of 0.091.

**What it did.** With the loads, `estimate` gave a base of 6 and a growth of 0, so it expects 6 s of work from a head that has taken 96 s on every lap. This is the mildest of the three, since I didn't see it keep a fleet bunched.

### For the owner to decide
NOTES.md or README.md allows or names each of these, at least in part. I saw each one, and each could hurt a user.
1. **A vehicle whose arrival was lost can be held when it's late, and then passed,** though SPEC.md rules out both. It happened on one of the 300 days with both lost and late reports. The vehicle came first, with a real gap ahead of 541 s, a gap behind of 424 and a target of 255. It was held for 271 s, and the second to come was sent on. Is that rare enough?
2. **Without a patience, one spare that joins and waits gets late vehicles held.** On four roads of 100 s, a vehicle that was 900 s overdue got the whole limit of 300 s, with a gap ahead of 0. Should there be a patience by default?
3. **One wrong clock spoils a stop's advice, and a patience doesn't notice.** README.md warns of a departure far in the future. Such a `ready` does the same, and a vehicle 800 s overdue got the whole limit. After such an arrival, the next request there had a gap behind of 0, and a hold of 0 in place of about 200 s. The sender isn't listed as missing. And a Unix time in milliseconds panics, where a dispatcher might expect a `Problem`.
4. **An even fleet is held if it only reports at the control stop.** Two vehicles exactly 200 s apart on four roads of 100 s got a gap behind of 300 and a hold of 50 s, since an overdue follower is always put at the end of its first road. Should README.md say that every stop has to be reported?
5. **A bunch only leaves one target apart if it asks in order.** A, B, C and D reached the only control stop (limit 900, target 150) at 600. Asking in that order, they were to leave at 600, 750, 900 and 1050. Asking as A, D, C, B, it was 600, 750, 750 and 900, with B and C together.
6. **A lost departure of a vehicle that came second and left first costs the other its hold.** B was sent on at 15, and A was ready at 30. A got gaps of 15 and 370 and a hold of 177 s if B's departure was reported, and gaps of 30 and 0 and no hold if not. The hold follows steps 2 and 5 in NOTES.md, but another line there says that for both gaps, a silent vehicle is taken to leave when its hold ends. Which is meant?

## 2027-01-09, of ebf3385
The code is as it was for the review above, so I haven't repeated its findings. I called the package from a separate program, after `stet add`, and drove it with a simulation that shares nothing with the town. I tried 1,000 random loops with unequal roads and stops, work that grows with the gap, and 2 to 40 vehicles; stops that serve one vehicle at a time; a jam at a stop; loads that barely vary, or that don't follow the gap; traffic that clears; and departures that are reported ahead of time. I also sent about 42,000 reports a second time, and each of those was refused. Nothing panicked.

In the fleets below, all join at the first stop at 0, report everything at once, and depart at their advice's `until`. The first guesses are the true travel and base. Gaps are between departures from the first stop, on the last lap.

### Bug 4: with several control stops, work that grows with the gap keeps a fleet uneven for good
**Input.** Four stops, each with `travel: 300, stop_time: 10, hold_limit: 3600`, and eight vehicles. Every road takes exactly 300 s. A visit's work takes `10 + 0.3 × gap` seconds, rounded (halves to even), where the gap is the time since the last departure there, or 0 if there's been none or another vehicle is there. No loads are reported. Run 100 laps.

**Right answer.** Departures about 174 s apart, which is the route's own target. This is the lateness that SPEC.md says feeds on itself, and NOTES.md's rule 5 applies, since the limits are over two laps. If only the first stop has a limit, the same fleet reaches exactly 174 s.

**What it did.** The gaps were 332, 22, 91, 148, 197, 197, 248 and 289, and the same after 1,000 laps. The mean wait is 120 s in place of 87. The stop that I checked had been learned correctly (base 10.05, growth 0.299), and no hold in the last ten laps was over 75 s. Unlike in bug 1, the work is far shorter than the target, and holds never stop.

A growth of 0.1 is enough with twelve vehicles on two such stops. Their gaps ran from 17 to 90 s, for a target of 52, with loads or without, and also when they joined 52 s apart. It needs regular vehicles, such as carts. Those twelve evened out when each trip varied by up to 5 s, and so did 12 and 20 shuttles in the town. The eight above didn't at 5 s, and only partly did at 15 s.

### Bug 5: one jam with an unusual load spoils a stop's estimate for 40 visits
**Input.** One stop, with `travel: 10, stop_time: 30`, and a patience of 60. A cart joins and departs at 0. Its trips take 5, 10 and 15 s in turn. On each visit it arrives, and departs 60 s later with a load of 4. On visit 41 alone, it has a load of 5 and departs after 600 s.

**Right answer.** A base of 60 and a growth of 0 throughout, since 39 of the last 40 visits took 60 s whatever their gap. README.md says that a stop is learned "ignoring the extremes". The same reports without their loads give exactly that.

**What it did.** `estimate` gave a base of 0 and a growth of 6 after visit 41, and still did after visit 80. So if the trip after visit 60 takes 300 s, and the cart arrives at 5040 and says no more, `missing` has it due at 6806 in place of 5110. A breakdown is noticed 28 minutes late. In a fleet of four carts, such a jam taught a growth of 7.5 to 8, though I didn't see that make their holds worse. Bug 3 is the other way round, and needs no odd visit.

### Bug 6: a large fleet with several control stops is left uneven, and is given no more holds
**Input.** Two stops, each with `travel: 600, hold_limit: 3600`, and 40 vehicles. Every road takes exactly 600 s, and there's no work. Run 400 laps.

**Right answer.** Departures 30 s apart, by rule 5. If only the first stop has a limit, every gap is exactly 30 s, so whole seconds are enough.

**What it did.** It gave its last hold at 193,609 s, and the gaps stayed at 49, 11, 12, 13 and so on up to 48. Thirty vehicles end between 26 and 54 s (target 40), and twenty between 51 and 69 (target 60). This is the mildest, since the mean wait is only 17 s in place of 15.

### For the owner to decide
I saw each of these too. The numbers go on from the list above.

7. **A held vehicle can be passed if its departure is reported ahead of time.** README.md's first example calls `depart` with `advice.until` straight after `ready`, and nothing says to wait until the vehicle has gone. In TICKET.md's case 1, B has room and is held until 200. Report its departure at 200 right away. C joins at north at 20 and D at 25, and C is ready at 30. C got no hold, with a gap ahead of -170, and so passes B. So does a full C, without D. If B's departure isn't reported yet, C waits until 200. Should rule 4 cover this, or should README.md warn of it?
8. **Where vehicles can't pass, it matters what counts as arriving, and README.md doesn't say.** Twelve vehicles ran on roads of 600, 10, 10, 100, 600 and 600 s, with bases of 20, 20, 5, 20, 5 and 5, growths of 0, 0.1, 0.05, 0, 0.1 and 0.3, and a limit of 7200 at the first stop alone. Each stop served one at a time. If they reported arriving when they joined the line, every gap became 173 s. If they reported it when their turn came, they were still in a bunch after 300 laps, with a target of 281 and a mean wait of 994 s in place of 86. Five simpler loops evened out either way.
9. **When traffic clears, an even fleet is held to the old pace.** Six vehicles were 300 s apart on three roads of 600 s, with one control stop (limit 900). The roads then dropped to 400 s. Holds rose to 600 s a lap, and took over two and a half hours to end. That follows from the last 40 trips and step 4 in NOTES.md. Is it quick enough?
10. **Loads that don't follow the gap teach a growth that isn't there.** A cart took 3, 4 and 5 pallets in turn, at 20 s each, after gaps of 20, 40, 60, 100 and 200 s in turn. After 60 visits the stop had a base of 0 and a growth of 1.23, against 73 and 0.09 without the loads. Should README.md's "Report loads if you can" be limited to work that piles up?
