# Notes

## Open questions
- **What is a load?** It's taken to be the waiting work that a vehicle took on at a stop, such as riders who boarded, and not how full the vehicle is. It helps the learning, and a full vehicle is held like any other.
- **Who sets the target?** The package does: it's the lap time that has been learned, shared among the vehicles in service. There's no timetable.
- **Where do the gaps end?** The gap ahead runs from the departure of the vehicle ahead until now, and the gap behind from now until the follower's predicted arrival.
- **What does "never reorders" cover?** No hold makes a vehicle leave a stop after one that arrived behind it. Vehicles may still pass each other on the road, or by finishing their work sooner, and the advice then follows their new order.

## Rules that must always hold
1. A hold is a whole number of seconds, from zero to the stop's limit.
2. Nobody is held anywhere but at a control stop.
3. A vehicle whose gap ahead already exceeds both the target and its gap behind is never held.
4. Following the advice never lets a vehicle be passed by the one behind it.
5. A fleet that follows the advice spreads out evenly, and does so again after a vehicle joins or leaves.
6. A report that's refused changes nothing.
