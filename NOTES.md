# Notes

## Open questions
- **When does a wait end?** The spec doesn't say. Here it ends when the passenger steps into the car. Lift engineers often stop the clock when the doors begin to open, which gives figures a few seconds lower.
- **Do passengers choose their floor at the landing?** Here they don't. Landings have up and down buttons, and the controller can tell how many people are waiting, but not where they're going.
- **Is a car full if its last places are kept for an overdue call?** Here it isn't, so the people that it leaves aren't counted as left behind. They keep their waiting time and their place either way. Counting them would hardly change a morning's figures, but in an overloaded evening it can nearly double the count.
- **Should a car pass a crowd that it has only some room for?** Here it does if the crowd would take an overdue call's places, even when its other places are free. It could stop and fill those, which would take about 1 s off the office's mean wait with four cars.
- **Is braking close enough if it's worked out in ticks?** A car's velocity is its average over the last 50 ms, so a braking car is a little slower than reported. By v²/2a on the reported figures, the office's cars would need up to 63 mm more than they have. A shorter tick would shrink that, and run slower.

## Rules that must always hold
1. A car never holds more people than its capacity.
2. A car never moves unless its doors are shut, and they only open when it's at rest and level with a floor that it serves.
3. A car never accepts a stop that it can't brake for, and never goes faster or brakes harder than it was built to.
4. A car never reverses while a rider's floor lies ahead, and never carries a rider past their floor.
5. A passenger who is left by a full car keeps their original waiting time, and their place in the queue.
6. Everyone who is accepted gets to their floor, unless doors that they depend on are held for ever. A crowd on one floor can't keep another floor waiting for ever, and nor can a held car while another could come.
7. The same tower and the same passengers give the same results, however the caller slices up the time.

## Other rules
- Cars start empty and shut, at their lowest floors. They accelerate and brake at one constant rate, with no limit on jerk.
- A delay is rounded up to whole ticks. A passenger's wait is counted from the exact time that they came.
- A passenger's route has the fewest rides, and of those the least travel. It's chosen when they're added, and ignores how busy the cars are. One with no route, or who is already on their floor, is refused.
- A passenger's wait is the sum of their waits at each landing. The walk between cars counts as neither waiting nor riding.
- People go through a doorway one at a time. Riders get out first, and then people get in by how long they've waited, if the car is going their way and serves their next floor. A car that still has riders takes them even if another was sent for them. An empty one has no way of its own, and only takes a call that it's given.
- Calls are shared out afresh every second, and whenever a call is made, a car arrives, or doors shut or are held. The oldest call chooses first. It takes the car with the earliest estimated arrival, counting any delay to that car's other calls, and takes more cars until its whole queue has a place.
- Once a call has waited 60 s, no newer call is given the places that it needs. A car may then pass a crowd, let a rider out there without taking anyone on, or stop loading before it's full.
- The first car that's sent for such an overdue call keeps coming until the person at its head has boarded, even if a sooner car is sent too. One of them may then find nobody there.
- If that car's doors are held, a car that isn't held is sent as well, and keeps coming in the same way. A car counts as held from `hold_doors` until its doors shut.
- A car with riders reopens its doors for latecomers at most once at each stop. `hold_doors` has no such limit, and doesn't stop people from getting in or out.
- A passenger counts as left behind when a full car that could have taken them shuts its doors at their floor, and not when one passes without stopping, or leaves with places kept for an overdue call.
- Cars that serve the same floors are parked together, as soon as they're idle and not held. They're shared among floors in proportion to where the last 100 passengers that they could carry began to wait. Before the first of those, they stay put.
- Settings have generous upper limits, which are the header's `elevators_max_…` constants. They're only there to rule out overflow.
