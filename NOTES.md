# Notes

## Rules that must always hold
These hold with any mix of panels and buttons.

1. A car never holds more people than its capacity.
2. A car never moves unless its doors are shut, and they only open when it's at rest and level with a floor that it serves.
3. A car never accepts a stop that it can't brake for, and never goes faster or brakes harder than it was built to.
4. A car never reverses while a rider's floor lies ahead, and never carries a rider past their floor.
5. A passenger who is left by a full car keeps their original waiting time, and their place in the queue.
6. Everyone who is accepted gets to their floor, unless doors that they depend on are held for ever, or all of their cars are given keys without end. A crowd on one floor can't keep another floor waiting for ever, whichever of them has a panel. Nor can a held car while another could come, and nor can keys while a car that's never fetched, and isn't held for ever, could come.
7. The same tower and the same passengers give the same results, however the caller slices up the time.
8. At a panel, everyone who is waiting has exactly one told car, which serves both their floors, and steps into no other.
9. A told car changes for three reasons only, and in each case they keep their waiting time, and board ahead of anyone who came later:
   - Their car shuts its doors full at their floor, going their way. They count as left behind, and are told a car afresh, which may be the same.
   - They've waited at least 60 s, their car is held and isn't taking them in, and a car that isn't held serves both floors. Within a second, they're told such a car.
   - Their car is given a key when they've already waited at least 60 s, it isn't taking them in, and another car serves both floors. On the next tick they're told a car afresh, which may be the same. They don't count as left behind.
10. A key that's accepted brings its car to that floor and holds it there once, unless its doors are held for ever on the way.
11. Nobody steps into a car while more than 30 s of a key's hold remain, even if it's the only car.

## Other rules
These are the ones that neither SPEC.md nor README.md gives.

### Cars
- Cars start empty and shut, at their lowest floors. They accelerate and brake at one constant rate, with no limit on jerk.
- Braking is worked out in ticks, and a delay is rounded up to whole ticks. A car's velocity is its average over the last 50 ms, so a braking car is a little slower than reported.
- A car with riders reopens its doors for latecomers at most once at each stop, and one that's being fetched doesn't at all. `hold_doors` has neither limit, and doesn't stop people from getting in or out.
- A car counts as held from `hold_doors`, or the start of a key's hold, until its doors shut. Any hold counts, however short.
- Cars that serve the same floors are parked together, as soon as they're idle, and neither held nor being fetched. They're shared among floors in proportion to where the last 100 passengers that they could carry began to wait. Before the first of those, they stay put.

### Passengers
- A passenger's route has the fewest rides, and of those the least travel. It's chosen when they're added, and ignores how busy the cars are. One with no route, or who is already on their floor, is refused.
- A wait is counted from the exact time that someone came to a landing, and ends when they step in. The walk between cars counts as neither waiting nor riding.
- People go through a doorway one at a time. Riders get out first, and then people get in if the car is going their way and serves their next floor. At buttons, a car that still has riders takes them even if another was sent for them. An empty one has no way of its own, and only takes a call that it's given.
- Nobody counts as left behind by a car that passes without stopping, or that leaves with places kept for an overdue call.

### Calls
- At buttons, the controller can tell how many people are waiting, but not where they're going. At a panel, those who were told the same car and go the same way make one call, which only that car can take.
- Calls are shared out afresh every second, and whenever a call is made, a car arrives or is fetched, or doors shut or are held. The oldest call chooses first. It takes the car with the earliest estimated arrival, counting any delay to that car's other calls, and takes more cars until its whole queue has a place.

### Panels
- Someone enters the floor where that ride ends, and is told a car as they join the queue, even if all are full. People who come together are told one at a time. So are those who are told again, longest wait first.
- They're told the car that is estimated to add least to everyone's waiting and riding, and in a tie the one with the lowest number.
- That estimate counts everyone who came earlier, even in the same tick, or who came at the same moment and was added first. People at buttons are expected to ride to the end of the car's run, and count against the cars that are sent for them. Those that these have no place for yet count against all the cars that could take them, in proportion to their sizes.
- In rule 9, a car isn't taking in someone that it has no room for, or whom a key keeps out. One that's still letting riders out is taking in those that it will then have room for.
- A panel notices a hold or a key on the next tick, so someone who comes at that very moment may be told that car.

### The porter's key
- A key's floor comes ahead of any call, even an overdue one. Only rules 3 and 4 can put a stop before it. So a car with riders doesn't turn back until it's empty, and one that's too fast to brake stops beyond the floor and comes back.
- If the car's doors are open on another floor, it finishes that stop, and delivers whoever gets in as it would any rider.
- Where it later lets a rider out, people get in if it still has riders and is going their way, and nobody does if it's left empty. That can keep the porter waiting until the end of that run, but no longer.
- The hold begins when the car gets to the key's floor, or at once if it's standing there. From then the car counts as held and is no longer being fetched, so it can be given another key.
- The key's time is counted from when the doors start to open, or from the request if they weren't shut.
- Time that a key keeps someone out of a car counts as waiting, and doesn't make them left behind. Riders still get out, and those going further stay aboard. Only the key's own time keeps people out.
- Estimates at buttons and panels allow for the trip, the hold and the time that people are kept out. So the car may still be given calls for afterward, and another is sent to buttons if it would take people sooner.
- A key that's given before someone has waited 60 s doesn't change their told car until its hold begins.
- The porter isn't a passenger, and takes no place.

### Long waits
These are how rule 6 is kept. A call or a person is overdue after waiting 60 s.

- No newer call is given the places that an overdue one needs. A car may then pass a crowd, even one that it has some room for, let a rider out there without taking anyone on, or stop loading before it's full.
- At buttons, the first car that's sent for an overdue call is promised to it. It keeps coming until the person at the call's head has boarded, even if a sooner car is sent too, so one of them may find nobody there. One more car, which isn't held, is promised whenever a key holds the latest that was, and whenever each that was is held or has been fetched since the call had waited 120 s.
- At a panel, an overdue person isn't told a held car while one that isn't held serves their floors. Once their told cars have been held 8 times while they head a queue, those cars and their present one take no newer calls until they have boarded.
- It's a setback each time that someone at a panel is told again for a hold or a key, even if they're told the same car. Of those in a queue who are told again together and can use the same cars, only the first carload count one. Setbacks only matter if a car that serves both their floors has been fetched since they came:
  - From the 5th, they're told a car that hasn't been fetched since they came, or else the one that has gone longest without a key. A car that isn't held still comes first, and estimates only settle a tie.
  - From the 8th, no car that serves both their floors takes a newer call until they have boarded.
