# Notes

## Rules that must always hold
These hold with any mix of panels and buttons.

1. A car never holds more people than its capacity.
2. A car never moves unless its doors are shut, and they only open when it's at rest and level with a floor that it serves.
3. A car never accepts a stop that it can't brake for, and never goes faster or brakes harder than it was built to.
4. A car never reverses while a rider's floor lies ahead, and never carries a rider past their floor.
5. A passenger who is left by a full car keeps their original waiting time, and their place in the queue.
6. Everyone who is accepted gets to their floor, unless doors that they depend on are held for ever. Endless keys for all of someone's cars count as that. A crowd on one floor can't keep another floor waiting for ever, and nor can a held car while another could come.
7. The same tower and the same passengers give the same results, however the caller slices up the time.
8. At a panel, everyone who is waiting has exactly one told car, which serves both their floors, and steps into no other.
9. A told car changes for three reasons only, and in each case they keep their waiting time, and board ahead of anyone who came later:
   - Their car shuts its doors full at their floor, going their way. They count as left behind, and are told a car afresh, which may be the same.
   - They've waited at least 60 s, their car is held and isn't taking them in, and a car that isn't held serves both floors. Within a second, they're told such a car.
   - Their car is given a key when they've already waited at least 60 s, it isn't taking them in, and another car serves both floors. On the next tick they're told a car afresh, which may be the same. They don't count as left behind.
10. Neither floors with panels nor floors with buttons starve the other kind.
11. Panels change nothing in a tower that has none.
12. A key that's accepted brings its car to that floor and holds it there once, unless its doors are held for ever on the way.
13. Keys change nothing in a tower where none is used.
14. Keys never keep anyone waiting for ever while a car that's never fetched, and isn't held for ever, could take them.
15. Nobody steps into a car while more than 30 s of a key's hold remain, at buttons or a panel, even if it's the only car.

## Other rules
- Cars start empty and shut, at their lowest floors. They accelerate and brake at one constant rate, with no limit on jerk.
- Braking is worked out in ticks. A car's velocity is its average over the last 50 ms, so a braking car is a little slower than reported.
- A delay is rounded up to whole ticks. A passenger's wait is counted from the exact time that they came, and ends when they step in.
- A floor has up and down buttons unless it's given a panel. At buttons, the controller can tell how many people are waiting, but not where they're going.
- A passenger's route has the fewest rides, and of those the least travel. It's chosen when they're added, and ignores how busy the cars are. One with no route, or who is already on their floor, is refused.
- A passenger's wait is the sum of their waits at each landing. The walk between cars counts as neither waiting nor riding.
- People go through a doorway one at a time. Riders get out first, and then people get in by how long they've waited, if the car is going their way and serves their next floor. At a panel it also has to be their told car. At buttons, a car that still has riders takes them even if another was sent for them. An empty one has no way of its own, and only takes a call that it's given.
- Calls are shared out afresh every second, and whenever a call is made, a car arrives or is fetched, or doors shut or are held. The oldest call chooses first. It takes the car with the earliest estimated arrival, counting any delay to that car's other calls, and takes more cars until its whole queue has a place. At a panel, those who were told the same car and go the same way make one call, which only that car can take.
- Once a call has waited 60 s, no newer call is given the places that it needs. A car may then pass a crowd, even one that it has some room for, let a rider out there without taking anyone on, or stop loading before it's full.
- At buttons, the first car that's sent for such an overdue call keeps coming until the person at its head has boarded, even if a sooner car is sent too. One of them may then find nobody there.
- If that car's doors are held, a car that isn't held is sent as well, and keeps coming in the same way. A car counts as held from `hold_doors`, or the start of a key's hold, until its doors shut.
- A car with riders reopens its doors for latecomers at most once at each stop. `hold_doors` has no such limit, and doesn't stop people from getting in or out.
- A passenger counts as left behind when a full car that could have taken them shuts its doors at their floor, and not when one passes without stopping, or leaves with places kept for an overdue call. At a panel, only their told car can leave them behind.
- Cars that serve the same floors are parked together, as soon as they're idle, and neither held nor being fetched. They're shared among floors in proportion to where the last 100 passengers that they could carry began to wait. Before the first of those, they stay put.
- Settings have generous upper limits, which are the header's `elevators_max_…` constants. They're only there to rule out overflow.

## Other rules at panels
- Someone enters the floor where that ride ends, and is told a car as they join the queue, even if all are full. People who come together are told one at a time, and the controller knows nothing of those who are still to come.
- They're told the car that is estimated to add least to everyone's waiting and riding, and in a tie the one with the lowest number. People at buttons count too, and are expected to ride to the end of the car's run. That's everyone who came earlier, even in the same tick, or who came at the same moment and was added first.
- A queue at buttons counts against the cars that are sent for it. Those that they have no place for yet count against all the cars that could take them, in proportion to their sizes.
- Those who are told again are told one at a time, longest wait first.
- A ride's count of changes only goes up when they're told a different car.
- A held car isn't taking in someone that it has no room for. One that's still letting riders out is taking in those that it will then have room for.
- Any hold counts for changing cars, however short.
- Someone who has waited 60 s isn't told a held car while another serves their floors.
- Short holds could pass an overdue person from car to car for ever. So once their told cars have been held 8 times while they head a queue, those cars and their present one take no newer calls until they have boarded.
- A panel notices a hold or a key on the next tick, so someone who comes at that very moment may be told that car.

## Other rules for a porter's key
- A key names a car, a floor and a length of time. It's refused, and changes nothing, if there's no such car or floor, the car doesn't serve the floor, a hold would refuse that time, or the car is already being fetched.
- That floor is the car's next stop, ahead of parking and of any call, even an overdue one. Only rules 3 and 4 can put a stop before it. So riders whose floors come first get out first, a car with riders doesn't turn back until it's empty, and one that's too fast to brake stops beyond the floor and comes back.
- Where a fetched car lets a rider out, people get in if it still has riders and is going their way. That can keep the porter waiting until the end of that run, but no longer.
- If the car's doors are open on another floor, it finishes that stop, and delivers whoever gets in as it would any rider. If it's left empty at a later stop, it takes nobody there.
- A car that's being fetched doesn't reopen for latecomers, though its doors can still be held.
- When it gets there, or at once if it's standing there, it opens its doors. They're held for the key's time, counted from when they start to open, or from the request if they weren't shut. It doesn't shorten a hold that's under way.
- Time that a key keeps someone out of a car counts as waiting, and doesn't make them left behind. Riders still get out, and those going further stay aboard. Only the key's own time counts, so `hold_doors` keeps nobody out.
- Estimates allow for that, so another car is sent to buttons if it would take people sooner. At a panel, a car that they can't step into isn't taking them in.
- From then the car counts as held and is no longer being fetched, so it can be given another key.
- A key that's given before someone has waited 60 s doesn't change their told car until its hold begins. Estimates at buttons and panels allow for the trip and the hold, so the car may still be given calls for afterward.
- Keys could take an overdue call's cars away in turn for ever. So at buttons, one more car is sent whenever a key holds the latest that was promised, and whenever each that was promised is held or has been fetched since the call had waited 120 s.
- At a panel, it's a setback each time that someone is told again because their car is held or has been given a key, even if they're told the same one. Of those in a queue who are told again together and can use the same cars, only the first carload count one. Setbacks only matter if a car that serves both their floors has been fetched since they came:
  - From the 5th, they're told a car that hasn't been fetched since they came, or else the one that has gone longest without a key. A car that isn't held still comes first, and estimates only settle a tie.
  - From the 8th, no car that serves both their floors takes a newer call until they have boarded.
- The porter isn't a passenger, takes no place, and doesn't count toward parking.
