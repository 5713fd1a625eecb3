# Reviews

Each describes the library as it was that day. The bugs in the two below have since been fixed.

## 2027-01-07, after the porter's key

Unless it says otherwise, each case has the ticket's 13 floors and office cars, and was run through the C interface.

### Bug

**Keys for two cars keep someone at a panel waiting for ever, while a third that could take them stands idle on their floor.**

- The tower has panels everywhere and three cars. Cars 0 and 1 serve every floor. Car 2 serves all but floor 3, and runs at 500 mm/s.
- Ann comes to floor 12 at time 0, for floor 3. Bob comes there at 1 s, for floor 0.
- Car 0 is fetched to floor 2 for 5 s at 2 s, 22 s, 42 s and so on. So is car 1, at 12 s, 32 s, 52 s and so on. Every key is accepted, and car 2 is never fetched or held.

The right answer is that car 2 takes Bob within a few minutes. Rule 6 in NOTES.md says that a held car can't keep someone waiting for ever while another could come, and README.md says that keys for some cars don't keep anyone from a car that's never fetched. Only Ann falls under the open question on keys that never end.

After 24 hours Bob is still waiting, and his told car has changed 4,317 times. Car 2 has stood empty on floor 12 since about 92 s. Without Ann, or if she comes at 2 s, he boards it after 232.4 s. With buttons he does after 93.7 s.

It needs car 2 to be slow: a search over the keys' floors and timings found no such case at 1,000 mm/s or more.

### For the owner to decide

NOTES.md allows all of these, but each could spoil a planner's figures.

1. **At buttons, people are given a car that's held for a long delivery, though another is idle.** There are two cars on floor 0, and at time 0 car 0 is fetched there for 600 s. Someone who comes at 5 s for floor 2 gets into it, waits 0 s, and rides 604.55 s. At a panel they take car 1, wait 2 s, and ride 12.05 s. It's the same if car 0 is fetched to floor 5 and someone comes there at 0.5 s for floor 0: they ride 612.1 s, against 16.6 s at a panel. The delay counts as riding, so a report of waits doesn't show it.
2. **A panel doesn't notice a key until the next tick.** In the first case above, with panels, someone who comes at time 0 is told car 0, and rides 607.55 s.
3. **People who get in after the key is given can delay the porter for a whole run.** One car takes two people from floor 0 at time 0, for floors 2 and 3. At 10 s it's fetched back to floor 0, and the hold begins at 37.05 s. If someone is also waiting on each of floors 2 to 11 to go up two floors (or to the top), it takes them all, and the hold begins at 155.3 s.
4. **Cars that are kept for one overdue person stand idle while others wait.** In 10 of 10,000 random towers with holds and keys, someone waited over 150 s while a car that they were told or could take stood shut and empty. In another 10,000, a told car only stood idle while someone who was still waiting had changed cars 7 times or more, which fits the rule on 8 holds.

### What else was tried, and found nothing

- The ticket's cases 1 to 5 and 7, which give its figures.
- 60,000 random towers with zoned cars, panels, holds, keys and extreme settings, watched from outside on every tick. There was no panic, no good key refused or lost, no hold cut short, no fetched car that opened for a call, and nobody stuck. Adding the passengers ahead of time and running in long strides gave the same figures.
- 40,000 random towers where some cars were fetched again and again for an hour. None starved anyone who could take another car.
- 5,000 random towers with holds and panels but no keys, which match the build from before the ticket on every tick.
- A key of 24 hours, a key at `max_time_ms`, and crowds of 10,000, which take as long as README.md says.

## 2027-01-07, a second look

This looked at panels and buttons in one tower, at keys together with `hold_doors`, and at how good the choice of car is. Unless it says otherwise, each case has the ticket's 13 floors and two office cars, and was run through the C interface. Passengers are added in the order given.

### Bugs

**1. A panel doesn't count people who came to buttons in the same tick, so someone waits minutes for a full car while another is idle.** It needs no keys or holds.

- Only floor 1 has a panel.
- 13 people come to floor 0 at 1,010 ms, for floor 12.
- Ann comes to floor 1 at 1,040 ms, for floor 8.

The right answer is that she's told car 1, and waits 5.9 s, which is what happens if she comes at 1,060 ms. NOTES.md says that she's told the car that adds least to everyone's waiting and riding, and that people at buttons count too. The 13 came before her, and they fill car 0.

She's told car 0, which passes her full, and she waits 79.0 s. Car 1 stands shut and empty on floor 0 for all that time. It's the same if they all come at time 0, so arrival times in whole seconds are enough.

It grows with the crowd. If 100 people come, and car 1 doesn't serve floor 12, she waits 569.9 s with car 1 idle on her own floor, against 5.9 s a tick later, or with buttons everywhere, or panels everywhere.

**2. Keys for one car keep someone at a panel waiting for ever, if the other car's doors are held briefly at the same times.**

- The tower has panels everywhere, and both cars serve every floor.
- Bob comes to floor 12 at 1 s, for floor 0.
- Car 0 is fetched to floor 2 for 5 s at 11 s, 31 s, 51 s and so on. Every key is accepted, and car 1 is never fetched.
- Someone comes to floor 0 for floor 1 at 9 s, 29 s, 49 s and so on. Car 1's doors are held for 7 s at 10 s, 30 s, 50 s and so on. One of those holds is refused, as the doors are shut.

The right answer is that car 1 takes Bob within a few minutes, by rule 6 and README.md's promise that keys for some cars don't keep anyone from a car that's never fetched. Rule 9 as it's written doesn't let him change cars here, so the two rules conflict.

After 24 hours he's still waiting, and has only ever been told car 0. Car 1 is free of holds for over half of that time, and keeps up with everyone else. He waits 106.95 s without the holds, and 23.05 s with buttons.

**3. The last review's bug also happens with one fetched car, and no slow one.** That review says that it needs a slow third car, so try a fix on this case too.

- The tower has panels everywhere, and car 1 serves all but floor 3.
- Ann comes to floor 12 at time 0, for floor 3. Bob comes there at 1 s, for floor 0.
- Car 0 is fetched to floor 1 for 5 s at 10 s, 50 s, 90 s and so on. Every key is accepted, and car 1 is never fetched.
- Someone comes to floor 0 for floor 4 at time 0, 20 s, 40 s and so on. Car 1's doors are held for 1 s at 1 s, 21 s, 41 s and so on.

The right answer is that car 1 takes Bob within a few minutes, for the same reasons as in bug 2.

After 24 hours he's still waiting, and his told car has changed 4,317 times. He waits 22.75 s without Ann, 99.7 s without the holds, and 41.6 s with buttons.

### For the owner to decide

1. **A panel may tell someone a car that has a long queue at buttons to clear first, even when they come in different ticks.** Only floor 9 has a panel, and car 1 doesn't serve floor 12. At time 0, 100 people come to floor 0 for floor 12, and at 1 s, 9 come to floor 10 for floor 7. Someone who comes to floor 9 at 5 s for floor 11 waits 577.2 s, and car 1 is idle for 521 s of it. They wait 14.2 s with buttons everywhere, or panels everywhere. The choice is only an estimate, and rule 9 then keeps them to it, but it could make a mix of panels and buttons look far worse than it is.
2. **Two large runs are slower than README.md suggests.**
   - There are four cars, and only car 0 serves floor 12. At time 0 it's fetched to floor 5 for 24 hours, and 1,000 people then come to floor 0 for floor 12. The day takes about 70 s to run with panels, against 2 s with buttons.
   - There are 101 floors with buttons, and 40 cars of 24 places at 7,000 mm/s that serve them all. 8,000 people come at once, between random floors. That takes about 100 s to run, or 24 s if they come over an hour.

### What else was tried, and found nothing

- Starvation without keys, with zoned and unequal cars and with holds. Over 10,000 random towers had steady traffic, and in 40,000 more, people and holds came in answer to what the cars did. Nobody starved. Adding keys to the second kind led to bugs 2 and 3, and no key took over 10 minutes to bring a car that wasn't held for ever.
- 120,000 random towers with crowds and no holds or keys. Everyone was delivered, and the cars then came to rest. In the 30,000 with only buttons, nobody waited 40 s while a car that could take them stood idle.
- 80,000 choices of car at a panel, compared with running each car alone. Of those where nobody was overdue, all but 7 were within 2 s of the best.
- 10,000 random towers moved to the limits of height and time, with each car's floors shuffled and repeated. The figures were the same, and the cars parked where a separate count of the last 100 passengers says.
- README.md's C example, the C tests and the office under valgrind, and odd times for `office at`.
