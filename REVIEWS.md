# Reviews

## 2027-01-07, after the porter's key

Unless it says otherwise, each case has the ticket's 13 floors and office cars, and was run through the C interface.

### Bug

**Keys for two cars keep someone at a panel waiting for ever, while a third that could take them stands idle on their floor.**

- The tower has panels everywhere and three cars. Cars 0 and 1 serve every floor. Car 2 serves all but floor 3, and runs at 500 mm/s.
- Ann comes to floor 12 at time 0, for floor 3. Bob comes there at 1 s, for floor 0.
- Car 0 is fetched to floor 2 for 5 s at 2 s, 22 s, 42 s and so on. So is car 1, at 12 s, 32 s, 52 s and so on. Every key is accepted, and car 2 is never fetched or held.

The right answer is that car 2 takes Bob within a few minutes. Rule 6 in NOTES.md says that a held car can't keep someone waiting for ever while another could come, and README.md says that keys for some cars don't keep anyone from a car that's never fetched. Only Ann falls under the open question on keys that never end.

After 24 hours Bob is still waiting, and his told car has changed 4,317 times. Car 2 has stood empty on floor 12 since about 92 s. Without Ann, or if she comes at 2 s, he boards it after 232.4 s. With buttons he does after 93.7 s.

It needs car 2 to be slow: a search over the keys' floors and timings found no such case at 1,000 mm/s or more.

### For the owner to decide

NOTES.md allows all of these, but each could spoil a planner's figures.

1. **At buttons, people are given a car that's held for a long delivery, though another is idle.** There are two cars on floor 0, and at time 0 car 0 is fetched there for 600 s. Someone who comes at 5 s for floor 2 gets into it, waits 0 s, and rides 604.55 s. At a panel they take car 1, wait 2 s, and ride 12.05 s. It's the same if car 0 is fetched to floor 5 and someone comes there at 0.5 s for floor 0: they ride 612.1 s, against 16.6 s at a panel. The delay counts as riding, so a report of waits doesn't show it.
2. **A panel doesn't notice a key until the next tick.** In the first case above, with panels, someone who comes at time 0 is told car 0, and rides 607.55 s.
3. **People who get in after the key is given can delay the porter for a whole run.** One car takes two people from floor 0 at time 0, for floors 2 and 3. At 10 s it's fetched back to floor 0, and the hold begins at 37.05 s. If someone is also waiting on each of floors 2 to 11 to go up two floors (or to the top), it takes them all, and the hold begins at 155.3 s.
4. **Cars that are kept for one overdue person stand idle while others wait.** In 10 of 10,000 random towers with holds and keys, someone waited over 150 s while a car that they were told or could take stood shut and empty. In another 10,000, a told car only stood idle while someone who was still waiting had changed cars 7 times or more, which fits the rule on 8 holds.

### What else was tried, and found nothing

- The ticket's cases 1 to 5 and 7, which give its figures.
- 60,000 random towers with zoned cars, panels, holds, keys and extreme settings, watched from outside on every tick. There was no panic, no good key refused or lost, no hold cut short, no fetched car that opened for a call, and nobody stuck. Adding the passengers ahead of time and running in long strides gave the same figures.
- 40,000 random towers where some cars were fetched again and again for an hour. None starved anyone who could take another car.
- 5,000 random towers with holds and panels but no keys, which match the build from before the ticket on every tick.
- A key of 24 hours, a key at `max_time_ms`, and crowds of 10,000, which take as long as README.md says.
