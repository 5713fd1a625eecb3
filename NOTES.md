# Notes

## Open questions
- **When does a wait end?** The spec doesn't say. Here it ends when the passenger steps into the car. Lift engineers often stop the clock when the doors begin to open, which gives figures a few seconds lower.
- **Do passengers choose their floor at the landing?** Here they don't. Landings have up and down buttons, and the controller can tell how many people are waiting, but not where they're going.

## Rules that must always hold
1. A car never holds more people than its capacity.
2. A car never moves unless its doors are shut, and they only open when it's at rest and level with a floor that it serves.
3. A car never accepts a stop that it can't brake for, and never goes faster or brakes harder than it was built to.
4. A car never reverses while a rider's floor lies ahead, and never carries a rider past their floor.
5. A passenger who is left by a full car keeps their original waiting time, and their place in the queue.
6. Everyone who is accepted gets to their floor, and a crowd on one floor can't keep another floor waiting for ever.
7. The same tower and the same passengers give the same results, however the caller slices up the time.
