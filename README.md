# Elevators in a Tower

A library that runs a group of elevators and their passengers, for a program in C. You supply floors, cars and arrivals. It accelerates and brakes each car, works its doors, assigns calls by estimated arrival time, and parks idle cars where demand has been highest. You read back the cars' positions and each passenger's wait, including transfers between cars that serve different floors.

## Will four be enough?

    stet build --lib c elevators.stet -o dist/c
    cc -O2 -iquote dist/c hosts/c/office.c dist/c/libelevators.a -pthread -lm -o dist/office
    dist/office

```text
640 people come to a tower of 13 floors in 45 minutes. Each car holds 13.

cars  mean wait  90% within  longest  left behind   enough?
   3    159.8 s    346.8 s  403.2 s          385   no
   4     35.2 s     80.6 s  135.5 s          195   no
   5     10.4 s     29.0 s   51.7 s           38   yes
   6      5.6 s     15.3 s   34.9 s           21   yes
```

`dist/office watch` animates that morning in the terminal, and `dist/office at 1350` draws its peak. For a library to ship, write `release` in place of `build`, which proves the claims first.

## Calling it

Compile this as you did office.c. dist/c/elevators.h documents every function and field.

```c
#include <stdio.h>
#include "elevators.h"

int main(void) {
  int64_t heights_mm[] = {0, 4500, 8300}, served[] = {0, 1, 2};
  elevators_CarSpec car = {
      .floors = {served, 3, 0}, .capacity = 13, .speed_mm_s = 2500, .acceleration_mm_s2 = 1000,
      .door_ms = 2000, .dwell_ms = 1500, .step_ms = 1000};
  elevators_TowerOrBadTower made = elevators_Tower_new(
      (elevators_IntSlice){heights_mm, 3}, (elevators_CarSpecSlice){&car, 1}, /* transfer_ms */ 10000);
  if (made.kind != elevators_TowerOrBadTower_ok) return 1;
  elevators_Tower *tower = &made.ok;

  // Someone comes to floor 2 after one second, and wants floor 0.
  elevators_IntOrRefusal ann = elevators_Tower_add_passenger(tower, 1000, 2, 0);
  if (ann.kind != elevators_IntOrRefusal_ok) return 1;

  for (int64_t ms = 0; elevators_Tower_undelivered(tower) > 0; ms += 2000) {
    if (elevators_Tower_advance_to(tower, ms).kind != elevators_NothingOrRefusal_ok) return 1;
    printf("The car is at %.2f m.\n", elevators_Tower_car(tower, 0).value.height_mm / 1000.0);
  }

  printf("Ann waited %.1f s.\n", elevators_Tower_journey(tower, ann.ok).value.wait_ms / 1000.0);
  elevators_drop_Tower(tower);
}
```

| `elevators_Tower_…` | What it does |
|-|-|
| `new` | Builds a tower from floor heights, cars, and the time to walk between two cars |
| `add_passenger` | Adds an arrival, now or in the future, and returns the passenger's number |
| `advance_to` | Runs the tower up to a time, in ticks of 50 ms |
| `hold_doors` | Has someone hold a car's doors |
| `car` | A car's height, velocity, next stop, doors and load |
| `journey`, `ride` | A passenger's total wait and riding time, or those of one ride |
| `waiting_at`, `undelivered`, `now_ms` | The queue on a floor, the passengers still to be delivered, and the clock |

Floors, cars and passengers are numbered from 0. A bad number is refused in the result, and `elevators_Refusal_message` or `elevators_BadTower_message` says why. Use a tower from one thread at a time. NOTES.md has the rules that the cars and passengers follow.

The office's rush takes about 50 ms to run. A day of 24,000 trips with 101 floors and 40 cars (hosts/c/skyscraper.c) takes about 10 s.

## What's proved

The dispatcher only makes requests, and each car refuses any that's unsafe (tower/car.stet). So these hold whatever it decides, for the floors, capacities and motors that you described:

- A car never holds more riders than its capacity. The riders that `car` counts are just the passengers whom `journey` and `ride` report as riding in it.
- A car only moves with its doors shut. They only open when it's at rest and level with a floor that it serves, and nobody steps in or out unless they're open.
- A car never accepts a stop that it can't brake for. It keeps within its top speed and acceleration, and doesn't overshoot.
- A car never moves away from a rider's floor or past it, and only lets a rider out there.

The rules of motion are proved for each step of a car. So is that a tick of 50 ms moves each car by one step, that time is only skipped while all cars stand still, and that `car` reports their true heights and velocities, cut to whole units. That `advance_to` does nothing but tick and skip is only tested.

These hold for passengers, after any series of calls (elevators.stet, laws.stet and whereabouts.stet):

- Nobody is lost or in two places. Each is on the way to a landing, in one queue, in one car, or delivered to the floor that you gave. `undelivered` counts all but the last kind.
- The time at which a wait began never changes, whether or not a full car leaves the passenger. Until they step in, the wait that `ride` reports is all the time since then.
- Once they step in, only that ride's riding time changes. Once they step out, nothing in it does, and once they're delivered, nothing in `journey` does.
- `journey` adds up all their rides, and says that they were left behind if any ride does. Each walk takes `transfer_ms`, and the waits, rides and walks add up to the time from arrival to delivery.
- Whoever steps into a car has waited longest of those that it could take. The order of people who came at the same moment is only tested.
- When a car shuts its doors full, it marks as left behind everyone that it could have taken, and nobody else. One that shuts them with room marks nobody.

The proofs cover calls that return. None says that a car ever comes.

## What's only tested

- That everyone is delivered, and that neither a crowd nor a held car starves another floor (tests/starvation.tests).
- That a car with riders and room takes everyone at its open doors who is going its way, unless someone further on is overdue.
- `waiting_at`, and that nothing else marks a passenger as left behind. On every tick of random towers, an outside observer works out the passengers' figures for itself.
- Routes between their two ends, which are compared with trying every route.
- Door timings, arrival estimates, the choice of car, and parking. Capacity in a morning rush is within 3% of the textbook round-trip formula.
- That the results don't depend on how you slice up the time.
- That every valid tower and passenger is accepted.
- The C interface (test/hosts.sh).

Arithmetic, indexes, that a car can do what the dispatcher asks, and that it can take the person at the head of its queue, are checked at run time. A failure there would be a bug in the library, and aborts the process unless the call is inside `elevators_TRY`.
