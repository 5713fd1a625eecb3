# Elevators in a Tower

A library that runs a group of elevators and their passengers, for a program in C. You supply floors, cars and arrivals. It accelerates and brakes each car, works its doors, assigns calls by estimated arrival time, and parks idle cars where demand has been highest. You read back the cars' positions and each passenger's wait, including transfers between cars that serve different floors. Any floor may have a destination panel in place of its up and down buttons, and a porter's key can fetch any car for a delivery.

## Will four be enough?

    stet build --lib c elevators.stet -o dist/c
    cc -O2 -iquote dist/c hosts/c/office.c dist/c/libelevators.a -pthread -lm -o dist/office
    dist/office

```text
640 people come to a tower of 13 floors in 45 minutes. Each car holds 13.

cars  mean wait  90% within  longest  left behind   enough?
   3    159.8 s    346.8 s  403.2 s          385   no
   4     35.2 s     80.6 s  135.5 s          195   no
   5     10.4 s     29.0 s   51.7 s           38   yes
   6      5.6 s     15.3 s   34.9 s           21   yes
```

`dist/office watch` animates that morning in the terminal, and `dist/office at 1350` draws its peak. For a library to ship, write `release` in place of `build`, which proves the claims first.

## Would panels do instead?

At a destination panel, people enter their floor and are told a car, so those for the same floors ride together. `dist/office panels` runs the same morning with them. A trip is the time from arrival to delivery.

```text
640 people come to a tower of 13 floors in 45 minutes. Each car holds 13.

cars  landings     mean wait  90% within  longest  left behind   enough?  mean trip
   3  buttons        159.8 s    346.8 s  403.2 s          385   no         212.5 s
   3  lobby panel    107.2 s    223.1 s  323.8 s          267   no         148.6 s
   3  all panels      89.1 s    181.8 s  328.5 s          215   no         128.9 s
   4  buttons         35.2 s     80.6 s  135.5 s          195   no          84.4 s
   4  lobby panel     28.8 s     64.2 s  134.9 s            0   no          63.0 s
   4  all panels      24.0 s     52.5 s   97.2 s            0   no          57.0 s
   5  buttons         10.4 s     29.0 s   51.7 s           38   yes         54.8 s
   5  lobby panel     18.3 s     42.3 s   81.2 s            0   yes         46.9 s
   5  all panels      18.4 s     39.4 s  103.2 s            0   yes         46.7 s
   6  buttons          5.6 s     15.3 s   34.9 s           21   yes         47.2 s
   6  lobby panel     13.8 s     33.4 s   74.5 s            0   yes         39.8 s
   6  all panels      13.3 s     29.9 s   71.6 s            0   yes         38.8 s
```

Panels shorten the trip with any number of cars, and four cars with panels everywhere come close to five with buttons. But "enough" means that 90% wait at most 45 s, and people at a panel let other cars go, so four still aren't enough by that standard.

A panel's choice of car is only an estimate. It counts everyone who came earlier, at buttons too, but follows each queue for just three carloads and averages over the rest. It has to guess where people at buttons are going and which cars will take a long queue, and knows nothing of those still to come. So someone may be told a car that turns out slower than another, and they keep to it unless it leaves them behind, is held or is fetched.

## Calling it

Compile this as you did office.c. dist/c/elevators.h documents every function and field.

```c
#include <stdio.h>
#include "elevators.h"

int main(void) {
  int64_t heights_mm[] = {0, 4500, 8300}, served[] = {0, 1, 2};
  elevators_CarSpec car = {
      .floors = {served, 3, 0}, .capacity = 13, .speed_mm_s = 2500, .acceleration_mm_s2 = 1000,
      .door_ms = 2000, .dwell_ms = 1500, .step_ms = 1000};
  elevators_TowerOrBadTower made = elevators_Tower_new(
      (elevators_IntSlice){heights_mm, 3}, (elevators_CarSpecSlice){&car, 1}, /* transfer_ms */ 10000);
  if (made.kind != elevators_TowerOrBadTower_ok) return 1;
  elevators_Tower *tower = &made.ok;

  // Someone comes to floor 2 after one second, and wants floor 0.
  elevators_IntOrRefusal ann = elevators_Tower_add_passenger(tower, 1000, 2, 0);
  if (ann.kind != elevators_IntOrRefusal_ok) return 1;

  for (int64_t ms = 0; elevators_Tower_undelivered(tower) > 0; ms += 2000) {
    if (elevators_Tower_advance_to(tower, ms).kind != elevators_NothingOrRefusal_ok) return 1;
    printf("The car is at %.2f m.\n", elevators_Tower_car(tower, 0).value.height_mm / 1000.0);
  }

  printf("Ann waited %.1f s.\n", elevators_Tower_journey(tower, ann.ok).value.wait_ms / 1000.0);
  elevators_drop_Tower(tower);
}
```

| `elevators_Tower_…` | What it does |
|-|-|
| `new` | Builds a tower from floor heights, cars, and the time to walk between two cars |
| `with_panels` | The same, with a list of the floors that have panels |
| `add_passenger` | Adds an arrival, now or in the future, and returns the passenger's number |
| `advance_to` | Runs the tower up to a time, in ticks of 50 ms |
| `hold_doors` | Has someone hold a car's doors |
| `fetch_car` | A porter's key. Sends a car to a floor, ahead of parking and calls, and holds its doors there for a time. Riders are never carried past their floors or away from them, so their stops may come first. Nobody steps in until the last 30 s of that time |
| `car` | A car's height, velocity, next stop, doors and load. `fetched_to` is the floor that it's being fetched to, until that hold begins |
| `journey`, `ride` | A passenger's total wait and riding time, or those of one ride. A ride also has `told_car`, and `car_changes`, which is how often that changed |
| `waiting_at`, `undelivered`, `now_ms` | The queue on a floor, the passengers still to be delivered, and the clock |
| `waiting_for` | How many people on a floor have been told a given car, which is 0 at buttons |

Floors, cars and passengers are numbered from 0. A bad number is refused in the result, and `elevators_Refusal_message` or `elevators_BadTower_message` says why. Use a tower from one thread at a time. NOTES.md has the rules that the cars and passengers follow.

The office's rush takes about 50 ms to run. A day of 24,000 trips with 101 floors and 40 cars (hosts/c/skyscraper.c) takes about 10 s, or 5 s with panels. Each full car has its whole queue told again, so a huge crowd at a panel is slow: 2,000 people who come at once take under a second, and 10,000 take about 25 s. With both panels and buttons, the calls are shared out again whenever someone comes to a panel after someone has come to buttons, and long queues at buttons are forecast too. So a huge crowd at both is slow: 5,000 people at a lobby panel and 5,000 at the buttons above take about 15 s.

## What's proved

The dispatcher only makes requests, and each car refuses any that's unsafe (tower/car.stet). So these hold whatever it decides, for the floors, capacities and motors that you described:

- A car never holds more riders than its capacity. The riders that `car` counts are just the passengers whom `journey` and `ride` report as riding in it.
- A car only moves with its doors shut. They only open when it's at rest and level with a floor that it serves, and nobody steps in or out unless they're open.
- A car never accepts a stop that it can't brake for. It keeps within its top speed and acceleration, and doesn't overshoot.
- A car never moves away from a rider's floor or past it, and only lets a rider out there.

`car` is proved to report each car's true height and velocity, cut to whole units.

These hold for passengers, after any series of calls (elevators.stet, laws.stet and whereabouts.stet):

- Nobody is lost or in two places. Each is on the way to a landing, in one queue, in one car, or delivered to the floor that you gave. `undelivered` counts all but the last kind.
- The time at which a wait began never changes, whether or not a full car leaves the passenger. Until they step in, the wait that `ride` reports is all the time since then.
- Once they step in, only that ride's riding time changes. Once they step out, nothing in it does, and once they're delivered, nothing in `journey` does.
- `journey` adds up all their rides, and says that they were left behind if any ride does. Each walk takes `transfer_ms`, and the waits, rides and walks add up to the time from arrival to delivery.
- Whoever steps into a car has waited longest of those that it could take, which at a panel are those who were told it. The order of people who came at the same moment is only tested.
- When a car shuts its doors full, it marks as left behind everyone that it could have taken, and nobody else. One that shuts them with room marks nobody.
- A ride has a told car just if it starts at a floor that you gave a panel, and the passenger has come. That car serves both their floors, and they step into no other.
- A tick only changes someone's told car if that car shuts its doors full at their floor, going their way, or if they've waited 60 s and either it's held and the new one isn't, or it was given a key just before that tick. No other call changes it, and `car_changes` goes up whenever it changes.

These hold for a porter's key:

- It's accepted just if the car exists, serves that floor and isn't being fetched, and the time is from 0 to `max_delay_ms`. A refused key changes nothing, and giving one changes no passenger, other car or parking demand.
- `fetched_to` gives the key's floor until the car stands there. Then the doors open, the hold begins and the key is used up. The car never opens on that floor without the hold beginning.
- The doors don't begin to close until the key's time is up, and the key doesn't shorten a longer hold. That they do close then is only tested, and so is what `hold_doors` does to a hold.
- Nobody steps into a car while more than 30 s of a key's hold remain. That they do get in after that, and that `hold_doors` keeps nobody out, is only tested.
- A key doesn't make its car count as held until its hold begins.

The rules on motion, boarding, changing cars and holds are proved for each tick of 50 ms, and time is only skipped while all cars stand still. That `advance_to` does nothing but tick and skip is only tested.

The proofs cover calls that return. None says that a car ever comes.

## What's only tested

- That everyone is delivered, and that neither a crowd nor a held car starves another floor, with any mix of panels and buttons (tests/starvation.tests).
- That people at a panel are told again whenever they should be, that those whom a held or fetched car is taking in stay with it, and that `car_changes` counts nothing but changes.
- That a fetched car gets to its floor, which stops it makes first, who gets in at them, and that keys for some cars don't keep anyone from a car that's never fetched, even one whose doors are often held.
- That a tower without panels, or without keys, gives the same figures as before there were any.
- That a car with riders and room takes everyone at its open doors who is going its way and wasn't told another, unless someone further on is overdue.
- `waiting_at` and `waiting_for`, and that nothing else marks a passenger as left behind. On every tick of random towers, an outside observer works out the passengers' figures for itself.
- Routes between their two ends, which are compared with trying every route.
- Door timings, arrival estimates, the choice of car at buttons or a panel, and parking. Capacity in a morning rush is within 3% of the textbook round-trip formula.
- That the results don't depend on how you slice up the time.
- That every valid tower and passenger is accepted.
- The C interface (test/hosts.sh).

Arithmetic, indexes, that a car can do what the dispatcher asks, that it can take the person at the head of its queue, and that a panel finds a car for someone and can find them in their queue, are checked at run time. A failure there would be a bug in the library, and aborts the process unless the call is inside `elevators_TRY`.
