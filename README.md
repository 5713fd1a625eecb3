# Elevators in a Tower

This library runs a group of elevators and their passengers, so that someone who is planning a tower can see how many cars it needs. You call it from C, and give it the floors, the cars and the people who arrive. It drives each car, works its doors, shares out the calls and parks idle cars where demand has been highest. You read back the cars' positions and each passenger's wait, including transfers between cars that serve different floors.

Any floor may have a destination panel in place of its up and down buttons, and a porter's key can fetch any car for a delivery.

## Will four be enough?

hosts/c/office.c runs an office's morning rush with three to six cars. You need `stet` and a C compiler. Run these commands in this folder:

    stet build --lib c elevators.stet -o dist/c
    cc -O2 -iquote dist/c hosts/c/office.c dist/c/libelevators.a -pthread -lm -o dist/office
    dist/office

```text
640 people come to a tower of 13 floors in 45 minutes. Each car holds 13.

cars  mean wait  90% within  longest  left behind   enough?
   3    159.8 s    346.8 s  403.2 s          385   no
   4     35.2 s     80.6 s  135.5 s          195   no
   5     10.4 s     29.0 s   51.7 s           38   yes
   6      5.6 s     15.3 s   34.9 s           21   yes
```

"Enough" means that 90% of people wait at most 45 s, so this office needs five cars. `dist/office watch` animates the morning in the terminal, and `dist/office at 1350` draws its peak. To build a library to ship, write `release` in place of `build`, which proves the claims first.

## Would panels do instead?

At a destination panel, people enter their floor and are told a car, so those for the same floors ride together. `dist/office panels` runs the same morning with them. A trip is the time from arrival to delivery.

```text
640 people come to a tower of 13 floors in 45 minutes. Each car holds 13.

cars  landings     mean wait  90% within  longest  left behind   enough?  mean trip
   3  buttons        159.8 s    346.8 s  403.2 s          385   no         212.5 s
   3  lobby panel    107.2 s    223.1 s  323.8 s          267   no         148.6 s
   3  all panels      89.1 s    181.8 s  328.5 s          215   no         128.9 s
   4  buttons         35.2 s     80.6 s  135.5 s          195   no          84.4 s
   4  lobby panel     28.8 s     64.2 s  134.9 s            0   no          63.0 s
   4  all panels      24.0 s     52.5 s   97.2 s            0   no          57.0 s
   5  buttons         10.4 s     29.0 s   51.7 s           38   yes         54.8 s
   5  lobby panel     18.3 s     42.3 s   81.2 s            0   yes         46.9 s
   5  all panels      18.4 s     39.4 s  103.2 s            0   yes         46.7 s
   6  buttons          5.6 s     15.3 s   34.9 s           21   yes         47.2 s
   6  lobby panel     13.8 s     33.4 s   74.5 s            0   yes         39.8 s
   6  all panels      13.3 s     29.9 s   71.6 s            0   yes         38.8 s
```

Panels shorten the trip with any of these numbers of cars, and four cars with panels everywhere come close to five with buttons. But people at a panel let other cars go, so four still aren't enough.

## Calling it

This program has one car take one person down two floors.

```c
#include <stdio.h>
#include "elevators.h"

int main(void) {
  int64_t heights_mm[] = {0, 4500, 8300}, served[] = {0, 1, 2};
  elevators_CarSpec car = {
      .floors = {served, 3, 0}, .capacity = 13, .speed_mm_s = 2500, .acceleration_mm_s2 = 1000,
      .door_ms = 2000, .dwell_ms = 1500, .step_ms = 1000};
  elevators_TowerOrBadTower made = elevators_Tower_new(
      (elevators_IntSlice){heights_mm, 3}, (elevators_CarSpecSlice){&car, 1}, /* transfer_ms */ 10000);
  if (made.kind != elevators_TowerOrBadTower_ok) return 1;
  elevators_Tower *tower = &made.ok;

  // Someone comes to floor 2 after one second, and wants floor 0.
  elevators_IntOrRefusal ann = elevators_Tower_add_passenger(tower, 1000, 2, 0);
  if (ann.kind != elevators_IntOrRefusal_ok) return 1;

  for (int64_t ms = 0; elevators_Tower_undelivered(tower) > 0; ms += 4000) {
    if (elevators_Tower_advance_to(tower, ms).kind != elevators_NothingOrRefusal_ok) return 1;
    printf("The car is at %.2f m.\n", elevators_Tower_car(tower, 0).value.height_mm / 1000.0);
  }

  printf("Ann waited %.1f s.\n", elevators_Tower_journey(tower, ann.ok).value.wait_ms / 1000.0);
  elevators_drop_Tower(tower);
}
```

Save it as dist/example.c, once you have built the library as above, and run it:

    cc -O2 -iquote dist/c dist/example.c dist/c/libelevators.a -pthread -lm -o dist/example
    dist/example

```text
The car is at 0.00 m.
The car is at 4.44 m.
The car is at 8.30 m.
The car is at 8.30 m.
The car is at 4.74 m.
The car is at 0.00 m.
The car is at 0.00 m.
Ann waited 7.8 s.
```

dist/c/elevators.h documents every function and field. These are the main ones.

| `elevators_Tower_…` | What it does |
|-|-|
| `new` | It builds a tower with buttons, from floor heights, cars, and the time to walk between two cars. |
| `with_panels` | It does the same, and puts panels on the floors that you list. |
| `add_passenger` | It adds an arrival, now or in the future, and returns the passenger's number. |
| `advance_to` | It runs the tower up to a time, in ticks of 50 ms. |
| `hold_doors` | It has someone hold a car's doors. |
| `fetch_car` | It fetches a car with a porter's key. |
| `car` | It gives a car's height, velocity, next stop, doors and load. |
| `journey` | It gives a passenger's total wait and riding time. |
| `ride` | It gives those times for one ride, with the car that a panel told them (`told_car`) and how often that changed (`car_changes`). |
| `waiting_at` | It counts the people who are waiting on a floor. |
| `waiting_for` | It counts those of them who have been told a given car, which is 0 at buttons. |
| `undelivered` | It counts the passengers who have yet to be delivered. |
| `now_ms` | It reads the clock. |

Floors, cars and passengers are numbered from 0. A bad number is refused in the result, and `elevators_Refusal_message` or `elevators_BadTower_message` says why. NOTES.md has the finer rules that the cars and passengers follow.

### The porter's key

`fetch_car` takes a car, a floor and a length of time. The car goes to that floor ahead of parking and calls, and holds its doors there for that time. It never carries riders past their floors or away from them, so their stops may come first.

Until the hold begins, `car` gives the floor as `fetched_to`, and a second key for that car is refused. Once it has begun, nobody steps in until the last 30 s of the key's time, so that they don't sit out the delivery.

## Limits

**Settings** have generous upper limits, which are only there to rule out overflow. They're the header's `elevators_max_…` constants. The one that you might meet is that a hold or a key lasts at most a day.

**Threads.** Use a tower from one thread at a time.

**A panel's choice of car is only an estimate.** It counts everyone who came earlier, at buttons too, but it follows each queue for just three carloads and averages over the rest. It has to guess where people at buttons are going and which cars will take a long queue, and it knows nothing of those still to come. So someone may be told a car that turns out slower than another. They keep to it unless it leaves them behind, is held or is fetched.

**Huge crowds are slow to run.** These times were measured on one core. Unless a row says otherwise, the tower is the office with four cars.

| Run | Time |
|-|-:|
| The office's morning rush | under 0.1 s |
| A day of 24,000 trips with 101 floors and 40 cars in five banks (hosts/c/skyscraper.c) | 7 s |
| The same day with panels | 5 s |
| 2,000 people at once at a panel | under 1 s |
| 10,000 people at once at a panel | 20 s |
| 5,000 people at once at a lobby panel, and 5,000 at the buttons above | 15 s |
| A day-long key for the only car that 1,000 people at a panel can use | 60 s |
| The same key and people with buttons | 1.5 s |
| 8,000 people at once at buttons, on 101 floors with 40 cars that serve them all | 75 s |
| The same people, coming over an hour | 20 s |

At a panel, each full car has its whole queue told again, and a held car's queue may be gone through on every tick. With both panels and buttons, the calls are also shared out again whenever someone comes to a panel after someone has come to buttons. At buttons, the cars' offers for every call are worked out afresh in each simulated second.

## What's proved

Stet's prover has checked these for any tower that the library accepts, and any series of calls that return. None of them says that a car ever comes.

The rules on motion, boarding, changing cars and holds are proved for each tick, and time is only skipped while all cars stand still. That `advance_to` does nothing but tick and skip is only tested.

### Cars are safe

The dispatcher only makes requests, and each car refuses any that's unsafe. So these hold whatever it decides.

- A car never holds more riders than its capacity.
- A car only moves with its doors shut. They only open when it's at rest and level with a floor that it serves, and nobody steps in or out unless they're open.
- A car never accepts a stop that it can't brake for. It keeps within its top speed and acceleration, and doesn't overshoot.
- A car never moves away from a rider's floor or past it, and only lets a rider out there.

### The reports are true

- Nobody is lost or in two places. Each passenger is on the way to a landing, in one queue, in one car, or delivered to the floor that you gave. `undelivered` counts all but the last kind.
- `car` gives each car's true height and velocity, cut to whole units. The riders that it counts are just the passengers whom `journey` and `ride` report as riding in it.
- The time at which a wait began never changes, even if a full car leaves the passenger. Until they step in, the wait that `ride` reports is all the time since then.
- Once they step in, only that ride's riding time changes. Once they step out, nothing in it does, and once they're delivered, nothing in `journey` does.
- `journey` adds up all their rides, and says that they were left behind if any ride does. Each walk takes `transfer_ms`, and the waits, rides and walks add up to the time from arrival to delivery.

### People board in turn

- Whoever steps into a car has waited longest of those that it could take, which at a panel are those who were told it.
- When a car shuts its doors full, it marks as left behind everyone that it could have taken, and nobody else. One that shuts them with room marks nobody.
- A ride has a told car just if it starts at a panel and the passenger has come. That car serves both their floors, and they step into no other.
- Only a tick changes someone's told car, and `car_changes` then goes up. It takes one of three reasons:
  - The car shuts its doors full at their floor, going their way.
  - They have waited 60 s, the car is held, and the new one isn't.
  - They have waited 60 s, and the car was given a key just before that tick.

### A key does what it says

- A key is accepted just if the car exists, serves that floor and isn't being fetched, and the time is from 0 to `max_delay_ms`. A refused key changes nothing, and giving one changes no passenger, other car or parking demand.
- `fetched_to` gives the key's floor until the car stands there, and until then the key doesn't make the car count as held. Then the doors open, the hold begins and the key is used up. The car never opens on that floor without the hold beginning.
- The doors don't begin to close until the key's time is up, and the key doesn't shorten a longer hold.
- Nobody steps into a car while more than 30 s of a key's hold remain.

## What's only tested

- **Nobody starves.** Everyone is delivered, and neither a crowd nor a held car keeps another floor waiting for ever, with any mix of panels and buttons. Keys for some cars don't keep anyone from a car that's never fetched, even one whose doors are often held.
- **People get in when they should.** A car with riders and room takes everyone at its open doors who is going its way and wasn't told another, unless someone further on is overdue. People get in during the last 30 s of a key's hold, and `hold_doors` keeps nobody out. The order of those who came at the same moment is also only tested.
- **People at a panel are told again when they should be.** Those whom a held or fetched car is taking in stay with it.
- **A fetched car gets to its floor.** The tests cover which stops it makes first, who gets in at them, that its doors close when the time is up, and what `hold_doors` does to a hold.
- **The other figures are right.** `waiting_at` and `waiting_for` are exact, `car_changes` counts nothing but changes, and only a full car marks someone as left behind. On every tick of random towers, an outside observer works out the passengers' figures for itself.
- **The choices are sensible.** The tests cover door timings, arrival estimates, the choice of car at buttons or a panel, and parking. Routes are compared with trying every route, and capacity in a morning rush is within 3% of the textbook round-trip formula.
- **The results repeat.** They don't depend on how you slice up the time, and the office and the skyscraper give the same figures after every change.
- **Every valid tower and passenger is accepted,** and the C interface works as described, including the example above.

Some things are checked at run time instead. They are arithmetic, indexes, that a car can do what the dispatcher asks and take the person at the head of its queue, and that a panel can find a car for someone and find them in their queue. A failure there would be a bug in the library, and aborts the process unless the call is inside `elevators_TRY`.

## Working on it

`stet prove` checks the proofs, and `stet test --scripts` runs the tests, including those in C.

| Where | What's there |
|-|-|
| elevators.stet | The calls that C makes, and the tick |
| laws.stet, whereabouts.stet | What's claimed about passengers |
| tower/car.stet, doors.stet, drive.stet | One car, and the claims that it's safe |
| tower/dispatch.stet, plan.stet, parking.stet | Sharing out the calls, and parking |
| tower/promises.stet, reservations.stet | The dispatcher's rules against starving, at buttons and at panels |
| tower/panels.stet, retelling.stet, outlook.stet | Which car a panel chooses, who is told again, and what it knows |
| tests/starvation.tests | Attempts to keep someone waiting for ever |
| tests/traffic.tests | Random towers, and the outside observer |
| tests/panels.tests, keys.tests | Panels and keys, as a caller sees them |
| test/hosts.sh | The programs in hosts/c, and the example above |

A module's own tests are beside it. Claims, spec functions and the observer write out 60_000 and 30_000, and don't use the code's `overdue_ms` and `boarding_window_ms`. That's on purpose, so that a slip in the code can't change its checks too.
