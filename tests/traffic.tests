// Runs whole towers, and watches them from outside as a caller would.

import random { Rng }
import /elevators { Tower }
import /tower/building { CarSpec }
import /tower/fixtures { spec_serving }
import /tower/reports { CarView, Journey, Ride, Stage }
import /tower/units { tick_ms }

data Design { heights_mm: List<Int>, cars: List<CarSpec>, transfer_ms: Int, panels: List<Int> = [] }

fn Design.build(self) -> Tower { Tower.with_panels(@heights_mm, @cars, @transfer_ms, @panels) }

// Uneven floors, and a mix of cars whose delays aren't whole ticks. In a zoned tower each car has
// its own stretch of floors, so that many journeys take three rides or more.
fn random_design(edit rng: Rng, has_panels: Bool) -> Design {
  var heights_mm: List<Int> = [rng.below(9000) - 9000]
  for below in 0..1 + rng.below(11) { heights_mm.push(heights_mm[below] + 1 + rng.below(6000)) }

  numbers = List.filled_by(heights_mm.size, number => number)
  var cars = List<CarSpec>()
  car_count = 1 + rng.below(5)
  is_zoned = rng.chance(0.3) and car_count < numbers.size
  top = numbers.size - 1
  for index in 0..car_count {
    zone = copy numbers[top * index / car_count..top * (index + 1) / car_count + 1]
    count = if rng.chance(0.5) { numbers.size } else { 2 + rng.below(numbers.size - 1) }
    cars.push(CarSpec {
      floors: if is_zoned { zone } else { rng.sample(numbers, count) },
      capacity: 1 + rng.below(5),
      speed_mm_s: 500 + rng.below(8000),
      acceleration_mm_s2: 200 + rng.below(2000),
      door_ms: 1 + rng.below(2) * rng.below(3000),
      dwell_ms: rng.below(2) * rng.below(3000),
      step_ms: 1 + rng.below(2) * rng.below(1500),
    })
  }

  transfer_ms = rng.below(2) * rng.below(9000)
  if not has_panels { return Design { heights_mm, cars, transfer_ms } }

  count = if rng.chance(0.3) { numbers.size } else { 1 + rng.below(numbers.size) }
  Design { heights_mm, cars, transfer_ms, panels: rng.sample(numbers, count) }
}

data Trip { arrival_ms: Int, from: Int, to: Int }

// Adds a burst or a trickle of passengers, in no order, and returns the trips that had a route.
fn add_random_passengers(edit tower: Tower, floor_count: Int, edit rng: Rng) -> List<Trip> {
  var trips = List<Trip>()
  span_ms = 1 + rng.below(3) * rng.below(100_000)
  lobby_share = rng.float()
  for _ in 0..rng.below(40) {
    from = if rng.chance(lobby_share) { 0 } else { rng.below(floor_count) }
    trip = Trip { arrival_ms: rng.below(span_ms), from, to: rng.below(floor_count) }
    _ = tower.add_passenger(trip.arrival_ms, trip.from, trip.to) catch refusal {
      expect refusal is :same_floor | :no_route
      continue
    }

    trips.push(trip)
  }

  trips
}

// Everything that a caller can see at one moment. `rides` has each passenger's latest.
data Scene {
  time_ms: Int,
  cars: List<CarView>,
  journeys: List<Journey>,
  rides: List<Ride>,
  held: List<Int> = [],     // The cars that the caller or a key has held since they were last shut.
  fetched: List<Int> = [],  // Those that were given a key just before this tick.
  barred: List<Int> = [],   // Those with more than 30 s of a key's hold to go.
}

fn look_at(tower: Tower, car_count: Int, passenger_count: Int) -> Scene {
  Scene {
    time_ms: tower.now_ms(),
    cars: List.filled_by(car_count, car => tower.car(car) else panic("no car")),
    journeys: List.filled_by(passenger_count, id => tower.journey(id) else panic("no journey")),
    rides: List.filled_by(passenger_count, id => latest_ride(tower, id)),
  }
}

fn latest_ride(tower: Tower, passenger: Int) -> Ride {
  var index = 0
  while tower.ride(passenger, index + 1) is not none { index += 1 }
  tower.ride(passenger, index) else panic("no ride")
}

fn check_car(design: Design, index: Int, was: Scene, now: Scene) {
  wanted = design.cars[index]
  (before, after) = (was.cars[index], now.cars[index])
  expect after.riders <= wanted.capacity
  expect after.velocity_mm_s.abs() <= wanted.speed_mm_s

  // Velocities are reported in whole mm/s, which can add 1 to a difference.
  expect ((after.velocity_mm_s - before.velocity_mm_s).abs() - 1) * 1000
    <= wanted.acceleration_mm_s2 * tick_ms
  if before.doors is not :closed or after.doors is not :closed {
    expect after.height_mm == before.height_mm and after.velocity_mm_s == 0
    expect wanted.floors.any(floor => design.heights_mm[floor] == after.height_mm)
  }

  var aboard = 0
  for id, ride in now.rides {
    if now.journeys[id].stage is :riding and ride.car == index { aboard += 1 }
  }

  expect after.riders == aboard
}

fn check_passenger(design: Design, id: Int, was: Scene, now: Scene) {
  (before, after) = (was.journeys[id], now.journeys[id])
  ride = was.rides[id]
  if before.stage is :waiting and after.stage is :waiting {
    expect after.wait_ms == before.wait_ms + tick_ms
  }

  expect after.wait_ms >= before.wait_ms
  car = ride.car else {
    if now.rides[id].car is some(boarded) { check_boarding(design, id, boarded, was, now) }
    return
  }

  if before.stage is not :riding { return }
  goal_mm = design.heights_mm[ride.to]
  left_mm = (goal_mm - now.cars[car].height_mm).abs()
  expect left_mm <= (goal_mm - was.cars[car].height_mm).abs()
  if after.stage is not :riding { expect left_mm == 0 and was.cars[car].doors is :open }
}

// They got in at their own floor, and nobody who came earlier and could have used this car was
// passed over.
fn check_boarding(design: Design, id: Int, car: Int, was: Scene, now: Scene) {
  ride = now.rides[id]
  expect now.cars[car].height_mm == design.heights_mm[ride.from] and now.cars[car].doors is :open
  expect may_board(was.rides[id], car) and not was.barred.has(car)
  for other_id, other in now.rides {
    if not may_board(was.rides[other_id], car) { continue }
    is_same_way = other.from == ride.from and (other.to > other.from) == (ride.to > ride.from)
    if other.car is none and is_same_way and design.cars[car].floors.has(other.to) {
      expect other.waiting_since_ms >= ride.waiting_since_ms
    }
  }
}

fn may_board(ride: Ride, car: Int) -> Bool { ride.told_car is none or ride.told_car == car }

// Follows one passenger with a stopwatch. It sees when they step in and out, where they change
// cars and what they're told, and works out every other figure for itself.
type Observer { goal: Int, stage: Stage, rides: List<Ride> }

fn Observer.new(design: Design, trip: Trip, seen: Ride) -> Observer {
  stage: Stage = if trip.arrival_ms == 0 { :waiting } else { :expected }
  var ride = new_ride(trip.from, seen.to, trip.arrival_ms)
  if stage is :waiting { note_told_car(design, edit ride, seen) }
  Observer { goal: trip.to, stage, rides: [ride] }
}

// Someone who is waiting has a told car just if they're at a panel, and it serves both floors.
fn note_told_car(design: Design, edit ride: Ride, seen: Ride) {
  expect (seen.told_car is not none) == design.panels.has(ride.from)
  if seen.told_car is some(car) { expect links(design.cars[car], ride) }
  if ride.told_car is not none and ride.told_car != seen.told_car { ride.car_changes += 1 }
  ride.told_car = seen.told_car
}

fn new_ride(from: Int, to: Int, waiting_since_ms: Int) -> Ride {
  Ride { from, to, waiting_since_ms, wait_ms: 0, ride_ms: 0, car: none, was_left_behind: false }
}

// People step in and out at the start of a tick.
fn Observer.follow(edit self, design: Design, id: Int, was: Scene, now: Scene) {
  last = @rides[@rides.size - 1]
  if @stage is :riding and now.journeys[id].stage is not :riding {
    @stage = if last.to == @goal { :delivered } else { :walking }
    if @stage is :walking {
      @rides.push(new_ride(last.to, now.rides[id].to, was.time_ms + design.transfer_ms))
    }
  }

  edit ride = @rides[@rides.size - 1]
  if @stage is :waiting {
    ride.car = now.rides[id].car
    if ride.car is not none { @stage = :riding }

    // Within a tick, cars act in the order of their numbers.
    var is_left = false
    for car in 0..(ride.car else design.cars.size) {
      if not may_board(ride, car) { continue }
      if is_left_behind(ride, design.cars[car], was.cars[car], now.cars[car]) { is_left = true }
    }

    if is_left { ride.was_left_behind = true }
    if @stage is :waiting and not is_left { check_told_car(design, id, was, now) }
  }

  if @stage is :expected | :walking and ride.waiting_since_ms <= now.time_ms { @stage = :waiting }
  if @stage is :waiting {
    ride.wait_ms = now.time_ms - ride.waiting_since_ms
    note_told_car(design, edit ride, now.rides[id])
  }

  if @stage is :riding { ride.ride_ms += tick_ms }
}

// Unless it has left them behind, someone's car only changes to get them away from a hold, when it
// has to, or from a new key.
fn check_told_car(design: Design, id: Int, was: Scene, now: Scene) {
  ride = was.rides[id]
  before = ride.told_car else return
  after = now.rides[id].told_car else panic("no told car")

  var has_other = false
  for index, car in design.cars {
    if not now.held.has(index) and links(car, ride) { has_other = true }
  }

  may_leave_hold = ride.wait_ms >= 60_000 and now.held.has(before) and has_other
  may_leave_key = ride.wait_ms >= 60_000 and now.fetched.has(before)
  if after != before {
    expect may_leave_hold or may_leave_key
    expect not (has_other and now.held.has(after))
  }

  if not may_leave_hold { return }

  view = now.cars[before]
  var staying = 0, ahead = 0
  for other, trip in now.rides {
    is_aboard = now.journeys[other].stage is :riding and trip.car == before
    if is_aboard and trip.to != view.stop { staying += 1 }

    is_in_queue =
      trip.car is none and was.rides[other].told_car == before and trip.from == ride.from
    is_earlier = (trip.waiting_since_ms, other) < (ride.waiting_since_ms, id)
    if is_in_queue and is_earlier and is_up(trip) == is_up(ride) { ahead += 1 }
  }

  // An empty car's way and the places that a car keeps can't be seen from outside.
  is_wrong_way = staying > 0 and (view.heading is :up) != is_up(ride)
  has_no_room = staying + ahead >= design.cars[before].capacity
  if view.stop != ride.from or is_wrong_way or has_no_room or now.barred.has(before) {
    expect after != before
  } else if staying > 0 and not may_keep_places(design.cars[before], view, now.rides, was.time_ms) {
    expect after == before
  }
}

fn is_up(ride: Ride) -> Bool { ride.to > ride.from }

fn links(car: CarSpec, ride: Ride) -> Bool { car.floors.has(ride.from) and car.floors.has(ride.to) }

fn is_left_behind(ride: Ride, car: CarSpec, before: CarView, after: CarView) -> Bool {
  has_shut = before.doors is not :closed and after.doors is :closed
  has_shut and after.riders == car.capacity and after.stop == ride.from and suits(ride, car, after)
}

fn suits(ride: Ride, car: CarSpec, view: CarView) -> Bool {
  (view.heading is :up) == is_up(ride) and links(car, ride)
}

// A car with riders and room doesn't begin to close its doors on anyone who is going its way,
// unless someone further on is overdue.
fn check_nobody_is_shut_out(design: Design, index: Int, was: Scene, now: Scene, all: [Observer]) {
  (car, view) = (design.cars[index], now.cars[index])
  is_leaving = was.cars[index].doors is :open and view.doors is not :open
  if not is_leaving or not 0 < view.riders < car.capacity { return }

  rides = all.flat_map(observer => observer.rides)
  is_keeping_places = may_keep_places(car, view, rides, was.time_ms)
  for id, ride in was.rides {
    if not suits(ride, car, view) or not may_board(ride, index) { continue }
    if ride.from == view.stop and ride.waiting_since_ms < was.time_ms {
      expect ride.car is not none or now.rides[id].car is not none or is_keeping_places
    }
  }
}

fn may_keep_places(car: CarSpec, view: CarView, rides: [Ride], time_ms: Int) -> Bool {
  rides.any(ride => {
    is_further_on = if view.heading is :up { ride.from > view.stop } else { ride.from < view.stop }

    // The dispatcher may take a second to notice that they have gone.
    is_recent = ride.waiting_since_ms + ride.wait_ms >= time_ms - 1000
    suits(ride, car, view) and is_further_on and is_recent and ride.wait_ms >= 60_000
  })
}

fn Observer.check_reports(self, tower: Tower, id: Int, transfers: Int) {
  for index, ride in @rides { expect tower.ride(id, index) == ride }
  expect tower.ride(id, @rides.size) is none
  if @stage is :delivered { expect transfers == @rides.size - 1 }
  expect tower.journey(id) == Journey {
    stage: @stage,
    wait_ms: @rides.sum(ride => ride.wait_ms),
    ride_ms: @rides.sum(ride => ride.ride_ms),
    transfers,
    was_left_behind: @rides.any(ride => ride.was_left_behind),
  }
}

fn check_head_counts(tower: Tower, design: Design, observers: [Observer]) {
  var waiting = List.filled(design.heights_mm.size, List<Int?>())
  for observer in observers {
    ride = observer.rides[observer.rides.size - 1]
    if observer.stage is :waiting { waiting[ride.from].push(ride.told_car) }
  }

  for floor, told in waiting {
    expect tower.waiting_at(floor) == told.size
    for car in 0..design.cars.size {
      expect tower.waiting_for(floor, car) == told.count(told_car => told_car == car)
    }
  }

  expect tower.undelivered() == observers.count(observer => observer.stage is not :delivered)
}

// Follows the keys for one car. `floor` is that of the one whose hold has yet to begin.
type KeyObserver { car: Int, floor: Int? = none, hold_ms: Int = 0, held_until_ms: Int = 0 }

// Tries a key to any floor, and returns whether it was accepted.
fn KeyObserver.try_key(edit self, edit tower: Tower, design: Design, edit rng: Rng) -> Bool {
  before = tower.car(@car) else panic("no car")
  floor = if rng.chance(0.2) { before.stop } else { rng.below(design.heights_mm.size) }
  hold_ms = rng.below(2) * rng.below(if rng.chance(0.2) { 90_000 } else { 9000 })
  is_valid = design.cars[@car].floors.has(floor) and @floor is none
  tower.fetch_car(@car, floor, hold_ms) catch _ {
    expect not is_valid and tower.car(@car) == before
    return false
  }

  expect is_valid
  @floor = floor
  @hold_ms = hold_ms
  _ = @notes_hold(design, tower.car(@car) else panic("no car"), tower.now_ms())
  true
}

// Returns whether the hold has just begun, which it has to if the doors are open on that floor.
fn KeyObserver.notes_hold(edit self, design: Design, view: CarView, now_ms: Int) -> Bool {
  is_there = @floor is some(floor) and view.height_mm == design.heights_mm[floor]
  has_begun = is_there and view.doors is :opening | :open
  if has_begun {
    @held_until_ms = max(@held_until_ms, now_ms + @hold_ms)
    @floor = none
  }

  expect view.fetched_to == @floor
  has_begun
}

fn barred_cars(key_observers: [KeyObserver], now_ms: Int) -> List<Int> {
  key_observers
    .filter(observer => observer.held_until_ms - now_ms > 30_000)
    .map(observer => observer.car)
}

// Until it gets there, a fetched car only opens for its riders, and an empty one doesn't linger.
fn KeyObserver.check_tick(self, design: Design, was: Scene, now: Scene) {
  (before, after) = (was.cars[@car], now.cars[@car])
  if was.time_ms < @held_until_ms { expect after.doors is :opening | :open }
  floor = @floor else return
  if before.doors is not :closed { return }

  if after.doors is not :closed and after.stop != floor {
    expect List.filled_by(was.rides.size, id => id).any(id => {
      was.journeys[id].stage is :riding
        and was.rides[id].car == @car
        and was.rides[id].to == after.stop
    })
  }

  is_standing = before.velocity_mm_s == 0 and before.height_mm == after.height_mm
  if is_standing and before.riders == 0 and after.stop != floor {
    // A car that's braking for a floor beyond can seem to stand still in its last millimeter.
    expect (after.height_mm - design.heights_mm[after.stop]).abs() <= 1
  }
}

fn watch_random_tower(seed: Int, has_panels: Bool, keys: Size = 0) {
  var rng = random.new(seed)
  design = random_design(edit rng, has_panels)
  var tower = design.build()
  trips = add_random_passengers(edit tower, design.heights_mm.size, edit rng)
  count = trips.size

  var was = look_at(tower, design.cars.size, count)
  var observers = List.filled_by(count, id => Observer(design, trips[id], was.rides[id]))
  var key_observers = List.filled_by(design.cars.size, car => KeyObserver { car }), keys_left = keys
  while tower.undelivered() > 0 or key_observers.any(observer => observer.floor is not none) {
    expect tower.now_ms() < 3 * 3_600_000
    var held = copy was.held
    if rng.chance(0.005) {
      car = rng.below(design.cars.size)
      tower.hold_doors(car, rng.below(20_000)) catch :doors_closed {}
      if was.cars[car].doors is not :closed { held.push_unique(car) }
    }

    var fetched = List<Int>()
    while keys_left > 0 and rng.chance(0.01) {
      keys_left -= 1
      car = rng.below(design.cars.size)
      if not key_observers[car].try_key(edit tower, design, edit rng) { continue }
      fetched.push(car)
      if key_observers[car].floor is none { held.push_unique(car) }
    }

    was.barred = barred_cars(key_observers, was.time_ms)
    tower.advance_to(tower.now_ms() + tick_ms)
    var now = look_at(tower, design.cars.size, count)
    for car, edit observer in key_observers {
      observer.check_tick(design, was, now)
      if observer.notes_hold(design, now.cars[car], now.time_ms) { held.push_unique(car) }
    }

    now.fetched = fetched
    now.barred = barred_cars(key_observers, now.time_ms)
    now.held = held.filter(car => now.cars[car].doors is not :closed)
    for index in 0..design.cars.size { check_car(design, index, was, now) }
    for id in 0..count {
      check_passenger(design, id, was, now)
      observers[id].follow(design, id, was, now)
      observers[id].check_reports(tower, id, was.journeys[id].transfers)
    }

    for index in 0..design.cars.size {
      check_nobody_is_shut_out(design, index, was, now, observers)
    }

    check_head_counts(tower, design, observers)
    was = now
  }

  expect was.journeys.all(journey => journey.stage is :delivered)

  // This would never return if the idle cars didn't settle.
  tower.advance_to(elevators.max_time_ms)
}

test "with buttons, the rules hold and reports are exact on every tick, and everyone is delivered" (
  seed: u32,
) {
  set_time_limit(120s)
  watch_random_tower(seed, has_panels: false)
}

test "with any mix of panels and buttons, the rules hold, reports are exact and all are delivered" (
  seed: u32,
) {
  set_time_limit(120s)
  watch_random_tower(seed, has_panels: true)
}

test "with keys, the rules hold, reports are exact, and each key brings its car and holds it" (
  seed: u32,
) {
  set_time_limit(120s)
  watch_random_tower(seed, has_panels: each(false, true), keys: 30)
}

test "a busy tower ends up the same, whether it's run by ticks or in long strides" (seed: u32) {
  set_time_limit(120s)
  var rng = random.new(seed)
  design = random_design(edit rng, each(false, true))
  has_keys = each(false, true)
  empty = design.build()
  var draft = copy empty, by_ticks = copy empty, by_strides = copy empty
  trips = add_random_passengers(edit draft, design.heights_mm.size, edit rng)
    .sorted_by(trip => trip.arrival_ms)

  // One tower hears of everyone at the start, and the other at the last moment.
  for trip in trips {
    _ = by_strides.add_passenger(trip.arrival_ms, trip.from, trip.to)
  }

  var unannounced = Deque.of(trips)
  while by_strides.undelivered() > 0 {
    expect by_strides.now_ms() < 3 * 3_600_000
    by_strides.advance_to(by_strides.now_ms() + rng.below(200_000))
    while by_ticks.now_ms() < by_strides.now_ms() {
      end_ms = by_ticks.now_ms() + tick_ms
      while unannounced.first() is some(trip) and trip.arrival_ms < end_ms {
        _ = by_ticks.add_passenger(trip.arrival_ms, trip.from, trip.to)
        unannounced.pop_front()
      }

      by_ticks.advance_to(end_ms)
    }

    (car, hold_ms) = (rng.below(design.cars.size), rng.below(20_000))
    by_ticks.hold_doors(car, hold_ms) catch :doors_closed {}
    by_strides.hold_doors(car, hold_ms) catch :doors_closed {}
    if has_keys {
      keyed = rng.below(design.cars.size)
      floor = rng.sample(design.cars[keyed].floors, 1)[0]
      by_ticks.fetch_car(keyed, floor, hold_ms) catch :already_fetched {}
      by_strides.fetch_car(keyed, floor, hold_ms) catch :already_fetched {}
    }
  }

  expect look_at(by_ticks, design.cars.size, trips.size)
    == look_at(by_strides, design.cars.size, trips.size)
}

test "once the traffic is over, a car that's free to go stands where most people came" (seed: u32) {
  var rng = random.new(seed)
  floors = List.filled_by(8, number => number)
  cars = List.filled_by(1 + rng.below(4), _ => spec_serving(floors, 1 + rng.below(4)))
  var tower = Tower(floors.map(number => number * 4000), cars, 0)
  var demand = List.filled(floors.size, 0)
  for _ in 0..1 + rng.below(12) {
    trip = rng.sample(floors, 2)
    _ = tower.add_passenger(0, trip[0], trip[1])
    demand[trip[0]] += 1
  }

  // Some cars are held open where they let their last rider out.
  while tower.now_ms() < 900_000 {
    tower.advance_to(tower.now_ms() + 1000)
    car = rng.below(cars.size)
    is_done = tower.car(car)?.riders == 0 and floors.all(floor => tower.waiting_at(floor) == 0)
    if is_done and rng.chance(0.3) {
      tower.hold_doors(car, 900_000) catch :doors_closed {}
    }
  }

  free = look_at(tower, cars.size, 0).cars.filter(view => view.doors is :closed)
  expect tower.undelivered() == 0
  expect free.is_empty() or free.any(view => demand[view.stop] == demand.max())
}

test "in a saturated morning rush, the cars move as many people as the textbook formula says" {
  floors = List.filled_by(13, number => number)
  car = spec_serving(floors, 10)
  var tower = Tower(floors.map(number => number * 4000), [car, car, car, car], 0)
  var rng = random.new(1)
  for _ in 0..2000 { _ = tower.add_passenger(0, 0, 1 + rng.below(12)) }
  tower.advance_to(3_600_000)

  // A round trip passes each floor twice up to the highest stop, at 2 s a floor. Each stop costs
  // 7 s for the doors and 2 s for braking and starting, and each rider takes 1 s each way.
  stops = 12.0 * (1.0 - (11.0 / 12.0).powi(10))
  highest = 12.0 - floors[..12].sum(floor => (F64(floor) / 12.0).powi(10))
  round_trip_s = 2.0 * highest * 2.0 + (stops + 1.0) * 9.0 + 2.0 * 10.0
  per_hour = 4.0 * 10.0 * 3600.0 / round_trip_s
  expect (F64(2000 - tower.undelivered()) / per_hour - 1.0).abs() < 0.03
}
