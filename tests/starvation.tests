// Tries to keep one passenger waiting for ever, with crowds, holds and keys that come at just the
// wrong times.

import random
import /elevators { Tower }
import /tower/building { CarSpec }
import /tower/fixtures { slow, spec_serving }
import /tower/reports { Ride }
import ./offices { all_floors, office, office_car, ride }

// Most of these tests use a small tower, whose ten floors are 4 m apart. The rest use the office.
const ten_floors: List<Int> = List.filled_by(10, number => number)

fn small_tower(cars: [CarSpec], panels: [Int]) -> Tower {
  Tower.with_panels(ten_floors.map(number => number * 4000), cars, 0, panels)
}

// An office car that serves them all.
fn ten_floor_car(capacity: Int) -> CarSpec { office_car(capacity, ten_floors) }

fn small_tower_with(car_count: Size, capacity: Int, panels: [Int] = []) -> Tower {
  small_tower(List.filled(car_count, ten_floor_car(capacity)), panels)
}

// Has a test run with panels on neither floor, on each, and on both.
fn panels_on_either(first: Int, second: Int) -> List<Int> {
  each<List<Int>>([], [first], [second], [first, second])
}

fn wait_of(tower: Tower, passenger: Int) -> Int {
  tower.journey(passenger)?.wait_ms else panic("no such passenger")
}

test "a crowd that never lets up doesn't starve another floor" {
  // The crowd's floors and the lone passenger's: down past them, up past them, and short of them.
  (crowd_from, crowd_to, from, to) = each((9, 0, 4, 0), (0, 9, 4, 9), (0, 1, 9, 0))
  var tower = small_tower([spec_serving(ten_floors)], [])
  lone = tower.add_passenger(30_000, from, to)
  for second in 0..1800 { _ = tower.add_passenger(second * 1000, crowd_from, crowd_to) }

  // The 30 people who came earlier need 15 trips, of at most a minute each.
  tower.advance_to(1_100_000)
  expect tower.journey(lone)?.stage == :delivered
}

test "a crowd doesn't starve a floor by filling a car that stops to let someone out" {
  var tower = small_tower([spec_serving(ten_floors, 4)], [])
  lone = tower.add_passenger(0, 4, 0)
  for second in 0..300 {
    now_ms = second * 1000
    tower.advance_to(now_ms)
    _ = tower.add_passenger(now_ms, 6, 0)

    // Whenever the car is at the lobby, two people come to floor 9. One stays aboard past the
    // crowd.
    if tower.car(0)?.height_mm == 0 and tower.waiting_at(9) == 0 {
      for to in [6, 0] { _ = tower.add_passenger(now_ms, 9, to) }
    }
  }

  expect tower.journey(lone)?.stage == :delivered
}

test "latecomers to a car that's loading don't take the place of an overdue call" {
  var tower = small_tower_with(1, 2, panels_on_either(4, 8))
  lone = tower.add_passenger(5000, 4, 0)
  _ = tower.add_passenger(0, 8, 0)
  for k in 0..100 {
    for start_ms in [18_000, 38_000] { _ = tower.add_passenger(start_ms + 45_600 * k, 8, 0) }
  }

  // The call is overdue after a minute, and a round trip takes less than another.
  tower.advance_to(6_000_000)
  expect wait_of(tower, lone) < 120_000
  expect tower.undelivered() == 0
}

test "a carful that comes each time the doors open doesn't take the place of an overdue call" {
  var tower = small_tower_with(1, 13, panels_on_either(4, 8))
  lone = tower.add_passenger(5000, 4, 0)
  _ = tower.add_passenger(0, 8, 0)
  var was_shut = true
  for time_ms in 0..600_000 by 50 {
    tower.advance_to(time_ms)
    car = tower.car(0) else panic("no such car")
    if was_shut and car.doors is not :closed {
      // One person calls the car back up, and twelve more come as it opens for them.
      for _ in 0..if car.stop == 8 { 12 } else { 1 } { _ = tower.add_passenger(time_ms, 8, 0) }
    }

    was_shut = car.doors is :closed
  }

  expect wait_of(tower, lone) < 150_000
}

// Some people who come once in every period, at `offset_ms` from its start.
data Party { offset_ms: Int, from: Int, to: Int, people: Int }

fn add_parties(edit tower: Tower, start_ms: Int, parties: [Party]) {
  for party in parties {
    for _ in 0..party.people {
      _ = tower.add_passenger(start_ms + party.offset_ms, party.from, party.to)
    }
  }
}

fn run_period(edit tower: Tower, period_ms: Int, parties: [Party]) {
  add_parties(edit tower, tower.now_ms(), parties)
  tower.advance_to(tower.now_ms() + period_ms)
}

test "cars that are delayed in turn don't pass an overdue call between them for ever" {
  (capacity, period_ms, first, second) = each(
    (2, 14_000, (1000, 1, 0, 1), (1000, 0, 1, 2)),
    (4, 22_000, (0, 2, 0, 4), (7000, 1, 2, 4)),
    (13, 13_000, (2000, 2, 1, 13), (6000, 0, 2, 11)),
  )
  parties =
    [first, second].map(((offset_ms, from, to, people)) => Party { offset_ms, from, to, people })
  var tower = small_tower_with(2, capacity, panels_on_either(9, first.1))
  lone = tower.add_passenger(60_000, 9, 0)
  while tower.now_ms() < 900_000 { run_period(edit tower, period_ms, parties) }
  expect tower.journey(lone)?.stage == :delivered
}

test "cars don't pass an overdue call between them for ever when the first that was sent is held" {
  parties = [
    Party { offset_ms: 2000, from: 2, to: 1, people: 13 },
    Party { offset_ms: 6000, from: 0, to: 2, people: 11 },
  ]
  var tower = small_tower_with(3, 13)
  lone = tower.add_passenger(6000, 9, 0)
  for start_ms in 0..900_000 by 13_000 { add_parties(edit tower, start_ms, parties) }
  tower.advance_to(67_000)
  tower.hold_doors(1, 3_600_000)
  tower.advance_to(900_000)
  expect wait_of(tower, lone) < 240_000
}

test "doors that are held a second at a time don't keep a call from an idle car" {
  var tower = small_tower_with(2, 4)

  // One car parks on floor 9, and the other opens in the lobby.
  _ = tower.add_passenger(0, 9, 8)
  _ = tower.add_passenger(0, 9, 8)
  _ = tower.add_passenger(0, 0, 5)
  lone = tower.add_passenger(100_000, 1, 3)
  for time_ms in 1000..600_000 by 1000 {
    tower.advance_to(time_ms)
    tower.hold_doors(1, 1000)
  }

  expect wait_of(tower, lone) < 90_000
}

test "short holds don't pass someone at a panel from car to car for ever" {
  var tower = small_tower_with(2, 4, [4])
  lone = tower.add_passenger(30_000, 4, 9)

  // Each car is held in the lobby, so they're told the other one just before it would come.
  for time_ms in 0..900_000 by 1000 {
    tower.advance_to(time_ms)
    _ = tower.add_passenger(time_ms, 0, 9)
    for index in 0..2 {
      car = tower.car(index) else panic("no such car")
      if car.doors is :opening and car.stop == 0 { tower.hold_doors(index, 0) }
    }
  }

  expect wait_of(tower, lone) < 300_000
}

test "cars that are fetched in turn don't keep a call from one that never is" {
  quick = ten_floor_car(4)
  var tower = small_tower([quick, quick, slow(quick)], each<List<Int>>([], [9]))

  // Earlier passengers have the idle cars park in the lobby.
  for _ in 0..10 { _ = tower.add_passenger(0, 0, 1) }
  lone = tower.add_passenger(100_000, 9, 0)

  // Each quick car is fetched to floor 1 as it nears them, so the two are never held together.
  for time_ms in 0..1_800_000 by 1000 {
    tower.advance_to(time_ms)
    for index in 0..2 {
      car = tower.car(index) else panic("no such car")
      if car.stop == 9 and car.height_mm > 20_000 and car.fetched_to is none {
        tower.fetch_car(index, 1, 0)
      }
    }
  }

  expect wait_of(tower, lone) < 400_000
}

test "one fetched car doesn't keep a call from another that's held at the same times" {
  var tower = small_tower([ten_floor_car(4), CarSpec { ..ten_floor_car(4), speed_mm_s: 550 }], [])
  lone = tower.add_passenger(60_000, 9, 0)
  for time_ms in 0..900_000 by 1000 {
    tower.advance_to(time_ms)
    phase_ms = time_ms % 33_000
    if phase_ms == 0 { _ = tower.add_passenger(time_ms, 0, 1) }
    if phase_ms == 4000 {
      tower.fetch_car(0, 1, 1400) catch :already_fetched {}
    }

    if phase_ms <= 27_000 {
      tower.hold_doors(1, 1000) catch :doors_closed {}
    }
  }

  expect wait_of(tower, lone) < 400_000
}

// A porter who wants the same car once in every period, at `offset_ms` from its start.
data Porter { car: Int, offset_ms: Int, period_ms: Int, floor: Int, hold_ms: Int = 5000 }

fn give_due_keys(edit tower: Tower, porters: [Porter]) {
  for porter in porters {
    if tower.now_ms() % porter.period_ms != porter.offset_ms { continue }
    tower.fetch_car(porter.car, porter.floor, porter.hold_ms) catch :already_fetched {}
  }
}

// In every 20 s, someone comes to the lobby for `to`, and a second later car 1's doors are held.
data Lobby { offset_ms: Int, to: Int, hold_ms: Int }

fn run_ten_minutes(edit tower: Tower, porters: [Porter], lobby_traffic: Lobby? = none) {
  for time_ms in 0..=600_000 by 1000 {
    tower.advance_to(time_ms)
    give_due_keys(edit tower, porters)
    lobby = lobby_traffic else continue
    if time_ms % 20_000 == lobby.offset_ms { _ = tower.add_passenger(time_ms, 0, lobby.to) }
    if time_ms % 20_000 == lobby.offset_ms + 1000 {
      tower.hold_doors(1, lobby.hold_ms) catch :doors_closed {}
    }
  }
}

fn office_car_that_skips(floor: Int) -> CarSpec {
  office_car(13, all_floors.filter(other => other != floor))
}

test "someone behind a person who depends on fetched cars takes one that's never fetched" {
  var tower = office([office_car(), office_car(), slow(office_car_that_skips(3))], all_floors)
  ahead = each(1, 40)
  for _ in 0..ahead { _ = tower.add_passenger(0, 12, 3) }
  bob = tower.add_passenger(1000, 12, 0)
  porters: List<Porter> = [
    Porter { car: 0, floor: 2, offset_ms: 2000, period_ms: 20_000 },
    Porter { car: 1, floor: 2, offset_ms: 12_000, period_ms: 20_000 },
  ]
  run_ten_minutes(edit tower, porters)
  taken = ride(tower, bob)
  expect taken.car == 2
  if ahead == 1 { expect taken.wait_ms == 122_400 and taken.car_changes == 4 }
}

test "someone behind a person who depends on a fetched car takes another, though it's often held" {
  var tower = office([office_car(), office_car_that_skips(3)], all_floors)
  _ = tower.add_passenger(0, 12, 3)
  bob = tower.add_passenger(1000, 12, 0)
  porter = Porter { car: 0, floor: 1, offset_ms: 10_000, period_ms: 40_000 }
  run_ten_minutes(edit tower, [porter], Lobby { offset_ms: 0, to: 4, hold_ms: 1000 })
  taken = ride(tower, bob)
  expect taken.car == 1 and taken.wait_ms == 133_250 and taken.car_changes == 5
}

test "someone takes a car that's never fetched, though it's held whenever theirs is" {
  var tower = office([office_car(), office_car()], all_floors)
  bob = tower.add_passenger(1000, 12, 0)
  porter = Porter { car: 0, floor: 2, offset_ms: 11_000, period_ms: 20_000 }
  run_ten_minutes(edit tower, [porter], Lobby { offset_ms: 9000, to: 1, hold_ms: 7000 })
  taken = ride(tower, bob)
  expect taken.car == 1 and taken.waiting_since_ms == 1000 and not taken.was_left_behind
  expect taken.wait_ms == 252_150 and taken.car_changes == 5
}

fn add_stray(edit tower: Tower, arrival_ms: Int, edit rng: random.Rng) {
  trip = rng.sample(ten_floors, 2)
  _ = tower.add_passenger(arrival_ms, trip[0], trip[1])
}

// Adds a lone passenger, and half an hour of parties who come at regular times.
fn add_steady_traffic(edit tower: Tower, capacity: Int, edit rng: random.Rng) {
  add_stray(edit tower, 60_000, edit rng)

  period_ms = (5 + rng.below(60)) * 1000
  busy_floors = ten_floors[..2 + rng.below(9)]
  var parties = List<Party>()
  for _ in 0..1 + rng.below(4) {
    trip = rng.sample(busy_floors, 2)
    people = 1 + rng.below(capacity)
    parties.push(Party { offset_ms: rng.below(period_ms), from: trip[0], to: trip[1], people })
  }

  for period in 0..1_800_000.ceil_div(period_ms) {
    add_parties(edit tower, period * period_ms, parties)
  }
}

// Each wait ends within three sweeps of being both the longest and overdue, or of `start_ms`.
fn check_waits(tower: Tower, capacity: Int, start_ms: Int) {
  // At worst a car takes 4 s to reach each floor, works its doors twice there at 5.5 s a time, and
  // changes all its riders, each of whom comes just as the doors' pause ends.
  sweep_ms = ten_floors.size * (4000 + 2 * 5500 + capacity * 3500)
  var turn_ms = start_ms
  for first in first_rides(tower).sorted_by(one => one.waiting_since_ms) {
    end_ms = first.waiting_since_ms + first.wait_ms
    expect end_ms <= max(turn_ms, first.waiting_since_ms + 60_000) + 3 * sweep_ms
    turn_ms = max(turn_ms, end_ms)
  }
}

test "in any steady traffic, the longest wait ends within three sweeps of being overdue" (
  seed: u32,
) {
  set_time_limit(120s)
  var rng = random.new(seed)
  capacity = 1 + rng.below(4)
  panels = if each(false, true) { random_panels(edit rng) } else { [] }
  var tower = small_tower_with(1 + rng.below(3), capacity, panels)
  add_steady_traffic(edit tower, capacity, edit rng)
  tower.advance_to(1_900_000)
  check_waits(tower, capacity, 0)
}

test "the longest wait ends within three sweeps when some cars are held, for long or often" (
  seed: u32,
) {
  set_time_limit(120s)
  var rng = random.new(seed)
  capacity = 1 + rng.below(4)
  cars = List.filled_by(2 + rng.below(3), car => car)
  panels = if each(false, true) { random_panels(edit rng) } else { [] }
  var tower = small_tower_with(cars.size, capacity, panels)
  if rng.chance(0.5) { add_steady_traffic(edit tower, capacity, edit rng) }

  // Each of these is caught when it next opens, and is never let go.
  unlucky = rng.sample(cars, 1 + rng.below(cars.size - 1))
  hold_ms = rng.below(if rng.chance(0.5) { 3000 } else { 600_000 })
  var caught = Set<Int>(), last_caught_ms = 0
  for time_ms in rng.below(300_000)..1_900_000 by 1000 {
    tower.advance_to(time_ms)

    // Stray passengers come one at a time, so that none is rescued by a car sent for the next.
    if ten_floors.all(floor => tower.waiting_at(floor) == 0) and rng.chance(0.1) {
      add_stray(edit tower, time_ms, edit rng)
    }

    for car in unlucky {
      tower.hold_doors(car, hold_ms) catch :doors_closed { continue }
      if not caught.has(car) { last_caught_ms = time_ms }
      caught.add(car)
    }
  }

  check_waits(tower, capacity, last_caught_ms)
}

test "the longest wait ends within three sweeps when every car is held briefly on certain floors" (
  seed: u32,
) {
  set_time_limit(120s)
  var rng = random.new(seed)
  capacity = 1 + rng.below(4)
  car_count = 2 + rng.below(3)
  var tower = small_tower_with(car_count, capacity, random_panels(edit rng))
  add_steady_traffic(edit tower, capacity, edit rng)

  chatty = rng.sample(ten_floors, 1 + rng.below(ten_floors.size))
  for time_ms in 0..1_900_000 by 1000 {
    tower.advance_to(time_ms)
    for index in 0..car_count {
      car = tower.car(index) else panic("no such car")
      if car.doors is :opening and chatty.has(car.stop) { tower.hold_doors(index, 0) }
    }
  }

  check_waits(tower, capacity, 0)
}

test "the longest wait ends within three sweeps when some cars are fetched again and again" (
  seed: u32,
) {
  set_time_limit(120s)
  var rng = random.new(seed)
  capacity = 1 + rng.below(4)
  car_count = 2 + rng.below(3)
  panels = if rng.chance(0.5) { random_panels(edit rng) } else { [] }
  var tower = small_tower_with(car_count, capacity, panels)
  add_steady_traffic(edit tower, capacity, edit rng)

  fetched_count = 1 + rng.below(car_count - 1)
  hold_ms = rng.below(if rng.chance(0.7) { 3000 } else { 600_000 })
  rate = rng.float().powi(3)
  for time_ms in 0..1_900_000 by 1000 {
    tower.advance_to(time_ms)
    for index in 0..fetched_count {
      if not rng.chance(rate) { continue }
      tower.fetch_car(index, rng.below(ten_floors.size), hold_ms) catch :already_fetched {}
    }
  }

  check_waits(tower, capacity, 0)
}

// Cars of any speed. All but the first may skip one of floors 3 and 4.
fn random_cars(edit rng: random.Rng) -> List<CarSpec> {
  var cars: List<CarSpec> = [ten_floor_car(4)]
  for _ in 0..1 + rng.below(3) {
    skipped = rng.sample([3, 4], rng.below(2))
    cars.push(CarSpec {
      ..ten_floor_car(4),
      floors: ten_floors.filter(floor => not skipped.has(floor)),
      speed_mm_s: if rng.chance(0.4) { 2500 } else { 300 + rng.below(1000) },
    })
  }

  cars
}

test "keys keep nobody from a car that's never fetched, whoever is ahead and whenever it's held" (
  seed: u32,
) {
  set_time_limit(120s)
  var rng = random.new(seed)
  cars = random_cars(edit rng)
  var tower = small_tower(cars, if each(true, false) { ten_floors[rng.below(9)..] } else { [] })

  // The first cars are wanted so often, and so low down, that they may never reach the top.
  period_ms = (16 + rng.below(20)) * 1000
  var porters = List<Porter>()
  for car in 0..1 + rng.below(cars.size - 1) {
    offset_ms = rng.below(if rng.chance(0.7) { 4 } else { period_ms / 1000 }) * 1000
    porters.push(Porter {
      car,
      offset_ms,
      period_ms,
      floor: rng.below(3),
      hold_ms: rng.below(4000),
    })
  }

  // These wait up there. Some of them can only use fetched cars, and the rest have to get in.
  var owed = List<Int>()
  for second in 0..1 + rng.below(if rng.chance(0.7) { 4 } else { 10 }) {
    to = 2 + rng.below(3)
    id = tower.add_passenger(60_000 + second * 1000, 9, to)
    if cars[porters.size..].any(car => car.floors.has(to)) { owed.push(id) }
  }

  // Others use the lobby, and hold the remaining cars there for the first part of each period.
  parties: List<Party> = [Party { offset_ms: 0, from: 0, to: 1, people: 1 + rng.below(8) }]
  holding_ms = period_ms - 4000 - rng.below(if rng.chance(0.7) { 6000 } else { period_ms - 4000 })

  // The slowest car needs nearly five minutes for each carload.
  deadline_ms = 600_000 + 300_000 * owed.size.ceil_div(4)
  while owed.any(id => tower.ride(id, 0)?.car is none) {
    now_ms = tower.now_ms()
    expect now_ms < deadline_ms
    if now_ms % period_ms == 0 { add_parties(edit tower, now_ms, parties) }
    give_due_keys(edit tower, porters)
    for car in porters.size..cars.size {
      if now_ms % period_ms <= holding_ms {
        tower.hold_doors(car, 1000) catch :doors_closed {}
      }
    }

    tower.advance_to(now_ms + 1000)
  }
}

fn random_panels(edit rng: random.Rng) -> List<Int> {
  if rng.chance(0.3) { ten_floors } else { rng.sample(ten_floors, 1 + rng.below(ten_floors.size)) }
}

fn first_rides(tower: Tower) -> List<Ride> {
  var rides = List<Ride>()
  while tower.ride(rides.size, 0) is some(first) { rides.push(first) }
  rides
}
