// The porter's key, as a caller sees it. The towers have the office's floors and cars.

import /elevators { Refusal, Tower }
import /tower/building { CarSpec }
import /tower/doors { DoorState }
import /tower/fixtures { slow }
import /tower/reports { CarView }
import /tower/units { max_delay_ms, tick_ms }
import ./offices { all_floors, office, office_car, ride }

// Has a test run with buttons, and with panels.
fn one_car_office() -> Tower { office([office_car()], each<List<Int>>([], all_floors)) }

fn view(tower: Tower, car: Int = 0) -> CarView { tower.car(car) else panic("no such car") }

fn fetch_at(edit tower: Tower, time_ms: Int, floor: Int, hold_ms: Int) {
  tower.advance_to(time_ms)
  tower.fetch_car(0, floor, hold_ms)
}

// Runs until car 0's doors are in that state, and returns the floor and the time.
fn run_until(edit tower: Tower, state: DoorState) -> (Int, Int) {
  while view(tower).doors != state {
    expect tower.now_ms() < 1_000_000
    tower.advance_to(tower.now_ms() + tick_ms)
  }

  (view(tower).stop, tower.now_ms())
}

// The next `count` floors where car 0 opens.
fn next_stops(edit tower: Tower, count: Size) -> List<Int> {
  var floors = List<Int>()
  for _ in 0..count {
    _ = run_until(edit tower, :closed)
    floors.push(run_until(edit tower, :opening).0)
  }

  floors
}

test "a car is fetched and held though nobody comes, and the porter doesn't count toward parking" {
  (hold_ms, shut_ms) = each((30_000, 38_550), (0, 12_050))
  var tower = one_car_office()
  expect view(tower).fetched_to is none
  fetch_at(edit tower, 1000, 2, hold_ms)
  tower.advance_to(6000)
  expect view(tower).fetched_to == 2
  expect run_until(edit tower, :opening) == (2, 6550)
  expect view(tower).fetched_to is none
  expect run_until(edit tower, :open) == (2, 8550)
  expect run_until(edit tower, :closing) == (2, shut_ms - 2000 + tick_ms)
  expect run_until(edit tower, :closed) == (2, shut_ms)

  tower.advance_to(100_000)
  expect view(tower).height_mm == 7600 and view(tower).riders == 0 and tower.undelivered() == 0
}

test "a car that's standing at a key's floor is held at once, and people still get in" {
  var tower = one_car_office()
  fetch_at(edit tower, 0, 0, 20_000)
  expect view(tower).doors is :opening and view(tower).fetched_to is none
  _ = tower.add_passenger(5000, 0, 2)
  tower.advance_to(100_000)
  expect ride(tower, 0).wait_ms == 0 and ride(tower, 0).ride_ms == 24_550
}

test "people take an idle car, and don't sit out a delivery in the one beside it" {
  (floor, arrival_ms, to, wait_ms, ride_ms) =
    each((0, 5000, 2, 2000, 12_050), (5, 500, 0, 12_100, 16_600))
  var tower = office([office_car(), office_car()], [])
  fetch_at(edit tower, 0, floor, 600_000)
  _ = tower.add_passenger(arrival_ms, floor, to)
  tower.advance_to(100_000)
  taken = ride(tower, 0)
  expect taken.car == 1 and taken.wait_ms == wait_ms and taken.ride_ms == ride_ms
}

test "someone who was told a car that a key keeps them out of changes cars after a minute" {
  var tower = office([office_car(), office_car()], all_floors)
  _ = tower.add_passenger(0, 0, 2)
  fetch_at(edit tower, 0, 0, 600_000)
  tower.advance_to(59_000)
  expect ride(tower, 0).told_car == 0 and ride(tower, 0).car is none

  tower.advance_to(100_000)
  taken = ride(tower, 0)
  expect taken.car == 1 and taken.wait_ms == 62_050 and taken.ride_ms == 12_050
  expect taken.car_changes == 1 and not taken.was_left_behind
}

test "even the only car takes nobody until the last 30 s of a key's own time" {
  (key_ms, by_hand_ms, wait_ms, ride_ms) = each(
    (600_000, 0, 565_000, 39_550),
    (30_000, 0, 0, 34_550),
    (5000, 600_000, 0, 605_550),
    (60_000, 600_000, 25_000, 580_550),
  )
  var tower = one_car_office()
  fetch_at(edit tower, 0, 0, key_ms)
  _ = tower.add_passenger(5000, 0, 2)
  tower.advance_to(1000)
  tower.hold_doors(0, by_hand_ms)
  tower.advance_to(700_000)
  taken = ride(tower, 0)
  expect taken.wait_ms == wait_ms and taken.ride_ms == ride_ms and not taken.was_left_behind
}

test "a second key on the same floor keeps people out until 30 s before both are over" {
  (first_ms, again_ms, second_ms, wait_ms) =
    each((60_000, 20_000, 100_000, 85_000), (600_000, 100_000, 5000, 565_000))
  var tower = one_car_office()
  fetch_at(edit tower, 0, 0, first_ms)
  _ = tower.add_passenger(5000, 0, 2)
  fetch_at(edit tower, again_ms, 0, second_ms)
  tower.advance_to(700_000)
  expect ride(tower, 0).wait_ms == wait_ms and ride(tower, 0).ride_ms == 39_550
}

test "someone who got in during a key's hold stays aboard through another, which keeps others out" {
  var tower = one_car_office()
  fetch_at(edit tower, 0, 0, 100_000)
  ann = tower.add_passenger(5000, 0, 2)
  fetch_at(edit tower, 80_000, 0, 100_000)
  bob = tower.add_passenger(85_000, 0, 2)
  tower.advance_to(300_000)
  expect ride(tower, ann).wait_ms == 65_000 and ride(tower, ann).ride_ms == 119_550
  expect ride(tower, bob).wait_ms == 65_000 and ride(tower, bob).ride_ms == 40_550
}

test "those whom a key kept out board as they came, and the rest are left behind as the car shuts" {
  var tower = office([office_car(2)], each<List<Int>>([], all_floors))
  fetch_at(edit tower, 0, 0, 100_000)
  last = tower.add_passenger(7000, 0, 2)
  earlier = [tower.add_passenger(6000, 0, 2), tower.add_passenger(5000, 0, 2)]
  tower.advance_to(101_950)
  expect not ride(tower, last).was_left_behind
  tower.advance_to(102_000)
  expect ride(tower, last).was_left_behind

  tower.advance_to(300_000)
  for id in earlier {
    expect ride(tower, id).wait_ms == 65_000 and ride(tower, id).ride_ms == 39_550
  }

  expect ride(tower, last).wait_ms == 115_600 and ride(tower, last).ride_ms == 12_050
}

test "a key that keeps someone out of their second car adds to that ride's wait" {
  cars = [office_car(13, [0, 6]), office_car(13, all_floors[6..])]
  var tower = office(cars, each<List<Int>>([], all_floors))
  tower.fetch_car(1, 6, 100_000)
  _ = tower.add_passenger(0, 0, 12)
  tower.advance_to(300_000)
  (first, second) = (ride(tower, 0, 0), ride(tower, 0, 1))
  expect first.wait_ms == 2000 and first.ride_ms == 18_150
  expect second.waiting_since_ms == 30_150 and second.wait_ms == 39_850 and second.ride_ms == 45_650
  expect tower.journey(0)?.was_left_behind == false
}

test "a long key stops a car that's loading, and another is sent for the rest" {
  var tower = office([office_car(), office_car()], [])
  for _ in 0..5 { _ = tower.add_passenger(0, 0, 2) }
  fetch_at(edit tower, 3500, 0, 600_000)
  tower.advance_to(10_000)
  expect view(tower, 0).riders == 2 and view(tower, 1).riders == 3
}

test "riders still get out for a long key, and those going further stay aboard" {
  var tower = one_car_office()
  for (from, to) in [(0, 6), (0, 9), (6, 9)] { _ = tower.add_passenger(0, from, to) }
  fetch_at(edit tower, 8000, 6, 100_000)
  expect run_until(edit tower, :opening) == (6, 19_150)
  tower.advance_to(89_150)
  expect tower.journey(0)?.stage == :delivered and view(tower).riders == 1
  tower.advance_to(89_200)
  expect view(tower).riders == 2
}

test "a key comes before the call that the car was sent for" {
  var tower = one_car_office()
  _ = tower.add_passenger(0, 3, 0)
  fetch_at(edit tower, 1000, 10, 10_000)
  expect run_until(edit tower, :opening) == (10, 17_700)
  expect run_until(edit tower, :closed) == (10, 29_700)
  tower.advance_to(100_000)
  expect ride(tower, 0).wait_ms == 44_850 and not ride(tower, 0).was_left_behind
}

test "a key comes before parking, which the car then goes back to" {
  var tower = one_car_office()
  _ = tower.add_passenger(0, 0, 12)
  fetch_at(edit tower, 40_000, 6, 0)
  expect view(tower).stop == 0 and view(tower).velocity_mm_s < 0
  expect next_stops(edit tower, 1) == [6]
  tower.advance_to(100_000)
  expect view(tower).height_mm == 0 and view(tower).doors is :closed
}

test "a car that's being fetched leaves the lobby's parking place to another" {
  var tower = office([CarSpec { ..office_car(), speed_mm_s: 100 }, office_car()], [])
  fetch_at(edit tower, 0, 12, 0)
  _ = tower.add_passenger(1000, 0, 9)
  tower.advance_to(100_000)
  expect view(tower, 0).fetched_to == 12 and view(tower, 1).height_mm == 0
}

test "a rider stays aboard through a key on their way" {
  var tower = one_car_office()
  _ = tower.add_passenger(0, 0, 12)
  fetch_at(edit tower, 7000, 6, 20_000)
  expect run_until(edit tower, :opening) == (6, 18_150)
  tower.advance_to(100_000)
  expect ride(tower, 0).ride_ms == 51_800
}

test "a key doesn't carry a rider past their floor, or away from it" {
  (floor, stops) = each((7, [4, 7, 9]), (12, [4, 9, 12]), (0, [4, 9, 0]))
  var tower = one_car_office()
  for to in [4, 9] { _ = tower.add_passenger(0, 0, to) }
  fetch_at(edit tower, 9000, floor, 0)
  expect next_stops(edit tower, 3) == stops[..]
}

test "a key to a rider's floor makes one stop, where they get out" {
  var tower = one_car_office()
  _ = tower.add_passenger(0, 0, 6)
  fetch_at(edit tower, 7000, 6, 20_000)
  expect run_until(edit tower, :opening) == (6, 18_150)
  expect run_until(edit tower, :closed) == (6, 40_150)
  expect ride(tower, 0).ride_ms == 18_150
}

test "a car that's too fast to brake for a key stops beyond it, stays shut, and comes back" {
  var tower = one_car_office()
  _ = tower.add_passenger(0, 12, 0)
  fetch_at(edit tower, 4000, 2, 0)
  tower.advance_to(4050)
  expect view(tower).height_mm < 7600 and view(tower).stop == 3
  expect next_stops(edit tower, 2) == [2, 12]
}

test "a fetched car with riders still takes those going its way where it lets one out" {
  var tower = one_car_office()
  for (from, to) in [(0, 4), (0, 6), (4, 8), (5, 9), (8, 12)] {
    _ = tower.add_passenger(0, from, to)
  }

  // It doesn't stop for floor 5, and takes nobody on floor 8, where it's left empty.
  fetch_at(edit tower, 9000, 0, 0)
  expect next_stops(edit tower, 4) == [4, 6, 8, 0]
  expect ride(tower, 2).car == 0 and ride(tower, 3).car is none and ride(tower, 4).car is none
}

test "a car that's fetched while open elsewhere finishes that stop, whichever way people go" {
  // The car lets a rider out on floor 6, where someone is waiting for it.
  (to, floor, stops) = each((9, 12, [9, 12]), (9, 0, [9, 0]), (3, 12, [3, 12]), (3, 0, [3, 0]))
  var tower = one_car_office()
  _ = tower.add_passenger(0, 0, 6)
  waiting = tower.add_passenger(0, 6, to)
  fetch_at(edit tower, each(18_150, 20_200, 21_500), floor, 0)
  expect next_stops(edit tower, 2) == stops[..]
  expect ride(tower, waiting).wait_ms == 21_150
}

test "people still get in during a key's hold when the next key has been given" {
  // The hold begins at 11.65 s.
  (hold_ms, wait_ms) = each((40_000, 0), (60_000, 11_650))
  var tower = one_car_office()
  fetch_at(edit tower, 0, 6, hold_ms)
  fetch_at(edit tower, 20_000, each(0, 12), 0)
  _ = tower.add_passenger(30_000, 6, each(3, 9))
  tower.advance_to(30_050 + wait_ms)
  expect ride(tower, 0).car == 0 and ride(tower, 0).wait_ms == wait_ms
}

test "a fetched car's closing doors finish closing, though someone comes" {
  var tower = one_car_office()
  _ = tower.add_passenger(0, 0, 3)
  fetch_at(edit tower, 5000, 6, 0)
  late = tower.add_passenger(5000, 0, 3)
  expect run_until(edit tower, :closed) == (0, 6500)
  expect next_stops(edit tower, 3) == [3, 6, 0]
  expect not ride(tower, late).was_left_behind
}

test "a fetched car that's held empty on its way isn't taking in those who wait there" {
  var tower = office([office_car(), slow(office_car())], all_floors)
  _ = tower.add_passenger(0, 0, 6)
  waiting = tower.add_passenger(0, 6, each(3, 9))
  fetch_at(edit tower, 9000, each(0, 12), 0)
  expect run_until(edit tower, :open).0 == 6 and ride(tower, waiting).told_car == 0
  tower.hold_doors(0, 600_000)
  tower.advance_to(200_000)
  expect ride(tower, waiting).car == 1
}

test "a bad key is refused, and changes nothing" {
  (car, floor, hold_ms, refusal) = each<(Int, Int, Int, Refusal)>(
    (1, 6, 0, :no_such_car),
    (-1, 6, 0, :no_such_car),
    (0, -1, 0, :no_such_floor),
    (0, 13, 0, :no_such_floor),
    (0, 5, 0, :floor_not_served),
    (0, 6, -1, :bad_delay),
    (0, 0, max_delay_ms + 1, :bad_delay),
  )
  var tower = office([office_car(13, [0, 6, 12])], [])
  before = view(tower)
  expect tower.fetch_car(car, floor, hold_ms) fails reason and reason == refusal
  tower.advance_to(1000)
  expect view(tower) == before and before.doors is :closed
}

expect Refusal.floor_not_served.message() == "the car doesn't serve that floor"
expect Refusal.already_fetched.message() == "the car is already being fetched"

test "a second key is refused until the first one's hold has begun, and then waits for its end" {
  var tower = office([office_car(13, [0, 6, 12])], [])
  fetch_at(edit tower, 0, 6, 30_000)
  expect fetch_at(edit tower, 1000, each(12, 6), 0) fails :already_fetched
  expect view(tower).fetched_to == 6

  expect run_until(edit tower, :open) == (6, 13_650)
  tower.fetch_car(0, 12, 0)
  expect view(tower).fetched_to == 12
  expect run_until(edit tower, :closed) == (6, 43_650)
  expect run_until(edit tower, :opening) == (12, 55_300)
}

test "someone whose car is held by a key is told another once they've waited a minute" {
  var tower = office([office_car(), slow(office_car())], all_floors)
  _ = tower.add_passenger(0, 10, 12)
  expect ride(tower, 0).told_car == 0
  fetch_at(edit tower, 1000, 2, 600_000)
  tower.advance_to(59_000)
  expect ride(tower, 0).told_car == 0
  tower.advance_to(62_000)
  expect ride(tower, 0).told_car == 1

  tower.advance_to(300_000)
  expect tower.journey(0)?.stage == :delivered and ride(tower, 0).car == 1
  expect ride(tower, 0).car_changes == 1 and not ride(tower, 0).was_left_behind
}

test "a key in someone's first minute of waiting doesn't change their car until its hold begins" {
  cars = [200, 50].map(speed_mm_s => CarSpec { ..office_car(), speed_mm_s })
  var tower = office(cars, all_floors)
  _ = tower.add_passenger(0, 3, 0)
  fetch_at(edit tower, 1000, 12, 600_000)
  tower.advance_to(228_000)
  expect view(tower).fetched_to == 12 and ride(tower, 0).told_car == 0
  expect run_until(edit tower, :opening) == (12, 228_200)
  expect ride(tower, 0).told_car == 1
}

test "someone who has waited a minute is told a car afresh as soon as theirs is given a key" {
  (key_ms, floor, told) = each((60_000, 12, 1), (60_000, 4, 0), (59_950, 12, 0))
  cars = [200, 100].map(speed_mm_s => CarSpec { ..office_car(), speed_mm_s })
  var tower = office(cars, all_floors)
  _ = tower.add_passenger(0, 4, 0)
  fetch_at(edit tower, key_ms, floor, 20_000)
  expect ride(tower, 0).told_car == 0
  tower.advance_to(60_050)
  expect ride(tower, 0).told_car == told

  tower.advance_to(400_000)
  taken = ride(tower, 0)
  expect taken.car is not none and taken.waiting_since_ms == 0 and not taken.was_left_behind
}

test "someone who has waited a minute stays with a car that's given a key as it takes them in" {
  crawling = CarSpec { ..office_car(), speed_mm_s: 10 }
  var tower = office([CarSpec { ..office_car(), step_ms: 40_000 }, crawling], [0])
  for _ in 0..3 { _ = tower.add_passenger(0, 0, 12) }
  fetch_at(edit tower, 70_000, 6, max_delay_ms)
  tower.advance_to(100_000)
  expect ride(tower, 2).car == 0 and ride(tower, 2).car_changes == 0
}

test "a call goes to a fetched car only if its key is short enough, at buttons or a panel" {
  (hold_ms, car) = each((0, 0), (600_000, 1))
  cars = [office_car(), slow(office_car())]
  var tower = office(cars, each<List<Int>>([], all_floors))
  fetch_at(edit tower, 0, 6, hold_ms)
  _ = tower.add_passenger(1000, 10, 12)
  tower.advance_to(200_000)
  expect ride(tower, 0).car == car and ride(tower, 0).car_changes == 0
}

test "someone who comes just as a car is fetched is told the same car, whichever call is first" {
  var tower = office([office_car(), slow(office_car())], all_floors)
  is_added_early = each(true, false)
  if is_added_early { _ = tower.add_passenger(3000, 10, 12) }
  fetch_at(edit tower, 3000, each(0, 6), 600_000)
  if not is_added_early { _ = tower.add_passenger(3000, 10, 12) }
  expect ride(tower, 0).told_car == 0

  // A tick later, the key is known.
  _ = tower.add_passenger(3050, 10, 12)
  tower.advance_to(3050)
  expect ride(tower, 1).told_car == 1
}
