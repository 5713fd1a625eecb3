// Towers with destination panels, as a caller sees them. They have the office's floors and cars.

import random
import /elevators { Tower }
import /tower/building { BadTower, CarSpec }
import /tower/fixtures { slow }
import /tower/reports { Ride }
import ./offices { all_floors, office, office_car, ride }

test "a panel on a floor that doesn't exist is refused" {
  floor = each(13, -1, Int.min_value())
  expect office([office_car()], [0, floor]) fails :bad_panel(named) and named == floor
}

expect BadTower.bad_panel(13).message() == "the tower has no floor 13 to put a panel on"

test "someone is told a car as they come, and a lone trip takes as long as with buttons" {
  has_panels = each(true, false)
  var tower = office([office_car()], if has_panels { all_floors } else { [] })
  _ = tower.add_passenger(1000, 2, 0)
  tower.advance_to(950)
  expect ride(tower, 0).told_car is none and tower.waiting_for(2, 0) == 0

  told: Int? = if has_panels { 0 } else { none }
  for time_ms in [1000, 1100] {
    tower.advance_to(time_ms)
    expect ride(tower, 0).told_car == told
    expect tower.waiting_for(2, 0) == Int(has_panels) and tower.waiting_at(2) == 1
  }

  tower.advance_to(60_000)
  expect ride(tower, 0) == Ride {
    from: 2,
    to: 0,
    waiting_since_ms: 1000,
    wait_ms: 7550,
    ride_ms: 12_050,
    car: 0,
    was_left_behind: false,
    told_car: told,
  }
}

test "there's no queue for a floor or a car that doesn't exist" {
  (floor, car) = each((-1, 0), (13, 0), (0, -1), (0, 1))
  expect office([office_car()], [0]).waiting_for(floor, car) is none
}

test "people for the same floor ride together" {
  var tower = office([office_car(4), office_car(4)], each<List<Int>>([0], [0, 0]))
  floors = [3, 12, 12, 3, 3, 12, 12, 3]
  for to in floors { _ = tower.add_passenger(0, 0, to) }
  expect tower.waiting_for(0, 0) == 4 and tower.waiting_for(0, 1) == 4 and tower.waiting_at(0) == 8

  tower.advance_to(60_000)
  for id, to in floors {
    (car, ride_ms) = if to == 3 { (0, 16_600) } else { (1, 30_250) }
    taken = ride(tower, id)
    expect taken.told_car == car and taken.car == car and taken.ride_ms == ride_ms
    expect taken.wait_ms == 2000 + id / 2 * 1000 and not taken.was_left_behind
  }
}

test "nobody steps into another car, though it stands open with room" {
  var tower = office([office_car(), office_car()], [0])
  for to in [3, 12, 12, 12, 12] { _ = tower.add_passenger(0, 0, to) }
  tower.advance_to(1000)
  tower.hold_doors(0, 50_000)
  tower.advance_to(4000)
  expect tower.car(0)?.doors == :open and tower.car(0)?.riders == 1
  expect tower.waiting_for(0, 1) == 2

  tower.advance_to(200_000)
  for id in 1..5 { expect ride(tower, id).car == 1 }
}

test "after a transfer's walk, a panel tells a car for the next ride" {
  var tower = office([office_car(13, [0, 6]), office_car(13, all_floors[6..])], [6])
  _ = tower.add_passenger(0, 0, 12)
  tower.advance_to(30_000)
  expect tower.journey(0)?.stage == :walking and ride(tower, 0, 1).told_car is none
  tower.advance_to(30_250)
  expect ride(tower, 0, 1).told_car == 1

  tower.advance_to(60_000)
  expect ride(tower, 0, 0).told_car is none
  for index in 0..2 {
    expect ride(tower, 0, index).wait_ms == 2000 and ride(tower, 0, index).ride_ms == 18_150
  }
}

test "someone who is left behind may be told the same car, which isn't a change" {
  var tower = office([office_car(2)], [0])
  for _ in 0..3 { _ = tower.add_passenger(0, 0, 5) }
  tower.advance_to(100_000)
  for id, wait_ms in [2000, 3000, 37_200] {
    taken = ride(tower, id)
    expect taken.told_car == 0 and taken.car_changes == 0
    expect taken.wait_ms == wait_ms and taken.was_left_behind == (id == 2)
  }
}

test "someone who is left behind and told another car boards it ahead of those who came later" {
  var tower = office([office_car(2, [0, 5]), office_car(2)], [0])
  _ = tower.add_passenger(0, 0, 12)
  for _ in 0..2 { _ = tower.add_passenger(10_000, 0, 5) }
  left = tower.add_passenger(10_000, 0, 5)
  later = tower.add_passenger(60_500, 0, 5)

  // Car 1 is back by the time that car 0 shuts, at 61 s.
  tower.advance_to(14_000)
  tower.hold_doors(0, 45_000)
  tower.advance_to(60_950)
  expect ride(tower, left).told_car == 0 and ride(tower, later).told_car == 1
  tower.advance_to(61_000)
  expect ride(tower, left).told_car == 1 and tower.waiting_for(0, 1) == 2

  tower.advance_to(100_000)
  expect ride(tower, left).wait_ms == 52_500 and ride(tower, later).wait_ms == 3000
  expect ride(tower, left).was_left_behind and ride(tower, left).car_changes == 1
}

test "a full car doesn't leave behind those who were told another" {
  var tower = office([office_car(1), CarSpec { ..office_car(1), door_ms: 9000 }], [0])
  for _ in 0..2 { _ = tower.add_passenger(0, 0, 12) }
  tower.advance_to(7000)
  expect tower.car(0)?.doors == :closed and tower.waiting_for(0, 1) == 1
  expect not ride(tower, 1).was_left_behind
}

fn mean_trip_ms_in_a_rush(panels: [Int]) -> Int {
  var tower = office(List.filled(4, office_car()), panels)
  people = List.filled_by(900, n => n)
  for n in people { _ = tower.add_passenger(2000 * n, 0, 1 + 5 * n % 12) }
  tower.advance_to(4_000_000)
  expect tower.undelivered() == 0
  people.sum(n => ride(tower, n).wait_ms + ride(tower, n).ride_ms) / people.size
}

test "a lobby panel copes with a rush that overwhelms buttons" {
  expect mean_trip_ms_in_a_rush([0]) <= 120_000
  expect (mean_trip_ms_in_a_rush([]) + 50) / 100 == 5781
}

// Car 0 is told to someone on floor 10 at 1 s, and is held in the lobby from 3 s for ten minutes.
fn office_with_a_hold(other_car: CarSpec) -> Tower {
  var tower = office([office_car(), slow(other_car)], all_floors)
  _ = tower.add_passenger(0, 0, 12)
  _ = tower.add_passenger(1000, 10, 12)
  tower.advance_to(3000)
  expect ride(tower, 0).told_car == 0 and ride(tower, 1).told_car == 0
  tower.hold_doors(0, 600_000)
  tower
}

test "someone whose car is held is told another once they've waited a minute" {
  var tower = office_with_a_hold(office_car())
  tower.advance_to(61_000)
  expect ride(tower, 1).told_car == 0
  tower.advance_to(61_050)
  expect ride(tower, 1).told_car == 1

  tower.advance_to(600_000)
  expect tower.journey(1)?.stage == :delivered
  taken = ride(tower, 1)
  expect taken.car == 1 and taken.waiting_since_ms == 1000
  expect taken.car_changes == 1 and not taken.was_left_behind
}

test "someone whose car is held isn't told another that doesn't serve both their floors" {
  var tower = office_with_a_hold(office_car(13, each<List<Int>>([0, 10, 11], [0, 11, 12])))
  tower.advance_to(700_000)
  expect ride(tower, 1).car == 0 and ride(tower, 1).car_changes == 0
}

test "someone whose car is held isn't told another that's held too, until its doors shut" {
  var tower = office_with_a_hold(office_car())
  _ = tower.add_passenger(3000, 0, 1)
  tower.advance_to(4000)
  tower.hold_doors(1, 100_000)
  tower.advance_to(105_950)
  expect ride(tower, 1).told_car == 0
  tower.advance_to(106_000)
  expect ride(tower, 1).told_car == 1
}

test "those whom a held car is taking in stay with it, and those that it has no room for don't" {
  crawling = CarSpec { ..office_car(), speed_mm_s: 10 }
  var tower = office([CarSpec { ..office_car(3), step_ms: 40_000 }, crawling], [0])
  for _ in 0..4 { _ = tower.add_passenger(0, 0, 12) }
  tower.advance_to(1000)
  tower.hold_doors(0, 600_000)

  tower.advance_to(100_000)
  expect ride(tower, 2).car == 0 and ride(tower, 2).wait_ms == 82_000
  expect ride(tower, 3).car == 1 and ride(tower, 3).wait_ms < 63_000
}

test "a held car that's still letting riders out counts as taking them in" {
  crawling = CarSpec { ..office_car(), speed_mm_s: 10 }
  var tower = office([CarSpec { ..office_car(2), step_ms: 20_000 }, crawling], all_floors)
  for _ in 0..2 { _ = tower.add_passenger(0, 0, 5) }
  waiting = tower.add_passenger(0, 5, each(0, 12))
  tower.advance_to(57_000)
  expect tower.car(0)?.stop == 5 and tower.car(0)?.riders == 2
  tower.hold_doors(0, 600_000)

  tower.advance_to(120_000)
  expect ride(tower, waiting).car == 0 and ride(tower, waiting).wait_ms > 60_000
  expect ride(tower, waiting).car_changes == 0
}

test "someone who comes just as doors are held is told the same car, whichever call is first" {
  var tower = office([office_car(), slow(office_car())], all_floors)
  is_added_early = each(true, false)
  _ = tower.add_passenger(0, 0, 12)
  if is_added_early { _ = tower.add_passenger(3000, 10, 12) }
  tower.advance_to(3000)
  tower.hold_doors(0, 600_000)
  if not is_added_early { _ = tower.add_passenger(3000, 10, 12) }
  expect ride(tower, 1).told_car == 0

  // A tick later, the hold is known.
  _ = tower.add_passenger(3050, 10, 12)
  tower.advance_to(3050)
  expect ride(tower, 2).told_car == 1
}

// Car 1 serves every floor, or all but the top.
fn two_cars(is_zoned: Bool) -> List<CarSpec> {
  [office_car(), office_car(13, all_floors[..if is_zoned { 12 } else { 13 }])]
}

test "a panel counts those who came to buttons earlier in the same tick" {
  (crowd_ms, ann_ms) = each((1010, 1040), (0, 0))
  (people, is_zoned) = each((13, false), (100, true))
  var tower = office(two_cars(is_zoned), [1])
  for _ in 0..people { _ = tower.add_passenger(crowd_ms, 0, 12) }
  ann = tower.add_passenger(ann_ms, 1, 8)
  tower.advance_to(60_000)
  expect ride(tower, ann).told_car == 1 and ride(tower, ann).wait_ms / 100 == 59
}

test "a panel doesn't count those who come to buttons at the same moment and are added later" {
  var tower = office([office_car(), office_car()], [1])
  ann = tower.add_passenger(0, 1, 8)
  crowd = List.filled_by(13, _ => tower.add_passenger(0, 0, 12))
  tower.advance_to(100_000)
  taken = ride(tower, ann)
  expect taken.told_car == 0 and taken.wait_ms == 5900 and taken.ride_ms == 19_650
  for id in crowd { expect ride(tower, id).car == 1 }
}

test "whenever a crowd came to buttons, someone who comes after it gets a car that it leaves idle" (
  seed: u32,
) {
  var rng = random.new(seed)
  trip = rng.sample(all_floors[1..], 2)
  capacity = 1 + rng.below(13)
  cars = List.filled(2 + rng.below(3), office_car(capacity))
  var crowded = office(cars, [trip[0]]), quiet = office(cars, [trip[0]])

  // The crowd fills some of the cars. It comes in two parts, and she may come with the second.
  people = capacity * (1 + rng.below(cars.size - 1))
  (early, second_ms) = (rng.below(people), rng.below(1500))
  for n in 0..people {
    _ = crowded.add_passenger(if n < early { 0 } else { second_ms }, 0, 1 + rng.below(12))
  }

  arrival_ms = second_ms + rng.below(2) * rng.below(1000)
  ann = crowded.add_passenger(arrival_ms, trip[0], trip[1])
  alone = quiet.add_passenger(arrival_ms, trip[0], trip[1])
  crowded.advance_to(60_000)
  quiet.advance_to(60_000)
  expect ride(crowded, ann).wait_ms == ride(quiet, alone).wait_ms
}

test "a queue at buttons that needs several carloads counts against its car" {
  var tower = office(two_cars(is_zoned: true), [9])
  for _ in 0..100 { _ = tower.add_passenger(0, 0, 12) }
  for _ in 0..9 { _ = tower.add_passenger(1000, 10, 7) }
  lone = tower.add_passenger(5000, 9, 11)
  tower.advance_to(65_000)
  expect ride(tower, lone).told_car == 1 and ride(tower, lone).car == 1
}

test "nobody at a panel waits out a long queue at buttons while a less busy car could take them" (
  seed: u32,
) {
  var rng = random.new(seed)
  floors = rng.sample(all_floors[1..12], 4)
  crowded_cars = 1 + rng.below(2)
  cars = List.filled(crowded_cars, office_car()) + [office_car(13, all_floors[..12])]
  var tower = office(cars, [floors[0]])

  // The last car is no use to the crowd, and has up to a carload of its own.
  for _ in 0..crowded_cars * (65 + rng.below(100)) { _ = tower.add_passenger(0, 0, 12) }
  for _ in 0..rng.below(14) { _ = tower.add_passenger(1000, floors[2], floors[3]) }
  arrival_ms = 1000 + rng.below(20_000)
  lone = tower.add_passenger(arrival_ms, floors[0], floors[1])

  // That's time for any car to finish one round trip and reach them.
  tower.advance_to(arrival_ms + 150_000)
  expect ride(tower, lone).car is not none
}
