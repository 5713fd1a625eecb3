// Tries to keep one passenger waiting for ever, with a stream of others who come at just the wrong
// times.

import /elevators { Tower }
import /tower/building { CarSpec }

// Ten floors 4 m apart, with cars that serve them all.
fn office_tower(car_count: Size, capacity: Int) -> Tower {
  floors = List.filled_by(10, number => number)
  car = CarSpec {
    floors,
    capacity,
    speed_mm_s: 2500,
    acceleration_mm_s2: 1000,
    door_ms: 2000,
    dwell_ms: 1500,
    step_ms: 1000,
  }

  Tower(floors.map(number => number * 4000), List.filled(car_count, car), 0)
}

fn wait_of(tower: Tower, passenger: Int) -> Int {
  tower.journey(passenger)?.wait_ms else panic("no such passenger")
}

test "latecomers to a car that's loading don't take the place of an overdue call" {
  var tower = office_tower(1, 2)
  lone = tower.add_passenger(5000, 4, 0)
  _ = tower.add_passenger(0, 8, 0)
  for k in 0..100 {
    for start_ms in [18_000, 38_000] { _ = tower.add_passenger(start_ms + 45_600 * k, 8, 0) }
  }

  // The call is overdue after a minute, and a round trip takes less than another.
  tower.advance_to(6_000_000)
  expect wait_of(tower, lone) < 120_000
  expect tower.undelivered() == 0
}

test "nor does a carful that comes each time the doors open" {
  var tower = office_tower(1, 13)
  lone = tower.add_passenger(5000, 4, 0)
  _ = tower.add_passenger(0, 8, 0)
  var was_shut = true
  for time_ms in 0..600_000 by 50 {
    tower.advance_to(time_ms)
    car = tower.car(0) else panic("no such car")
    if was_shut and car.doors is not :closed {
      // One person calls the car back up, and twelve more come as it opens for them.
      for _ in 0..if car.stop == 8 { 12 } else { 1 } { _ = tower.add_passenger(time_ms, 8, 0) }
    }

    was_shut = car.doors is :closed
  }

  expect wait_of(tower, lone) < 150_000
}
