// Floors and cars that several modules' tests use.

import ./building { CarSpec }
import ./car { Car, Key, Rider }
import ./doors { DoorTiming }
import ./floor { Floor }
import ./landings { Landings, Waiter }
import ./units { Delay, acceleration_unit, nanometers_per_mm, speed_unit }

// Floors are 4 m apart.
pub fn floor(number: Size) -> Floor { Floor { number, height: number * 4000 * nanometers_per_mm } }

// It does 2 m/s and 1 m/s², so a trip of n floors takes 2n + 2 seconds.
pub fn car_serving(numbers: [Size], capacity: Size = 2) -> Car {
  timing = DoorTiming { travel_ms: 2000, dwell_ms: 3000, step_ms: 1000 }
  Car(capacity, numbers.map(floor), 2000 * speed_unit, 1000 * acceleration_unit, timing)
}

// An empty car that serves floors 0 to 20.
pub fn car_at(number: Size, capacity: Size = 2) -> Car {
  var car = car_serving(List<Size>.filled_by(21, i => i), capacity)
  expect car.accept_stop(floor(number))
  while not car.drive.is_at_rest() { car.tick() }
  car
}

// A car that has just taken on a rider for each of `destinations`, and closed its doors.
pub fn loaded_car(number: Size, destinations: [Size], capacity: Size = 2) -> Car {
  var car = car_at(number, capacity)
  expect car.answer(floor(number).direction_to(floor(destinations[0])))
  for passenger, destination in destinations {
    while not car.is_ready_to_board() { car.tick() }
    expect car.let_in(Rider { passenger, floor: floor(destination) })
  }

  while not car.doors.are_closed() { car.tick() }
  car
}

pub fn fetched(take car: Car, number: Size, hold_ms: Delay = 30_000) -> Car {
  car.fetch(Key { floor: floor(number), hold_ms }, 0)
  car
}

// Each trip is (since_ms, from, to), and its passenger is numbered by its position.
pub fn landings_with(cars: [Car], trips: [(Int, Size, Size)]) -> Landings {
  var landings = Landings.new()
  for passenger, (since_ms, from, to) in trips {
    _ = landings.join(cars, floor(from), Waiter { passenger, since_ms, to: floor(to) })
  }

  landings
}

// The same car as `car_serving`, as a caller would describe it.
pub fn spec_serving(floors: [Int], capacity: Int = 2) -> CarSpec {
  CarSpec {
    floors,
    capacity,
    speed_mm_s: 2000,
    acceleration_mm_s2: 1000,
    door_ms: 2000,
    dwell_ms: 3000,
    step_ms: 1000,
  }
}

pub fn slow(take car: CarSpec) -> CarSpec { CarSpec { ..car, speed_mm_s: 500 } }
