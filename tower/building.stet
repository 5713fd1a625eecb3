// Checks the caller's description of a tower, and turns it into floors and cars.

import ./car { Car }
import ./doors { DoorTiming }
import ./floor { Floor }
import ./units { max_acceleration_mm_s2, max_delay_ms, max_height_mm, max_speed_mm_s }

export const max_capacity = 1_000_000

pub data CarSpec {
  floors: List<Int>,        // The numbers of the floors that it serves, in any order.
  capacity: Int,            // In people.
  speed_mm_s: Int,          // Its top speed.
  acceleration_mm_s2: Int,  // It brakes at the same rate.
  door_ms: Int,             // For the doors to open, or to close.
  dwell_ms: Int,            // How long the doors stay open after the last person. It may be 0.
  step_ms: Int,             // For one person to step in or out.
}

pub type CarSetting =
  | floors
  | capacity
  | speed_mm_s
  | acceleration_mm_s2
  | door_ms
  | dwell_ms
  | step_ms

pub data BadCar { car: Size, setting: CarSetting }

// `bad_height` and `bad_panel` hold the floor's number.
pub type BadTower =
  | too_few_floors
  | bad_height(Size)
  | no_cars
  | bad_car(BadCar)
  | bad_transfer_time
  | bad_panel(Int)

// Explains the problem in a sentence.
export fn BadTower.message(self) -> Text {
  match self {
    :too_few_floors => "a tower needs at least two floors"
    :bad_height(floor) =>
      "floor {floor} must be above the one before it, and within {max_height_mm} mm of 0"
    :no_cars => "a tower needs at least one car"
    :bad_car(BadCar { car, setting: :floors }) =>
      "car {car} must serve two or more floors, all of them in the tower"
    :bad_car(BadCar { car, setting }) => "car {car}'s {setting.name} is out of range"
    :bad_transfer_time => "transfer_ms must be from 0 to {max_delay_ms}"
    :bad_panel(floor) => "the tower has no floor {floor} to put a panel on"
  }
}

pub spec fn are_at_heights(floors: [Floor], heights_mm: [Int]) -> Bool {
  floors.size == heights_mm.size and every number, floor in floors {
    floor.number == number and floor.height == heights_mm[number] * units.nanometers_per_mm
  }
}

pub fn build_floors(heights_mm: [Int]) -> List<Floor> fails BadTower {
  claim if succeeds { are_at_heights(result, heights_mm) }

  if heights_mm.size < 2 { fail :too_few_floors }

  var floors = List<Floor>()
  for number, mm in heights_mm {
    if not -max_height_mm <= mm <= max_height_mm { fail :bad_height(number) }
    if number > 0 and mm <= heights_mm[number - 1] { fail :bad_height(number) }
    floors.push(Floor { number, height: mm * units.nanometers_per_mm })
  }

  floors
}

pub fn build_panels(floors: [Floor], numbers: [Int]) -> Set<Int> fails BadTower {
  claim fails == any number in numbers { not 0 <= number < floors.size }
  claim if succeeds {
    every number: Int { result.has(number) == numbers.has(number) }
  }

  for number in numbers {
    if not 0 <= number < floors.size { fail :bad_panel(number) }
  }

  Set.of(numbers)
}

pub fn build_cars(floors: [Floor], specs: [CarSpec]) -> List<Car> fails BadTower {
  if specs.is_empty() { fail :no_cars }

  var cars = List<Car>()
  for index, wanted in specs {
    car = build_car(floors, wanted) catch setting {
      fail BadTower.bad_car(BadCar { car: index, setting })
    }

    cars.push(car)
  }

  cars
}

// Whether the car that the rules are proved for is the one that the caller asked for.
pub spec fn is_built_as(car: Car, wanted: CarSpec, floors: [Floor]) -> Bool {
  car.capacity == wanted.capacity
    and car.drive.top_speed == wanted.speed_mm_s * units.speed_unit
    and car.drive.acceleration == wanted.acceleration_mm_s2 * units.acceleration_unit
    and car.floors == floors.filter(floor => wanted.floors.has(floor.number))
}

fn build_car(floors: [Floor], wanted: CarSpec) -> Car fails CarSetting {
  claim if succeeds { is_built_as(result, wanted, floors) }

  if not wanted.floors.all(number => 0 <= number < floors.size) { fail :floors }
  served = floors.filter(floor => wanted.floors.has(floor.number))
  if served.size < 2 { fail :floors }
  if not 1 <= wanted.capacity <= max_capacity { fail :capacity }
  if not 1 <= wanted.speed_mm_s <= max_speed_mm_s { fail :speed_mm_s }
  if not 1 <= wanted.acceleration_mm_s2 <= max_acceleration_mm_s2 { fail :acceleration_mm_s2 }
  if not 1 <= wanted.door_ms <= max_delay_ms { fail :door_ms }
  if not 0 <= wanted.dwell_ms <= max_delay_ms { fail :dwell_ms }
  if not 1 <= wanted.step_ms <= max_delay_ms { fail :step_ms }

  top_speed = wanted.speed_mm_s * units.speed_unit
  acceleration = wanted.acceleration_mm_s2 * units.acceleration_unit
  timing = DoorTiming {
    travel_ms: wanted.door_ms,
    dwell_ms: wanted.dwell_ms,
    step_ms: wanted.step_ms,
  }

  Car(wanted.capacity, served, top_speed, acceleration, timing)
}
