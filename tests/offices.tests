// The office's floors and cars, for the tests in this folder.

import /elevators { Tower }
import /tower/building { CarSpec }
import /tower/reports { Ride }

pub const all_floors: List<Int> = List.filled_by(13, number => number)

pub fn office_car(capacity: Int = 13, floors: [Int] = all_floors) -> CarSpec {
  CarSpec {
    floors,
    capacity,
    speed_mm_s: 2500,
    acceleration_mm_s2: 1000,
    door_ms: 2000,
    dwell_ms: 1500,
    step_ms: 1000,
  }
}

pub fn office(cars: [CarSpec], panels: [Int]) -> Tower {
  Tower.with_panels(all_floors.map(number => number * 3800), cars, 10_000, panels)
}

pub fn ride(tower: Tower, passenger: Int, index: Int = 0) -> Ride {
  tower.ride(passenger, index) else panic("no such ride")
}
