// Towers with destination panels, as a caller sees them. They have the office's floors and cars.

import /elevators { Tower }
import /tower/building { BadTower, CarSpec }

const all_floors: List<Int> = List.filled_by(13, number => number)

fn office_car(capacity: Int = 13, floors: [Int] = all_floors) -> CarSpec {
  CarSpec {
    floors,
    capacity,
    speed_mm_s: 2500,
    acceleration_mm_s2: 1000,
    door_ms: 2000,
    dwell_ms: 1500,
    step_ms: 1000,
  }
}

fn office(cars: [CarSpec], panels: [Int]) -> Tower {
  Tower.with_panels(all_floors.map(number => number * 3800), cars, 10_000, panels)
}

test "a panel on a floor that doesn't exist is refused" {
  floor = each(13, -1, Int.min_value())
  expect office([office_car()], [0, floor]) fails :bad_panel(named) and named == floor
}

expect BadTower.bad_panel(13).message() == "the tower has no floor 13 to put a panel on"
