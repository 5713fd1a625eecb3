import ./fixtures { car_serving, floor, spec_serving }

test "floors have to rise, and may start underground" {
  expect build_floors([-4000, 0, 4000])[2] == Floor { number: 2, height: floor(1).height }
  expect build_floors([0]) fails :too_few_floors
  expect build_floors([0, 4000, each(4000, 3999, max_height_mm + 1)]) fails :bad_height(2)
  expect build_floors([Int.min_value(), 0]) fails :bad_height(0)
}

test "a car's floors may be listed in any order" {
  cars = build_cars(build_floors([0, 4000, 8000]), [spec_serving([2, 0, 2])])
  expect cars[0] == car_serving([0, 2])
}

test "a floor that's listed twice has one panel" {
  floors = build_floors([0, 4000])
  expect build_panels(floors, [0, 0]) == build_panels(floors, [0])
}

test "a bad setting is named, along with its car" {
  floors = build_floors([0, 4000])
  good = spec_serving([0, 1])
  (bad, setting) = each(
    (spec_serving([1, 1]), CarSetting.floors),
    (spec_serving([0, 1, 2]), CarSetting.floors),
    (spec_serving([-1, 0, 1]), CarSetting.floors),
    (CarSpec { ..good, capacity: 0 }, CarSetting.capacity),
    (CarSpec { ..good, speed_mm_s: max_speed_mm_s + 1 }, CarSetting.speed_mm_s),
    (CarSpec { ..good, acceleration_mm_s2: 0 }, CarSetting.acceleration_mm_s2),
    (CarSpec { ..good, door_ms: 0 }, CarSetting.door_ms),
    (CarSpec { ..good, dwell_ms: -1 }, CarSetting.dwell_ms),
    (CarSpec { ..good, step_ms: Int.max_value() }, CarSetting.step_ms),
  )
  expect build_cars(floors, [good, bad]) fails :bad_car(problem)
    and problem == BadCar { car: 1, setting }
  expect build_cars(floors, []) fails :no_cars
}

expect BadTower.bad_car(BadCar { car: 3, setting: :door_ms }).message()
  == "car 3's door_ms is out of range"
