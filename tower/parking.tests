import ./fixtures { car_at, car_serving, floor }

fn Parking.record_many(edit self, count: Int, from: Size, to: Size) {
  for _ in 0..count { @record(floor(from), floor(to)) }
}

// Returns each car's floor, supposing that they're all idle.
fn Parking.floors_for(self, cars: [Car]) -> List<Size> {
  idle = List.filled_by(cars.size, car => Spot { car, floor: cars[car].stop })
  @spots_for(idle).sorted_by(spot => spot.car).map(spot => spot.floor.number)
}

test "cars stay where they are until there has been some demand" {
  cars = [car_at(9), car_at(3)]
  expect Parking(cars).floors_for(cars) == [9, 3]
}

test "cars are shared among floors in proportion to demand, without crossing" {
  cars = [car_at(20), car_at(3), car_at(9)]
  var parking = Parking(cars)
  parking.record_many(20, 0, 5)
  parking.record_many(9, 12, 0)
  parking.record_many(1, 7, 0)
  expect parking.floors_for(cars) == [12, 0, 0]
  expect parking.floors_for(cars[..1]) == [0]
}

test "the morning rush is forgotten once the evening's has begun" {
  cars = [car_at(0)]
  var parking = Parking(cars)
  parking.record_many(1000, 0, 5)
  parking.record_many(50, 5, 0)
  expect parking.floors_for(cars) == [0]
  parking.record_many(1, 5, 0)
  expect parking.floors_for(cars) == [5]
}

test "a car isn't parked for passengers that it couldn't take" {
  cars = [car_serving([0, 1, 2]), car_serving([0, 8, 9])]
  var parking = Parking(cars)
  parking.record_many(30, 0, 2)
  parking.record_many(1, 9, 0)
  expect parking.floors_for(cars) == [0, 9]
}
