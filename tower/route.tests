import ./fixtures { car_serving, floor }

fn route(cars: [Car], from: Size, to: Size) -> List<Size>? {
  find_route(cars, 21, floor(from), floor(to)).map(floors => floors.map(each => each.number))
}

test "one ride is preferred to two, and a short transfer to a long one" {
  cars = [car_serving([0, 1, 2, 10]), car_serving([0, 10, 11, 12])]
  expect route(cars, 1, 10) == [1, 10]
  expect route(cars, 2, 12) == [2, 10, 12]
  expect route(cars, 12, 1) == [12, 10, 1]
}

test "a route may begin in the wrong direction, and change cars twice" {
  cars = [car_serving([0, 1, 2]), car_serving([0, 20]), car_serving([15, 16, 20])]
  expect route(cars, 2, 15) == [2, 0, 20, 15]
}

test "floors that no cars link have no route" {
  cars = [car_serving([0, 1]), car_serving([2, 3])]
  expect route(cars, 0, each(3, 4)) is none
}

type SmallFloor = Int where 0 <= it < 6

// Tries every route that visits no floor twice, and returns the least (rides, floors traveled).
fn best_by_trial(cars: [Car], visited: [Size], to: Size) -> (Int, Int)? {
  here = visited[visited.size - 1]
  if here == to { return (0, 0) }

  var outcomes = List<(Int, Int)>()
  for next in 0..6 {
    if visited.has(next) or not is_one_ride(cars, here, next) { continue }
    if best_by_trial(cars, visited + [next], to) is some((rides, length)) {
      outcomes.push((rides + 1, length + (next - here).abs()))
    }
  }

  outcomes.min()
}

fn is_one_ride(cars: [Car], from: Size, to: Size) -> Bool {
  cars.any(car => car.floors.has(floor(from)) and car.floors.has(floor(to)))
}

test "the route is as good as the best of all routes" (served: [[SmallFloor; 3]; 3]) {
  cars = served.map(numbers => car_serving(Set.of(numbers.map(n => Size(n))).keys().sorted()))
  for from in 0..6 {
    for to in 0..6 {
      best = best_by_trial(cars, [from], to)
      found = route(cars, from, to) else {
        expect best is none
        continue
      }

      var length = 0
      for i in 1..found.size {
        expect is_one_ride(cars, found[i - 1], found[i])
        length += (found[i] - found[i - 1]).abs()
      }

      expect found[0] == from and found.last() == to and best == (found.size - 1, length)
    }
  }
}
