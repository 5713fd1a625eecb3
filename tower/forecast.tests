import ./fixtures { car_at, fetched, floor, loaded_car }

// In these tests a trip of n floors takes 2n + 2 s. Doors take 2 s each way and pause for 3 s, and
// a person takes 1 s.

fn line(from: Size, destinations: [Size]) -> Line {
  direction = floor(from).direction_to(floor(destinations[0]))
  Line { floor: floor(from), direction, destinations: Deque.of(destinations.map(floor)) }
}

test "an idle car has nothing to do" {
  expect forecast(car_at(3), []) == Forecast { total_ms: 0, end_ms: 0 }
}

test "riders get out floor by floor, and one at a time" {
  expect forecast(loaded_car(5, [9, 7, 7], 3), [])
    == Forecast { total_ms: 8000 + 9000 + 23_000, end_ms: 24_000 }
}

test "those who don't fit wait for the car's next trip" {
  // A round trip takes 38 s.
  expect forecast(car_at(0), [line(0, [4, 4, 4])]).total_ms == 21_000 + 22_000 + 58_000
}

test "a full car passes a line, unless someone gets out there or before" {
  expect forecast(loaded_car(0, [4, 4]), [line(4, [5])]).total_ms == 12_000 + 13_000 + 26_000
  expect forecast(loaded_car(0, [4, 4]), [line(3, [5])]).total_ms == 12_000 + 13_000 + 39_000
}

test "a car finishes its sweep, takes those going back, and then those that it had passed" {
  lines: List<Line> = [line(3, [4]), line(7, [6]), line(9, [6])]
  expect forecast(loaded_car(5, [8]), lines).total_ms == 10_000 + 48_000 + 49_000 + 77_000
}

test "held doors delay everyone" {
  var car = car_at(0)
  expect car.answer(:up) and car.hold_doors(60_000)
  expect forecast(car, [line(0, [1]), line(1, [2])]).total_ms == 68_000 + 81_000
}

test "the places that a car is keeping aren't filled at its stop" {
  var car = car_at(0)
  expect car.answer(:up)
  car.keep_places(1)
  expect forecast(car, [line(0, [4, 4])]).total_ms == 20_000 + 56_000
}

test "a key delays the riders who go beyond its floor, and no others" {
  (number, total_ms) = each((6, 4000 + 32_000 + 8000), (8, 10_000), (12, 10_000), (2, 10_000))
  expect forecast(fetched(loaded_car(5, [8]), number), []).total_ms == total_ms
}

test "people wait for a key and its hold, even if the car passes them" {
  // The car is 5 floors away, and has shut again at 44 s.
  (number, wanted, total_ms) = each(
    (10, line(10, [11]), 44_000 + 6000),
    (10, line(7, [8]), 44_000 + 8000 + 8000 + 6000),
    (0, line(3, [2]), 44_000 + 8000 + 8000 + 6000),
    (0, line(5, [6]), 44_000 + 12_000 + 8000 + 6000),
  )
  expect forecast(fetched(car_at(5), number), [wanted]).total_ms == total_ms
}

test "people don't wait for a key at the stop that its car is finishing" {
  var car = car_at(5)
  expect car.answer(:up)
  expect forecast(fetched(car, 0), [line(5, [6])]).total_ms == 8000 + 6000
}

test "a crowd that can't get in until the last 30 s of a key's hold makes the car late" {
  // They step in from 70 s to 110 s, and the car has shut again at 115 s.
  crowd = line(5, List<Size>.filled(40, 6))
  expect forecast(fetched(car_at(5, 40), 5, 100_000), [crowd]).end_ms == 115_000 + 6000 + 40_000
}
