import ./fixtures { car_serving, floor, landings_with }

test "people share a call only if they go the same way by the same cars" {
  cars = [car_serving([0, 1, 2, 3]), car_serving([1, 3, 4])]
  landings = landings_with(cars, [(0, 1, 2), (0, 1, 0), (0, 1, 3), (0, 1, 4), (0, 1, 2)])
  expect landings.calls.map(call => call.queue.size) == [2, 1, 1, 1]
  expect landings.calls.map(call => call.cars) == [[0], [0], [0, 1], [1]]
  expect landings.count_at(floor(1)) == 5 and landings.count_at(floor(2)) == 0
}

test "a car takes those that it can in the order that they came, across queues" {
  cars = [car_serving([0, 2, 3]), car_serving([0, 3, 4])]
  var landings = landings_with(cars, [(1, 0, 4), (2, 0, 2), (3, 0, 3), (3, 0, 2), (5, 0, 3)])
  for passenger in 1..5 {
    expect landings.take_next(0, cars[0])?.passenger == passenger
  }

  expect landings.take_next(0, cars[0]) is none
  expect landings.calls.size == 1
}

test "a call is as old as the longest wait that's left in it" {
  cars = [car_serving([0, 1])]
  var landings = landings_with(cars, [(100, 0, 1), (200, 0, 1), (300, 0, 1)])
  _ = landings.take_next(0, cars[0])
  expect landings.calls[0].since_ms() == 200
}
