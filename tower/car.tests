import ./fixtures { car_at, car_serving, floor, loaded_car }

fn rider_for(number: Size) -> Rider { Rider { passenger: 9, floor: floor(number) } }

test "a rider is carried to their floor and let out" {
  var car = loaded_car(0, [3])
  expect car.accept_stop(floor(3))
  while not car.doors.are_clear() {
    expect car.let_out() is none
    car.tick()
  }

  expect car.let_out() == Rider { passenger: 0, floor: floor(3) }
  expect car.riders.is_empty() and not car.is_loading()
}

test "a full car takes nobody else" {
  var car = loaded_car(0, [3, 4])
  expect car.answer(:up)
  while not car.doors.are_clear() { car.tick() }
  expect not car.let_in(rider_for(5))
}

test "only someone who is going the car's way, to a floor that it serves, gets in" {
  var car = car_at(5)
  expect car.answer(:down) and not car.let_in(rider_for(2))
  while not car.doors.are_clear() { car.tick() }
  expect not car.let_in(rider_for(each(5, 6)))
  expect car.let_in(rider_for(2))

  var express = car_serving([0, 9])
  expect express.answer(:up)
  while not express.doors.are_clear() { express.tick() }
  expect not express.let_in(rider_for(4))
}

test "a car with open doors stays put, and a moving car keeps its doors shut" {
  var open = car_at(0), moving = car_at(0)
  expect open.answer(:up) and not open.accept_stop(floor(1))
  expect moving.accept_stop(floor(1)) and not moving.answer(:up)
}

test "a car won't turn back from a rider's floor, or pass it" {
  var car = loaded_car(5, [8])
  expect not car.accept_stop(floor(each(4, 9))) and not car.answer(:down)
  expect car.accept_stop(floor(7))
}

test "a car won't stop where it can't brake, or where it doesn't serve" {
  var car = car_serving([0, 1, 2, 9])
  expect not car.accept_stop(floor(5)) and car.accept_stop(floor(9))
  for _ in 0..50 { car.tick() }  // It's 3 m up, and needs 2 m to stop.
  expect not car.accept_stop(floor(1)) and car.accept_stop(floor(2))
}

test "the doors reopen once for latecomers" {
  var car = loaded_car(0, [3])
  expect car.answer(:up)
  while car.doors.state is not :closing { car.tick() }
  expect not car.answer(:up)
}

test "a car stops loading at the places that it keeps, and forgets them as its doors shut" {
  var car = car_at(0, 3)
  expect car.answer(:up)
  car.keep_places(2)
  while not car.doors.are_clear() { car.tick() }
  expect car.let_in(rider_for(5))
  while not car.doors.are_clear() { car.tick() }
  expect not car.let_in(rider_for(5))
  while not car.doors.are_closed() { car.tick() }
  expect car.opening.kept_places == 0
}

fn ms_until_shut(edit car: Car) -> Int {
  var ms = 0
  while not car.doors.are_closed() {
    car.tick()
    ms += units.tick_ms
  }

  ms
}

test "a fetched car is held once, from when it comes to rest at the key's floor" {
  var car = car_at(0)
  key = Key { floor: floor(3), hold_ms: 30_000 }
  car.fetch(key, 0)
  for number in [5, 3] {
    expect car.accept_stop(floor(number))
    while not car.drive.is_at_rest() {
      expect car.key == key and not car.is_held() and car.doors.are_closed()
      car.tick()
    }
  }

  expect car.key is none and car.is_held() and ms_until_shut(edit car) == 32_000
  car.tick()
  expect car.doors.are_closed() and not car.is_held()
}

test "a car that's standing at a key's floor is held at once, whatever its doors are doing" {
  state = each(doors.DoorState.all)
  var car = loaded_car(2, [5])
  expect car.answer(:up)
  while car.doors.state != state { car.tick() }

  car.fetch(Key { floor: floor(2), hold_ms: 30_000 }, 0)
  expect car.key is none and car.is_held() and ms_until_shut(edit car) == 32_000
}

test "a key doesn't shorten a hold" {
  var car = car_at(2)
  for hold_ms in [30_000, 0] { car.fetch(Key { floor: floor(2), hold_ms }, 0) }
  expect ms_until_shut(edit car) == 32_000
}

test "a car that's being fetched doesn't reopen for latecomers" {
  var car = car_at(0)
  expect car.answer(:up)
  car.fetch(Key { floor: floor(3), hold_ms: 0 }, 0)
  state = each(doors.DoorState.closing, :closed)
  while car.doors.state != state { car.tick() }
  expect not car.answer(:up)
}
