import ./fixtures { car_at, car_serving, floor }

test "only the first carload of those who can use the same cars count a setback" {
  cars = [car_at(0), car_serving([0, 1, 2])]
  floors: List<Size> = [9, 8, 7, 1, 2, 1]
  waiters = floors.map(to => Waiter { passenger: 0, since_ms: 0, to: floor(to) })
  expect with_setbacks(waiters, cars, floor(0), 2).map(one => one.is_setback)
    == [true, true, false, true, true, false]
}
