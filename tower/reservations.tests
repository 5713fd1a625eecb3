import ./fixtures { car_at, fetched, floor }
import ./landings { Landings, Waiter }

// Someone on each of floors 1 to 3 has been told car 0. The first two came at the same moment.
fn three_calls(first_setbacks: Size) -> List<Call> {
  var queues = Landings.new()
  for passenger, since_ms in [0, 0, 1] {
    setbacks = if passenger == 0 { first_setbacks } else { 0 }
    waiter = Waiter { passenger, since_ms, to: floor(0), setbacks }
    _ = queues.join_told(0, floor(passenger + 1), waiter)
  }

  queues.calls
}

// Whether each call may choose its car.
fn may_choose(cars: [Car], calls: [Call], holds: HoldLog) -> List<Bool> {
  turns: List<Size> = [0, 1, 2]
  reservations = Reservations(cars, calls, turns, holds)
  turns.map(turn => not reservations.free_cars(calls[turn], turn).is_empty())
}

test "after 8 holds, someone's present car is kept from every call that chooses after theirs" {
  count = each<Size>(7, 8)
  var holds = HoldLog.new()
  holds.cars_for[0] = List<Size>.filled_by(count, n => 1 + n % 2)
  cars = [car_at(0), car_at(0), car_at(0)]
  expect may_choose(cars, three_calls(0), holds) == [true, count < 8, count < 8]
}

test "after 8 setbacks, a fetched car is kept from the calls of those who came later" {
  setbacks = each<Size>(7, 8)
  expect may_choose([fetched(car_at(0), 5)], three_calls(setbacks), HoldLog.new())
    == [true, true, setbacks < 8]
}

test "setbacks reserve nothing if none of someone's cars has been fetched" {
  expect may_choose([car_at(0)], three_calls(8), HoldLog.new()) == [true, true, true]
}
