import ./fixtures { car_at, car_serving, floor, loaded_car }
import ./landings { Landings }

// Tells a car to each (from, to) in turn, with nobody at buttons.
fn told(cars: [Car], trips: [(Size, Size)]) -> List<Size> {
  plans = cars.map(car => Plan(car))
  var queues = Landings.new(), chosen = List<Size>()
  for passenger, (from, to) in trips {
    waiter = Waiter { passenger, since_ms: 0, to: floor(to) }
    car = choose_car(cars, plans, queues.calls, floor(from), waiter, 0)
    _ = queues.join_told(car, floor(from), waiter)
    chosen.push(car)
  }

  chosen
}

test "the sooner car is told, and in a tie the first" {
  expect told([car_at(0), car_at(7)], [(5, 0)]) == [1]
  expect told([car_at(20), car_at(3), car_at(7)], [(5, 0)]) == [1]
}

test "only a car that serves both floors is told, even if it's full" {
  expect told([car_serving([0, 1]), loaded_car(1, [20, 20])], [(0, 9)]) == [1]
}

test "a sooner car isn't told if its riders would lose more than is gained" {
  expect told([loaded_car(4, [9], 9), car_at(12)], [(5, 9)]) == [0]
  expect told([loaded_car(4, [9, 9, 9, 9], 9), car_at(12)], [(5, 9)]) == [1]
}

test "a crowd that's longer than a forecast follows is still shared evenly" {
  chosen = told([car_at(0), car_at(0)], List<(Size, Size)>.filled(100, (0, 9)))
  expect chosen.count(car => car == 0) == 50
}

test "the people that a car has been sent to buttons for are counted" {
  cars = [car_at(0), car_at(0)]
  calls = fixtures.landings_with(cars, [(0, 9, 0)]).calls
  pickup = plan.Pickup { floor: floor(9), direction: :down, people: 1, is_overdue: false }
  sent = Plan(cars[0]).offer(cars[0], pickup)?.plan else panic("no offer")
  waiter = Waiter { passenger: 1, since_ms: 0, to: floor(3) }
  expect choose_car(cars, [sent, Plan(cars[1])], calls, floor(0), waiter, 0) == 1
  expect choose_car(cars, [Plan(cars[0]), sent], calls, floor(0), waiter, 0) == 0
}

test "those that no plan has a place for are shared among their cars by size" {
  cars = [car_at(0, 2), car_at(0, 6), car_serving([0, 1])]
  calls = fixtures.landings_with(cars, List<(Int, Size, Size)>.filled(42, (0, 9, 0))).calls
  pickup = plan.Pickup { floor: floor(9), direction: :down, people: 42, is_overdue: false }
  var plans = cars.map(car => Plan(car))
  plans[0] = Plan(cars[0]).offer(cars[0], pickup)?.plan else panic("no offer")
  expect crowd_at_buttons(cars, plans, calls[0])?.shares == [2 + 10, 30, 0]
}
