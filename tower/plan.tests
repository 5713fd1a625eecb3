import ./fixtures { car_at, fetched, floor, loaded_car }

// In these tests a trip of n floors takes 2n + 2 s. Doors take 2 s each way and pause for 3 s, and
// a person takes 1 s, so a stop for one person takes 8 s.

fn pickup(
  number: Size,
  direction: Direction,
  people: Size = 1,
  is_overdue: Bool = false,
) -> Pickup {
  Pickup { floor: floor(number), direction, people, is_overdue }
}

fn first_offer(car: Car, wanted: Pickup) -> Offer {
  Plan(car).offer(car, wanted) else panic("no offer")
}

test "an idle car's estimate is its trip and the opening of its doors" {
  expect first_offer(car_at(0), pickup(0, :up)).cost_ms == 2000
  expect first_offer(car_at(0), pickup(5, :down)).cost_ms == 14_000
  expect first_offer(car_at(9), pickup(4, :up)).cost_ms == 14_000
}

test "a car delivers its riders before it turns back" {
  expect first_offer(loaded_car(5, [8]), pickup(4, :down)).cost_ms == 8000 + 8000 + 10_000 + 2000
}

test "a full car can't take a call until someone has got out" {
  car = loaded_car(0, [4, 6])
  expect first_offer(car, pickup(4, :up)).cost_ms == 10_000 + 2000 + 1000
  expect first_offer(car, pickup(4, :up, 5)).places == 1

  // It passes floor 2 full, so it has to come back.
  expect first_offer(car, pickup(2, :up)).cost_ms == 10_000 + 8000 + 6000 + 8000 + 10_000 + 2000
}

test "a car that's too fast to stop at a call has to stop beyond it and come back" {
  var car = car_at(0)
  expect car.accept_stop(floor(20))
  for _ in 0..50 { car.tick() }

  offer = first_offer(car, pickup(1, :up))
  expect offer.plan.next_stop_toward(car, floor(1)) == floor(2)
  expect offer.cost_ms == 3500 + 4000 + 2000
}

test "the time that open doors still need is counted" {
  var car = car_at(0)
  expect car.answer(:up)
  expect first_offer(car, pickup(5, :up)).cost_ms == 7000 + 14_000
}

test "a pickup is charged for the delay that it causes to an earlier one" {
  car = car_at(0)
  plan = first_offer(car, pickup(10, :up)).plan
  expect plan.offer(car, pickup(5, :up))?.cost_ms == 14_000 + (8000 + 2000)
}

test "a crowd may take the places of a recent call, but not of an overdue one" {
  is_overdue = each(false, true)
  car = car_at(10)
  plan = first_offer(car, pickup(5, :down, 1, is_overdue)).plan
  expect (plan.offer(car, pickup(8, :down, 2)) is none) == is_overdue
  expect plan.offer(car, pickup(8, :down, 1))?.places == 1
}

test "a car keeps the places that overdue calls need, less those that its riders will free" {
  (wanted, kept) = each(
    (pickup(5, :down, 2, true), 2),
    (pickup(3, :down, 2, true), 1),
    (pickup(5, :down, 2, false), 0),
    (pickup(5, :up, 2, true), 0),
  )
  car = loaded_car(8, [4], 4)
  expect first_offer(car, wanted).plan.places_to_keep(car) == kept
}

test "a car that turns around at its stop keeps places for the run back" {
  car = car_at(8, 4)
  plan = first_offer(car, pickup(5, :down, 3, true)).plan
  expect plan.offer(car, pickup(8, :down))?.plan.places_to_keep(car) == 3
}

test "a loading car doesn't offer the places that it's keeping" {
  var car = car_at(8, 4)
  expect car.answer(:down)
  car.keep_places(3)
  expect first_offer(car, pickup(8, :down, 9)).places == 1
  expect first_offer(car, pickup(5, :down, 9)).places == 4
}

fn floors_of(plan: Plan) -> List<Size> { plan.visits.map(visit => visit.floor.number) }

test "a key comes as soon as the car's riders allow" {
  (number, floors) = each((6, [6, 7, 9]), (8, [7, 8, 9]), (12, [7, 9, 12]), (4, [7, 9, 4]))
  expect floors_of(Plan(fetched(loaded_car(5, [9, 7]), number))) == floors[..]
}

test "calls come after a key, and their estimates allow for its hold" {
  // The car is at floor 10 after 12 s, and has shut again at 44 s.
  (wanted, cost_ms) = each(
    (pickup(10, :up), 14_000),
    (pickup(10, :down), 14_000),
    (pickup(12, :up), 44_000 + 8000),
    (pickup(7, :up), 44_000 + 10_000),
    (pickup(5, :down), 44_000 + 14_000),
  )
  offer = first_offer(fetched(car_at(5), 10), wanted)
  expect floors_of(offer.plan) == [10, wanted.floor.number] and offer.cost_ms == cost_ms
}

test "calls come after a key that's on the car's run back" {
  plan = first_offer(fetched(car_at(9), 2), pickup(5, each(Direction.all))).plan
  expect floors_of(plan) == [2, 5]
}

test "a key's short hold takes as long as a stop for nobody" {
  expect first_offer(fetched(car_at(5), 10, 0), pickup(12, :up)).cost_ms == 12_000 + 7000 + 8000
}

test "a fetched car still keeps places for an overdue call, and the porter doesn't free one" {
  car = fetched(loaded_car(8, [0], 4), 6)
  expect first_offer(car, pickup(5, :down, 2, true)).plan.places_to_keep(car) == 2
}

test "people can't step in until 30 s before a key's time is up" {
  (car, cost_ms) =
    each((fetched(car_at(10), 10, 100_000), 70_000), (fetched(car_at(5), 10, 100_000), 82_000))
  expect first_offer(car, pickup(10, each(Direction.all))).cost_ms == cost_ms
}
