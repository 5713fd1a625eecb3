import ./fixtures { car_at, car_serving, fetched, floor, landings_with, loaded_car }
import ./units { Delay }

// Returns the floors where each car would pick people up, in order.
fn pickups(cars: [Car], trips: [(Int, Size, Size)], now_ms: Int = 0) -> List<List<Size>> {
  var memory = Memory.new()
  pickups_after(edit memory, cars, trips, now_ms)
}

fn pickups_after(
  edit memory: Memory,
  cars: [Car],
  trips: [(Int, Size, Size)],
  now_ms: Int,
) -> List<List<Size>> {
  plans = assign_calls(cars, landings_with(cars, trips).calls, edit memory, now_ms)
  plans.map(
    plan => plan.visits
      .filter(visit => visit.purpose is :pick_up(_))
      .map(visit => visit.floor.number)
  )
}

test "a call goes to the car that will get there first, which may not be the nearest" {
  expect pickups([car_at(0), car_at(7)], [(0, 5, 0)]) == [[], [5]]
  expect pickups([car_at(0), loaded_car(6, [20])], [(0, 5, 0)]) == [[5], []]
}

test "a full car passes a call that a car with room would stop for" {
  expect pickups([loaded_car(4, [9]), car_at(0)], [(0, 5, 9)]) == [[5], []]
  expect pickups([loaded_car(4, [9, 9]), car_at(0)], [(0, 5, 9)]) == [[], [5]]
}

test "a call only goes to a car that serves the passenger's floor" {
  expect pickups([car_serving([0, 1, 2]), car_at(20)], [(0, 0, 9)]) == [[], [0]]
}

test "a crowd gets as many cars as it needs, and no more" {
  cars = [car_at(3), car_at(9), car_at(6)]
  expect pickups(cars, [(0, 0, 1), (0, 0, 1)]) == [[0], [], []]
  expect pickups(cars, [(0, 0, 1), (0, 0, 1), (0, 0, 1)]) == [[0], [], [0]]
}

test "an idle car is sent before a busy one is delayed" {
  expect pickups([car_at(0), car_at(0)], [(0, 5, 0), (1, 20, 0)]) == [[5], [20]]
}

test "a call that has waited 60 s is served before a newer crowd that would fill the car" {
  trips: List<(Int, Size, Size)> = [(0, 5, 0), (9000, 8, 0), (9000, 8, 0)]
  expect pickups([car_at(10)], trips, 59_999) == [[8, 5]]
  expect pickups([car_at(10)], trips, 60_000) == [[5]]
}

test "the car that was sent for an overdue call keeps coming when a sooner one is sent too" {
  now_ms = each(overdue_ms - 1, overdue_ms)
  var memory = Memory.new()
  expect pickups_after(edit memory, [car_at(0), car_at(20)], [(0, 5, 0)], now_ms) == [[5], []]
  expect pickups_after(edit memory, [car_at(0), car_at(6)], [(0, 5, 0)], now_ms)
    == if now_ms == overdue_ms { [[5], [5]] } else { [[], [5]] }

  // The promise ends when the passenger has left the landing.
  _ = pickups_after(edit memory, [car_at(0), car_at(6)], [], now_ms)
  expect memory.promises == Promises.new()
}

test "an overdue call whose car is held gets one more, and only one" {
  var memory = Memory.new(), cars = [car_at(4), car_at(20), car_at(15)]
  expect cars[0].answer(:up)
  expect pickups_after(edit memory, cars, [(0, 5, 9)], overdue_ms) == [[5], [], []]
  expect cars[0].hold_doors(0)
  for _ in 0..2 {
    expect pickups_after(edit memory, cars, [(0, 5, 9)], overdue_ms) == [[5], [], [5]]
  }

  // Once its doors have shut, a car is trusted again.
  while not cars[0].doors.are_closed() { cars[0].tick() }
  expect pickups(cars, [(0, 5, 9)], overdue_ms) == [[5], [], []]
}

test "a car opens for a call where it stands, and sets off for one elsewhere" {
  var cars = [car_at(0), car_at(9)], memory = Memory.new()
  _ = dispatch(
    edit cars,
    landings_with(cars, [(0, 0, 3), (0, 7, 0)]).calls,
    edit memory,
    Parking(cars),
    0,
  )
  expect cars[0].is_loading() and cars[1].stop == floor(7)
}

test "a fetched car is only given a call if it would be sooner even after its hold" {
  expect pickups([fetched(car_at(0), 4, 0), car_at(20)], [(0, 5, 0)]) == [[5], []]
  expect pickups([fetched(car_at(0), 4, 30_000), car_at(20)], [(0, 5, 0)]) == [[], [5]]
}

test "another car is sent if it would take people sooner than a key lets them in" {
  // The other car would be open in 12 s.
  (hold_ms, floors) = each<(Delay, List<List<Size>>)>((42_000, [[4], []]), (42_050, [[], [4]]))
  var held = fetched(car_at(4), 4, hold_ms)
  if each(false, true) { expect held.answer(:up) }
  expect pickups([held, car_at(0)], [(0, 4, 9)]) == floors
}
