// Keeps holds and keys from making someone at a panel wait for ever. Only their told car can come
// for them, so no backup can be sent. Instead some cars are reserved, which means that they take no
// newer calls. Those soon have no stops to be held at, so the next that's told gets there.

import ./car { Car }
import ./landings { Call, cars_linking }
import ./plan { overdue_ms }

// Reserving idles cars. A lower number slowed busy towers that only had a hold now and then.
const holds_before_reserving = 8
const setbacks_before_reserving = 8

// For the passenger at the head of each overdue call at a panel, their told car each time that it
// was held.
pub type HoldLog { cars_for: Map<Size, List<Size>> = Map() }

pub fn HoldLog.new() -> HoldLog { HoldLog {} }

// Notes the told cars that are held now, and forgets anyone who no longer heads a queue.
pub fn HoldLog.update(edit self, cars: [Car], calls: [Call], now_ms: Int) {
  @cars_for.retain((passenger, _) => calls.any(call => call.first_passenger() == passenger))
  for call in calls {
    index = call.told else continue
    if not cars[index].is_held() or now_ms - call.since_ms() < overdue_ms { continue }
    edit held = @cars_for.get_or_insert(call.first_passenger(), [])
    if held.last() != index { held.push(index) }
  }
}

// Calls take turns to choose cars, oldest first. For each reserved car, this has the first turn on
// which it can't be chosen.
pub type Reservations { from_turn: Map<Size, Size> = Map() }

// `oldest_first` has the position in `calls` of each turn's call.
pub fn Reservations.new(
  cars: [Car],
  calls: [Call],
  oldest_first: [Size],
  holds: HoldLog,
) -> Reservations {
  var reservations = Reservations {}
  reservations.add_for_holds(calls, oldest_first, holds)
  reservations.add_for_keys(cars, calls, oldest_first)
  reservations
}

pub fn Reservations.is_empty(self) -> Bool { @from_turn.is_empty() }

// Those of a call's cars that it may choose on its turn.
pub fn Reservations.free_cars(self, call: Call, turn: Size) -> List<Size> {
  call.cars.filter(index => not (@from_turn.get(index) is some(first) and first <= turn))
}

// Short holds can pass the person at the head of a queue from car to car. After enough of them, the
// cars that were held are reserved, and so is their present one.
fn Reservations.add_for_holds(edit self, calls: [Call], oldest_first: [Size], holds: HoldLog) {
  for turn, at in oldest_first {
    told = calls[at].told else continue
    held = holds.cars_for.get(calls[at].first_passenger()) else continue
    if held.size < holds_before_reserving { continue }
    @reserve(held, turn + 1)
    @reserve([told], turn + 1)
  }
}

// Keys need more than that. Someone may stand behind a person who never leaves, and a car that's
// never fetched may be held whenever they could be told it. So after enough setbacks, all the cars
// that could take them are reserved, wherever they stand in their queue.
fn Reservations.add_for_keys(edit self, cars: [Car], calls: [Call], oldest_first: [Size]) {
  for call in calls {
    if call.told is none or not cars.any(car => car.was_fetched_since(call.since_ms())) { continue }
    for waiter in call.queue {
      if waiter.setbacks < setbacks_before_reserving { continue }
      suitable = cars_linking(cars, call.floor, waiter.to)
      if not suitable.any(index => cars[index].was_fetched_since(waiter.since_ms)) { continue }
      first_newer = oldest_first.partition_point(at => calls[at].since_ms() <= waiter.since_ms)
      @reserve(suitable, first_newer)
    }
  }
}

fn Reservations.reserve(edit self, cars: [Size], from_turn: Size) {
  for index in cars {
    edit first = @from_turn.get_or_insert(index, from_turn)
    first = min(first, from_turn)
  }
}
