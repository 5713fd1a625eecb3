// Chooses the car that someone at a destination panel is told to take.

import ./car { Car }
import ./floor { Direction, Floor }
import ./forecast { Line, forecast }
import ./landings { Call, Waiter }
import ./plan { Plan, overdue_ms }

// A forecast follows this many carloads of each queue, so a crowd doesn't make a choice slower.
const carloads_followed = 3

// Estimates can go on choosing cars that are fetched away before they get there. So after this many
// setbacks, someone is told the car that has gone longest without a key. A lower number slowed busy
// towers that only had a key now and then.
const setbacks_before_avoiding_keys = 5

// Returns the car that this person would add least to everyone's waiting and riding by taking. A
// tie goes to the lowest number. `plans` say which cars are sent for the people at buttons.
pub fn choose_car(
  cars: [Car],
  plans: [Plan],
  calls: [Call],
  from: Floor,
  waiter: Waiter,
  now_ms: Int,
) -> Size {
  claim result < cars.size and landings.links(cars[result], from, waiter.to)
  claim if has_way_out(cars, from, waiter.to, now_ms - waiter.since_ms) {
    not cars[result].is_held()
  }

  var suitable = landings.cars_linking(cars, from, waiter.to)
  if can_avoid_holds(cars, from, waiter, now_ms) {
    suitable.retain(index => not cars[index].is_held())
  }

  crowds = calls.filter_map(call => crowd_at_buttons(cars, plans, call))
  best = suitable.min_by(index => {
    cost_ms = added_ms(index, cars[index], calls, crowds, from, waiter)
    (key_to_avoid(cars[index], waiter) else -1, cost_ms)
  })

  best else panic("a route only has rides that some car can give")
}

// Whether someone has waited too long to rely on a held car, and there's another.
pub spec fn has_way_out(cars: [Car], from: Floor, to: Floor, wait_ms: Int) -> Bool {
  wait_ms >= 60_000 and any car in cars { not car.is_held() and landings.links(car, from, to) }
}

pub fn can_avoid_holds(cars: [Car], from: Floor, waiter: Waiter, now_ms: Int) -> Bool {
  claim result == has_way_out(cars, from, waiter.to, now_ms - waiter.since_ms)

  now_ms - waiter.since_ms >= overdue_ms
    and cars.any(car => not car.is_held() and car.serves(from) and car.serves(waiter.to))
}

// The time of the car's latest key, if this person holds that against it.
fn key_to_avoid(car: Car, waiter: Waiter) -> Int? {
  is_wary = waiter.setbacks >= setbacks_before_avoiding_keys
  if is_wary and car.was_fetched_since(waiter.since_ms) { car.fetched_ms } else { none }
}

// How much longer everyone would spend waiting and riding if this person took car `index`.
fn added_ms(
  index: Size,
  car: Car,
  calls: [Call],
  crowds: [Crowd],
  from: Floor,
  waiter: Waiter,
) -> i128 {
  direction = from.direction_to(waiter.to)
  var lines: List<Line> = [Line { floor: from, direction, destinations: Deque() }]
  var place = 0, left_out = 0
  for crowd in crowds {
    if crowd.shares[index] == 0 { continue }
    line = line_at_buttons(car, crowd, crowd.shares[index])
    left_out += crowd.shares[index] - line.destinations.size
    lines.push(line)
  }

  for call in calls {
    if call.told != index { continue }
    if call.floor == from and call.direction == direction {
      ahead = call.place_for(waiter)
      skipped = max(ahead / car.capacity - 1, 0) * car.capacity
      lines[0] = line_at_panel(car, call, skipped)
      place = ahead - skipped
      left_out += call.queue.size - lines[0].destinations.size
    } else {
      line = line_at_panel(car, call, 0)
      left_out += call.queue.size - line.destinations.size
      lines.push(line)
    }
  }

  without = forecast(car, lines)
  lines[0].destinations.insert(place, waiter.to)
  people = car.riders.size + lines.sum(line => line.destinations.size)
  including = forecast(car, lines)

  // Each person who was left out either delays this one or is delayed, by about one person's share
  // of the car's time.
  including.total_ms - without.total_ms + i128(left_out) * including.end_ms / people
}

fn line_at_panel(car: Car, call: Call, skipped: Size) -> Line {
  count = min(call.queue.size - skipped, carloads_followed * car.capacity)
  destinations = List.filled_by(count, place => call.queue[skipped + place].to)
  Line { floor: call.floor, direction: call.direction, destinations: Deque.of(destinations) }
}

// A queue at buttons, and how many of its people each car is expected to take.
data Crowd { floor: Floor, direction: Direction, shares: List<Size> }

// Plans only reach a carload or two ahead. Those that they have no place for are shared among the
// call's cars by size. That's rounded down, or one person would count against every car.
fn crowd_at_buttons(cars: [Car], plans: [Plan], call: Call) -> Crowd? {
  if call.told is not none { return none }

  var shares = List<Size>.filled(cars.size, 0)
  for index in call.cars {
    shares[index] = min(call.queue.size, plans[index].places_for(call.floor, call.direction))
  }

  unplaced = max(call.queue.size - shares.sum(), 0)
  capacity = call.cars.sum(index => cars[index].capacity)
  for index in call.cars { shares[index] += unplaced * cars[index].capacity / capacity }

  Crowd { floor: call.floor, direction: call.direction, shares }
}

// Nobody knows where these people are going until they get in, so they're expected to ride to the
// end of the sweep.
fn line_at_buttons(car: Car, crowd: Crowd, people: Size) -> Line {
  count = min(people, carloads_followed * car.capacity)
  destinations = List.filled(count, car.last_floor(crowd.direction))
  Line { floor: crowd.floor, direction: crowd.direction, destinations: Deque.of(destinations) }
}
