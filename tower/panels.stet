// Chooses the car that someone at a destination panel is told to take, and finds those who can't
// be left to wait for one that's held or fetched.

import ./car { Car }
import ./floor { Direction, Floor }
import ./forecast { Line, forecast }
import ./landings { Call, Waiter }
import ./plan { Plan, overdue_ms }

// A forecast follows this many carloads of each queue, so a crowd doesn't make a choice slower.
const carloads_followed = 3

// Estimates can go on choosing cars that are fetched away before they get there. So after this many
// setbacks, someone is told the car that has gone longest without a key. A lower number slowed busy
// towers that only had a key now and then.
const setbacks_before_avoiding_keys = 5

// Returns the car that this person would add least to everyone's waiting and riding by taking. A
// tie goes to the lowest number. `plans` say which cars are sent for the people at buttons.
pub fn choose_car(
  cars: [Car],
  plans: [Plan],
  calls: [Call],
  from: Floor,
  waiter: Waiter,
  now_ms: Int,
) -> Size {
  claim result < cars.size and landings.links(cars[result], from, waiter.to)
  claim if has_way_out(cars, from, waiter.to, now_ms - waiter.since_ms) {
    not cars[result].is_held()
  }

  var suitable = landings.cars_linking(cars, from, waiter.to)
  if can_avoid_holds(cars, from, waiter, now_ms) {
    suitable.retain(index => not cars[index].is_held())
  }

  crowds = calls.filter_map(call => crowd_at_buttons(cars, plans, call))
  best = suitable.min_by(index => {
    cost_ms = added_ms(index, cars[index], calls, crowds, from, waiter)
    (key_to_avoid(cars[index], waiter) else -1, cost_ms)
  })

  best else panic("a route only has rides that some car can give")
}

// The time of the car's latest key, if this person holds that against it.
fn key_to_avoid(car: Car, waiter: Waiter) -> Int? {
  is_wary = waiter.setbacks >= setbacks_before_avoiding_keys
  if is_wary and car.was_fetched_since(waiter.since_ms) { car.fetched_ms } else { none }
}

// Someone who has to be told a car afresh, and whether that counts as a setback for them.
pub data Retelling { waiter: Waiter, is_setback: Bool }

// Returns those who have to be told a car afresh, longest wait first. Either theirs is one of
// `full_cars`, which have just shut their doors, or it's held, or it has just been fetched.
pub fn to_tell_again(
  cars: [Car],
  plans: [Plan],
  calls: [Call],
  full_cars: [Size],
  now_ms: Int,
) -> List<Retelling> {
  claim every one in result { has_reason(one.waiter, cars, calls, full_cars, now_ms) }

  var found = List<Retelling>()
  for call in calls {
    invariant every one in found { has_reason(one.waiter, cars, calls, full_cars, now_ms) }

    index = call.told else continue
    if full_cars.has(index) and call.is_met_by(index, cars[index]) {
      for waiter in call.queue { found.push(Retelling { waiter, is_setback: false }) }
    } else if cars[index].fetched_ms == now_ms {
      waiters = let_down(call, cars, room_for(call, cars[index], plans[index]), now_ms)
      found.append(with_setbacks(waiters, cars, call.floor, cars[index].capacity))
    } else if cars[index].is_held() {
      waiters = stranded(call, cars, room_for(call, cars[index], plans[index]), now_ms)
      found.append(with_setbacks(waiters, cars, call.floor, cars[index].capacity))
    }
  }

  found.sorted_by(one => one.waiter.turn())
}

// Only the first carload count a setback, since the rest would have had to wait anyway. Otherwise a
// whole crowd would shun a car for a few keys. People who can use different cars are counted apart,
// as those ahead may never leave.
fn with_setbacks(waiters: [Waiter], cars: [Car], from: Floor, carload: Size) -> List<Retelling> {
  claim every one in result { waiters.has(one.waiter) }

  var counts = Map<List<Size>, Int>(), found = List<Retelling>()
  for waiter in waiters {
    edit count = counts.get_or_insert(landings.cars_linking(cars, from, waiter.to), 0)
    count += 1
    found.push(Retelling { waiter, is_setback: count <= carload })
  }

  found
}

pub spec fn has_reason(
  waiter: Waiter,
  cars: [Car],
  calls: [Call],
  full_cars: [Size],
  now_ms: Int,
) -> Bool {
  any call in calls {
    call.queue.items().has(waiter)
      and call.told is some(index)
      and index < cars.size
      and ((full_cars.has(index) and call.is_met_by(index, cars[index]))
        or (cars[index].fetched_ms == now_ms and now_ms - waiter.since_ms >= 60_000)
        or (cars[index].is_held()
          and has_way_out(cars, call.floor, waiter.to, now_ms - waiter.since_ms)))
  }
}

// Whether someone has waited too long to rely on a held car, and there's another.
pub spec fn has_way_out(cars: [Car], from: Floor, to: Floor, wait_ms: Int) -> Bool {
  wait_ms >= 60_000 and any car in cars { not car.is_held() and landings.links(car, from, to) }
}

// Those in the queue for a car that has just been fetched who are overdue, and have a choice of
// cars. The others may all be held, and this still counts as a setback. It's taking the first
// `room`.
fn let_down(call: Call, cars: [Car], room: Int, now_ms: Int) -> List<Waiter> {
  claim every waiter in result {
    call.queue.items().has(waiter) and now_ms - waiter.since_ms >= 60_000
  }

  var found = List<Waiter>()
  for place, waiter in call.queue {
    if place < room or now_ms - waiter.since_ms < overdue_ms { continue }
    if landings.cars_linking(cars, call.floor, waiter.to).size > 1 { found.push(waiter) }
  }

  found
}

// Those in the queue for a held car who can't wait for it any longer. It's taking the first `room`.
fn stranded(call: Call, cars: [Car], room: Int, now_ms: Int) -> List<Waiter> {
  claim every waiter in result {
    call.queue.items().has(waiter)
      and has_way_out(cars, call.floor, waiter.to, now_ms - waiter.since_ms)
  }

  // This runs on every tick of a hold, so a long queue isn't gone through in vain.
  if not cars.any(car => not car.is_held() and car.serves(call.floor)) { return [] }

  var found = List<Waiter>()
  for place, waiter in call.queue {
    if place >= room and can_avoid_holds(cars, call.floor, waiter, now_ms) { found.push(waiter) }
  }

  found
}

fn can_avoid_holds(cars: [Car], from: Floor, waiter: Waiter, now_ms: Int) -> Bool {
  claim result == has_way_out(cars, from, waiter.to, now_ms - waiter.since_ms)

  now_ms - waiter.since_ms >= overdue_ms
    and cars.any(car => not car.is_held() and car.serves(from) and car.serves(waiter.to))
}

// How many of the call's people a car is taking in, once its riders for that floor are out. If that
// leaves it empty, it has no way of its own, and goes by its plan.
fn room_for(call: Call, car: Car, plan: Plan) -> Int {
  if car.doors.are_closed() or car.is_barred() { return 0 }

  staying = car.riders.count(rider => rider.floor != car.stop)
  is_going_their_way = if staying > 0 {
    car.heading == call.direction
  } else {
    plan.first_picks_up(call.floor, call.direction)
  }

  if car.stop != call.floor or not is_going_their_way { return 0 }
  car.capacity - staying - car.opening.kept_places
}

fn added_ms(
  index: Size,
  car: Car,
  calls: [Call],
  crowds: [Crowd],
  from: Floor,
  waiter: Waiter,
) -> i128 {
  direction = from.direction_to(waiter.to)
  var lines: List<Line> = [Line { floor: from, direction, destinations: Deque() }]
  var place = 0, left_out = 0
  for crowd in crowds {
    if crowd.shares[index] == 0 { continue }
    line = line_at_buttons(car, crowd, crowd.shares[index])
    left_out += crowd.shares[index] - line.destinations.size
    lines.push(line)
  }

  for call in calls {
    if call.told != index { continue }
    if call.floor == from and call.direction == direction {
      ahead = call.place_for(waiter)
      skipped = max(ahead / car.capacity - 1, 0) * car.capacity
      lines[0] = line_at_panel(car, call, skipped)
      place = ahead - skipped
      left_out += call.queue.size - lines[0].destinations.size
    } else {
      line = line_at_panel(car, call, 0)
      left_out += call.queue.size - line.destinations.size
      lines.push(line)
    }
  }

  without = forecast(car, lines)
  lines[0].destinations.insert(place, waiter.to)
  people = car.riders.size + lines.sum(line => line.destinations.size)
  including = forecast(car, lines)

  // Each person who was left out either delays this one or is delayed, by about one person's share
  // of the car's time.
  including.total_ms - without.total_ms + i128(left_out) * including.end_ms / people
}

fn line_at_panel(car: Car, call: Call, skipped: Size) -> Line {
  count = min(call.queue.size - skipped, carloads_followed * car.capacity)
  destinations = List.filled_by(count, place => call.queue[skipped + place].to)
  Line { floor: call.floor, direction: call.direction, destinations: Deque.of(destinations) }
}

// A queue at buttons, and how many of its people each car is expected to take.
data Crowd { floor: Floor, direction: Direction, shares: List<Size> }

// Plans only reach a carload or two ahead. Those that they have no place for are shared among the
// call's cars by size. That's rounded down, or one person would count against every car.
fn crowd_at_buttons(cars: [Car], plans: [Plan], call: Call) -> Crowd? {
  if call.told is not none { return none }

  var shares = List<Size>.filled(cars.size, 0)
  for index in call.cars {
    shares[index] = min(call.queue.size, plans[index].places_for(call.floor, call.direction))
  }

  unplaced = max(call.queue.size - shares.sum(), 0)
  capacity = call.cars.sum(index => cars[index].capacity)
  for index in call.cars { shares[index] += unplaced * cars[index].capacity / capacity }

  Crowd { floor: call.floor, direction: call.direction, shares }
}

// Nobody knows where these people are going until they get in, so they're expected to ride to the
// end of the sweep.
fn line_at_buttons(car: Car, crowd: Crowd, people: Size) -> Line {
  count = min(people, carloads_followed * car.capacity)
  destinations = List.filled(count, car.last_floor(crowd.direction))
  Line { floor: crowd.floor, direction: crowd.direction, destinations: Deque.of(destinations) }
}
