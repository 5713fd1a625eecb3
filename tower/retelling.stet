// Finds the people at panels who have to be told a car afresh.

import ./car { Car }
import ./floor { Floor }
import ./landings { Call, Waiter, cars_linking }
import ./panels { can_avoid_holds, has_way_out }
import ./plan { Plan, overdue_ms }

// Someone who has to be told a car afresh, and whether that counts as a setback for them.
pub data Retelling { waiter: Waiter, is_setback: Bool }

// Returns those who have to be told a car afresh, longest wait first. Either theirs is one of
// `full_cars`, which have just shut their doors, or it's held, or it has just been fetched.
pub fn to_tell_again(
  cars: [Car],
  plans: [Plan],
  calls: [Call],
  full_cars: [Size],
  now_ms: Int,
) -> List<Retelling> {
  claim every one in result { has_reason(one.waiter, cars, calls, full_cars, now_ms) }

  var found = List<Retelling>()
  for call in calls {
    invariant every one in found { has_reason(one.waiter, cars, calls, full_cars, now_ms) }

    index = call.told else continue
    if full_cars.has(index) and call.is_met_by(index, cars[index]) {
      for waiter in call.queue { found.push(Retelling { waiter, is_setback: false }) }
    } else if trouble_with(cars[index], cars, call.floor, now_ms) is some(trouble) {
      room = room_for(call, cars[index], plans[index])
      waiters = to_tell_again_for(trouble, call, cars, room, now_ms)
      found.append(with_setbacks(waiters, cars, call.floor, cars[index].capacity))
    }
  }

  found.sorted_by(one => one.waiter.turn())
}

pub spec fn has_reason(
  waiter: Waiter,
  cars: [Car],
  calls: [Call],
  full_cars: [Size],
  now_ms: Int,
) -> Bool {
  any call in calls {
    call.queue.items().has(waiter)
      and call.told is some(index)
      and index < cars.size
      and ((full_cars.has(index) and call.is_met_by(index, cars[index]))
        or (cars[index].fetched_ms == now_ms and now_ms - waiter.since_ms >= 60_000)
        or (cars[index].is_held()
          and has_way_out(cars, call.floor, waiter.to, now_ms - waiter.since_ms)))
  }
}

// Why people may be taken off a car that hasn't left them behind.
type Trouble = new_key | hold

// This runs on every tick of a hold, so one doesn't count while no other car could come to that
// floor. A long queue would be gone through in vain.
fn trouble_with(car: Car, cars: [Car], from: Floor, now_ms: Int) -> Trouble? {
  if car.fetched_ms == now_ms { return :new_key }
  if not car.is_held() { return none }
  if cars.any(other => not other.is_held() and other.serves(from)) { :hold } else { none }
}

// Those in the queue who can't be left to wait out the trouble. The car is taking the first `room`.
fn to_tell_again_for(
  trouble: Trouble,
  call: Call,
  cars: [Car],
  room: Int,
  now_ms: Int,
) -> List<Waiter> {
  claim every waiter in result {
    wait_ms = now_ms - waiter.since_ms
    call.queue.items().has(waiter) and match trouble {
      :new_key => wait_ms >= 60_000
      :hold => has_way_out(cars, call.floor, waiter.to, wait_ms)
    }
  }

  var found = List<Waiter>()
  for place in max(room, 0)..call.queue.size {
    waiter = call.queue[place]
    can_avoid = match trouble {
      :new_key => can_avoid_key(cars, call.floor, waiter, now_ms)
      :hold => can_avoid_holds(cars, call.floor, waiter, now_ms)
    }

    if can_avoid { found.push(waiter) }
  }

  found
}

// Whether they're overdue and have a choice of cars. The others may all be held, and being told
// again then still counts as a setback.
fn can_avoid_key(cars: [Car], from: Floor, waiter: Waiter, now_ms: Int) -> Bool {
  now_ms - waiter.since_ms >= overdue_ms and cars_linking(cars, from, waiter.to).size > 1
}

// How many of the call's people a car is taking in, once its riders for that floor are out. If that
// leaves it empty, it has no way of its own, and goes by its plan.
fn room_for(call: Call, car: Car, plan: Plan) -> Int {
  if car.doors.are_closed() or car.is_barred() { return 0 }

  staying = car.riders.count(rider => rider.floor != car.stop)
  is_going_their_way = if staying > 0 {
    car.heading == call.direction
  } else {
    plan.first_picks_up(call.floor, call.direction)
  }

  if car.stop != call.floor or not is_going_their_way { return 0 }
  car.capacity - staying - car.opening.kept_places
}

// Only the first carload count a setback, since the rest would have had to wait anyway. Otherwise a
// whole crowd would shun a car for a few keys. People who can use different cars are counted apart,
// as those ahead may never leave.
fn with_setbacks(waiters: [Waiter], cars: [Car], from: Floor, carload: Size) -> List<Retelling> {
  claim every one in result { waiters.has(one.waiter) }

  var counts = Map<List<Size>, Int>(), found = List<Retelling>()
  for waiter in waiters {
    edit count = counts.get_or_insert(cars_linking(cars, from, waiter.to), 0)
    count += 1
    found.push(Retelling { waiter, is_setback: count <= carload })
  }

  found
}
