// Shares the calls among the cars. It starts afresh each time, so a call moves to another car as
// soon as its own fills up or is delayed. All that it remembers is about overdue calls.

import ./car { Car }
import ./floor { Floor }
import ./landings { Call, cars_linking }
import ./parking { Parking, Spot }
import ./plan { Offer, Pickup, Plan, Visit, best_offer, overdue_ms }
import ./promises { Promises }

// What the dispatcher remembers from one time to the next.
pub type Memory {
  promises: Promises = Promises.new(),
  // For the passenger at the head of each overdue call at a panel, their told car each time that it
  // was held.
  held_cars: Map<Size, List<Size>> = Map(),
}

pub fn Memory.new() -> Memory { Memory {} }

// Holds can pass an overdue person at a panel from car to car for ever. After this many, the cars
// involved take no newer calls. They soon have no stops to be held at, so the next one gets there.
// That idles cars, and a lower number slowed busy towers that only had a hold now and then.
const holds_before_reserving = 8

// Tells each car what to do next, and returns the plans that they are following.
pub fn dispatch(
  edit cars: [Car],
  calls: [Call],
  edit memory: Memory,
  parking: Parking,
  now_ms: Int,
) -> List<Plan> {
  claim every i, car in cars { car.drive.moves_like((old cars)[i].drive) }
  claim every i, car in cars { car.has_same_key_and_hold((old cars)[i]) }
  claim every i, car in cars {
    if (old cars)[i].doors.state is :closed { car.doors.state is :closed | :opening }
  }

  plans = assign_calls(cars, calls, edit memory, now_ms)
  var idle = List<Spot>()
  for index, plan in plans {
    edit car = cars[index]
    if plan.visits.first() is some(next) {
      make_visit(edit car, plan, next)
    } else if not car.is_held {
      idle.push(Spot { car: index, floor: plan.nearest_stop })
    }

    // Anyone who is going its way gets in, even if another car was sent for them.
    if car.is_open_midway() and not car.answer(car.heading) { panic("an open car is at rest") }

    // People board between one dispatch and the next, so the car itself has to stop them.
    if car.is_loading() { car.keep_places(plan.places_to_keep(car)) }
  }

  for spot in parking.spots_for(idle) { steer(edit cars[spot.car], plans[spot.car], spot.floor) }
  plans
}

// The plans that a dispatch would make now. No car is told of them, and nothing is remembered.
pub fn draft_plans(cars: [Car], calls: [Call], memory: Memory, now_ms: Int) -> List<Plan> {
  var scratch = copy memory
  assign_calls(cars, calls, edit scratch, now_ms)
}

fn make_visit(edit car: Car, plan: Plan, visit: Visit) {
  if not car.is_standing_at(visit.floor) {
    steer(edit car, plan, visit.floor)
  } else if visit.pickup is some(pickup) {
    if not car.answer(pickup.direction) { panic("a plan only has calls that its car can answer") }
  }
}

fn steer(edit car: Car, plan: Plan, floor: Floor) {
  if not car.doors.are_closed() { return }

  stop = plan.next_stop_toward(car, floor)
  if not car.accept_stop(stop) { panic("a plan only has stops that its car can make") }
}

// Returns a plan for each car. The oldest call chooses first, and takes the car with the best
// offer, and then the next best, until there's a place for everyone in its queue.
fn assign_calls(cars: [Car], calls: [Call], edit memory: Memory, now_ms: Int) -> List<Plan> {
  var plans = cars.map(car => Plan(car))
  var pickups = calls.map(call => pickup_for(call, now_ms))
  oldest_first = List.filled_by(calls.size, at => at).sorted_by(at => calls[at].since_ms())

  // People get into a car that's open in front of them, whatever the dispatcher would prefer,
  // until only the places that it's keeping are left. One that a key keeps them out of has to
  // compete.
  for at in oldest_first {
    for index in calls[at].cars {
      if not cars[index].is_loading() or not calls[at].is_met_by(index, cars[index]) { continue }
      if cars[index].is_barred() { continue }
      if plans[index].offer_on_the_way(cars[index], pickups[at]) is some(offer) {
        accept(offer, edit plans[index], edit pickups[at])
      }
    }
  }

  memory.promises.keep_only(calls)
  memory.held_cars.retain((passenger, _) => calls.any(call => call.first_passenger() == passenger))
  reservations = reservations_against_keys(cars, calls)
  var reserved = List<Size>()
  for at in oldest_first {
    for index, since_ms in reservations {
      if since_ms < calls[at].since_ms() { reserved.push_unique(index) }
    }

    passenger = calls[at].first_passenger()
    among = if reserved.is_empty() {
      calls[at].cars
    } else {
      calls[at].cars.filter(index => not reserved.has(index))
    }

    needs_promise = pickups[at].is_overdue and calls[at].told is none
    while pickups[at].people > 0 {
      (index, offer) = best_offer(cars, plans, among, pickups[at]) else break
      accept(offer, edit plans[index], edit pickups[at])
      if needs_promise { memory.promises.make(calls[at], index) }
    }

    if needs_promise {
      memory.promises.send_cars(cars, edit plans, calls[at], among)
    }

    if calls[at].told is some(index) and pickups[at].is_overdue {
      edit held = memory.held_cars.get_or_insert(passenger, [])
      if cars[index].is_held and held.last() != index { held.push(index) }
      if held.size >= holds_before_reserving {
        reserved.extend(held)
        reserved.push(index)
      }
    }
  }

  plans
}

// Keys need more than that reserving. Someone may stand behind a person who never leaves, and a car
// that's never fetched may be held whenever they could be told it. So after as many setbacks, all
// the cars that could take them are reserved, wherever they stand. Returns each such car, with the
// start of the longest wait that it's reserved for.
fn reservations_against_keys(cars: [Car], calls: [Call]) -> Map<Size, Int> {
  var reservations = Map<Size, Int>()
  for call in calls {
    if call.told is none or not cars.any(car => car.was_fetched_since(call.since_ms())) { continue }
    for waiter in call.queue {
      if waiter.setbacks < holds_before_reserving { continue }
      suitable = cars_linking(cars, call.floor, waiter.to)
      if not suitable.any(index => cars[index].was_fetched_since(waiter.since_ms)) { continue }
      for index in suitable {
        edit since_ms = reservations.get_or_insert(index, waiter.since_ms)
        since_ms = min(since_ms, waiter.since_ms)
      }
    }
  }

  reservations
}

fn pickup_for(call: Call, now_ms: Int) -> Pickup {
  is_overdue = now_ms - call.since_ms() >= overdue_ms
  Pickup { floor: call.floor, direction: call.direction, people: call.queue.size, is_overdue }
}

fn accept(take offer: Offer, edit plan: Plan, edit pickup: Pickup) {
  pickup.people -= offer.places
  plan = take offer.plan
}
