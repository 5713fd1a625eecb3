// Shares the calls among the cars. It starts afresh each time, so a call moves to another car as
// soon as its own fills up or is delayed.

import ./car { Car }
import ./floor { Floor }
import ./landings { Call }
import ./parking { Parking, Spot }
import ./plan { Offer, Pickup, Plan, Visit, overdue_ms }

// Tells each car what to do next.
pub fn dispatch(edit cars: [Car], calls: [Call], parking: Parking, now_ms: Int) {
  plans = assign_calls(cars, calls, now_ms)
  var idle = List<Spot>()
  for index, plan in plans {
    edit car = cars[index]
    if plan.visits.first() is some(next) {
      make_visit(edit car, plan, next)
    } else {
      idle.push(Spot { car: index, floor: plan.nearest_stop })
    }

    // People board between one dispatch and the next, so the car itself has to stop them.
    if car.is_loading() { car.keep_places(plan.places_to_keep(car)) }
  }

  for spot in parking.spots_for(idle) { steer(edit cars[spot.car], plans[spot.car], spot.floor) }
}

fn make_visit(edit car: Car, plan: Plan, visit: Visit) {
  if not car.is_standing_at(visit.floor) {
    steer(edit car, plan, visit.floor)
  } else if visit.pickup is some(pickup) {
    if not car.answer(pickup.direction) { panic("a plan only has calls that its car can answer") }
  }
}

fn steer(edit car: Car, plan: Plan, floor: Floor) {
  if not car.doors.are_closed() { return }

  stop = plan.next_stop_toward(car, floor)
  if not car.accept_stop(stop) { panic("a plan only has stops that its car can make") }
}

// Returns a plan for each car. The oldest call chooses first, and takes the car with the best
// offer, and then the next best, until there's a place for everyone in its queue.
fn assign_calls(cars: [Car], calls: [Call], now_ms: Int) -> List<Plan> {
  var plans = cars.map(car => Plan(car))
  var pickups = calls.map(call => pickup_for(call, now_ms))
  oldest_first = List.filled_by(calls.size, at => at).sorted_by(at => calls[at].since_ms())

  // People get into a car that's open in front of them, whatever the dispatcher would prefer,
  // until only the places that it's keeping are left.
  for at in oldest_first {
    for index in calls[at].cars {
      if not cars[index].is_loading() or not calls[at].is_met_by(index, cars[index]) { continue }
      if plans[index].offer_on_the_way(cars[index], pickups[at]) is some(offer) {
        accept(offer, edit plans[index], edit pickups[at])
      }
    }
  }

  for at in oldest_first {
    while pickups[at].people > 0 {
      (index, offer) = best_offer(cars, plans, calls[at], pickups[at]) else break
      accept(offer, edit plans[index], edit pickups[at])
    }
  }

  plans
}

fn pickup_for(call: Call, now_ms: Int) -> Pickup {
  is_overdue = now_ms - call.since_ms() >= overdue_ms
  Pickup { floor: call.floor, direction: call.direction, people: call.queue.size, is_overdue }
}

// A tie goes to the car with the lowest number.
fn best_offer(cars: [Car], plans: [Plan], call: Call, pickup: Pickup) -> (Size, Offer)? {
  var best: (Size, Offer)? = none
  for index in call.cars {
    offer = plans[index].offer(cars[index], pickup) else continue
    if best is some((_, rival)) and rival.cost_ms <= offer.cost_ms { continue }
    best = (index, offer)
  }

  best
}

fn accept(take offer: Offer, edit plan: Plan, edit pickup: Pickup) {
  pickup.people -= offer.places
  plan = take offer.plan
}
