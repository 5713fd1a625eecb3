// Shares the calls among the cars. It starts afresh each time, so a call moves to another car as
// soon as its own fills up or is delayed. All that it remembers is about overdue calls.

import ./car { Car }
import ./floor { Floor }
import ./landings { Call }
import ./parking { Parking, Spot }
import ./plan { Offer, Pickup, Plan, Visit, best_offer, overdue_ms }
import ./promises { Promises }
import ./reservations { HoldLog, Reservations }

// What the dispatcher remembers from one time to the next.
pub type Memory { promises: Promises = Promises.new(), holds: HoldLog = HoldLog.new() }

pub fn Memory.new() -> Memory { Memory {} }

// Tells each car what to do next, and returns the plans that they are following.
pub fn dispatch(
  edit cars: [Car],
  calls: [Call],
  edit memory: Memory,
  parking: Parking,
  now_ms: Int,
) -> List<Plan> {
  claim every i, car in cars { car.drive.moves_like((old cars)[i].drive) }
  claim every i, car in cars { car.has_same_key_and_hold((old cars)[i]) }
  claim every i, car in cars {
    if (old cars)[i].doors.state is :closed { car.doors.state is :closed | :opening }
  }

  plans = assign_calls(cars, calls, edit memory, now_ms)
  var idle = List<Spot>()
  for index, plan in plans {
    edit car = cars[index]
    if plan.visits.first() is some(next) {
      make_visit(edit car, plan, next)
    } else if not car.is_held() {
      idle.push(Spot { car: index, floor: plan.nearest_stop })
    }

    // Anyone who is going its way gets in, even if another car was sent for them.
    if car.is_open_midway() and not car.answer(car.heading) { panic("an open car is at rest") }

    // People board between one dispatch and the next, so the car itself has to stop them.
    if car.is_loading() { car.keep_places(plan.places_to_keep(car)) }
  }

  for spot in parking.spots_for(idle) { steer(edit cars[spot.car], plans[spot.car], spot.floor) }
  plans
}

// The plans that a dispatch would make now. No car is told of them, and nothing is remembered.
pub fn draft_plans(cars: [Car], calls: [Call], memory: Memory, now_ms: Int) -> List<Plan> {
  var scratch = copy memory
  assign_calls(cars, calls, edit scratch, now_ms)
}

fn make_visit(edit car: Car, plan: Plan, visit: Visit) {
  if not car.is_standing_at(visit.floor) {
    steer(edit car, plan, visit.floor)
  } else if visit.purpose is :pick_up(booking) {
    if not car.answer(booking.pickup.direction) {
      panic("a plan only has calls that its car can answer")
    }
  }
}

fn steer(edit car: Car, plan: Plan, floor: Floor) {
  if not car.doors.are_closed() { return }

  stop = plan.next_stop_toward(car, floor)
  if not car.accept_stop(stop) { panic("a plan only has stops that its car can make") }
}

// Returns a plan for each car. The calls take turns to choose cars, oldest first. An overdue one is
// kept from starving by promises if it's at buttons, and by reservations if it's at a panel.
fn assign_calls(cars: [Car], calls: [Call], edit memory: Memory, now_ms: Int) -> List<Plan> {
  var plans = cars.map(car => Plan(car))
  var pickups = calls.map(call => pickup_for(call, now_ms))
  oldest_first = List<Size>.filled_by(calls.size, at => at).sorted_by(at => calls[at].since_ms())
  for at in oldest_first {
    fill_loading_cars(cars, edit plans, calls[at], edit pickups[at])
  }

  memory.promises.keep_only(calls)
  memory.holds.update(cars, calls, now_ms)
  reservations = Reservations(cars, calls, oldest_first, memory.holds)
  for turn, at in oldest_first {
    call = calls[at]
    among = if reservations.is_empty() { call.cars } else { reservations.free_cars(call, turn) }
    first_sent = take_best_offers(cars, edit plans, among, edit pickups[at])
    if call.told is none and pickups[at].is_overdue {
      if first_sent is some(index) { memory.promises.make(call, index) }
      memory.promises.send_cars(cars, edit plans, call, among)
    }
  }

  plans
}

// People get into a car that's open in front of them, whatever the dispatcher would prefer, until
// only the places that it's keeping are left. One that a key keeps them out of has to compete.
fn fill_loading_cars(cars: [Car], edit plans: [Plan], call: Call, edit pickup: Pickup) {
  for index in call.cars {
    car = cars[index]
    if not car.is_loading() or not call.is_met_by(index, car) or car.is_barred() { continue }
    if plans[index].offer_on_the_way(car, pickup) is some(offer) {
      accept(offer, edit plans[index], edit pickup)
    }
  }
}

// Takes the best offer, and then the next best, until everyone has a place or no car has room.
// Returns the car that made the first.
fn take_best_offers(cars: [Car], edit plans: [Plan], among: [Size], edit pickup: Pickup) -> Size? {
  var first: Size? = none
  while pickup.people > 0 {
    (index, offer) = best_offer(cars, plans, among, pickup) else break
    accept(offer, edit plans[index], edit pickup)
    if first is none { first = index }
  }

  first
}

fn pickup_for(call: Call, now_ms: Int) -> Pickup {
  is_overdue = now_ms - call.since_ms() >= overdue_ms
  Pickup { floor: call.floor, direction: call.direction, people: call.queue.size, is_overdue }
}

fn accept(take offer: Offer, edit plan: Plan, edit pickup: Pickup) {
  pickup.people -= offer.places
  plan = take offer.plan
}
