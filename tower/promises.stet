// Keeps an overdue call at buttons from waiting for ever. The first car that's sent for it is
// promised to it, and keeps coming even if a sooner one is sent too. Otherwise two cars could pass
// the call back and forth, as newer calls delayed each in turn.

import ./car { Car }
import ./landings { Call }
import ./plan { Pickup, Plan, best_offer, overdue_ms }

// For the passenger at the head of each such call, that first car and then any backups.
pub type Promises { cars_for: Map<Size, List<Size>> = Map() }

pub fn Promises.new() -> Promises { Promises {} }

// A promise ends when its passenger has boarded.
pub fn Promises.keep_only(edit self, calls: [Call]) {
  @cars_for.retain((passenger, _) => calls.any(call => call.first_passenger() == passenger))
}

// Promises a car that has just been sent for the call, unless it has one already.
pub fn Promises.make(edit self, call: Call, car: Size) {
  if not @cars_for.has(call.first_passenger()) { @cars_for[call.first_passenger()] = [car] }
}

// Has the call's promised cars come for the person at its head, with a backup if they need one.
// Only the cars in `among` are free to.
pub fn Promises.send_cars(edit self, cars: [Car], edit plans: [Plan], call: Call, among: [Size]) {
  edit promised = @cars_for.get(call.first_passenger()) else return
  one_place = Pickup { floor: call.floor, direction: call.direction, people: 1, is_overdue: true }
  if needs_backup(cars, promised, call.since_ms()) {
    others = among.filter(index => not promised.has(index))
    if find_backup(cars, plans, others, one_place) is some(index) { promised.push(index) }
  }

  for index in promised {
    if among.has(index) { keep_coming(cars[index], edit plans[index], one_place) }
  }
}

// A hold can be renewed for ever, so an overdue call never relies on held cars alone. Keys can take
// its cars away in turn without ever holding them all, so it also gets another when they take the
// latest. The others may be held at just those times, so after another minute, a car that's fetched
// is never relied on again.
fn needs_backup(cars: [Car], promised: [Size], since_ms: Int) -> Bool {
  wary_ms = since_ms + 2 * overdue_ms
  promised.all(index => cars[index].is_held() or cars[index].was_fetched_since(wary_ms))
    or cars[promised[promised.size - 1]].is_held_by_key()
}

// The backup is a car that's coming anyway, if there's one.
fn find_backup(cars: [Car], plans: [Plan], among: [Size], pickup: Pickup) -> Size? {
  free = among.filter(index => not cars[index].is_held())
  free.first_where(index => plans[index].picks_up(pickup.floor, pickup.direction))
    else best_offer(cars, plans, free, pickup).map(((index, _)) => index)
}

// Has the car come, unless it's coming anyway. Only an older call can leave it without room.
fn keep_coming(car: Car, edit plan: Plan, pickup: Pickup) {
  if plan.picks_up(pickup.floor, pickup.direction) { return }
  if plan.offer(car, pickup) is some(offer) { plan = offer.plan }
}
