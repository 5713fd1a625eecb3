// The stops that one car expects to make, and when it will get to each.
//
// A car works in sweeps. Sweep 0 is the rest of its run in the direction that it's heading, sweep 1
// is the run back, and sweep 2 is its next run in the first direction. Any call fits in one of
// them. If the car is being fetched, calls come after the key, and the three sweeps that they may
// go in start with the key's.

import ./car { Car }
import ./floor { Direction, Floor }
import ./run { Run }
import ./units { Delay }

// Once a call has waited this long, no newer one may take the places that it has been promised.
pub const overdue_ms = 60_000

// Roughly what it costs a call to lose its places, since it then needs another car.
const lost_places_ms = 60_000

// The people at a landing that no other car is going to take.
pub data Pickup { floor: Floor, direction: Direction, people: Size, is_overdue: Bool }

// A pickup that's in a plan.
pub data Booking {
  pickup: Pickup,
  promised: Int = 0,  // The places that it was given when it was added.
  places: Int = 0,    // The places that it gets as the plan now stands.
  eta_ms: Int = 0,    // From now until the first of its people can step through the doors.
}

// A car stops to let one rider out, to pick people up, or to be held for a porter's key.
pub type Purpose = let_out | pick_up(Booking) | key(Delay)

pub data Visit { sweep: Int, floor: Floor, purpose: Purpose }

pub type Plan { pub readonly nearest_stop: Floor, pub readonly visits: List<Visit> }

// What it would mean to add a pickup. The cost is its arrival time, plus the delay that it causes
// to the car's other pickups.
pub data Offer { plan: Plan, places: Size, cost_ms: Int }

// A plan that only delivers the car's riders, and goes where it's being fetched. The car can't turn
// back with riders or pass their floors, so some of them may come before the key.
pub fn Plan.new(car: Car) -> Plan {
  visits = car.riders.map(rider => Visit { sweep: 0, floor: rider.floor, purpose: :let_out })
  var plan = Plan { nearest_stop: car.nearest_stop(), visits }
  if car.key is some(key) {
    sweep = if plan.lies_ahead(car, key.floor) { 0 } else { 1 }
    plan.visits.insert(0, Visit { sweep, floor: key.floor, purpose: :key(key.hold_ms) })
  }

  plan.visits.sort_by(visit => visit.position(car))
  plan
}

// The cheapest offer of the cars in `among`. A tie goes to the one with the lowest number.
pub fn best_offer(cars: [Car], plans: [Plan], among: [Size], pickup: Pickup) -> (Size, Offer)? {
  var best: (Size, Offer)? = none
  for index in among {
    offer = plans[index].offer(cars[index], pickup) else continue
    if best is some((_, rival)) and rival.cost_ms <= offer.cost_ms { continue }
    best = (index, offer)
  }

  best
}

// Fits the pickup into the first sweep that passes it with room to spare, if any does.
pub fn Plan.offer(self, car: Car, pickup: Pickup) -> Offer? {
  if @key_visit(car) is some(key) { return @offer_with_key(key, car, pickup) }
  if pickup.direction != car.heading { return @offer_in_sweep(car, pickup, 1) }
  @offer_on_the_way(car, pickup) else @offer_in_sweep(car, pickup, 2)
}

// The same, but only if the car needn't turn around first.
pub fn Plan.offer_on_the_way(self, car: Car, pickup: Pickup) -> Offer? {
  if pickup.direction != car.heading or not @can_open_in(0, car, pickup.floor) { return none }
  @offer_in_sweep(car, pickup, 0)
}

// Whether the car could take people on at a floor in this sweep. Before its key, it only does so
// where it's loading already, or at the stop that it's finishing.
pub fn Plan.can_open_in(self, sweep: Int, car: Car, floor: Floor) -> Bool {
  if sweep == 0 and not @can_open_on_the_way(car, floor) { return false }
  key = @key_visit(car) else return true
  if position_of(sweep, floor, car) >= key.position(car) { return true }
  if floor != car.stop { return false }
  if sweep == 0 { return car.is_loading() or car.is_finishing_stop() }
  sweep == 1 and @turns_at_its_stop(car)
}

pub fn Plan.key_visit(self, car: Car) -> Visit? {
  if car.key is none { return none }
  @visits.first_where(visit => visit.purpose is :key(_))
}

fn Plan.can_open_on_the_way(self, car: Car, floor: Floor) -> Bool {
  @lies_ahead(car, floor) and (not car.is_standing_at(floor) or car.may_open_again())
}

pub fn Plan.picks_up(self, floor: Floor, direction: Direction) -> Bool {
  @visits.any(visit => visit.booking_for(floor, direction) is not none)
}

// Whether that's the first thing that the car does, apart from letting riders out.
pub fn Plan.first_picks_up(self, floor: Floor, direction: Direction) -> Bool {
  @visits.first_where(visit => visit.purpose is not :let_out) is some(first)
    and first.booking_for(floor, direction) is not none
}

pub fn Plan.places_for(self, floor: Floor, direction: Direction) -> Int {
  @visits.sum(visit => visit.booking_for(floor, direction)?.places else 0)
}

// Where the car has to go to get to `floor`. If it's too late to brake, it stops beyond it first.
pub fn Plan.next_stop_toward(self, car: Car, floor: Floor) -> Floor {
  if car.drive.is_at_rest() or @lies_ahead(car, floor) { floor } else { @nearest_stop }
}

// How much room the car has to leave its stop with, for the overdue calls further along the sweep
// that it's loading for. Riders who get out on the way make some of the room that those need.
pub fn Plan.places_to_keep(self, car: Car) -> Size {
  sweep = if @visits.first() is some(next) and next.floor == car.stop { next.sweep } else { 0 }
  var needed = 0, most = 0
  for visit in @visits {
    if visit.sweep != sweep or visit.floor == car.stop { continue }
    match visit.purpose {
      :let_out => needed -= 1
      :pick_up(booking) if booking.pickup.is_overdue => needed += booking.promised
      :pick_up(_) | :key(_) => {}
    }

    most = max(most, needed)
  }

  most
}

fn Plan.lies_ahead(self, car: Car, floor: Floor) -> Bool {
  car.heading.distance(@nearest_stop.height, floor.height) >= 0
}

// Whether the car is finishing a stop where, but for its key, it would be free to turn around.
fn Plan.turns_at_its_stop(self, car: Car) -> Bool {
  turn = position_of(1, car.stop, car)
  car.is_finishing_stop() and @visits.all(visit => {
    visit.purpose is :key(_)
      or (visit.purpose is :let_out and visit.floor == car.stop)
      or visit.position(car) >= turn
  })
}

fn Plan.offer_with_key(self, key: Visit, car: Car, pickup: Pickup) -> Offer? {
  // Taking people the other way from here puts the key, and all that follows it, off by two sweeps.
  is_turning = pickup.floor == car.stop and pickup.direction != car.heading
  if key.sweep == 0 and is_turning and @turns_at_its_stop(car) {
    var plan = copy self
    for edit visit in plan.visits {
      if visit.purpose is not :let_out { visit.sweep += 2 }
    }

    return plan.offer_in_sweep(car, pickup, 1)
  }

  for sweep in 0..=key.sweep + 2 {
    if direction_of(sweep, car) == pickup.direction and @can_open_in(sweep, car, pickup.floor) {
      if @offer_in_sweep(car, pickup, sweep) is some(offer) { return offer }
    }
  }

  none
}

fn Plan.offer_in_sweep(self, car: Car, pickup: Pickup, sweep: Int) -> Offer? {
  added = Visit { sweep, floor: pickup.floor, purpose: :pick_up(Booking { pickup }) }
  at = @visits.partition_point(visit => visit.position(car) <= added.position(car))

  // This is the dispatcher's hottest code, so the copy is made with room for one more.
  var plan = Plan { nearest_stop: @nearest_stop, visits: [] }
  plan.visits.reserve(@visits.size + 1)
  plan.visits.extend(@visits)
  plan.visits.insert(at, added)
  plan.forecast(car)

  :pick_up(booking) = edit plan.visits[at].purpose else panic("the pickup was just put there")
  places = booking.places
  booking.promised = places
  if places == 0 or plan.visits.any(visit => visit.fails_overdue_call()) { return none }

  cost_ms = plan.cost_ms() - @cost_ms()
  Offer { plan, places, cost_ms }
}

fn Plan.cost_ms(self) -> Int { @visits.sum(visit => visit.cost_ms()) }

// Works out each visit's time and places. Nobody knows where the people at a landing are going
// until they get in, so they're expected to ride to the end of the sweep.
fn Plan.forecast(edit self, car: Car) {
  var run = Run.to_first_stop(car, @next_stop_toward(car, @visits[0].floor))
  var sweep = 0, riders = car.riders.size, picked_up = 0
  for edit visit in @visits {
    if visit.sweep != sweep and picked_up > 0 {
      run.go_to(car, car.last_floor(direction_of(sweep, car)))
      run.let_through(car, picked_up)
      picked_up = 0
    }

    sweep = visit.sweep
    run.go_to(car, visit.floor)
    match edit visit.purpose {
      :let_out => {
        riders -= 1
        run.let_through(car, 1)
      }
      :pick_up(booking) => {
        run.wait_to_board()
        booking.eta_ms = run.clear_ms
        room = max_load(car, sweep, booking.pickup.floor) - riders - picked_up
        booking.places = min(booking.pickup.people, room)
        picked_up += booking.places
        run.let_through(car, booking.places)
      }
      :key(hold_ms) => run.hold(car, hold_ms)
    }
  }
}

fn direction_of(sweep: Int, car: Car) -> Direction {
  if sweep % 2 == 1 { car.heading.opposite() } else { car.heading }
}

// Visits are made in the order of their positions.
fn position_of(sweep: Int, floor: Floor, car: Car) -> (Int, Int) {
  (sweep, direction_of(sweep, car).distance(0, floor.height))
}

fn Visit.position(self, car: Car) -> (Int, Int) { position_of(@sweep, @floor, car) }

// Where a car is loading now, it won't fill the places that it's keeping.
fn max_load(car: Car, sweep: Int, floor: Floor) -> Int {
  is_under_way = sweep == 0 and floor == car.stop and car.is_loading()
  if is_under_way { car.capacity - car.opening.kept_places } else { car.capacity }
}

fn Visit.booking_for(self, floor: Floor, direction: Direction) -> Booking? {
  :pick_up(booking) = @purpose else return none
  if @floor == floor and booking.pickup.direction == direction { booking } else { none }
}

fn Visit.fails_overdue_call(self) -> Bool {
  @purpose is :pick_up(booking) and booking.is_short() and booking.pickup.is_overdue
}

fn Visit.cost_ms(self) -> Int {
  :pick_up(booking) = @purpose else return 0
  if booking.is_short() { booking.eta_ms + lost_places_ms } else { booking.eta_ms }
}

fn Booking.is_short(self) -> Bool { @places < @promised }
