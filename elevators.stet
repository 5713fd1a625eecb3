// Runs a group of elevators and their passengers. The caller describes a tower, adds passengers,
// advances the clock, and reads the cars' positions and the passengers' waits.
//
// Floors, cars and passengers are each numbered from 0. Times are in milliseconds from the start.

part laws, whereabouts

import ./tower/building {
  BadTower, CarSpec, are_at_heights, build_cars, build_floors, build_panels, is_built_as,
}
import ./tower/car { Car, Key, Rider }
import ./tower/dispatch { Memory, dispatch }
import ./tower/floor { Floor }
import ./tower/landings { Call, Landings, Waiter }
import ./tower/outlook { Outlook }
import ./tower/panels { choose_car, has_way_out }
import ./tower/parking { Parking }
import ./tower/passenger { Leg, Passenger, keeps_record }
import ./tower/plan { Plan }
import ./tower/reports { CarView, Journey, Ride, journey_of, ride_of, view_of }
import ./tower/retelling { to_tell_again }
import ./tower/route { find_route }
import ./tower/units { Delay, tick_ms }

// About 30,000 years, which keeps sums of times far from overflow.
export const max_time_ms = 1_000_000_000_000_000

// The calls are shared out again at least this often, and at once when something has changed.
const dispatch_period_ms = 1000

// Why a request was refused. A refused request changes nothing.
pub type Refusal =
  | no_such_floor
  | same_floor
  | no_route
  | in_the_past
  | too_far_ahead
  | no_such_car
  | bad_delay
  | doors_closed
  | floor_not_served
  | already_fetched

// Explains the refusal in a sentence.
export fn Refusal.message(self) -> Str {
  match self {
    :no_such_floor => "the tower has no such floor"
    :same_floor => "the passenger is already on that floor"
    :no_route => "no cars link those floors"
    :in_the_past => "that time has already passed"
    :too_far_ahead => "that time is beyond max_time_ms"
    :no_such_car => "the tower has no such car"
    :bad_delay => "a delay must be from 0 to max_delay_ms"
    :doors_closed => "the car's doors have already shut"
    :floor_not_served => "the car doesn't serve that floor"
    :already_fetched => "the car is already being fetched"
  }
}

// A passenger who is on their way to a landing.
data Arrival { time_ms: Int, passenger: Size }

fn comes_first(a: Arrival, b: Arrival) -> Bool {
  (a.time_ms, a.passenger) < (b.time_ms, b.passenger)
}

// A tower with its cars and passengers.
pub type Tower {
  floors: List<Floor>,
  cars: List<Car>,
  transfer_ms: Delay,
  panel_floors: Set<Int>,
  parking: Parking,
  outlook: Outlook,
  passengers: List<Passenger> = [],
  arrivals: Heap<Arrival> = Heap(),
  landings: Landings = Landings.new(),
  memory: Memory = Memory.new(),
  clock_ms: Int = 0,
  delivered: Size = 0,
  needs_dispatch: Bool = false,
}
  // People join queues in the order that they come, and no method leaves the clock past someone who
  // hasn't.
  claim is_heap(@arrivals.items(), comes_first)
  claim every arrival in @arrivals.items() { @landings.all_came_by(arrival.time_ms) }
  claim every method {
    if (old self).has_passed_nobody() { @has_passed_nobody() }
  }
  claim 0 <= @clock_ms and @clock_ms % tick_ms == 0
  // **Nobody is lost.** Each passenger is in one place, which is where their record says.
  claim nobody_is_lost(@arrivals.items(), @landings, @passengers)
  claim every arrival in @arrivals.items() { is_on_the_way(arrival, @passengers) }
  claim queues_match(@landings.calls, @passengers, @clock_ms)
  claim @landings.lists_cars_of(@cars)
  claim marked_stand_first(@landings.calls, @passengers)
  claim @delivered == @passengers.count(passenger => passenger.is_delivered())
  // **Waiting time.** No call loses a passenger's record, restarts a wait or rewrites what has
  // happened.
  claim every method {
    keeps_records(old @passengers, @passengers, old @clock_ms, @clock_ms)
  }
  claim every passenger in @passengers {
    has_steps_in_order(passenger.legs, @transfer_ms, @clock_ms)
  }
  claim every method { @floors == old @floors and @transfer_ms == old @transfer_ms }
  claim every method { identical(@panel_floors, old @panel_floors) }
  // **Told cars.** Everyone who is waiting at a panel has one, and steps into no other.
  claim every call in @landings.calls {
    (call.told is not none) == @panel_floors.has(call.floor.number)
  }
  claim every passenger in @passengers { took_told_cars(passenger.legs, @panel_floors) }
  claim every pub method {
    if (old self).has_nobody_due() { @has_nobody_due() }
  }
  // Only a tick changes a told car, and it claims why.
  claim every method except [advance_to, tick, tell_again, tell_one_again] {
    keeps_told_cars(old @passengers, @passengers)
  }
  // Only `fetch_car` gives a car a key, and only a tick uses one up or runs down its time.
  claim every method except [fetch_car, advance_to, tick, move_car] {
    every i, was in old @cars {
      @cars[i].key == was.key and @cars[i].key_left_ms() == was.key_left_ms()
    }
  }
  claim every method except [fetch_car] {
    every i, was in old @cars { @cars[i].fetched_ms == was.fetched_ms }
  }
  claim @outlook.is_of(@cars)
  // **Capacity.** The riders that a car counts are the passengers who are reported to be in it.
  claim riders_match(@cars, @passengers)
  // Each car keeps the size, floors and motor that it was built with.
  claim every method {
    @cars.size == old @cars.size
      and every i in 0..@cars.size { @cars[i].is_built_like((old @cars)[i]) }
  }
  claim every number, floor in @floors { floor.number == number }

spec fn keeps_records(was: [Passenger], now: [Passenger], start_ms: Int, end_ms: Int) -> Bool {
  start_ms <= end_ms
    and was.size <= now.size
    and every id in 0..was.size { keeps_record(was[id], now[id], start_ms, end_ms) }
}

// Builds a tower whose cars wait at their lowest floors. The heights go from the bottom floor up,
// and `transfer_ms` is how long it takes to walk from one car to the next. Every floor has up and
// down buttons.
export fn Tower.new(floor_heights_mm: [Int], cars: [CarSpec], transfer_ms: Int) -> Tower
    fails BadTower {
  claim if succeeds {
    result.cars.size == cars.size
      and every i in 0..cars.size { is_built_as(result.cars[i], cars[i], result.floors) }
  }

  claim if succeeds {
    are_at_heights(result.floors, floor_heights_mm) and result.transfer_ms == transfer_ms
  }

  claim if succeeds {
    every floor: Int { not result.panel_floors.has(floor) }
  }

  claim if succeeds { result.has_nobody_due() }

  Tower.with_panels(floor_heights_mm, cars, transfer_ms, [])
}

// The same, but `panel_floors` have destination panels in place of buttons. People there enter
// their floor, and are told which car to take. The floors may be in any order, and may repeat.
export fn Tower.with_panels(
  floor_heights_mm: [Int],
  cars: [CarSpec],
  transfer_ms: Int,
  panel_floors: [Int],
) -> Tower fails BadTower {
  claim if succeeds {
    result.cars.size == cars.size
      and every i in 0..cars.size { is_built_as(result.cars[i], cars[i], result.floors) }
  }

  claim if succeeds {
    are_at_heights(result.floors, floor_heights_mm) and result.transfer_ms == transfer_ms
  }

  claim if succeeds {
    every floor: Int { result.panel_floors.has(floor) == panel_floors.has(floor) }
  }

  claim if succeeds {
    every floor in panel_floors { 0 <= floor < floor_heights_mm.size }
  }

  claim if succeeds { result.has_nobody_due() }

  floors = build_floors(floor_heights_mm)
  walk_ms = Delay.of(transfer_ms) else fail :bad_transfer_time
  built = build_cars(floors, cars)
  Tower {
    floors,
    cars: built,
    transfer_ms: walk_ms,
    panel_floors: build_panels(floors, panel_floors),
    parking: Parking(built),
    outlook: Outlook(built.map(car => Plan(car))),
  }
}

// Adds a passenger who comes to floor `from` at `arrival_ms`, and returns their number. Passengers
// may be added in any order, and the dispatcher doesn't know of them until they come.
export fn Tower.add_passenger(edit self, arrival_ms: Int, from: Int, to: Int) -> Int fails Refusal {
  claim if fails { identical(self, old self) } else { result == old @passengers.size }
  claim if succeeds { @passengers[result].legs[0].waiting_since_ms == arrival_ms }
  claim if succeeds {
    @passengers[result].route.first()?.number == from
      and @passengers[result].route.last()?.number == to
  }

  @check_time(arrival_ms)
  start = @floors.get(from) else fail :no_such_floor
  end = @floors.get(to) else fail :no_such_floor
  if from == to { fail :same_floor }
  route = find_route(@cars, @floors.size, start, end) else fail :no_route

  passenger = @passengers.size
  @passengers.push(Passenger(route, arrival_ms))
  @arrivals.push(Arrival { time_ms: arrival_ms, passenger }, comes_first)
  @queue_newcomers()  // They may be due already.
  passenger
}

// Runs the tower up to the last tick at or before `time_ms`.
export fn Tower.advance_to(edit self, time_ms: Int) fails Refusal {
  claim fails == (not old @clock_ms <= time_ms <= max_time_ms)
  claim if fails { identical(self, old self) } else { @clock_ms <= time_ms < @clock_ms + tick_ms }

  @check_time(time_ms)
  end_ms = time_ms - time_ms % tick_ms
  while @clock_ms < end_ms {
    if @is_settled() { @skip_to_next_arrival(end_ms) } else { @tick() }
  }
}

// Someone holds a car's doors open for the next `ms`, or catches them as they close. People can
// still get in and out. Other cars are sent for its calls if they'd now be sooner, and in any case
// once a call has waited a minute. At a panel, people keep to their told car until that minute is
// up.
export fn Tower.hold_doors(edit self, car: Int, ms: Int) fails Refusal {
  claim if fails { identical(self, old self) }

  if not 0 <= car < @cars.size { fail :no_such_car }
  delay = Delay.of(ms) else fail :bad_delay
  if @cars[car].doors.are_closed() { fail :doors_closed }

  @notice_on_next_tick()
  if not @cars[car].hold_doors(delay) { panic("doors can be held until they have shut") }
}

// A porter's key. It makes `floor` the car's next stop, ahead of parking and calls, and holds its
// doors there for `ms` from when they start to open, or from now if they aren't shut. The car first
// finishes any stop that it's making, and doesn't carry a rider past their floor or away from it.
// `fetched_to` in its CarView gives the floor until the hold begins. Those who have waited a minute
// for it at a panel are told a car afresh. Nobody steps in while more than 30 s of `ms` remain.
export fn Tower.fetch_car(edit self, car: Int, floor: Int, ms: Int) fails Refusal {
  claim succeeds
    == (0 <= car < @cars.size
      and 0 <= floor < @floors.size
      and (old @cars)[car].floors.has(@floors[floor])
      and 0 <= ms <= units.max_delay_ms
      and (old @cars)[car].key is none)
  claim if fails { identical(self, old self) }
  claim if succeeds { @cars[car].fetched_ms == @clock_ms }
  claim if succeeds {
    (was, key) = ((old @cars)[car], Key { floor: @floors[floor], hold_ms: ms })
    if was.is_standing_at(key.floor) {
      @cars[car].has_begun_hold(key, was)
    } else {
      @cars[car].key == key
        and @cars[car].is_held() == was.is_held()
        and @cars[car].doors == was.doors
    }
  }

  // The porter isn't a passenger.
  claim @passengers == old @passengers and identical(@parking, old @parking)
  claim every i, was in old @cars {
    if i == car { @cars[i].riders == was.riders } else { @cars[i] == was }
  }

  if not 0 <= car < @cars.size { fail :no_such_car }
  wanted = @floors.get(floor) else fail :no_such_floor
  if not @cars[car].serves(wanted) { fail :floor_not_served }
  hold_ms = Delay.of(ms) else fail :bad_delay
  if @cars[car].key is not none { fail :already_fetched }

  @notice_on_next_tick()
  @cars[car].fetch(Key { floor: wanted, hold_ms }, @clock_ms)
}

// This is called just before a hold or a key changes a car. Panels only notice that at the next
// tick's dispatch. Otherwise it would matter whether someone who comes at this moment was added
// afterward or ahead of time.
fn Tower.notice_on_next_tick(edit self) {
  if not @panel_floors.is_empty() { @outlook.freeze_cars(@cars) }
  @needs_dispatch = true
}

// The time that the tower has reached, which is a whole number of ticks.
export fn Tower.now_ms(self) -> Int { @clock_ms }

// How many passengers have yet to reach their floors, including those who haven't come yet.
export fn Tower.undelivered(self) -> Int {
  claim result == @passengers.count(passenger => not passenger.is_delivered())

  @passengers.size - @delivered
}

// Returns none if there's no such car.
export fn Tower.car(self, car: Int) -> CarView? {
  claim (result is not none) == (0 <= car < @cars.size)
  claim if result is some(view) { view.riders <= @cars[car].capacity }
  claim if result is some(view) {
    view.riders == @passengers.count(passenger => is_riding_in(passenger, car))
  }

  claim if result is some(view) {
    view.height_mm == @cars[car].drive.height / units.nanometers_per_mm
      and view.velocity_mm_s == @cars[car].drive.velocity / units.speed_unit
  }

  claim if result is some(view) { view.fetched_to == @cars[car].key?.floor.number }
  claim if result is some(view) and view.velocity_mm_s != 0 {
    view.doors is :closed and view.doors_percent_open == 0
  }

  claim if result is some(view) {
    view.velocity_mm_s.abs() * units.speed_unit <= @cars[car].drive.top_speed
  }

  claim if result is some(view) and view.doors is not :closed {
    any floor in @cars[car].floors {
      view.stop == floor.number and view.height_mm == floor.height / units.nanometers_per_mm
    }
  }

  view_of(try @cars.get(car))
}

// How many people are waiting on a floor, or none if there's no such floor.
export fn Tower.waiting_at(self, floor: Int) -> Int? { @landings.count_at(try @floors.get(floor)) }

// How many of those have been told to take this car, which is 0 on a floor with buttons. It's none
// if there's no such floor or car.
export fn Tower.waiting_for(self, floor: Int, car: Int) -> Int? {
  if not 0 <= car < @cars.size { return none }
  @landings.count_told(try @floors.get(floor), car)
}

// Returns none if there's no such passenger.
export fn Tower.journey(self, passenger: Int) -> Journey? {
  claim (result is not none) == (0 <= passenger < @passengers.size)
  claim if result is some(journey) { journey.describes(@passengers[passenger], @clock_ms) }

  journey_of(try @passengers.get(passenger), @clock_ms)
}

// One of a passenger's rides, counted from 0. It's none until the ride before it has ended.
export fn Tower.ride(self, passenger: Int, index: Int) -> Ride? {
  claim (result is not none)
    == (0 <= passenger < @passengers.size and 0 <= index < @passengers[passenger].legs.size)
  claim if result is some(ride) {
    ride.describes(@passengers[passenger].legs[index], @clock_ms)
  }

  claim if result is some(ride) and ride.car is none {
    ride.wait_ms == max(@clock_ms - ride.waiting_since_ms, 0)
  }

  ride_of(try (try @passengers.get(passenger)).legs.get(index), @clock_ms)
}

fn Tower.check_time(self, time_ms: Int) fails Refusal {
  if time_ms < @clock_ms { fail :in_the_past }
  if time_ms > max_time_ms { fail :too_far_ahead }
}

// Whether nothing will change until another passenger comes. That relies on parking, which goes by
// the latest passengers and not by the clock.
fn Tower.is_settled(self) -> Bool {
  not @needs_dispatch
    and @landings.calls.is_empty()
    and @next_due() is none
    and @cars.all(car => car.is_parked())
}

fn Tower.skip_to_next_arrival(edit self, end_ms: Int) {
  proved require @clock_ms <= end_ms and end_ms % tick_ms == 0
  proved require @next_due() is none and every car in @cars { car.drive.velocity == 0 }
  claim @cars == old @cars and @has_nobody_due()

  @clock_ms = if @arrivals.peek() is some(next) {
    min(next.time_ms.round_up(tick_ms), end_ms)
  } else {
    end_ms
  }

  @queue_newcomers()
}

fn Tower.tick(edit self) {
  // **Motion.** Each car takes one step in a tick, so its limits are limits by the clock.
  claim @clock_ms == old @clock_ms + tick_ms
  claim @has_nobody_due()
  claim every i, car in @cars { car.drive.is_step_after((old @cars)[i].drive) }

  // **Keys.** Each lasts until its car stands at that floor, and then becomes one hold.
  claim every i, car in @cars { car.follows_key_and_hold((old @cars)[i]) }

  // **Changing cars.** Someone's told car only changes if it has shut its doors full on them, or to
  // get them away from a hold or a new key.
  claim every id, was in old @passengers {
    leg = @passengers[id].legs[was.legs.size - 1]
    if was.current_leg().told_car is some(before) and leg.told_car != before {
      (shuts_full((old @cars)[before], @cars[before]) and is_going_their_way(@cars[before], leg))
        or escapes_hold(@cars, before, leg, old @clock_ms)
        or escapes_key(@cars, before, leg, old @clock_ms)
    }
  }

  if @needs_dispatch or @clock_ms % dispatch_period_ms == 0 {
    plans = dispatch(edit @cars, @landings.calls, edit @memory, @parking, @clock_ms)
    @outlook = Outlook(plans)
    @needs_dispatch = false
  }

  var full_cars = List<Size>()
  for index in 0..@cars.size {
    invariant every i, car in @cars {
      was = (old @cars)[i].drive
      if i < index { car.drive.is_step_after(was) } else { car.drive.moves_like(was) }
    }

    invariant every i, car in @cars {
      was = (old @cars)[i]
      if i < index { car.follows_key_and_hold(was) } else { car.has_same_key_and_hold(was) }
    }

    invariant keeps_told_cars(old @passengers, @passengers)
    invariant every i in full_cars { i < index and shuts_full((old @cars)[i], @cars[i]) }
    invariant every i in index..@cars.size {
      if (old @cars)[i].doors.state is :closed { @cars[i].doors.state is :closed | :opening }
    }

    @let_one_out(index)
    @let_one_in(index)
    if @move_car(index) { full_cars.push(index) }
  }

  // This waits until every car has moved, so that they're all compared at the same moment.
  if not @panel_floors.is_empty() { @tell_again(full_cars) }

  // All that has happened to passengers so far is dated at the start of the tick.
  prove keeps_records(old @passengers, @passengers, @clock_ms, @clock_ms)
  @clock_ms += tick_ms
  @queue_newcomers()
}

fn Tower.let_one_out(edit self, index: Size) {
  claim every i, car in @cars { car.drive == (old @cars)[i].drive }
  claim every i, car in @cars { car.has_same_key_and_hold((old @cars)[i]) }

  rider = @cars[index].let_out() else return
  if not @cars[index].has_rider_for_stop() { @needs_dispatch = true }

  edit passenger = @passengers[rider.passenger]
  passenger.alight(@clock_ms, @transfer_ms)
  if passenger.is_delivered() {
    @delivered += 1
  } else {
    time_ms = passenger.current_leg().waiting_since_ms

    // Their next wait begins after that of everyone who is in a queue.
    prove time_ms == @clock_ms + @transfer_ms and @landings.all_came_by(time_ms)
    @arrivals.push(Arrival { time_ms, passenger: rider.passenger }, comes_first)
  }
}

fn Tower.let_one_in(edit self, index: Size) {
  // **Place in the queue.** Whoever steps in has waited longest of those that the car could take.
  claim every id, was in old @passengers {
    if @passengers[id].current_leg().boarding != was.current_leg().boarding {
      (old self).could_take(index, id) and every other, rival in old @passengers {
        if (old self).could_take(index, other) {
          was.current_leg().waiting_since_ms <= rival.current_leg().waiting_since_ms
        }
      }
    }
  }

  claim @passengers == old @passengers or @cars[index].doors.state is :open
  claim @passengers == old @passengers or (old @cars)[index].key_left_ms() <= 30_000
  claim every i, car in @cars { car.drive == (old @cars)[i].drive }
  claim every i, car in @cars { car.has_same_key_and_hold((old @cars)[i]) }

  if not @cars[index].is_ready_to_board() { return }

  proof met_queues_are_takeable(self, index)
  waiter = @landings.take_next(index, @cars[index]) else return
  prove every call in @landings.calls { not call.has(waiter.passenger) } by {
    landings.places_are_in_queues(@landings)
  }

  prove every id, rival in @passengers {
    if (old self).could_take(index, id) { waiter.since_ms <= rival.current_leg().waiting_since_ms }
  }

  if not @cars[index].let_in(Rider { passenger: waiter.passenger, floor: waiter.to }) {
    panic("a queue only has people who can use its cars")
  }

  @passengers[waiter.passenger].board(index, @clock_ms)
}

// Returns whether the car has just shut its doors full.
fn Tower.move_car(edit self, index: Size) -> Bool {
  claim result == shuts_full((old @cars)[index], @cars[index])
  claim @cars[index].follows_key_and_hold((old @cars)[index])
  claim if result { (old @cars)[index].doors.state is not :opening }
  claim every id: Size {
    is_marked(@passengers, id)
      == (is_marked(old @passengers, id)
        or (shuts_full((old @cars)[index], @cars[index]) and @could_take(index, id)))
  }

  claim every i, was in old @cars {
    if i == index { @cars[i].drive.is_step_after(was.drive) } else { @cars[i] == was }
  }

  edit car = @cars[index]
  was_closed = car.doors.are_closed()
  was_at_rest = car.drive.is_at_rest()
  car.tick()

  has_arrived = car.drive.is_at_rest() and not was_at_rest
  has_closed = car.doors.are_closed() and not was_closed
  if has_arrived or has_closed { @needs_dispatch = true }
  if not has_closed or not car.is_full() { return false }

  @leave_behind(index)
  true
}

// Marks the people whom a full car couldn't take. They stay in their queues as they are.
fn Tower.leave_behind(edit self, index: Size) {
  proved require index < @cars.size
  claim every id: Size {
    is_marked(@passengers, id) == (is_marked(old @passengers, id) or @could_take(index, id))
  }

  proof met_queues_are_takeable(self, index)
  for at in 0..@landings.calls.size {
    invariant every id: Size {
      is_marked(@passengers, id)
        == (is_marked(old @passengers, id) or any done in @landings.calls[..at] {
          done.is_met_by(index, @cars[index]) and done.has(id)
        })
    }

    if @landings.calls[at].is_met_by(index, @cars[index]) { @mark_queue(at) }
  }
}

// At buttons, those who are marked already stand at the front, so a long queue isn't gone through
// again. At a panel, they may have come from another car's queue.
fn Tower.mark_queue(edit self, at: Size) {
  proved require at < @landings.calls.size
  claim every id: Size {
    is_marked(@passengers, id) == (is_marked(old @passengers, id) or @landings.calls[at].has(id))
  }

  proof landings.single_places_are_distinct(@landings, at)
  queue = @landings.calls[at].queue
  is_at_buttons = @landings.calls[at].told is none
  for place in reverse 0..queue.size {
    invariant every id: Size {
      is_marked(@passengers, id)
        == (is_marked(old @passengers, id)
          or any behind in place..queue.size { queue.items()[behind].passenger == id })
    }

    edit passenger = @passengers[queue[place].passenger]
    if is_at_buttons and passenger.current_leg().was_left_behind { break }
    passenger.leave_behind()
  }
}

// Tells a car afresh to those whom `full_cars` have just left behind, or whose car is held or has
// just been fetched.
fn Tower.tell_again(edit self, full_cars: [Size]) {
  claim @cars == old @cars and @clock_ms == old @clock_ms
  claim are_told_with_reason(old @passengers, @passengers, @cars, full_cars, @clock_ms)

  retellings = to_tell_again(@cars, @outlook.plans, @landings.calls, full_cars, @clock_ms)
  if not retellings.is_empty() { @update_outlook() }
  for retelling in retellings {
    invariant are_told_with_reason(old @passengers, @passengers, @cars, full_cars, @clock_ms)

    @tell_one_again(retelling.waiter, retelling.is_setback)
  }
}

fn Tower.tell_one_again(edit self, waiter: Waiter, is_setback: Bool) {
  claim @cars == old @cars
    and @clock_ms == old @clock_ms
    and @passengers.size == old @passengers.size
  claim every id, was in old @passengers {
    if id == waiter.passenger {
      @passengers[id].legs.size == was.legs.size
    } else {
      @passengers[id] == was
    }
  }

  claim @passengers[waiter.passenger].current_leg().told_car is some(car) and car < @cars.size
  claim {
    leg = @passengers[waiter.passenger].current_leg()
    if leg.told_car is some(car)
        and has_way_out(@cars, leg.from, leg.to, @clock_ms - leg.waiting_since_ms) {
      not @cars[car].is_held()
    }
  }

  leg = @passengers[waiter.passenger].current_leg()
  told = leg.told_car else panic("only a panel tells a car")
  @landings.leave_told(told, leg.from, waiter)
  prove @panel_floors.has(leg.from.number)
  prove every call in @landings.calls {
    (call.told is not none) == @panel_floors.has(call.floor.number)
  }

  again = Waiter { ..waiter, setbacks: waiter.setbacks + Int(is_setback) }
  car = choose_car(@cars, @outlook.plans, @landings.calls, leg.from, again, @clock_ms)
  _ = join_queue(edit @landings, edit @passengers, @cars, again, car)
  @needs_dispatch = true
}

// This is called before a panel chooses a car, so that it counts everyone at buttons. No car has
// been told of a draft, so the next tick has to dispatch.
fn Tower.update_outlook(edit self) {
  if not @outlook.misses_people { return }
  @outlook.redraft(@cars, @landings.calls, @memory, @clock_ms)
  @needs_dispatch = true
}

// Everyone who has come by now joins a queue.
fn Tower.queue_newcomers(edit self) {
  claim @has_nobody_due()

  while @next_due() is some(passenger) { @queue_newcomer(passenger) }
}

// The first passenger who has come to a landing, and has yet to join a queue.
fn Tower.next_due(self) -> Size? {
  next = try @arrivals.peek()
  if next.time_ms <= @clock_ms { next.passenger } else { none }
}

fn Tower.queue_newcomer(edit self, passenger: Size) {
  proved require @next_due() == passenger

  leg = @passengers[passenger].current_leg()
  waiter = Waiter { passenger, since_ms: leg.waiting_since_ms, to: leg.to }
  told = @receive(leg.from, waiter)

  prove leg.told_car is none and leg.boarding is none and not leg.was_left_behind
  prove every arrival in @arrivals.items() { leg.waiting_since_ms <= arrival.time_ms }
  prove @landings.all_came_by(leg.waiting_since_ms)
  _ = @arrivals.pop(comes_first)
  prove @landings.places_of(passenger) == 0
  prove @arrivals.items().count(arrival => arrival.passenger == passenger) == 0
  prove every arrival in @arrivals.items() {
    arrival.passenger != passenger and is_on_the_way(arrival, @passengers)
  }

  prove every arrival in @arrivals.items() { @landings.all_came_by(arrival.time_ms) }
  prove every arrival in @arrivals.items() { leg.waiting_since_ms <= arrival.time_ms }

  @parking.record(leg.from, leg.to)
  if join_queue(edit @landings, edit @passengers, @cars, waiter, told) { @needs_dispatch = true }
}

// Returns the car that a newcomer is told, or none if they have come to buttons.
fn Tower.receive(edit self, from: Floor, waiter: Waiter) -> Size? {
  claim (result is not none) == @panel_floors.has(from.number)
  claim if result is some(car) {
    car < @cars.size and landings.links(@cars[car], from, waiter.to)
  }

  if not @panel_floors.has(from.number) {
    @outlook.note_arrival_at_buttons()
    return none
  }

  @update_outlook()
  @outlook.car_for_newcomer(@cars, @landings.calls, from, waiter, @clock_ms)
}

// Puts someone in the queue for the car that they're told, or else at the buttons. Returns whether
// that made a new call.
fn join_queue(
  edit queues: Landings,
  edit passengers: [Passenger],
  cars: [Car],
  waiter: Waiter,
  told: Size?,
) -> Bool {
  proved require waiter.passenger < passengers.size and queues.places_of(waiter.passenger) == 0
  proved require stands_for(waiter, passengers[waiter.passenger].current_leg())
  proved require told is not none or queues.all_came_by(waiter.since_ms)

  spec was = (old passengers)[waiter.passenger]
  spec leg = was.current_leg()

  claim every id: Size {
    queues.places_of(id) == (old queues).places_of(id) + Int(id == waiter.passenger)
  }

  claim passengers == (old passengers).with_item_at(waiter.passenger, passengers[waiter.passenger])
  claim is_told(was, passengers[waiter.passenger], told)
  claim every time_ms: Int {
    if (old queues).all_came_by(time_ms) and waiter.since_ms <= time_ms {
      queues.all_came_by(time_ms)
    }
  }

  claim every call in queues.calls {
    (call.floor == leg.from and call.told == told) or any before in (old queues).calls {
      before.floor == call.floor and before.told == call.told
    }
  }

  claim every now_ms: Int {
    if queues_match((old queues).calls, old passengers, now_ms)
        and waiter.since_ms <= now_ms
        and (told is not none or leg.told_car is none) {
      queues_match(queues.calls, passengers, now_ms)
    }
  }

  claim if marked_stand_first((old queues).calls, old passengers)
      and (told is not none or not leg.was_left_behind) {
    marked_stand_first(queues.calls, passengers)
  }

  claim if (old queues).lists_cars_of(cars)
      and (if told is some(car) {
        car < cars.size and landings.links(cars[car], leg.from, leg.to)
      }) {
    queues.lists_cars_of(cars)
  }

  prove every call in queues.calls { not call.has(waiter.passenger) }

  from = passengers[waiter.passenger].current_leg().from
  car = told else return queues.join(cars, from, waiter)
  passengers[waiter.passenger].tell(car)
  queues.join_told(car, from, waiter)
}
