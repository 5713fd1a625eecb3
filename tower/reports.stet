// What the caller sees of cars and passengers. None of these records owns memory, so C has nothing
// to free.

import ./car { Car }
import ./doors { DoorState }
import ./floor { Direction }
import ./passenger { Leg, Passenger }
import ./units { nanometers_per_mm, speed_unit }

pub data CarView {
  height_mm: Int,
  velocity_mm_s: Int,  // Up is positive.
  stop: Int,           // The floor where it will stop next, or where it's standing.
  heading: Direction,  // The way that it's going, or last went.
  doors: DoorState,
  doors_percent_open: Int,
  riders: Int,
  // The floor that a porter's key is fetching it to, until it's held there.
  fetched_to: Int? = none,
}

// A passenger is `expected` until their arrival time, and `walking` between two cars.
pub type Stage = expected | waiting | riding | walking | delivered

// A passenger's journey so far. The times are totals for all of their rides, and keep growing
// while they wait or ride.
pub data Journey {
  stage: Stage,
  wait_ms: Int,           // From reaching a landing until stepping into a car.
  ride_ms: Int,           // From stepping in until stepping out.
  transfers: Int,         // How many times their route changes cars, including those still to come.
  was_left_behind: Bool,  // Whether a full car has closed its doors on them.
}

// One ride of a journey, and the wait before it.
pub data Ride {
  from: Int,
  to: Int,
  waiting_since_ms: Int,  // When they reached the landing, or will.
  wait_ms: Int,
  ride_ms: Int,
  car: Int?,  // None until they step in.
  was_left_behind: Bool,
  // The car that a panel last told them. None at buttons, or until they come.
  told_car: Int? = none,
  car_changes: Int = 0,  // How often that changed to a different car.
}

// Whether these are the right figures for the leg, when the clock says `now_ms`.
pub spec fn Ride.describes(self, leg: Leg, now_ms: Int) -> Bool {
  @from == leg.from.number
    and @to == leg.to.number
    and @waiting_since_ms == leg.waiting_since_ms
    and @wait_ms == time_on_landing(leg, now_ms)
    and @ride_ms == time_in_car(leg, now_ms)
    and @car == leg.boarding?.car
    and @was_left_behind == leg.was_left_behind
    and @told_car == leg.told_car
    and @car_changes == leg.car_changes
}

// The same for a journey, which covers every one of its rides.
pub spec fn Journey.describes(self, passenger: Passenger, now_ms: Int) -> Bool {
  legs = passenger.legs
  last = legs[legs.size - 1]
  is_right_stage = match @stage {
    :expected => last.boarding is none and now_ms < last.waiting_since_ms and legs.size == 1
    :walking => last.boarding is none and now_ms < last.waiting_since_ms and legs.size > 1
    :waiting => last.boarding is none and last.waiting_since_ms <= now_ms
    :riding => last.boarding is not none and last.alighted_ms is none
    :delivered => last.alighted_ms is not none and last.to == passenger.route.last()
  }

  is_right_stage
    and @wait_ms == legs.sum(leg => time_on_landing(leg, now_ms))
    and @ride_ms == legs.sum(leg => time_in_car(leg, now_ms))
    and @transfers == passenger.route.size - 2
    and @was_left_behind == any leg in legs { leg.was_left_behind }
}

pub spec fn time_on_landing(leg: Leg, now_ms: Int) -> Int {
  (leg.boarding?.time_ms else max(now_ms, leg.waiting_since_ms)) - leg.waiting_since_ms
}

pub spec fn time_in_car(leg: Leg, now_ms: Int) -> Int {
  if leg.boarding is some(boarding) { (leg.alighted_ms else now_ms) - boarding.time_ms } else { 0 }
}

pub fn view_of(car: Car) -> CarView {
  CarView {
    height_mm: car.drive.height / nanometers_per_mm,
    velocity_mm_s: car.drive.velocity / speed_unit,
    stop: car.stop.number,
    heading: car.heading,
    doors: car.doors.state,
    doors_percent_open: car.doors.percent_open(),
    riders: car.riders.size,
    fetched_to: car.key?.floor.number,
  }
}

pub fn journey_of(passenger: Passenger, now_ms: Int) -> Journey {
  Journey {
    stage: stage_of(passenger, now_ms),
    wait_ms: passenger.legs.sum(leg => leg.wait_ms(now_ms)),
    ride_ms: passenger.legs.sum(leg => leg.ride_ms(now_ms)),
    transfers: passenger.route.size - 2,
    was_left_behind: passenger.legs.any(leg => leg.was_left_behind),
  }
}

fn stage_of(passenger: Passenger, now_ms: Int) -> Stage {
  leg = passenger.current_leg()
  if passenger.is_delivered() { return :delivered }
  if leg.boarding is not none { return :riding }
  if leg.waiting_since_ms <= now_ms { return :waiting }
  if passenger.legs.size == 1 { :expected } else { :walking }
}

pub fn ride_of(leg: Leg, now_ms: Int) -> Ride {
  Ride {
    from: leg.from.number,
    to: leg.to.number,
    waiting_since_ms: leg.waiting_since_ms,
    wait_ms: leg.wait_ms(now_ms),
    ride_ms: leg.ride_ms(now_ms),
    car: leg.boarding?.car,
    was_left_behind: leg.was_left_behind,
    told_car: leg.told_car,
    car_changes: leg.car_changes,
  }
}
