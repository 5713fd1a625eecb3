// What a caller can rely on, stated in terms of what the tower reports. None of this is compiled.

part of elevators

// Whether `now` could be a later state of `was`. Tower claims this of every method, and the next
// lemma extends it to any series of calls.
spec fn leads_to(was: Tower, now: Tower) -> Bool {
  keeps_records(was.passengers, now.passengers, was.clock_ms, now.clock_ms)
}

pub proof fn calls_can_be_chained(first: Tower, second: Tower, third: Tower) {
  require leads_to(first, second), leads_to(second, third)
  claim leads_to(first, third)
}

pub proof fn a_ride_stays_fixed(was: Tower, now: Tower, passenger: Int, index: Int) {
  require leads_to(was, now)

  spec before = was.ride(passenger, index)
  spec after = now.ride(passenger, index)

  claim if before is some(ride) {
    after is some(later)
      and later.from == ride.from
      and later.to == ride.to
      and later.waiting_since_ms == ride.waiting_since_ms
      and (later.was_left_behind or not ride.was_left_behind)
  }

  // A wait never shrinks, or grows faster than the clock, even as they step in.
  claim if before is some(ride) and after is some(later) {
    ride.wait_ms <= later.wait_ms <= ride.wait_ms + now.now_ms() - was.now_ms()
  }

  // A told car is never taken away, and no change goes uncounted.
  claim if before is some(ride) and after is some(later) and ride.told_car is not none {
    later.told_car is not none
      and ride.car_changes + Int(later.told_car != ride.told_car) <= later.car_changes
  }

  // Once they have stepped in, only the riding time changes, and no faster than the clock.
  claim if before is some(ride) and ride.car is not none {
    after is some(later)
      and later == Ride { ..ride, ride_ms: later.ride_ms }
      and 0 <= later.ride_ms - ride.ride_ms <= now.now_ms() - was.now_ms()
  }

  // Once they have stepped out, nothing does.
  claim every next: Int {
    if next > index and was.ride(passenger, next) is not none { after == before }
  }

  claim if was.journey(passenger)?.stage == :delivered { after == before }
}

pub proof fn a_finished_journey_stays_fixed(was: Tower, now: Tower, passenger: Int) {
  require leads_to(was, now)
  claim if was.journey(passenger)?.stage == :delivered {
    now.journey(passenger) == was.journey(passenger)
  }

  // The record is the same, and none of its figures still depends on the clock.
  prove if was.passengers.get(passenger) is some(record) and record.is_delivered() {
    now.passengers[passenger].legs == record.legs
      and every leg in record.legs { leg.boarding is not none and leg.alighted_ms is not none }
  }
}

// A ride has a told car just if it starts at a panel and they have come, and they take no other.
pub proof fn a_panel_tells_everyone_a_car(tower: Tower, passenger: Int, index: Int) {
  require tower.has_nobody_due()

  claim if tower.ride(passenger, index) is some(ride) {
    (ride.told_car is not none)
      == (tower.panel_floors.has(ride.from) and ride.waiting_since_ms <= tower.now_ms())
  }

  claim if tower.ride(passenger, index) is some(ride) and ride.told_car is some(told) {
    ride.car is none or ride.car == told
  }

  // While they wait for it, it's one that they can use.
  claim if tower.ride(passenger, index) is some(ride) and ride.car is none {
    if ride.told_car is some(told) {
      leg = tower.passengers[passenger].legs[index]
      0 <= told < tower.cars.size and landings.links(tower.cars[told], leg.from, leg.to)
    }
  }

  landings.places_are_in_queues(tower.landings)
}

// `Tower.car` counts the passengers that `is_riding_in` picks out, and this says who those are.
pub proof fn riding_is_as_reported(tower: Tower, passenger: Size, car: Int) {
  require passenger < tower.passengers.size

  spec latest = tower.passengers[passenger].legs.size - 1

  claim is_riding_in(tower.passengers[passenger], car)
    == (tower.journey(passenger)?.stage == :riding and tower.ride(passenger, latest)?.car == car)
  claim if is_riding_in(tower.passengers[passenger], car) { 0 <= car < tower.cars.size }
}

// Every moment from a passenger's arrival until they're delivered is counted once, as a wait, a
// ride or a walk of `transfer_ms`. A walk counts in full as soon as it begins.
pub proof fn no_time_goes_missing(tower: Tower, passenger: Size) {
  require passenger < tower.passengers.size

  spec legs = tower.passengers[passenger].legs
  spec walks_ms = (legs.size - 1) * tower.transfer_ms

  claim tower.journey(passenger) is some(journey)
    and legs[0].waiting_since_ms + journey.wait_ms + journey.ride_ms + walks_ms
      == counted_until(legs[legs.size - 1], tower.clock_ms)

  legs_add_up(legs, legs.size, tower.transfer_ms, tower.clock_ms)
}

spec fn counted_until(leg: Leg, now_ms: Int) -> Int {
  leg.alighted_ms else max(now_ms, leg.waiting_since_ms)
}

proof fn legs_add_up(legs: [Leg], count: Int, walk_ms: Int, now_ms: Int) {
  require 0 < count <= legs.size, has_steps_in_order(legs, walk_ms, now_ms)
  decreases count
  claim legs[0].waiting_since_ms
      + legs[..count].sum(leg => reports.time_on_landing(leg, now_ms))
      + legs[..count].sum(leg => reports.time_in_car(leg, now_ms))
      + (count - 1) * walk_ms
    == counted_until(legs[count - 1], now_ms)

  if count > 1 { legs_add_up(legs, count - 1, walk_ms, now_ms) }
}
