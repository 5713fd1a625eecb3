// Ties each passenger's record, which the reports are made from, to the lists that the tower works
// by. None of this is compiled.

part of elevators

spec fn is_riding_in(passenger: Passenger, car: Int) -> Bool {
  leg = passenger.current_leg()
  leg.boarding is some(boarding) and boarding.car == car and leg.alighted_ms is none
}

// Each car's list has just the passengers who are riding in it, once each, with their own floors.
spec fn riders_match(cars: [Car], passengers: [Passenger]) -> Bool {
  (every index, car in cars { lists_its_riders(car.riders, index, passengers) })
    and every id, passenger in passengers {
      if passenger.current_leg().boarding is some(boarding) and not passenger.is_delivered() {
        boarding.car < cars.size
          and any rider in cars[boarding.car].riders { rider.passenger == id }
      }
    }
}

spec fn lists_its_riders(riders: [Rider], car: Int, passengers: [Passenger]) -> Bool {
  riders.size == passengers.count(passenger => is_riding_in(passenger, car))
    and riders.all_distinct(rider => rider.passenger)
    and every rider in riders {
      rider.passenger < passengers.size
        and is_riding_in(passengers[rider.passenger], car)
        and rider.floor == passengers[rider.passenger].current_leg().to
    }
}

// Everyone who has yet to step in is either on their way to a landing or in a queue, and only once.
spec fn nobody_is_lost(arrivals: [Arrival], landings: Landings, passengers: [Passenger]) -> Bool {
  every id: Size {
    arrivals.count(arrival => arrival.passenger == id) + landings.places_of(id)
      == Int(id < passengers.size and passengers[id].current_leg().boarding is none)
  }
}

// Whether everyone whose time has come has joined a queue, as they have between any two calls.
spec fn Tower.has_nobody_due(self) -> Bool {
  every arrival in @arrivals.items() { @clock_ms < arrival.time_ms }
}

spec fn Tower.has_passed_nobody(self) -> Bool {
  every arrival in @arrivals.items() { @clock_ms <= arrival.time_ms }
}

spec fn is_on_the_way(arrival: Arrival, passengers: [Passenger]) -> Bool {
  leg = passengers.get(arrival.passenger)?.current_leg() else return false
  leg.boarding is none
    and leg.waiting_since_ms == arrival.time_ms
    and not leg.was_left_behind
    and leg.told_car is none
    and leg.car_changes == 0
}

spec fn is_waiting(waiter: Waiter, floor: Floor, told: Size?, passengers: [Passenger]) -> Bool {
  leg = passengers.get(waiter.passenger)?.current_leg() else return false
  stands_for(waiter, leg) and leg.from == floor and leg.told_car == told
}

spec fn stands_for(waiter: Waiter, leg: Leg) -> Bool {
  leg.boarding is none and leg.waiting_since_ms == waiter.since_ms and leg.to == waiter.to
}

spec fn queues_match(calls: [Call], passengers: [Passenger], now_ms: Int) -> Bool {
  every call in calls {
    every waiter in call.queue.items() {
      is_waiting(waiter, call.floor, call.told, passengers) and waiter.since_ms <= now_ms
    }
  }
}

spec fn shuts_full(was: Car, now: Car) -> Bool {
  was.doors.state is not :closed and now.doors.state is :closed and now.riders.size == now.capacity
}

spec fn is_marked(passengers: [Passenger], id: Size) -> Bool {
  id < passengers.size and passengers[id].current_leg().was_left_behind
}

// At buttons, everyone who is ahead of someone that a full car has left was left too.
spec fn marked_stand_first(calls: [Call], passengers: [Passenger]) -> Bool {
  every call in calls {
    every place, waiter in call.queue.items() {
      every ahead in 0..place {
        if call.told is none and is_marked(passengers, waiter.passenger) {
          is_marked(passengers, call.queue.items()[ahead].passenger)
        }
      }
    }
  }
}

// At a panel they stepped into the car that they were told, and at buttons they were told none.
spec fn took_told_cars(legs: [Leg], panel_floors: Set<Int>) -> Bool {
  every leg in legs {
    if leg.boarding is some(boarding) {
      if panel_floors.has(leg.from.number) {
        leg.told_car == boarding.car
      } else {
        leg.told_car is none
      }
    }
  }
}

// Whether all that has happened to the passenger is that they were told this car, if it's some.
spec fn is_told(was: Passenger, now: Passenger, told: Size?) -> Bool {
  if told is none { return now == was }

  (before, after) = (was.current_leg(), now.current_leg())
  now.route == was.route
    and now.legs == was.legs.with_item_at(was.legs.size - 1, after)
    and after == Leg { ..before, told_car: told, car_changes: after.car_changes }
    and after.car_changes
      == before.car_changes + Int(before.told_car is not none and before.told_car != told)
}

spec fn keeps_told_cars(was: [Passenger], now: [Passenger]) -> Bool {
  was.size <= now.size and every id, passenger in was {
    passenger.legs.size <= now[id].legs.size and every i, leg in passenger.legs {
      leg.told_car is none or now[id].legs[i].told_car == leg.told_car
    }
  }
}

spec fn is_going_their_way(car: Car, leg: Leg) -> Bool {
  leg.from == car.stop and (car.heading is :up) == (leg.to.height > leg.from.height)
}

// Whether they have waited 60 s, car `before` is held, and the one that they're now told isn't.
spec fn escapes_hold(cars: [Car], before: Size, leg: Leg, now_ms: Int) -> Bool {
  now_ms - leg.waiting_since_ms >= 60_000
    and cars.get(before)?.is_held() == true
    and leg.told_car is some(after)
    and cars.get(after)?.is_held() == false
}

// Whether they have waited 60 s, and car `before` was given a key just before this tick, and so
// after they were last told it.
spec fn escapes_key(cars: [Car], before: Size, leg: Leg, now_ms: Int) -> Bool {
  now_ms - leg.waiting_since_ms >= 60_000 and cars.get(before)?.fetched_ms == now_ms
}

spec fn are_told_with_reason(
  was: [Passenger],
  now: [Passenger],
  cars: [Car],
  full_cars: [Size],
  now_ms: Int,
) -> Bool {
  was.size == now.size and every id, passenger in was {
    leg = now[id].current_leg()
    now[id].legs.size == passenger.legs.size
      and if passenger.current_leg().told_car is some(before) and leg.told_car != before {
        before < cars.size
          and ((full_cars.has(before) and is_going_their_way(cars[before], leg))
            or escapes_hold(cars, before, leg, now_ms)
            or escapes_key(cars, before, leg, now_ms))
      }
  }
}

// A wait, a ride and a walk follow one another, and nobody steps in or out in the future.
spec fn has_steps_in_order(legs: [Leg], walk_ms: Int, now_ms: Int) -> Bool {
  (every leg in legs {
    if leg.boarding is some(boarding) {
      leg.waiting_since_ms <= boarding.time_ms <= (leg.alighted_ms else now_ms) <= now_ms
    } else {
      leg.alighted_ms is none
    }
  })
    and every i in 1..legs.size {
      legs[i - 1].alighted_ms is some(out_ms) and legs[i].waiting_since_ms == out_ms + walk_ms
    }
}

// Whether the passenger is standing at the car's stop, for a floor that it serves and is heading
// toward, and hasn't been told another.
spec fn Tower.could_take(self, index: Size, id: Size) -> Bool {
  car = @cars.get(index) else return false
  leg = @passengers.get(id)?.current_leg() else return false
  @landings.places_of(id) > 0
    and (leg.told_car is none or leg.told_car == index)
    and leg.from == car.stop
    and car.floors.has(leg.to)
    and (car.heading is :up) == (leg.to.height > leg.from.height)
}

// Those that a car could take are just the people in the queues that it meets.
proof fn met_queues_are_takeable(tower: Tower, index: Size) {
  require index < tower.cars.size

  spec car = tower.cars[index]

  claim every call in tower.landings.calls {
    every waiter in call.queue.items() {
      tower.could_take(index, waiter.passenger) == call.is_met_by(index, car)
    }
  }

  claim every id: Size {
    if tower.could_take(index, id) {
      any call in tower.landings.calls {
        call.is_met_by(index, car)
          and call.has(id)
          and call.since_ms() <= tower.passengers[id].current_leg().waiting_since_ms
      }
    }
  }

  landings.places_are_in_queues(tower.landings)
}
