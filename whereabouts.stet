// Ties each passenger's record, which the reports are made from, to the lists that the tower works
// by. None of this is compiled.

part of elevators

spec fn is_riding_in(passenger: Passenger, car: Int) -> Bool {
  leg = passenger.current_leg()
  leg.boarding is some(boarding) and boarding.car == car and leg.alighted_ms is none
}

// Each car's list has just the passengers who are riding in it, once each, with their own floors.
spec fn riders_match(cars: [Car], passengers: [Passenger]) -> Bool {
  (every index, car in cars { lists_its_riders(car.riders, index, passengers) })
    and every id, passenger in passengers {
      if passenger.current_leg().boarding is some(boarding) and not passenger.is_delivered() {
        boarding.car < cars.size
          and any rider in cars[boarding.car].riders { rider.passenger == id }
      }
    }
}

spec fn lists_its_riders(riders: [Rider], car: Int, passengers: [Passenger]) -> Bool {
  riders.size == passengers.count(passenger => is_riding_in(passenger, car))
    and riders.all_distinct(rider => rider.passenger)
    and every rider in riders {
      rider.passenger < passengers.size
        and is_riding_in(passengers[rider.passenger], car)
        and rider.floor == passengers[rider.passenger].current_leg().to
    }
}

// Everyone who has yet to step in is either on their way to a landing or in a queue, and only once.
spec fn nobody_is_lost(arrivals: [Arrival], landings: Landings, passengers: [Passenger]) -> Bool {
  every id: Size {
    arrivals.count(arrival => arrival.passenger == id) + landings.places_of(id)
      == Int(id < passengers.size and passengers[id].current_leg().boarding is none)
  }
}

spec fn is_on_the_way(arrival: Arrival, passengers: [Passenger]) -> Bool {
  leg = passengers.get(arrival.passenger)?.current_leg() else return false
  leg.boarding is none and leg.waiting_since_ms == arrival.time_ms and not leg.was_left_behind
}

spec fn is_waiting(waiter: Waiter, floor: Floor, passengers: [Passenger]) -> Bool {
  leg = passengers.get(waiter.passenger)?.current_leg() else return false
  leg.boarding is none
    and leg.waiting_since_ms == waiter.since_ms
    and leg.from == floor
    and leg.to == waiter.to
}

spec fn queues_match(calls: [Call], passengers: [Passenger], now_ms: Int) -> Bool {
  every call in calls {
    every waiter in call.queue.items() {
      is_waiting(waiter, call.floor, passengers) and waiter.since_ms <= now_ms
    }
  }
}

spec fn shuts_full(was: Car, now: Car) -> Bool {
  was.doors.state is not :closed and now.doors.state is :closed and now.riders.size == now.capacity
}

spec fn is_marked(passengers: [Passenger], id: Size) -> Bool {
  id < passengers.size and passengers[id].current_leg().was_left_behind
}

// Everyone who is ahead of someone that a full car has left was left too.
spec fn marked_stand_first(calls: [Call], passengers: [Passenger]) -> Bool {
  every call in calls {
    every place, waiter in call.queue.items() {
      every ahead in 0..place {
        if is_marked(passengers, waiter.passenger) {
          is_marked(passengers, call.queue.items()[ahead].passenger)
        }
      }
    }
  }
}

// A wait, a ride and a walk follow one another, and nobody steps in or out in the future.
spec fn has_steps_in_order(legs: [Leg], walk_ms: Int, now_ms: Int) -> Bool {
  (every leg in legs {
    if leg.boarding is some(boarding) {
      leg.waiting_since_ms <= boarding.time_ms <= (leg.alighted_ms else now_ms) <= now_ms
    } else {
      leg.alighted_ms is none
    }
  })
    and every i in 1..legs.size {
      legs[i - 1].alighted_ms is some(out_ms) and legs[i].waiting_since_ms == out_ms + walk_ms
    }
}

// Whether the passenger is standing at the car's stop, for a floor that it serves and is heading
// toward.
spec fn Tower.could_take(self, car: Car, id: Size) -> Bool {
  leg = @passengers.get(id)?.current_leg() else return false
  @landings.places_of(id) > 0
    and leg.from == car.stop
    and car.floors.has(leg.to)
    and (car.heading is :up) == (leg.to.height > leg.from.height)
}

// Those that a car could take are just the people in the queues that it meets.
proof fn met_queues_are_takeable(tower: Tower, index: Size) {
  require index < tower.cars.size

  spec car = tower.cars[index]

  claim every call in tower.landings.calls {
    every waiter in call.queue.items() {
      tower.could_take(car, waiter.passenger) == call.is_met_by(index, car)
    }
  }

  claim every id: Size {
    if tower.could_take(car, id) {
      any call in tower.landings.calls {
        call.is_met_by(index, car)
          and call.has(id)
          and call.since_ms() <= tower.passengers[id].current_leg().waiting_since_ms
      }
    }
  }

  landings.places_are_in_queues(tower.landings)
}
