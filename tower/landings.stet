// The queues of people on every floor, each with the call that it has made.

import ./car { Car }
import ./floor { Direction, Floor }

pub data Waiter {
  passenger: Size,
  since_ms: Int,
  to: Floor,
  setbacks: Size = 0,  // How often a panel has told them again for a hold or a key.
}

// A lit button, and the people behind it. Those who need different cars queue separately, so any
// of a call's cars can take anyone in its queue. At a panel, it's the people who were told the
// same car and are going the same way.
pub type Call {
  pub readonly floor: Floor,
  pub readonly direction: Direction,
  pub readonly cars: List<Size>,
  pub readonly queue: Deque<Waiter>,
  pub readonly told: Size? = none,  // It's none at buttons.
}
  claim if @told is some(car) { @cars == [car] }
  claim @queue.size > 0
  claim every waiter in @queue.items() { @floor.direction_to(waiter.to) == @direction }
  // People stand in the order that they came.
  claim every place, waiter in @queue.items() {
    every ahead in 0..place { @queue.items()[ahead].since_ms <= waiter.since_ms }
  }

// A call is as old as its longest wait, so one that a full car leaves doesn't lose its priority.
pub fn Call.since_ms(self) -> Int { @queue[0].since_ms }

pub fn Call.first_passenger(self) -> Size { @queue[0].passenger }

// Whether this is the queue at a panel for that car.
pub fn Call.is_for(self, car: Size, floor: Floor, direction: Direction) -> Bool {
  @told == car and @floor == floor and @direction == direction
}

// How many people in the queue came before this one.
pub fn Call.place_for(self, waiter: Waiter) -> Size {
  claim result <= @queue.size
  claim every place, other in @queue.items() {
    if place < result {
      other.since_ms <= waiter.since_ms
    } else {
      other.since_ms >= waiter.since_ms
    }
  }

  var low = 0, high = @queue.size
  while low < high {
    // The prover finds the first of these by itself, but together they say why the search works.
    invariant low == 0 or @queue[low - 1].since_ms <= waiter.since_ms
    invariant high == @queue.size or @queue[high].since_ms >= waiter.since_ms

    middle = (low + high) / 2
    if @queue[middle].turn() < waiter.turn() { low = middle + 1 } else { high = middle }
  }

  low
}

// Whether this call's queue is for the floor where the car has its stop, and the way it's heading.
pub fn Call.is_met_by(self, index: Size, car: Car) -> Bool {
  @floor == car.stop and @direction == car.heading and @cars.has(index)
}

pub type Landings { pub readonly calls: List<Call> = [] }

pub fn Landings.new() -> Landings { Landings {} }

// How many places in the queues this passenger has.
pub spec fn Landings.places_of(self, passenger: Int) -> Int { places_among(@calls, passenger) }

spec fn places_among(calls: [Call], passenger: Int) -> Int {
  calls.sum(call => places_in(call.queue.items(), passenger))
}

spec fn places_in(queue: [Waiter], passenger: Int) -> Int {
  queue.count(waiter => waiter.passenger == passenger)
}

pub spec fn Call.has(self, passenger: Int) -> Bool {
  any waiter in @queue.items() { waiter.passenger == passenger }
}

pub spec fn Landings.has_in_queue(self, waiter: Waiter, floor: Floor, told: Size?) -> Bool {
  any call in @calls {
    call.floor == floor and call.told == told and call.queue.items().has(waiter)
  }
}

pub proof fn places_are_in_queues(landings: Landings) {
  claim every id: Size {
    (landings.places_of(id) > 0) == any call in landings.calls { call.has(id) }
  }
}

// If nobody has two places, the people in one queue differ from each other and from all the rest.
pub proof fn single_places_are_distinct(landings: Landings, at: Size) {
  require at < landings.calls.size, every id: Size { landings.places_of(id) <= 1 }

  spec calls = landings.calls
  spec queue = calls[at].queue.items()

  claim every place, waiter in queue {
    (every ahead in 0..place { queue[ahead].passenger != waiter.passenger })
      and every other, call in calls { other == at or not call.has(waiter.passenger) }
  } by {
    is_only_place(landings, at, place)
  }
}

proof fn is_only_place(landings: Landings, at: Size, place: Size) {
  require at < landings.calls.size, place < landings.calls[at].queue.items().size

  spec calls = landings.calls
  spec queue = calls[at].queue.items()
  spec id = queue[place].passenger

  require landings.places_of(id) <= 1

  claim every ahead in 0..place { queue[ahead].passenger != id }
  claim every other, call in calls { other == at or not call.has(id) }

  prove places_in(queue, id)
    == places_in(queue[..place], id) + 1 + places_in(queue[place + 1..], id)
}

// Whether each call at buttons lists just the cars that link its floor to that of anyone in its
// queue, and each at a panel is for one such car.
pub spec fn Landings.lists_cars_of(self, cars: [Car]) -> Bool {
  every call in @calls {
    every waiter in call.queue.items() {
      if call.told is some(told) {
        told < cars.size and links(cars[told], call.floor, waiter.to)
      } else {
        every index, car in cars { call.cars.has(index) == links(car, call.floor, waiter.to) }
      }
    }
  }
}

pub spec fn links(car: Car, from: Floor, to: Floor) -> Bool {
  car.floors.has(from) and car.floors.has(to)
}

pub spec fn Landings.all_came_by(self, time_ms: Int) -> Bool {
  every call in @calls {
    every waiter in call.queue.items() { waiter.since_ms <= time_ms }
  }
}

// Adds someone who has come to buttons, and returns whether this made a new call.
pub fn Landings.join(edit self, cars: [Car], from: Floor, waiter: Waiter) -> Bool {
  proved require @all_came_by(waiter.since_ms)
  claim every id: Size {
    @places_of(id) == (old self).places_of(id) + Int(id == waiter.passenger)
  }

  claim every call in @calls {
    every other in call.queue.items() {
      (other == waiter and call.floor == from and call.told is none)
        or (old self).has_in_queue(other, call.floor, call.told)
    }
  }

  claim if (old self).lists_cars_of(cars) { @lists_cars_of(cars) }
  claim every time_ms: Int {
    if (old self).all_came_by(time_ms) and waiter.since_ms <= time_ms { @all_came_by(time_ms) }
  }

  direction = from.direction_to(waiter.to)
  suitable = cars_linking(cars, from, waiter.to)
  for edit call in @calls {
    if call.told is not none { continue }
    if call.floor == from and call.direction == direction and call.cars == suitable {
      call.queue.push_back(waiter)
      return false
    }
  }

  var queue = Deque<Waiter>()
  queue.push_back(waiter)
  @calls.push(Call { floor: from, direction, cars: suitable, queue })
  true
}

// The same for someone at a panel who has been told `car`. They stand ahead of any who came later.
pub fn Landings.join_told(edit self, car: Size, from: Floor, waiter: Waiter) -> Bool {
  claim every id: Size {
    @places_of(id) == (old self).places_of(id) + Int(id == waiter.passenger)
  }

  claim every time_ms: Int {
    if (old self).all_came_by(time_ms) and waiter.since_ms <= time_ms { @all_came_by(time_ms) }
  }

  claim every call in @calls {
    (old @calls).has(call) or (call.floor == from and call.told == car)
  }

  claim every call in @calls {
    every other in call.queue.items() {
      (other == waiter and call.floor == from and call.told == car)
        or (old self).has_in_queue(other, call.floor, call.told)
    }
  }

  direction = from.direction_to(waiter.to)
  for edit call in @calls {
    if call.is_for(car, from, direction) {
      call.queue.insert(call.place_for(waiter), waiter)
      return false
    }
  }

  var queue = Deque<Waiter>()
  queue.push_back(waiter)
  @calls.push(Call { floor: from, direction, cars: [car], queue, told: car })
  true
}

// Takes someone out of the queue for the car that they were told, so that they can be told again.
pub fn Landings.leave_told(edit self, car: Size, from: Floor, waiter: Waiter) {
  claim (old self).has_in_queue(waiter, from, car)
  claim every id: Size {
    @places_of(id) == (old self).places_of(id) - Int(id == waiter.passenger)
  }

  claim every call in @calls {
    (old @calls).has(call) or (call.floor == from and call.told == car)
  }

  claim every call in @calls {
    every other in call.queue.items() { (old self).has_in_queue(other, call.floor, call.told) }
  }

  direction = from.direction_to(waiter.to)
  at = @calls.find_where(call => call.is_for(car, from, direction)) else panic("no such queue")
  place = @calls[at].place_for(waiter)
  if @calls[at].queue[place] != waiter { panic("a queue is in the order of its people's turns") }
  if @calls[at].queue.size == 1 { _ = @calls.remove(at) } else { @calls[at].queue.remove(place) }
}

pub fn cars_linking(cars: [Car], from: Floor, to: Floor) -> List<Size> {
  claim every index, car in cars { result.has(index) == links(car, from, to) }
  claim every index in result { index < cars.size }

  var suitable = List<Size>()
  for index, car in cars {
    if car.serves(from) and car.serves(to) { suitable.push(index) }
  }

  suitable
}

// Removes the person who has waited longest of those that this car could take from its stop.
pub fn Landings.take_next(edit self, index: Size, car: Car) -> Waiter? {
  claim every id: Size {
    @places_of(id) == (old self).places_of(id) - Int(result?.passenger == id)
  }

  claim (result is not none) == any call in old @calls { call.is_met_by(index, car) }
  claim if result is some(waiter) {
    (any call in old @calls { call.is_met_by(index, car) and call.queue[0] == waiter })
      and every call in old @calls {
        if call.is_met_by(index, car) { waiter.since_ms <= call.since_ms() }
      }
  }

  // Everyone else stays as they stood.
  claim every call in @calls {
    any was in old @calls {
      call.floor == was.floor
        and call.cars == was.cars
        and call.told == was.told
        and (call.queue.items() == was.queue.items()
          or call.queue.items() == was.queue.items()[1..])
    }
  }

  var oldest: Size? = none
  for at, call in @calls {
    if not call.is_met_by(index, car) { continue }
    if oldest is some(other) and @calls[other].turn() < call.turn() { continue }
    oldest = at
  }

  at = try oldest
  if @calls[at].queue.size == 1 { @calls.remove(at).queue[0] } else { @calls[at].queue.pop_front() }
}

fn Call.turn(self) -> (Int, Size) { @queue[0].turn() }

pub fn Waiter.turn(self) -> (Int, Size) { (@since_ms, @passenger) }

pub fn Landings.count_at(self, floor: Floor) -> Int {
  @calls.sum(call => if call.floor == floor { call.queue.size } else { 0 })
}

pub fn Landings.count_told(self, floor: Floor, car: Size) -> Int {
  @calls.sum(call => if call.floor == floor and call.told == car { call.queue.size } else { 0 })
}
