// The queues of people on every floor, each with the call that it has made.

import ./car { Car }
import ./floor { Direction, Floor }

pub data Waiter { passenger: Size, since_ms: Int, to: Floor }

// A lit button, and the people behind it. Those who need different cars queue separately, so any
// of a call's cars can take anyone in its queue.
pub type Call {
  pub readonly floor: Floor,
  pub readonly direction: Direction,
  pub readonly cars: List<Size>,
  pub readonly queue: Deque<Waiter>,
}
  claim @queue.size > 0

// A call is as old as its longest wait, so one that a full car leaves doesn't lose its priority.
pub fn Call.since_ms(self) -> Int { @queue[0].since_ms }

pub fn Call.first_passenger(self) -> Size { @queue[0].passenger }

// Whether this call's queue is for the floor where the car has its stop, and the way it's heading.
pub fn Call.is_met_by(self, index: Size, car: Car) -> Bool {
  @floor == car.stop and @direction == car.heading and @cars.has(index)
}

pub type Landings { pub readonly calls: List<Call> = [] }

pub fn Landings.new() -> Landings { Landings {} }

// How many places in the queues this passenger has.
pub spec fn Landings.places_of(self, passenger: Int) -> Int {
  @calls.sum(call => call.queue.items().count(waiter => waiter.passenger == passenger))
}

// People have to join in the order of their `since_ms`. Returns whether this made a new call.
pub fn Landings.join(edit self, cars: [Car], from: Floor, waiter: Waiter) -> Bool {
  claim every id: Size {
    @places_of(id) == (old self).places_of(id) + Int(id == waiter.passenger)
  }

  direction = from.direction_to(waiter.to)
  var suitable = List<Size>()
  for index, car in cars {
    if car.serves(from) and car.serves(waiter.to) { suitable.push(index) }
  }

  for edit call in @calls {
    if call.floor == from and call.direction == direction and call.cars == suitable {
      call.queue.push_back(waiter)
      return false
    }
  }

  var queue = Deque<Waiter>()
  queue.push_back(waiter)
  @calls.push(Call { floor: from, direction, cars: suitable, queue })
  true
}

// Removes the person who has waited longest of those that this car could take from its stop.
pub fn Landings.take_next(edit self, index: Size, car: Car) -> Waiter? {
  claim every id: Size {
    @places_of(id) == (old self).places_of(id) - Int(result?.passenger == id)
  }

  var oldest: Size? = none
  for at, call in @calls {
    if not call.is_met_by(index, car) { continue }
    if oldest is some(other) and @calls[other].turn() < call.turn() { continue }
    oldest = at
  }

  at = try oldest
  if @calls[at].queue.size == 1 { @calls.remove(at).queue[0] } else { @calls[at].queue.pop_front() }
}

fn Call.turn(self) -> (Int, Size) { (@since_ms(), @first_passenger()) }

pub fn Landings.count_at(self, floor: Floor) -> Int {
  @calls.sum(call => if call.floor == floor { call.queue.size } else { 0 })
}
