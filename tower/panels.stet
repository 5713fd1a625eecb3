// Chooses the car that someone at a destination panel is told to take.

import ./car { Car }
import ./floor { Floor }
import ./forecast { Line, forecast }
import ./landings { Call, Waiter }
import ./plan { Plan }

// A forecast follows this many carloads of each queue, so a crowd doesn't make a choice slower.
const carloads_followed = 3

// Returns the car that this person would add least to everyone's waiting and riding by taking. A
// tie goes to the lowest number. `plans` are the dispatcher's latest, and say which cars have been
// sent to buttons.
pub fn choose_car(cars: [Car], plans: [Plan], calls: [Call], from: Floor, waiter: Waiter) -> Size {
  suitable = landings.cars_linking(cars, from, waiter.to)
  suitable.min_by(index => added_ms(index, cars[index], plans[index], calls, from, waiter))
    else panic("a route only has rides that some car can give")
}

fn added_ms(index: Size, car: Car, plan: Plan, calls: [Call], from: Floor, waiter: Waiter) -> i128 {
  direction = from.direction_to(waiter.to)
  var lines: List<Line> = [Line { floor: from, direction, destinations: Deque() }]
  var place = 0, left_out = 0
  for call in calls {
    if call.told is none {
      if line_at_buttons(index, car, plan, call) is some(line) { lines.push(line) }
    } else if call.told == index {
      if call.floor == from and call.direction == direction {
        ahead = call.place_for(waiter)
        skipped = max(ahead / car.capacity - 1, 0) * car.capacity
        lines[0] = line_at_panel(car, call, skipped)
        place = ahead - skipped
        left_out += call.queue.size - lines[0].destinations.size
      } else {
        line = line_at_panel(car, call, 0)
        left_out += call.queue.size - line.destinations.size
        lines.push(line)
      }
    }
  }

  without = forecast(car, lines)
  lines[0].destinations.insert(place, waiter.to)
  people = car.riders.size + lines.sum(line => line.destinations.size)
  including = forecast(car, lines)

  // Each person who was left out either delays this one or is delayed, by about one person's share
  // of the car's time.
  including.total_ms - without.total_ms + i128(left_out) * including.end_ms / people
}

fn line_at_panel(car: Car, call: Call, skipped: Size) -> Line {
  count = min(call.queue.size - skipped, carloads_followed * car.capacity)
  destinations = List.filled_by(count, place => call.queue[skipped + place].to)
  Line { floor: call.floor, direction: call.direction, destinations: Deque.of(destinations) }
}

// The people that this car has been sent for, if any. Nobody knows where they're going until they
// get in, so they're expected to ride to the end of the sweep.
fn line_at_buttons(index: Size, car: Car, plan: Plan, call: Call) -> Line? {
  if not call.cars.has(index) { return none }
  count = min(call.queue.size, plan.places_for(call.floor, call.direction))
  if count == 0 { return none }

  destinations = List.filled(count, car.last_floor(call.direction))
  Line { floor: call.floor, direction: call.direction, destinations: Deque.of(destinations) }
}
