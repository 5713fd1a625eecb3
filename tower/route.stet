// Finds a passenger's way through cars that serve different floors.

import ./car { Car }
import ./floor { Floor }

// The best way that's been found to reach a floor.
data Approach { rides: Size, distance: Int, previous: Floor }

// Returns the floors where a passenger starts, changes cars and ends, or none if no cars link them.
// The route has the fewest rides, and of those the least travel.
pub fn find_route(cars: [Car], floor_count: Size, from: Floor, to: Floor) -> List<Floor>? {
  claim if result is some(floors) { floors.first() == from and floors.last() == to }

  var best = List<Approach?>.filled(floor_count, none), frontier: List<Floor> = [from]
  best[from.number] = Approach { rides: 0, distance: 0, previous: from }

  while best[to.number] is none {
    if frontier.is_empty() { return none }
    frontier = ride_once_more(cars, frontier, edit best)
  }

  var route: List<Floor> = [to]
  while route[0] != from { route.insert(0, approach_to(best, route[0]).previous) }
  route
}

// Tries every ride from the floors in `frontier`, and returns the floors that are newly reached.
fn ride_once_more(cars: [Car], frontier: [Floor], edit best: [Approach?]) -> List<Floor> {
  var reached = List<Floor>()
  for start in frontier {
    so_far = approach_to(best, start)
    for car in cars {
      if not car.serves(start) { continue }
      for end in car.floors {
        distance = so_far.distance + start.distance_to(end)
        if best[end.number] is some(known) {
          if known.rides <= so_far.rides or known.distance <= distance { continue }
        } else {
          reached.push(end)
        }

        best[end.number] = Approach { rides: so_far.rides + 1, distance, previous: start }
      }
    }
  }

  reached
}

fn approach_to(best: [Approach?], floor: Floor) -> Approach {
  best[floor.number] else panic("the search only continues from floors that it has reached")
}
