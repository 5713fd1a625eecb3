// Estimates how long one car will take to deliver people whose floors are known. Like the
// dispatcher's plans, it has the car work in sweeps, but it goes on until everyone has arrived.

import ./car { Car, Key }
import ./floor { Direction, Floor }
import ./plan { Plan }
import ./run { Run }

// People who wait together, with the floor that each wants, in the order that they'll board.
pub data Line { floor: Floor, direction: Direction, destinations: Deque<Floor> }

// Both are counted from now. The total is of the times at which each person steps out, so it's all
// the waiting and riding that's still to be done.
pub data Forecast { total_ms: i128, end_ms: Int }

// Covers the car's riders, and everyone in `lines`. A porter only counts by delaying them.
pub fn forecast(car: Car, take lines: List<Line>) -> Forecast {
  plan = Plan(car)
  key_sweep = plan.key_visit(car)?.sweep
  var tour = Tour { car, plan, aboard: car.riders.map(rider => rider.floor) }
  var direction = car.heading, sweep = 0
  lines.sort_by(line => direction.distance(0, line.floor.height))

  while not tour.aboard.is_empty() or not lines.is_empty() {
    if sweep == key_sweep { tour.key = car.key }
    for edit line in lines {
      if line.direction != direction { continue }
      if not plan.can_open_in(sweep, car, line.floor) { continue }

      tour.go_as_far_as(line.floor, direction)
      is_under_way = sweep == 0 and line.floor == car.stop
      tour.load(
        edit line,
        if is_under_way { car.capacity - car.opening.kept_places } else { car.capacity },
      )
    }

    tour.go_as_far_as(car.last_floor(direction), direction)
    lines.retain(line => not line.destinations.is_empty())
    lines.reverse()
    direction = direction.opposite()
    sweep += 1
  }

  Forecast { total_ms: tour.total_ms, end_ms: tour.run?.clear_ms else 0 }
}

// The car partway through the forecast. It has no run until its first stop is known.
type Tour {
  car: read Car,
  plan: read Plan,
  aboard: List<Floor>,
  key: Key? = none,  // One that's still to come in this sweep.
  run: Run? = none,
  total_ms: i128 = 0,
}

fn Tour.load(edit self, edit line: Line, max_load: Int) {
  var people = 0
  while @aboard.size < max_load and line.destinations.pop_front() is some(floor) {
    @aboard.push(floor)
    people += 1
  }

  if people > 0 { _ = @stop_at(line.floor, people, are_boarding: true) }
}

fn Tour.go_as_far_as(edit self, last: Floor, direction: Direction) {
  if @key is some(key) and direction.distance(key.floor.height, last.height) >= 0 {
    @deliver_as_far_as(key.floor, direction)
    _ = @stop_at(key.floor, 0)
  }

  @deliver_as_far_as(last, direction)
}

fn Tour.deliver_as_far_as(edit self, last: Floor, direction: Direction) {
  while @aboard.min_by(floor => direction.distance(0, floor.height)) is some(next) {
    if direction.distance(next.height, last.height) < 0 { return }

    people = @aboard.count(floor => floor == next)
    first_ms = @stop_at(next, people)
    last_ms = first_ms + (people - 1) * @car.doors.timing.step_ms
    @total_ms += i128(people) * (first_ms + last_ms) / 2
    @aboard.retain(floor => floor != next)
  }
}

// Lets some people in or out, and returns when the first of them steps through.
fn Tour.stop_at(edit self, floor: Floor, people: Int, are_boarding: Bool = false) -> Int {
  var run = @run else Run.to_first_stop(@car, @plan.next_stop_toward(@car, floor))
  run.go_to(@car, floor)
  if @key is some(key) and key.floor == floor {
    run.hold(@car, key.hold_ms)
    @key = none
  }

  if are_boarding { run.wait_to_board() }
  first_ms = run.clear_ms
  run.let_through(@car, people)
  @run = run
  first_ms
}
