import ./tower/fixtures { slow, spec_serving }

// In these tests floors are 4 m apart, and a trip of n floors takes 2n + 2 s. Doors take 2 s each
// way and pause for 3 s, a person takes 1 s, and the walk between cars takes 10 s.

const tall_floors: List<Int> = List.filled_by(21, i => i)

fn tower_of(cars: [CarSpec], panels: [Int] = []) -> Tower {
  Tower.with_panels(tall_floors.map(i => i * 4000), cars, 10_000, panels)
}

// Each trip is (arrival_ms, from, to).
fn Tower.add_all(edit self, trips: [(Int, Int, Int)]) {
  for (arrival_ms, from, to) in trips { _ = @add_passenger(arrival_ms, from, to) }
}

fn Tower.waits(self) -> List<Int> {
  List.filled_by(@passengers.size, passenger => passenger).filter_map(id => @journey(id)?.wait_ms)
}

test "a passenger is fetched and delivered" {
  var tower = tower_of([spec_serving(tall_floors)])
  expect tower.add_passenger(1000, 5, 2) == 0
  expect tower.journey(0)?.stage == :expected

  tower.advance_to(7049)
  expect tower.now_ms() == 7000 and tower.waiting_at(5) == 1 and tower.waits() == [6000]
  expect tower.car(0) == CarView {
    height_mm: 10_050,
    velocity_mm_s: 2000,
    stop: 5,
    heading: :up,
    doors: :closed,
    doors_percent_open: 0,
    riders: 0,
  }

  tower.advance_to(60_000)
  expect tower.undelivered() == 0
  expect tower.journey(0) == Journey {
    stage: :delivered,
    wait_ms: 14_000,
    ride_ms: 16_000,
    transfers: 0,
    was_left_behind: false,
  }
}

test "a passenger left by a full car keeps their waiting time and their place" {
  var tower = tower_of([spec_serving(tall_floors)])
  tower.add_all([(0, 0, 4), (0, 0, 4), (0, 0, 4), (20_000, 0, 4), (20_000, 0, 4)])
  tower.advance_to(15_000)
  expect tower.ride(2, 0) == Ride {
    from: 0,
    to: 4,
    waiting_since_ms: 0,
    wait_ms: 15_000,
    ride_ms: 0,
    car: none,
    was_left_behind: true,
  }

  // A round trip takes 38 s.
  tower.advance_to(200_000)
  expect tower.waits() == [2000, 3000, 40_000, 21_000, 58_000]
  expect tower.journey(3)?.was_left_behind == false and tower.journey(4)?.was_left_behind == true
}

test "a full car only leaves behind those whom it could have taken" {
  far_away = CarSpec { ..spec_serving([0, 5, 20]), speed_mm_s: 100 }
  var tower = tower_of([spec_serving([4, 5, 6], 1), far_away])

  // After the two who want the same ride come one going down, one for the other car, and one on
  // another floor.
  tower.add_all([(0, 5, 6), (0, 5, 6), (7000, 5, 4), (7000, 5, 20), (7000, 4, 6)])
  tower.advance_to(13_000)
  expect tower.journey(0)?.stage == :riding and tower.car(0)?.doors == :closed
  for id in 0..5 { expect tower.journey(id)?.was_left_behind == (id == 1) }
}

test "a journey remembers a full car before an earlier ride" {
  var tower = tower_of([spec_serving([0, 10], 1), spec_serving([10, 12])])
  tower.add_all([(0, 0, 10), (0, 0, 12)])
  tower.advance_to(300_000)
  expect tower.ride(1, 0)?.was_left_behind == true and tower.ride(1, 1)?.was_left_behind == false
  expect tower.journey(1)?.was_left_behind == true
}

test "every walk of a journey takes the same time" {
  var tower = tower_of(List.filled_by(4, floor => spec_serving([floor, floor + 1])))
  tower.add_all([(0, 0, 4)])
  tower.advance_to(300_000)

  // Each ride takes 12 s, after a wait of 2 s for the doors.
  for index in 0..4 {
    expect tower.ride(0, index)?.waiting_since_ms == index * 24_000
  }
}

test "a transfer's wait is added to the first, and the walk isn't" {
  var tower = tower_of([spec_serving([0, 10]), spec_serving([9, 10, 11, 12])])
  tower.add_all([(0, 0, 12)])
  tower.advance_to(31_000)
  expect tower.journey(0)?.stage == :riding and tower.ride(0, 1) is none
  tower.advance_to(35_000)
  expect tower.journey(0)?.stage == :walking

  tower.advance_to(100_000)
  expect tower.ride(0, 1) == Ride {
    from: 10,
    to: 12,
    waiting_since_ms: 42_000,
    wait_ms: 6000,
    ride_ms: 14_000,
    car: 1,
    was_left_behind: false,
  }

  expect tower.journey(0) == Journey {
    stage: :delivered,
    wait_ms: 8000,
    ride_ms: 44_000,
    transfers: 1,
    was_left_behind: false,
  }
}

test "someone gets into a full car once a rider has got out to make room" {
  var tower = tower_of([spec_serving(tall_floors)])
  tower.add_all([(0, 0, 4), (0, 0, 6), (0, 4, 6)])
  tower.advance_to(100_000)
  expect tower.waits() == [2000, 3000, 22_000]
}

test "someone gets into a car that opens going their way, though another was sent for them" {
  var tower = tower_of([spec_serving(tall_floors), slow(spec_serving(tall_floors))])

  // Car 0 lets a rider out on floor 4. The dispatcher would rather save the place for floor 6.
  tower.add_all([(0, 0, 4), (0, 0, 9), (10_000, 6, 9), (15_000, 4, 9)])
  tower.advance_to(300_000)
  expect tower.ride(3, 0)?.car == 0 and tower.journey(3)?.wait_ms == 7000
  expect tower.undelivered() == 0
}

test "closing doors reopen for one latecomer, but not for a second" {
  var tower = tower_of([spec_serving(tall_floors, 9)])
  tower.add_all([(0, 0, 1), (7000, 0, 1), (13_000, 0, 1)])
  tower.advance_to(20_000)
  expect tower.waits() == [2000, 1000, 7000] and tower.journey(2)?.stage == :waiting
}

test "a call moves to another car when the doors of its own are held" {
  is_held = each(false, true)
  var tower = tower_of([spec_serving(tall_floors), slow(spec_serving(tall_floors))])
  tower.add_all([(0, 0, 9), (1000, 5, 9)])
  tower.advance_to(7000)
  if is_held { tower.hold_doors(0, 120_000) }

  tower.advance_to(300_000)
  expect tower.ride(1, 0)?.car == if is_held { 1 } else { 0 }
  expect tower.journey(1)?.wait_ms == if is_held { 48_500 } else { 21_000 }
  expect tower.journey(0)?.ride_ms == if is_held { 149_000 } else { 38_000 }
}

test "held doors are noticed on the next tick, and not the next second" {
  var tower = tower_of([spec_serving(tall_floors), slow(spec_serving(tall_floors))])
  tower.add_all([(0, 0, 9), (1000, 5, 9)])
  tower.advance_to(7100)
  expect tower.car(1)?.stop == 0
  tower.hold_doors(0, 120_000)
  tower.advance_to(7150)
  expect tower.car(1)?.stop == 5
}

test "in the morning, idle cars go back to the lobby before they're called" {
  var tower = tower_of([spec_serving(tall_floors), spec_serving(tall_floors)])
  tower.add_all([(0, 0, 20), (0, 0, 19), (0, 0, 18), (0, 0, 17), (300_000, 0, 5)])
  tower.advance_to(299_000)
  for car in 0..2 {
    expect tower.car(car)?.height_mm == 0 and tower.car(car)?.doors == :closed
  }

  tower.advance_to(400_000)
  expect tower.journey(4)?.wait_ms == 2000
}

test "an empty car that's held elsewhere doesn't keep an idle one from the lobby" {
  var tower = tower_of([spec_serving(tall_floors, 9), spec_serving(tall_floors, 9)])
  tower.add_all([(0, 0, 7), (0, 0, 7), (0, 0, 7), (0, 9, 10), (0, 9, 10)])
  tower.advance_to(30_000)
  expect tower.car(0)?.stop == 7
  tower.hold_doors(0, 3_600_000)
  tower.advance_to(300_000)
  expect tower.car(1)?.height_mm == 0
}

test "thousands of quiet years pass at once, and the clock works up to its limit" {
  var tower = tower_of([spec_serving(tall_floors)])
  tower.add_all([(0, 0, 5), (max_time_ms - 60_001, 0, 5)])
  tower.advance_to(max_time_ms)
  expect tower.undelivered() == 0 and tower.waits() == [2000, 2001]
}

type FloorNumber = Int where 0 <= it <= 20

test "slicing up the time, or skipping the quiet parts, changes nothing" (
  trips: [(u16, FloorNumber, FloorNumber); 6],
) {
  cars = [
    spec_serving(tall_floors[..11]),
    spec_serving(tall_floors[..11]),
    spec_serving(tall_floors[9..]),
  ]
  empty = tower_of(cars, each<List<Int>>([], [0, 3, 9, 20], tall_floors))
  var sliced = copy empty, at_once = copy empty, plain = copy empty, time_ms = 0
  for (gap_ms, from, to) in trips {
    if from == to { continue }
    time_ms += 3 * Int(gap_ms)
    sliced.advance_to(time_ms)
    sliced.add_all([(time_ms, from, to)])
    at_once.add_all([(time_ms, from, to)])
    plain.add_all([(time_ms, from, to)])
  }

  end_ms = time_ms + 300_000
  sliced.advance_to(end_ms)
  at_once.advance_to(end_ms)
  while plain.now_ms() + tick_ms <= end_ms { plain.tick() }

  expect sliced.passengers == plain.passengers and sliced.cars == plain.cars
  expect at_once.passengers == plain.passengers and at_once.cars == plain.cars
}

test "a bad request is refused" {
  var tower = tower_of([spec_serving([0, 1]), spec_serving([2, 3])])
  tower.advance_to(1000)
  expect tower.add_passenger(1000, 0, each(-1, 21)) fails :no_such_floor
  expect tower.add_passenger(1000, 1, 1) fails :same_floor
  expect tower.add_passenger(1000, 0, 3) fails :no_route
  expect tower.add_passenger(999, 0, 1) fails :in_the_past
  expect tower.advance_to(999) fails :in_the_past
  expect tower.advance_to(max_time_ms + 1) fails :too_far_ahead
  expect tower.hold_doors(2, 1000) fails :no_such_car
  expect tower.hold_doors(0, -1) fails :bad_delay
  expect tower.hold_doors(0, 1000) fails :doors_closed
  expect tower.car(2) is none and tower.journey(0) is none and tower.waiting_at(-1) is none
  expect Tower([0, 1], [spec_serving([0, 1])], -1) fails :bad_transfer_time
}

test "settings at their limits don't overflow" {
  delay = each(1, units.max_delay_ms)
  car = CarSpec {
    floors: [0, 1, 2],
    capacity: building.max_capacity,
    speed_mm_s: each(1, units.max_speed_mm_s),
    acceleration_mm_s2: each(1, units.max_acceleration_mm_s2),
    door_ms: delay,
    dwell_ms: delay,
    step_ms: delay,
  }

  heights_mm = [-units.max_height_mm, 0, units.max_height_mm]
  var tower = Tower.with_panels(heights_mm, [car, car], delay, each<List<Int>>([], [0, 1, 2]))
  tower.add_all([(0, 0, 2), (0, 2, 0), (0, 1, 2), (max_time_ms, 1, 0)])
  tower.advance_to(300_000)
  expect tower.journey(0)?.wait_ms == if delay == 1 { tick_ms } else { 300_000 }
}
