// One car, with its interlocks. The dispatcher only makes requests, and a car refuses any that
// would break one of the rules below, so they hold whatever the dispatcher does.

import ./doors { DoorTiming, Doors }
import ./drive { Drive, has_room_to_stop }
import ./floor { Direction, Floor }
import ./units { Acceleration, Delay, Speed }

pub data Rider { passenger: Size, floor: Floor }

// A porter's request for a car: where it's wanted, and how long its doors are to be held there.
pub data Key { floor: Floor, hold_ms: Delay }

// Nobody steps into a car until no more than this is left of a key's hold.
pub const boarding_window_ms = 30_000

// Who is holding a car's doors. If any of the holds was a key's, this has what's left of its time.
pub type Hold = by_hand | by_key(Delay)

// What is only so until the car's doors shut.
pub data Opening {
  is_answering: Bool = false,  // Whether they're open for people to get in.
  kept_places: Size = 0,       // Room that nobody at this stop may have.
  hold: Hold? = none,          // It stays when its time is up.
  was_fetched: Bool = false,   // Whether the car was fetched to another floor while they were open.
}

pub type Car {
  pub readonly capacity: Size,
  pub readonly floors: List<Floor>,  // The ones that it serves, from the bottom up.
  pub readonly drive: Drive,
  pub readonly doors: Doors,
  pub readonly stop: Floor,  // Where it's going, or else where it's standing.
  pub readonly heading: Direction = :up,
  pub readonly riders: List<Rider> = [],
  pub readonly opening: Opening = Opening {},  // It's cleared when the doors shut.
  pub readonly key: Key? = none,  // It's cleared when its hold begins.
  pub readonly fetched_ms: Int? = none,  // When it was last given a key. It's never cleared.
  times_opened: Size = 0,  // With riders aboard. It's cleared when the car leaves this stop.
}
  // **Capacity.**
  claim @riders.size <= @capacity
  // **Doors.** They're only open while the car stands level with a floor that it serves.
  claim @floors.has(@stop) and @drive.target == @stop.height
  claim @doors.are_closed() or (@drive.velocity == 0 and @drive.height == @stop.height)
  // **No reversing.** The car is heading for its stop, and no rider's floor comes before that.
  claim if @heading is :up {
    @drive.velocity >= 0
      and @drive.height <= @stop.height
      and every rider in @riders { @stop.height <= rider.floor.height }
  } else {
    @drive.velocity <= 0
      and @drive.height >= @stop.height
      and every rider in @riders { @stop.height >= rider.floor.height }
  }
  claim every rider in @riders { @floors.has(rider.floor) }
  claim not (@is_held() and @doors.are_closed())
  // **Keys.** The doors never open on a key's floor without its hold beginning.
  claim if @key is some(key) {
    @floors.has(key.floor) and (@doors.are_closed() or @stop != key.floor)
  }
  // **Deliveries.** Nobody steps in while more than 30 s of a key's hold remain.
  claim @key_left_ms() <= @doors.held_ms
  claim every method {
    old @key_left_ms() <= 30_000 or every rider in @riders { (old @riders).has(rider) }
  }
  claim every method { @is_built_like(old self) }
  // The same rules as a rider would feel them, across any one change to the car.
  claim every method {
    @drive.height == old @drive.height or (old @doors.are_closed() and @doors.are_closed())
  }
  claim every method { @riders == old @riders or old @doors.state is :open }
  claim every method {
    (@drive.velocity - old @drive.velocity).abs() <= @drive.acceleration
  }
  claim every method {
    every rider in old @riders {
      old @drive.height <= @drive.height <= rider.floor.height
        or old @drive.height >= @drive.height >= rider.floor.height
    }
  }

pub spec fn Car.is_built_like(self, other: Car) -> Bool {
  @capacity == other.capacity
    and @floors == other.floors
    and @drive.top_speed == other.drive.top_speed
    and @drive.acceleration == other.drive.acceleration
}

// Whether the key has just been used up, to hold the doors on its floor. It doesn't shorten any
// hold that `was` under.
pub spec fn Car.has_begun_hold(self, key: Key, was: Car) -> Bool {
  @key is none
    and @is_held()
    and @drive.height == key.floor.height
    and @doors.state is :opening | :open
    and @doors.held_ms == max(key.hold_ms, was.doors.held_ms)
    and @key_left_ms() == max(key.hold_ms, was.key_left_ms())
}

pub spec fn Car.has_same_key_and_hold(self, was: Car) -> Bool {
  @key == was.key
    and @is_held() == was.is_held()
    and @doors.held_ms == was.doors.held_ms
    and @key_left_ms() == was.key_left_ms()
}

// In a tick, a key begins its hold if the car is standing at its floor, and otherwise stays as it
// is. Nothing else begins a hold, and one that's under way runs down with the clock.
pub spec fn Car.follows_key_and_hold(self, was: Car) -> Bool {
  if was.key is some(key) and @is_standing_at(key.floor) { return @has_begun_hold(key, was) }
  @key == was.key
    and @is_held() == (was.is_held() and not @doors.are_closed())
    and @doors.held_ms == max(was.doors.held_ms - units.tick_ms, 0)
    and @key_left_ms() == max(was.key_left_ms() - units.tick_ms, 0)
}

// The car starts at its lowest floor.
pub fn Car.new(
  capacity: Size,
  take floors: List<Floor>,
  top_speed: Speed,
  acceleration: Acceleration,
  timing: DoorTiming,
) -> Car {
  require floors.size > 0, top_speed > 0

  stop = floors[0]
  drive = Drive(top_speed, acceleration, stop.height)
  Car { capacity, floors, drive, doors: Doors(timing), stop }
}

pub fn Car.serves(self, floor: Floor) -> Bool {
  claim result == any served in @floors { served == floor }

  @floors.has(floor)
}

pub fn Car.is_full(self) -> Bool { @riders.size == @capacity }

pub fn Car.is_parked(self) -> Bool {
  @drive.is_at_rest() and @doors.are_closed() and @riders.is_empty()
}

pub fn Car.is_standing_at(self, floor: Floor) -> Bool { @stop == floor and @drive.is_at_rest() }

pub fn Car.is_held(self) -> Bool { @opening.hold is not none }

pub fn Car.is_held_by_key(self) -> Bool { @opening.hold is some(:by_key(_)) }

// How much longer a key is holding the doors.
pub fn Car.key_left_ms(self) -> Delay {
  if @opening.hold is some(:by_key(left_ms)) { left_ms } else { 0 }
}

pub fn Car.was_fetched_since(self, time_ms: Int) -> Bool {
  @fetched_ms is some(latest_ms) and latest_ms >= time_ms
}

// The first floor that the car could stop at, which is where it stands if it isn't moving.
pub fn Car.nearest_stop(self) -> Floor {
  if @drive.is_at_rest() { return @stop }

  var nearest = @stop
  for floor in @floors {
    is_ahead = @heading.distance(@drive.height, floor.height) >= 0
    is_nearer = @heading.distance(floor.height, nearest.height) > 0
    if is_ahead and is_nearer and @drive.can_stop_at(floor.height) { nearest = floor }
  }

  nearest
}

pub fn Car.last_floor(self, direction: Direction) -> Floor {
  @floors[if direction is :up { @floors.size - 1 } else { 0 }]
}

// Whether the car's doors are open, or opening, for people who are going its way. That's only so
// once the dispatcher has had it answer, since its room may be promised to people further on.
pub fn Car.is_loading(self) -> Bool { @opening.is_answering and @doors.state is :opening | :open }

// How much longer a key's hold keeps people from stepping in.
pub fn Car.barred_ms(self) -> Int { max(@key_left_ms() - boarding_window_ms, 0) }

pub fn Car.is_barred(self) -> Bool { @barred_ms() > 0 }

// Whether the car stands open with riders who are all going further, so that its way is settled.
pub fn Car.is_open_midway(self) -> Bool {
  @doors.state is :open and not @riders.is_empty() and not @has_rider_for_stop()
}

// Whether the car is being fetched from a stop that it's still making, and may take calls there.
pub fn Car.is_finishing_stop(self) -> Bool {
  @key is not none and @opening.was_fetched and @may_open_again()
}

// Doors open a second time for latecomers, but not a third, or a trickle of them could keep the
// riders from ever leaving. A car that's being fetched doesn't open for them at all.
pub fn Car.may_open_again(self) -> Bool {
  @doors.state is :opening | :open or (@key is none and (@riders.is_empty() or @times_opened < 2))
}

// Makes `floor` the car's next stop, or returns false and changes nothing.
pub fn Car.accept_stop(edit self, floor: Floor) -> Bool {
  spec height = old @drive.height
  spec skips_nobody = every rider in old @riders {
    height <= floor.height <= rider.floor.height or height >= floor.height >= rider.floor.height
  }

  // **Braking.** It's never accepted too late, and never refused without a reason.
  claim result
    == (old @doors.are_closed()
      and @serves(floor)
      and skips_nobody
      and has_room_to_stop(old @drive.velocity, @drive.acceleration, floor.height - height))
  claim if result { @stop == floor } else { identical(self, old self) }

  if not @doors.are_closed() or not @serves(floor) { return false }

  heading = if @heading.distance(@drive.height, floor.height) < 0 {
    @heading.opposite()
  } else {
    @heading
  }

  if heading != @heading and not @riders.is_empty() { return false }
  if @riders.any(rider => heading.distance(floor.height, rider.floor.height) < 0) { return false }
  if not @drive.aim_at(floor.height) { return false }

  if floor != @stop { @times_opened = 0 }
  @stop = floor
  @heading = heading
  true
}

// Opens the doors for people who are going in `direction`, or returns false if it can't yet.
pub fn Car.answer(edit self, direction: Direction) -> Bool {
  if not @drive.is_at_rest() or not @may_open_again() { return false }
  if direction != @heading and not @riders.is_empty() { return false }

  @heading = direction
  @opening.is_answering = true
  @open_doors()
  true
}

// Saves room for people further on, until the doors have shut.
pub fn Car.keep_places(edit self, count: Size) { @opening.kept_places = count }

fn Car.open_doors(edit self) {
  require @drive.is_at_rest()
  proved require @key?.floor != @stop

  if @riders.is_empty() {
    @times_opened = 1
  } else if @doors.state is :closed | :closing {
    @times_opened += 1
  }

  @doors.open()
}

// Keeps the doors open for `ms`, or returns false if they have already shut.
pub fn Car.hold_doors(edit self, ms: Delay) -> Bool {
  if @doors.are_closed() { return false }
  @doors.hold(ms)
  if @opening.hold is none { @opening.hold = :by_hand }
  true
}

// Has the car hold its doors when it next stands at the key's floor, which may be now. Getting it
// there is up to the dispatcher.
pub fn Car.fetch(edit self, key: Key, now_ms: Int) {
  proved require @key is none and @serves(key.floor)

  @fetched_ms = now_ms
  if @is_standing_at(key.floor) {
    @hold_for(key)
  } else {
    @key = key
    @opening.was_fetched = not @doors.are_closed()
  }
}

fn Car.hold_for(edit self, key: Key) {
  proved require @is_standing_at(key.floor)

  @key = none
  if @doors.are_closed() { @open_doors() }
  if not @hold_doors(key.hold_ms) { panic("doors that are opening can be held") }
  @opening.hold = :by_key(max(@key_left_ms(), key.hold_ms))
}

// Lets out one rider whose floor this is, if there's one and the doorway is clear.
pub fn Car.let_out(edit self) -> Rider? {
  claim if result is some(rider) {
    old @riders.has(rider)
      and @riders.size == old @riders.size - 1
      and rider.floor.height == @drive.height
      and @doors.state is :open
  } else {
    identical(self, old self)
  }

  if not @doors.are_clear() { return none }
  index = try @riders.find_where(rider => rider.floor == @stop)
  @doors.let_through()
  @riders.remove(index)
}

// Whether one more person could step in now. Those who are getting out go first.
pub fn Car.is_ready_to_board(self) -> Bool {
  @doors.are_clear()
    and @is_loading()
    and not @is_barred()
    and @riders.size + @opening.kept_places < @capacity
    and not @has_rider_for_stop()
}

// Lets a rider in, or returns false and changes nothing.
pub fn Car.let_in(edit self, rider: Rider) -> Bool {
  claim if result { @riders == old @riders + [rider] } else { identical(self, old self) }

  if not @is_ready_to_board() or not @serves(rider.floor) { return false }
  if @heading.distance(@stop.height, rider.floor.height) <= 0 { return false }

  @riders.push(rider)
  @doors.let_through()
  true
}

pub fn Car.tick(edit self) {
  claim @riders == old @riders
  claim @follows_key_and_hold(old self)

  if not @doors.are_closed() {
    @doors.tick()
    if @doors.are_closed() {
      @opening = Opening {}
    } else if @opening.hold is some(:by_key(left_ms)) {
      @opening.hold = :by_key(doors.count_down(left_ms))
    }

    return
  }

  @drive.tick()
  if @key is some(key) and @is_standing_at(key.floor) {
    @hold_for(key)
  } else if @drive.is_at_rest() and @has_rider_for_stop() {
    @open_doors()
  }
}

pub fn Car.has_rider_for_stop(self) -> Bool { @riders.any(rider => rider.floor == @stop) }
