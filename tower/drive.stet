// A car's motor and brake, which bring it to a target height as quickly as their limits allow.

import ./units { Acceleration, Height, Speed, Velocity, tick_ms }

pub type Drive {
  pub readonly top_speed: Speed,
  pub readonly acceleration: Acceleration,
  pub readonly height: Height,
  pub readonly target: Height,
  pub readonly velocity: Velocity = 0,
}
  claim @top_speed > 0 and @velocity.abs() <= @top_speed
  // **Braking.** There's always room to stop at the target.
  claim has_room_to_stop(@velocity, @acceleration, @target - @height)

// How far a car still travels if it brakes as hard as it may, worked out a tick at a time.
pub spec fn rolls_on(speed: Int, braking: Int) -> Int {
  decreases max(speed, 0)
  claim result >= 0

  if braking <= 0 or speed <= braking {
    0
  } else {
    speed - braking + rolls_on(speed - braking, braking)
  }
}

// `offset` is how far above the car the stop is.
pub spec fn has_room_to_stop(velocity: Int, braking: Int, offset: Int) -> Bool {
  if velocity > 0 { return rolls_on(velocity, braking) <= offset }
  velocity == 0 or rolls_on(-velocity, braking) <= -offset
}

pub fn Drive.new(top_speed: Speed, acceleration: Acceleration, height: Height) -> Drive {
  require top_speed > 0

  Drive { top_speed, acceleration, height, target: height }
}

pub fn Drive.is_at_rest(self) -> Bool { @velocity == 0 and @height == @target }

pub fn Drive.can_stop_at(self, height: Height) -> Bool {
  claim result == has_room_to_stop(@velocity, @acceleration, height - @height)

  if @velocity == 0 { return true }
  braking_distance(@velocity.abs(), @acceleration)
    <= if @velocity > 0 { height - @height } else { @height - height }
}

// Returns false, and keeps the old target, if it's too late to brake for the new one.
pub fn Drive.aim_at(edit self, target: Height) -> Bool {
  claim result == has_room_to_stop(@velocity, @acceleration, target - @height)
  claim identical(self, if result { Drive { ..old self, target } } else { old self })

  if not @can_stop_at(target) { return false }
  @target = target
  true
}

pub spec fn Drive.moves_like(self, other: Drive) -> Bool {
  @height == other.height and @velocity == other.velocity
}

pub spec fn Drive.is_step_after(self, was: Drive) -> Bool {
  @height == was.height + @velocity and (@velocity - was.velocity).abs() <= @acceleration
}

pub fn Drive.tick(edit self) {
  claim @is_step_after(old self)
  claim @target == old @target
    and @top_speed == old @top_speed
    and @acceleration == old @acceleration

  // It gets nearer to the target on every tick, never overshoots, and then comes to rest.
  claim if old @height < @target { old @height < @height <= @target }
  claim if old @height > @target { old @height > @height >= @target }
  claim if old @height == @target { @is_at_rest() }

  offset = @target - @height
  speed = next_speed(@velocity.abs(), offset.abs(), @top_speed, @acceleration)
  @velocity = if offset < 0 { -speed } else { speed }
  @height += @velocity
}

// Estimates a trip from rest to rest, to within a tick or two.
pub fn Drive.ms_to_travel(self, distance: Int) -> Int {
  ticks_to_top_speed = @top_speed / @acceleration
  if distance < ticks_to_top_speed * @top_speed {
    return (4 * distance / @acceleration).isqrt() * tick_ms
  }

  (distance.ceil_div(@top_speed) + ticks_to_top_speed) * tick_ms
}

// Estimates the time to come to rest at a height that the car can stop at. That's the rest of a
// trip which began wherever it would have had to, to be going at this speed now.
pub fn Drive.ms_to_reach(self, height: Height) -> Int {
  speed = @velocity.abs()
  run_up = speed + braking_distance(speed, @acceleration)
  @ms_to_travel(run_up + (height - @height).abs()) - speed / @acceleration * tick_ms
}

// Returns the highest speed for the next tick that still leaves room to stop within `distance`.
fn next_speed(speed: Speed, distance: Int, top_speed: Speed, acceleration: Acceleration) -> Speed {
  proved require 0 < top_speed and speed <= top_speed and rolls_on(speed, acceleration) <= distance
  claim result <= top_speed and (result - speed).abs() <= acceleration
  claim result + rolls_on(result, acceleration) <= distance
  claim if distance > 0 { result > 0 }

  fastest = min(speed + acceleration, top_speed)
  if fastest + braking_distance(fastest, acceleration) <= distance { return fastest }

  var safe = max(speed - acceleration, 0), too_fast = fastest
  while too_fast - safe > 1 {
    invariant max(speed - acceleration, 0) <= safe <= too_fast <= fastest

    // This is what makes the answer safe, however early the search ends.
    invariant safe + rolls_on(safe, acceleration) <= distance
    invariant too_fast + rolls_on(too_fast, acceleration) > distance
    decreases too_fast - safe

    middle = (safe + too_fast) / 2
    if middle + braking_distance(middle, acceleration) <= distance {
      safe = middle
    } else {
      too_fast = middle
    }
  }

  safe
}

fn braking_distance(speed: Speed, braking: Acceleration) -> Int {
  claim result == rolls_on(speed, braking)

  ticks = speed / braking
  proof sum_of_speeds(ticks, speed % braking, braking)
  ticks * (speed - braking + speed % braking) / 2
}

// The speeds of a braking car fall by equal steps, so they add up as an arithmetic series.
proof fn sum_of_speeds(ticks: Int, last: Int, braking: Int) {
  require ticks >= 0, 0 <= last < braking
  decreases ticks
  claim 2 * rolls_on(ticks * braking + last, braking) == ticks * ((ticks - 1) * braking + 2 * last)

  if ticks > 0 { sum_of_speeds(ticks - 1, last, braking) }
}
