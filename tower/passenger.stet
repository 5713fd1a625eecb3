// The record of one passenger's journey, from which their wait is worked out.

import ./floor { Floor }

pub data Boarding { car: Size, time_ms: Int }

// One ride of a journey, and the wait before it.
pub data Leg {
  from: Floor,
  to: Floor,
  waiting_since_ms: Int,  // When they reach the landing, which may still be in the future.
  was_left_behind: Bool = false,
  told_car: Size? = none,  // The car that a panel last told them.
  car_changes: Size = 0,
  boarding: Boarding? = none,
  alighted_ms: Int? = none,
}

pub type Passenger {
  pub readonly route: List<Floor>,
  pub readonly legs: List<Leg>,  // A leg is added when the one before it ends.
}
  claim 0 < @legs.size < @route.size
  claim every i, leg in @legs {
    leg.from == @route[i]
      and leg.to == @route[i + 1]
      and (leg.alighted_ms is none or leg.boarding is not none)
  }
  // Only the last ride of the route can end without another leg following it.
  claim every i in 0..@legs.size - 1 { @legs[i].alighted_ms is not none }
  claim @legs[@legs.size - 1].alighted_ms is none or @legs.size == @route.size - 1

// **Waiting time.** Whether a passenger's record was only added to while the clock ran from
// `start_ms` to `end_ms`.
pub spec fn keeps_record(was: Passenger, now: Passenger, start_ms: Int, end_ms: Int) -> Bool {
  now.route == was.route
    and was.legs.size <= now.legs.size
    and every i in 0..was.legs.size { keeps_leg(was.legs[i], now.legs[i], start_ms, end_ms) }
}

// A wait is never restarted. A step in or out is dated when it happens, and never changes.
spec fn keeps_leg(was: Leg, now: Leg, start_ms: Int, end_ms: Int) -> Bool {
  keeps_boarding = if was.boarding is none {
    (if now.boarding is some(boarding) { start_ms <= boarding.time_ms <= end_ms })
      and (now.was_left_behind or not was.was_left_behind)
  } else {
    now.boarding == was.boarding and now.was_left_behind == was.was_left_behind
  }

  // A told car is never withdrawn, a change is always counted, and stepping in ends them.
  keeps_told_car = if was.boarding is none {
    was.car_changes <= now.car_changes
      and (was.told_car is none
        or now.told_car == was.told_car
        or (now.told_car is not none and was.car_changes < now.car_changes))
  } else {
    now.told_car == was.told_car and now.car_changes == was.car_changes
  }

  keeps_alighting = now.alighted_ms == was.alighted_ms
    or (was.alighted_ms is none
      and now.alighted_ms is some(time_ms)
      and start_ms <= time_ms <= end_ms)
  now.waiting_since_ms == was.waiting_since_ms
    and keeps_boarding
    and keeps_told_car
    and keeps_alighting
}

pub fn Passenger.new(take route: List<Floor>, arrival_ms: Int) -> Passenger {
  require route.size >= 2
  claim result.legs.size == 1 and result.legs[0].waiting_since_ms == arrival_ms

  first = Leg { from: route[0], to: route[1], waiting_since_ms: arrival_ms }
  Passenger { route, legs: [first] }
}

pub fn Passenger.current_leg(self) -> Leg { @legs[@legs.size - 1] }

pub fn Passenger.is_delivered(self) -> Bool { @current_leg().alighted_ms is not none }

pub fn Leg.wait_ms(self, now_ms: Int) -> Int {
  claim if @boarding is some(boarding) {
    result == boarding.time_ms - @waiting_since_ms
  } else {
    result == max(now_ms - @waiting_since_ms, 0)
  }

  if @boarding is some(boarding) { return boarding.time_ms - @waiting_since_ms }
  max(now_ms - @waiting_since_ms, 0)
}

pub fn Leg.ride_ms(self, now_ms: Int) -> Int {
  boarding = @boarding else return 0
  (@alighted_ms else now_ms) - boarding.time_ms
}

pub fn Passenger.leave_behind(edit self) {
  proved require @current_leg().boarding is none

  // The wait runs on as if the full car had never come.
  claim @legs.size == old @legs.size
  claim @current_leg() == Leg { ..old @current_leg(), was_left_behind: true }
  claim @route == old @route and @legs == (old @legs).with_item_at(@legs.size - 1, @current_leg())

  @legs[@legs.size - 1].was_left_behind = true
}

pub fn Passenger.tell(edit self, car: Size) {
  proved require @current_leg().boarding is none

  spec was = old @current_leg()
  spec is_change = was.told_car is not none and was.told_car != car

  claim @legs.size == old @legs.size
  claim @current_leg() == Leg { ..was, told_car: car, car_changes: @current_leg().car_changes }
  claim @current_leg().car_changes == was.car_changes + Int(is_change)
  claim @route == old @route and @legs == (old @legs).with_item_at(@legs.size - 1, @current_leg())

  edit leg = @legs[@legs.size - 1]
  if leg.told_car is some(before) and before != car { leg.car_changes += 1 }
  leg.told_car = car
}

pub fn Passenger.board(edit self, car: Size, now_ms: Int) {
  proved require @current_leg().boarding is none
  claim keeps_record(old self, self, now_ms, now_ms)

  @legs[@legs.size - 1].boarding = Boarding { car, time_ms: now_ms }
}

// Ends the current ride. If there's another, the wait for it starts after a walk of `walk_ms`.
pub fn Passenger.alight(edit self, now_ms: Int, walk_ms: Int) {
  proved require @current_leg().boarding is not none and not @is_delivered()
  claim keeps_record(old self, self, now_ms, now_ms)

  done = @legs.size
  @legs[done - 1].alighted_ms = now_ms
  if @route.get(done + 1) is some(to) {
    @legs.push(Leg { from: @route[done], to, waiting_since_ms: now_ms + walk_ms })
  }
}
