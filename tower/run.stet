// Times a car's stops, for the estimates that cars are chosen by.

import ./car { Car, boarding_window_ms }
import ./floor { Floor }

// A car partway through a forecast: where it is, when its doorway is next clear, when it could
// leave, and until when a key keeps people out.
pub data Run { floor: Floor, clear_ms: Int, leave_ms: Int, barred_ms: Int = 0 }

pub fn Run.to_first_stop(car: Car, floor: Floor) -> Run {
  if not car.drive.is_at_rest() {
    return Run.arriving(car, floor, car.drive.ms_to_reach(floor.height))
  }

  var run = Run {
    floor: car.stop,
    clear_ms: car.doors.ms_until_clear(),
    leave_ms: car.doors.ms_until_closed(),
    barred_ms: car.barred_ms(),
  }

  run.go_to(car, floor)
  run
}

fn Run.arriving(car: Car, floor: Floor, ms: Int) -> Run {
  Run { floor, clear_ms: ms + car.doors.timing.travel_ms, leave_ms: ms }
}

pub fn Run.go_to(edit self, car: Car, floor: Floor) {
  if floor == @floor { return }
  self = Run.arriving(car, floor, @leave_ms + car.drive.ms_to_travel(@floor.distance_to(floor)))
}

// Holds the doors of a car that has just arrived, from when they start to open.
pub fn Run.hold(edit self, car: Car, ms: Int) {
  @barred_ms = @leave_ms + ms - boarding_window_ms
  @leave_ms += ms + car.doors.timing.travel_ms
  @let_through(car, 0)
}

// Goes on to when people may step in.
pub fn Run.wait_to_board(edit self) { @clear_ms = max(@clear_ms, @barred_ms) }

pub fn Run.let_through(edit self, car: Car, people: Int) {
  timing = car.doors.timing
  @clear_ms += people * timing.step_ms
  @leave_ms = max(@leave_ms, @clear_ms + timing.dwell_ms + timing.travel_ms)
}
