// A car's doors, which open, let people through one at a time, pause, and close.

import ./units { Delay, tick_ms }

pub type DoorState = closed | opening | open | closing

pub data DoorTiming {
  travel_ms: Delay,  // To open fully, or to close.
  dwell_ms: Delay,   // The pause after the last person has gone through.
  step_ms: Delay,    // For one person to go through.
}

pub type Doors {
  pub readonly timing: DoorTiming,
  pub readonly state: DoorState = :closed,
  gap_ms: Delay = 0,  // How far open they are, as the time that they'd take to close.
  blocked_ms: Delay = 0,
  dwell_left_ms: Delay = 0,
  pub readonly held_ms: Delay = 0,  // How much longer they're being held.
}
  claim if @state is :closed { @gap_ms == 0 }
  // Held doors don't begin to close.
  claim if @held_ms > 0 { @state is :opening | :open }

pub fn Doors.new(timing: DoorTiming) -> Doors { Doors { timing } }

pub fn Doors.are_closed(self) -> Bool {
  claim result == (@state is :closed and @gap_ms == 0)

  @state is :closed
}

// Whether someone could step through now.
pub fn Doors.are_clear(self) -> Bool { @state is :open and @blocked_ms == 0 }

pub fn Doors.percent_open(self) -> Int {
  claim if @are_closed() { result == 0 }

  if @gap_ms == 0 { 0 } else { (100 * @gap_ms).ceil_div(@timing.travel_ms) }
}

// Doors that are closing turn back from where they are.
pub fn Doors.open(edit self) {
  if @state is :open { return }
  @state = :opening
  @dwell_left_ms = @timing.dwell_ms
}

// Someone steps through, which occupies the doorway and starts the pause again.
pub fn Doors.let_through(edit self) {
  require @are_clear()

  @blocked_ms = @timing.step_ms
  @dwell_left_ms = @timing.dwell_ms
}

// Keeps the doors from starting to close for the next `ms`. People can still go through.
pub fn Doors.hold(edit self, ms: Delay) {
  @open()
  @held_ms = max(@held_ms, ms)
}

pub fn Doors.ms_until_clear(self) -> Int { @timing.travel_ms - @gap_ms + @blocked_ms }

// This supposes that nobody else goes through.
pub fn Doors.ms_until_closed(self) -> Int {
  match @state {
    :closed | :closing => @gap_ms
    :opening | :open => max(@ms_until_clear() + @dwell_left_ms, @held_ms) + @timing.travel_ms
  }
}

pub fn Doors.tick(edit self) {
  if @state is :open and @blocked_ms == 0 and @dwell_left_ms == 0 and @held_ms == 0 {
    @state = :closing
  }

  @held_ms = count_down(@held_ms)

  match @state {
    :closed => {}
    :opening => {
      @gap_ms = min(@gap_ms + tick_ms, @timing.travel_ms)
      if @gap_ms == @timing.travel_ms { @state = :open }
    }
    :open if @blocked_ms > 0 => @blocked_ms = count_down(@blocked_ms)
    :open => @dwell_left_ms = count_down(@dwell_left_ms)
    :closing => {
      @gap_ms = count_down(@gap_ms)
      if @gap_ms == 0 { @state = :closed }
    }
  }
}

// A delay that ends partway through a tick takes all of that tick.
pub fn count_down(ms: Delay) -> Delay { max(ms - tick_ms, 0) }
