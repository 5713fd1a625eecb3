// The units that the simulation counts in. They're all whole numbers, so that a car stops exactly
// level with a floor, and a run gives the same results on every machine.

// Time passes in steps of this length.
export const tick_ms = 50

pub const nanometers_per_mm = 1_000_000

// One mm/s, in nanometers per tick.
pub const speed_unit = tick_ms * 1000

// One mm/s², in nanometers per tick per tick.
pub const acceleration_unit = tick_ms * tick_ms

// These limits are far beyond any real building, and are only here to rule out overflow.
export const max_height_mm = 10_000_000
export const max_speed_mm_s = 100_000
export const max_acceleration_mm_s2 = 100_000

const max_height = max_height_mm * nanometers_per_mm
const max_speed = max_speed_mm_s * speed_unit

pub type Height = Int where -max_height <= it <= max_height
pub type Speed = Int where 0 <= it <= max_speed
pub type Velocity = Int where -max_speed <= it <= max_speed  // Up is positive.
pub type Acceleration = Int where 1 <= it <= max_acceleration_mm_s2 * acceleration_unit

// How long one thing takes, such as a movement of the doors. The limit is a day.
export const max_delay_ms = 86_400_000

pub type Delay = Int where 0 <= it <= max_delay_ms
