import ./units { acceleration_unit, nanometers_per_mm, speed_unit, tick_ms }

const meter = 1000 * nanometers_per_mm

// It does 2 m/s and 1 m/s², so it takes 2 s and 2 m to get up to speed.
fn office_drive() -> Drive { Drive(2000 * speed_unit, 1000 * acceleration_unit, 0) }

fn Drive.ms_to_rest(edit self) -> Int {
  var ms = 0
  while not @is_at_rest() {
    @tick()
    ms += tick_ms
  }

  ms
}

test "a trip takes as long as the laws of motion say" {
  // A long trip takes d/v + v/a, and one that never reaches top speed takes 2√(d/a).
  (meters, ms) = each((40, 22_000), (-40, 22_000), (4, 4000), (1, 2000))
  var drive = office_drive()
  expect drive.aim_at(meters * meter)
  expect drive.ms_to_rest() == ms
  expect drive.height == meters * meter
}

test "a stop is accepted up to the last moment, and no later" {
  var drive = office_drive()
  expect drive.aim_at(40 * meter)
  for _ in 0..100 { drive.tick() }

  // At 2 m/s the next 39 ticks cover 1.95 m.
  last_chance = drive.height + 1950 * nanometers_per_mm
  expect not drive.aim_at(last_chance - 1) and not drive.aim_at(0)
  expect drive.target == 40 * meter
  expect drive.aim_at(last_chance)
  expect drive.ms_to_rest() == 2000
}

test "the extremes of speed and acceleration end level with the target" {
  speed = each(1000, units.max_speed_mm_s) * speed_unit
  var drive = Drive(speed, each(1, units.max_acceleration_mm_s2) * acceleration_unit, -7)
  expect drive.aim_at(3 * meter)
  _ = drive.ms_to_rest()
  expect drive.height == 3 * meter
}

test "the estimate of a trip is right to within two ticks, at every point along it" (
  speed_mm_s: u16,
  acceleration_mm_s2: u16,
  distance_mm: u16,
) {
  top_speed = (Int(speed_mm_s) + 100) * speed_unit
  var drive = Drive(top_speed, (Int(acceleration_mm_s2) + 1) * acceleration_unit, 0)
  expect drive.aim_at(Int(distance_mm) * nanometers_per_mm)

  var trial = copy drive
  var ms_left = trial.ms_to_rest()
  while not drive.is_at_rest() {
    expect (drive.ms_to_reach(drive.target) - ms_left).abs() <= 2 * tick_ms
    drive.tick()
    ms_left -= tick_ms
  }
}
