fn office_doors() -> Doors {
  Doors(DoorTiming { travel_ms: 2000, dwell_ms: 3000, step_ms: 1000 })
}

fn Doors.ms_until(edit self, state: DoorState) -> Int {
  var ms = 0
  while @state != state {
    @tick()
    ms += tick_ms
  }

  ms
}

test "doors open, pause and close, in the time that they predicted" {
  var doors = office_doors()
  doors.open()
  expect doors.ms_until_clear() == 2000 and doors.ms_until_closed() == 7000
  expect doors.ms_until(:open) == 2000
  expect doors.are_clear() and doors.percent_open() == 100
  expect doors.ms_until(:closed) == 5000
}

test "the pause starts again after someone goes through" {
  var doors = office_doors()
  doors.open()
  for _ in 0..90 { doors.tick() }

  doors.let_through()
  expect not doors.are_clear() and doors.ms_until_closed() == 6000
  expect doors.ms_until(:closed) == 6000
}

test "doors that are held as they close turn back from where they are" {
  var doors = office_doors()
  doors.open()
  for _ in 0..110 { doors.tick() }
  expect doors.state == :closing and doors.percent_open() == 75

  doors.hold(10_000)
  expect doors.ms_until_closed() == 12_000
  expect doors.ms_until(:open) == 500
  expect doors.ms_until(:closed) == 11_500
}

test "doors that take no time are still open for a moment" {
  var doors = Doors(DoorTiming { travel_ms: 1, dwell_ms: 0, step_ms: 1 })
  doors.open()
  doors.tick()
  expect doors.are_clear()
  doors.tick()
  expect doors.are_closed()
}
