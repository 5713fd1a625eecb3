import ./fixtures { floor }

test "a wait runs from reaching the landing until boarding, past any full car" {
  var passenger = Passenger([floor(0), floor(5)], 1000)
  expect passenger.current_leg().wait_ms(0) == 0
  passenger.leave_behind()
  expect passenger.current_leg().wait_ms(31_000) == 30_000

  passenger.board(2, 61_000)
  expect passenger.current_leg().ride_ms(65_000) == 4000
  passenger.alight(80_000, 5000)
  expect passenger.is_delivered()
  expect passenger.current_leg().wait_ms(99_000) == 60_000
  expect passenger.current_leg().ride_ms(99_000) == 19_000
}

test "the wait for a second car starts after the walk to it" {
  var passenger = Passenger([floor(0), floor(10), floor(12)], 0)
  passenger.board(0, 2000)
  passenger.alight(30_000, 5000)
  expect not passenger.is_delivered()
  expect passenger.current_leg() == Leg { from: floor(10), to: floor(12), waiting_since_ms: 35_000 }
}
