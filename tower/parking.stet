// Chooses where idle cars wait, from where passengers have lately been turning up.

import ./car { Car }
import ./floor { Floor }

// A bank goes by this many of its latest passengers, which is a few minutes' worth in a rush.
const memory = 100

// Cars that serve the same floors. Each bank is parked separately, so that a busy one doesn't draw
// another's cars to a floor where they'd be no use.
type Bank {
  cars: List<Size>,
  floors: List<Floor>,
  recent: Deque<Size> = Deque(),  // Where each passenger started, as a position in `floors`.
  demand: List<Int>,              // How often each position is in `recent`.
}

pub type Parking { banks: List<Bank> }

pub data Spot { car: Size, floor: Floor }

pub fn Parking.new(cars: [Car]) -> Parking {
  var banks = List<Bank>()
  for index, car in cars {
    if edit banks.first_where(bank => bank.floors == car.floors) is some(bank) {
      bank.cars.push(index)
    } else {
      banks.push(Bank {
        cars: [index],
        floors: car.floors,
        demand: List.filled(car.floors.size, 0),
      })
    }
  }

  Parking { banks }
}

// Counts a passenger toward the demand of each bank that could take them.
pub fn Parking.record(edit self, from: Floor, to: Floor) {
  for edit bank in @banks {
    position = bank.floors.find(from) else continue
    if not bank.floors.has(to) { continue }

    if bank.recent.size == memory and bank.recent.pop_front() is some(oldest) {
      bank.demand[oldest] -= 1
    }

    bank.recent.push_back(position)
    bank.demand[position] += 1
  }
}

// Gives a new floor to each idle car, which is listed with the nearest floor that it can stop at.
// A bank that has had no passengers yet leaves its cars there.
pub fn Parking.spots_for(self, idle: [Spot]) -> List<Spot> {
  var spots = List<Spot>()
  for bank in @banks {
    cars = idle.filter(spot => bank.cars.has(spot.car)).sorted_by(spot => spot.floor.height)
    if bank.recent.is_empty() {
      spots.extend(cars)
      continue
    }

    // Pairing both from the bottom up gives the least travel.
    for at, floor in bank.busiest_floors(cars.size) {
      spots.push(Spot { car: cars[at].car, floor })
    }
  }

  spots
}

// Shares out `count` cars in proportion to demand, and returns their floors from the bottom up.
// Each goes where there would be the most passengers for each car, or to the lower floor in a tie.
fn Bank.busiest_floors(self, count: Size) -> List<Floor> {
  var parked = List.filled(@floors.size, 0), chosen = List<Floor>()
  for _ in 0..count {
    var best = 0
    for at, demand in @demand {
      if demand * (parked[best] + 1) > @demand[best] * (parked[at] + 1) { best = at }
    }

    parked[best] += 1
    chosen.push(@floors[best])
  }

  chosen.sorted_by(floor => floor.height)
}
