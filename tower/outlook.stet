// What the panels know of the cars, from one dispatch to the next.

import ./car { Car }
import ./dispatch { Memory, draft_plans }
import ./floor { Floor }
import ./landings { Call, Waiter }
import ./panels { choose_car }
import ./plan { Plan }

// Each dispatch starts a new one.
pub type Outlook {
  pub readonly plans: List<Plan>,
  pub readonly misses_people: Bool = false,  // Whether anyone has come to buttons since the plans.
  earlier_cars: List<Car>? = none,  // As they were before any hold or key since that dispatch.
}

pub fn Outlook.new(take plans: List<Plan>) -> Outlook { Outlook { plans } }

// Whether the cars that the panels see serve the same floors as the real ones.
pub spec fn Outlook.is_of(self, cars: [Car]) -> Bool {
  if @earlier_cars is some(earlier) {
    earlier.size == cars.size and every i, car in earlier { car.floors == cars[i].floors }
  }
}

// Has the panels go on seeing the cars as they are now, until the next dispatch.
pub fn Outlook.freeze_cars(edit self, cars: [Car]) {
  if @earlier_cars is none { @earlier_cars = copy cars }
}

pub fn Outlook.note_arrival_at_buttons(edit self) { @misses_people = true }

// Replaces the plans with those that a dispatch would make now, which cover everyone in `calls`.
pub fn Outlook.redraft(edit self, cars: [Car], calls: [Call], memory: Memory, now_ms: Int) {
  @plans = draft_plans(@earlier_cars else cars, calls, memory, now_ms)
  @misses_people = false
}

pub fn Outlook.car_for_newcomer(
  self,
  cars: [Car],
  calls: [Call],
  from: Floor,
  waiter: Waiter,
  now_ms: Int,
) -> Size {
  proved require @is_of(cars)
  claim result < cars.size and landings.links(cars[result], from, waiter.to)

  choose_car(@earlier_cars else cars, @plans, calls, from, waiter, now_ms)
}
