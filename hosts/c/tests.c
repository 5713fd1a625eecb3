// Tests the library through its C interface.
#include <stdio.h>
#include <stdlib.h>
#include <string.h>

#include "elevators.h"

#define CHECK(condition)                                                 \
  do {                                                                   \
    if (!(condition)) {                                                  \
      fprintf(stderr, "%s:%d: failed: %s\n", __FILE__, __LINE__, #condition); \
      exit(1);                                                           \
    }                                                                    \
  } while (0)

// A low car and a high car that meet at floor 2. Neither serves floor 5.
static const int64_t heights_mm[] = {0, 4000, 8000, 12000, 16000, 20000};
static int64_t low_floors[] = {0, 1, 2}, high_floors[] = {2, 3, 4};

static elevators_CarSpec car_serving(int64_t *floors, size_t count, int64_t capacity) {
  return (elevators_CarSpec){
      .floors = {floors, count, 0},
      .capacity = capacity,
      .speed_mm_s = 2000,
      .acceleration_mm_s2 = 1000,
      .door_ms = 2000,
      .dwell_ms = 3000,
      .step_ms = 1000,
  };
}

static elevators_TowerOrBadTower try_small_tower(int64_t high_capacity) {
  elevators_CarSpec cars[] = {car_serving(low_floors, 3, 2), car_serving(high_floors, 3, high_capacity)};
  return elevators_Tower_new((elevators_IntSlice){heights_mm, 6}, (elevators_CarSpecSlice){cars, 2}, 10000);
}

static elevators_Tower small_tower(void) {
  elevators_TowerOrBadTower made = try_small_tower(2);
  CHECK(made.kind == elevators_TowerOrBadTower_ok);
  return made.ok;
}

static int64_t add(elevators_Tower *tower, int64_t arrival_ms, int64_t from, int64_t to) {
  elevators_IntOrRefusal added = elevators_Tower_add_passenger(tower, arrival_ms, from, to);
  CHECK(added.kind == elevators_IntOrRefusal_ok);
  return added.ok;
}

static void advance(elevators_Tower *tower, int64_t time_ms) {
  CHECK(elevators_Tower_advance_to(tower, time_ms).kind == elevators_NothingOrRefusal_ok);
}

static void test_a_journey_with_a_transfer(void) {
  elevators_Tower tower = small_tower();
  int64_t passenger = add(&tower, 0, 0, 4);

  advance(&tower, 11000);
  elevators_CarView car = elevators_Tower_car(&tower, 0).value;
  CHECK(car.height_mm == 4050 && car.velocity_mm_s == 2000 && car.stop == 2 && car.riders == 1);
  CHECK(car.heading == elevators_Direction_up && car.doors == elevators_DoorState_closed);

  advance(&tower, 60000);
  elevators_Journey journey = elevators_Tower_journey(&tower, passenger).value;
  CHECK(journey.stage == elevators_Stage_delivered && elevators_Tower_undelivered(&tower) == 0);
  CHECK(journey.wait_ms == 4000 && journey.ride_ms == 28000 && journey.transfers == 1);

  elevators_Ride second = elevators_Tower_ride(&tower, passenger, 1).value;
  CHECK(second.from == 2 && second.to == 4 && second.waiting_since_ms == 26000);
  CHECK(second.car.is_some && second.car.value == 1);
  elevators_drop_Tower(&tower);
}

static void test_a_passenger_left_by_a_full_car(void) {
  elevators_Tower tower = small_tower();
  for (int i = 0; i < 3; i++) add(&tower, 0, 0, 1);

  advance(&tower, 10000);
  elevators_Journey last = elevators_Tower_journey(&tower, 2).value;
  CHECK(last.stage == elevators_Stage_waiting && last.was_left_behind && last.wait_ms == 10000);
  CHECK(elevators_Tower_waiting_at(&tower, 0).value == 1);

  advance(&tower, 60000);
  CHECK(elevators_Tower_journey(&tower, 2).value.wait_ms == 28000);
  elevators_drop_Tower(&tower);
}

static void test_bad_input_is_refused_without_stopping_the_program(void) {
  elevators_TowerOrBadTower made = try_small_tower(0);
  CHECK(made.kind == elevators_TowerOrBadTower_failed);
  elevators_Text message = elevators_BadTower_message(&made.failed);
  const char *expected = "car 1's capacity is out of range";
  CHECK(message.size == strlen(expected) && memcmp(message.data, expected, message.size) == 0);
  elevators_drop_Text(&message);

  elevators_Tower tower = small_tower();
  elevators_IntOrRefusal added = elevators_Tower_add_passenger(&tower, 0, 0, 5);
  CHECK(added.kind == elevators_IntOrRefusal_failed && added.failed == elevators_Refusal_no_route);
  added = elevators_Tower_add_passenger(&tower, 0, INT64_MIN, INT64_MAX);
  CHECK(added.kind == elevators_IntOrRefusal_failed && added.failed == elevators_Refusal_no_such_floor);
  CHECK(elevators_Tower_advance_to(&tower, INT64_MAX).kind == elevators_NothingOrRefusal_failed);
  CHECK(!elevators_Tower_car(&tower, -1).is_some && !elevators_Tower_journey(&tower, 0).is_some);
  elevators_drop_Tower(&tower);
}

static elevators_TowerOrBadTower try_tower_with_a_panel(int64_t floor) {
  elevators_CarSpec cars[] = {car_serving(low_floors, 3, 2), car_serving(high_floors, 3, 2)};
  return elevators_Tower_with_panels((elevators_IntSlice){heights_mm, 6}, (elevators_CarSpecSlice){cars, 2},
                                     10000, (elevators_IntSlice){&floor, 1});
}

static void test_a_panel_where_passengers_change_cars(void) {
  elevators_TowerOrBadTower made = try_tower_with_a_panel(2);
  CHECK(made.kind == elevators_TowerOrBadTower_ok);
  elevators_Tower *tower = &made.ok;
  int64_t passenger = add(tower, 0, 0, 4);

  advance(tower, 26000);
  CHECK(!elevators_Tower_ride(tower, passenger, 0).value.told_car.is_some);
  elevators_Ride second = elevators_Tower_ride(tower, passenger, 1).value;
  CHECK(second.told_car.is_some && second.told_car.value == 1 && second.car_changes == 0);
  CHECK(elevators_Tower_waiting_for(tower, 2, 1).value == 1);
  CHECK(elevators_Tower_waiting_for(tower, 2, 0).value == 0);
  CHECK(!elevators_Tower_waiting_for(tower, 2, 2).is_some);
  elevators_drop_Tower(tower);
}

static void test_a_panel_on_no_floor_is_refused(void) {
  elevators_TowerOrBadTower made = try_tower_with_a_panel(-1);
  CHECK(made.kind == elevators_TowerOrBadTower_failed && made.failed.kind == elevators_BadTower_bad_panel);
  elevators_Text message = elevators_BadTower_message(&made.failed);
  const char *expected = "the tower has no floor -1 to put a panel on";
  CHECK(message.size == strlen(expected) && memcmp(message.data, expected, message.size) == 0);
  elevators_drop_Text(&message);
}

static void test_a_porters_key(void) {
  elevators_Tower tower = small_tower();
  CHECK(!elevators_Tower_car(&tower, 1).value.fetched_to.is_some);
  elevators_NothingOrRefusal key = elevators_Tower_fetch_car(&tower, 1, 0, 30000);
  CHECK(key.kind == elevators_NothingOrRefusal_failed && key.failed == elevators_Refusal_floor_not_served);
  CHECK(elevators_Tower_fetch_car(&tower, 1, 4, 30000).kind == elevators_NothingOrRefusal_ok);
  key = elevators_Tower_fetch_car(&tower, 1, 3, 0);
  CHECK(key.kind == elevators_NothingOrRefusal_failed && key.failed == elevators_Refusal_already_fetched);

  advance(&tower, 5000);
  elevators_CarView car = elevators_Tower_car(&tower, 1).value;
  CHECK(car.fetched_to.is_some && car.fetched_to.value == 4 && car.stop == 4);

  advance(&tower, 36000);
  car = elevators_Tower_car(&tower, 1).value;
  CHECK(!car.fetched_to.is_some && car.height_mm == 16000 && car.doors == elevators_DoorState_open);
  elevators_drop_Tower(&tower);
}

static void test_nobody_sits_out_a_delivery(void) {
  elevators_Tower tower = small_tower();
  CHECK(elevators_Tower_fetch_car(&tower, 0, 0, 600000).kind == elevators_NothingOrRefusal_ok);
  int64_t passenger = add(&tower, 5000, 0, 2);

  advance(&tower, 700000);
  elevators_Journey journey = elevators_Tower_journey(&tower, passenger).value;
  CHECK(journey.wait_ms == 565000 && journey.ride_ms == 40000 && !journey.was_left_behind);
  elevators_drop_Tower(&tower);
}

int main(void) {
  test_a_journey_with_a_transfer();
  test_a_passenger_left_by_a_full_car();
  test_bad_input_is_refused_without_stopping_the_program();
  test_a_panel_where_passengers_change_cars();
  test_a_panel_on_no_floor_is_refused();
  test_a_porters_key();
  test_nobody_sits_out_a_delivery();
  puts("The C tests passed.");
}
