// Runs a whole day in a very large tower, and checks that everyone gets where they're going.
//
// It has 101 floors and five banks of eight cars. Four banks serve 25 floors each, from the lobby
// or from a sky lobby, and the fifth is a shuttle between those two. Given the word `panels`, it has
// one on every floor.
#include <stdio.h>
#include <stdlib.h>
#include <string.h>

#include "elevators.h"

enum { FLOORS = 101, SKY_LOBBY = 50, ZONE = 25, BANKS = 5, CARS_PER_BANK = 8, WORKERS = 8000 };
enum { HOUR_MS = 3600000 };

static int64_t random_below(int64_t limit) {
  static uint64_t state = 1;
  state = state * 6364136223846793005u + 1442695040888963407u;
  return (int64_t)(state >> 33) % limit;
}

// Adds a trip at some time in the two hours from `hour`.
static void add_trip(elevators_Tower *tower, int hour, int64_t from, int64_t to) {
  int64_t time_ms = (int64_t)hour * HOUR_MS + random_below(HOUR_MS);
  time_ms += random_below(HOUR_MS);
  if (elevators_Tower_add_passenger(tower, time_ms, from, to).kind != elevators_IntOrRefusal_ok) abort();
}

static elevators_Tower build_skyscraper(bool has_panels) {
  int64_t heights_mm[FLOORS], numbers[FLOORS];
  for (int floor = 0; floor < FLOORS; floor++) {
    heights_mm[floor] = floor * 4000;
    numbers[floor] = floor;
  }

  int64_t served[BANKS][ZONE + 1] = {[BANKS - 1] = {0, SKY_LOBBY}};
  for (int bank = 0; bank < BANKS - 1; bank++) {
    served[bank][0] = bank * ZONE < SKY_LOBBY ? 0 : SKY_LOBBY;
    for (int i = 1; i <= ZONE; i++) served[bank][i] = bank * ZONE + i;
  }

  elevators_CarSpec cars[BANKS * CARS_PER_BANK];
  for (int car = 0; car < BANKS * CARS_PER_BANK; car++) {
    int bank = car / CARS_PER_BANK;
    cars[car] = (elevators_CarSpec){
        .floors = {served[bank], bank == BANKS - 1 ? 2 : ZONE + 1, 0},
        .capacity = 24,
        .speed_mm_s = 7000,
        .acceleration_mm_s2 = 1200,
        .door_ms = 2000,
        .dwell_ms = 1500,
        .step_ms = 800,
    };
  }

  elevators_TowerOrBadTower made = elevators_Tower_with_panels(
      (elevators_IntSlice){heights_mm, FLOORS},
      (elevators_CarSpecSlice){cars, BANKS * CARS_PER_BANK}, 15000,
      (elevators_IntSlice){numbers, has_panels ? FLOORS : 0});
  if (made.kind != elevators_TowerOrBadTower_ok) abort();
  return made.ok;
}

int main(int argc, char **argv) {
  elevators_Tower tower = build_skyscraper(argc == 2 && strcmp(argv[1], "panels") == 0);
  for (int worker = 0; worker < WORKERS; worker++) {
    int64_t desk = 1 + random_below(FLOORS - 1);
    add_trip(&tower, 7, 0, desk);
    add_trip(&tower, 11, desk, (desk + 1 + random_below(FLOORS - 1)) % FLOORS);
    add_trip(&tower, 16, desk, 0);
  }

  int64_t trips = elevators_Tower_undelivered(&tower), total_ms = 0, longest_ms = 0, transfers = 0;
  if (elevators_Tower_advance_to(&tower, 24 * HOUR_MS).kind != elevators_NothingOrRefusal_ok) abort();

  for (int64_t trip = 0; trip < trips; trip++) {
    elevators_Journey journey = elevators_Tower_journey(&tower, trip).value;
    if (journey.stage != elevators_Stage_delivered) abort();
    total_ms += journey.wait_ms;
    transfers += journey.transfers;
    if (journey.wait_ms > longest_ms) longest_ms = journey.wait_ms;
  }

  printf("%d trips with %d transfers: the mean wait was %.1f s, and the longest %.1f s.\n", (int)trips,
         (int)transfers, total_ms / 1000.0 / trips, longest_ms / 1000.0);
  elevators_drop_Tower(&tower);
}
