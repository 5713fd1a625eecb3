// Will four elevators be enough? This runs an office tower's morning rush.
//
//   office              compares the waits with three to six cars
//   office panels       compares buttons with destination panels, for each of those
//   office watch        animates the rush with four cars, at ten times real speed
//   office at SECONDS   draws one frame of that animation
#include <math.h>
#include <stdio.h>
#include <stdlib.h>
#include <string.h>
#include <time.h>

#include "elevators.h"

enum { FLOORS = 13, STOREY_MM = 3800, CAPACITY = 13, MAX_CARS = 6, PLANNED_CARS = 4 };
enum { PEOPLE = 640, RUSH_MS = 45 * 60 * 1000 };

// The planner's standard: nine people in ten wait no longer than this.
enum { GOOD_WAIT_MS = 45000 };

// What the landings have. The panels are on the lowest floors.
typedef struct {
  const char *name;
  int panel_count;
} Landings;

static const Landings buttons = {"buttons", 0}, lobby_panel = {"lobby panel", 1},
                      all_panels = {"all panels", FLOORS};

static void give_up(const char *message, size_t size) {
  fprintf(stderr, "office: %.*s\n", (int)size, message);
  exit(1);
}

static void refuse(elevators_Refusal refusal) {
  elevators_Str message = elevators_Refusal_message(refusal);
  give_up(message.data, message.size);
}

static void advance(elevators_Tower *tower, int64_t time_ms) {
  elevators_NothingOrRefusal result = elevators_Tower_advance_to(tower, time_ms);
  if (result.kind == elevators_NothingOrRefusal_failed) refuse(result.failed);
}

// The demo has its own generator so that every machine sees the same morning.
static int64_t random_below(uint64_t *state, int64_t limit) {
  *state = *state * 6364136223846793005u + 1442695040888963407u;
  return (int64_t)(*state >> 33) % limit;
}

// Arrivals peak halfway through the rush. Most go up from the lobby, and the rest start upstairs.
static void add_morning_rush(elevators_Tower *tower) {
  uint64_t seed = 1;
  for (int person = 0; person < PEOPLE; person++) {
    int64_t arrival_ms = random_below(&seed, RUSH_MS / 2);
    arrival_ms += random_below(&seed, RUSH_MS / 2);
    int64_t from = random_below(&seed, 100) < 90 ? 0 : 1 + random_below(&seed, FLOORS - 1);
    int64_t to = (from + 1 + random_below(&seed, FLOORS - 1)) % FLOORS;

    elevators_IntOrRefusal added = elevators_Tower_add_passenger(tower, arrival_ms, from, to);
    if (added.kind == elevators_IntOrRefusal_failed) refuse(added.failed);
  }
}

static elevators_Tower build_office(int car_count, Landings landings) {
  int64_t heights_mm[FLOORS], served[FLOORS];
  for (int floor = 0; floor < FLOORS; floor++) {
    heights_mm[floor] = floor * STOREY_MM;
    served[floor] = floor;
  }

  elevators_CarSpec cars[MAX_CARS];
  for (int car = 0; car < car_count; car++) {
    cars[car] = (elevators_CarSpec){
        .floors = {served, FLOORS, 0},
        .capacity = CAPACITY,
        .speed_mm_s = 2500,
        .acceleration_mm_s2 = 1000,
        .door_ms = 2000,
        .dwell_ms = 1500,
        .step_ms = 1000,
    };
  }

  elevators_TowerOrBadTower made = elevators_Tower_with_panels(
      (elevators_IntSlice){heights_mm, FLOORS}, (elevators_CarSpecSlice){cars, car_count}, 0,
      (elevators_IntSlice){served, landings.panel_count});
  if (made.kind == elevators_TowerOrBadTower_failed) {
    elevators_Text message = elevators_BadTower_message(&made.failed);
    give_up(message.data, message.size);
  }

  add_morning_rush(&made.ok);
  return made.ok;
}

static int compare_times(const void *a, const void *b) {
  int64_t first = *(const int64_t *)a, second = *(const int64_t *)b;
  return (first > second) - (first < second);
}

// A trip is the time from arrival to delivery.
typedef struct {
  double mean_wait_s, mean_trip_s;
  int64_t most_ms, longest_ms;
  int left_behind;
} Morning;

static Morning run_morning(int car_count, Landings landings) {
  elevators_Tower tower = build_office(car_count, landings);
  while (elevators_Tower_undelivered(&tower) > 0) {
    advance(&tower, elevators_Tower_now_ms(&tower) + 60000);
  }

  int64_t waits_ms[PEOPLE], total_ms = 0, riding_ms = 0;
  int left_behind = 0;
  for (int person = 0; person < PEOPLE; person++) {
    elevators_Journey journey = elevators_Tower_journey(&tower, person).value;
    waits_ms[person] = journey.wait_ms;
    total_ms += journey.wait_ms;
    riding_ms += journey.ride_ms;
    left_behind += journey.was_left_behind;
  }
  elevators_drop_Tower(&tower);

  qsort(waits_ms, PEOPLE, sizeof waits_ms[0], compare_times);
  return (Morning){
      .mean_wait_s = total_ms / 1000.0 / PEOPLE,
      .mean_trip_s = (total_ms + riding_ms) / 1000.0 / PEOPLE,
      .most_ms = waits_ms[PEOPLE * 9 / 10 - 1],
      .longest_ms = waits_ms[PEOPLE - 1],
      .left_behind = left_behind,
  };
}

static void print_waits(Morning morning) {
  printf(" %8.1f s %8.1f s %6.1f s %12d", morning.mean_wait_s, morning.most_ms / 1000.0,
         morning.longest_ms / 1000.0, morning.left_behind);
}

static const char *verdict(Morning morning) { return morning.most_ms <= GOOD_WAIT_MS ? "yes" : "no"; }

static void print_title(void) {
  printf("%d people come to a tower of %d floors in %d minutes. Each car holds %d.\n\n", PEOPLE,
         FLOORS, RUSH_MS / 60000, CAPACITY);
}

static void compare_car_counts(void) {
  print_title();
  puts("cars  mean wait  90% within  longest  left behind   enough?");
  for (int car_count = 3; car_count <= MAX_CARS; car_count++) {
    Morning morning = run_morning(car_count, buttons);
    printf("%4d", car_count);
    print_waits(morning);
    printf("   %s\n", verdict(morning));
  }
}

static void compare_landings(void) {
  const Landings choices[] = {buttons, lobby_panel, all_panels};
  print_title();
  puts("cars  landings     mean wait  90% within  longest  left behind   enough?  mean trip");
  for (int car_count = 3; car_count <= MAX_CARS; car_count++) {
    for (size_t i = 0; i < sizeof choices / sizeof choices[0]; i++) {
      Morning morning = run_morning(car_count, choices[i]);
      printf("%4d  %-11s", car_count, choices[i].name);
      print_waits(morning);
      printf("   %-7s %8.1f s\n", verdict(morning), morning.mean_trip_s);
    }
  }
}

// A car shows its riders, as "[ 7^]" on the way up, "[ 7v]" on the way down, and "] 7 [" when open.
static void draw_car(elevators_CarView car) {
  bool is_shut = car.doors == elevators_DoorState_closed;
  char arrow = car.velocity_mm_s > 0 ? '^' : car.velocity_mm_s < 0 ? 'v' : ' ';
  printf(" %c%2d%c%c", is_shut ? '[' : ']', (int)car.riders, arrow, is_shut ? ']' : '[');
}

static void draw(const elevators_Tower *tower) {
  int seconds = (int)(elevators_Tower_now_ms(tower) / 1000);
  printf("%d:%02d into the rush\n", seconds / 60, seconds % 60);
  for (int floor = FLOORS - 1; floor >= 0; floor--) {
    printf("%2d", floor);
    for (int index = 0; index < PLANNED_CARS; index++) {
      elevators_CarView car = elevators_Tower_car(tower, index).value;
      if (lround((double)car.height_mm / STOREY_MM) == floor) draw_car(car);
      else printf("   |  ");
    }

    putchar(' ');
    for (int64_t left = elevators_Tower_waiting_at(tower, floor).value; left > 0; left--) putchar('o');
    putchar('\n');
  }
}

static void watch(void) {
  elevators_Tower tower = build_office(PLANNED_CARS, buttons);
  for (int64_t time_ms = 0; elevators_Tower_undelivered(&tower) > 0; time_ms += 500) {
    advance(&tower, time_ms);
    printf("\033[H\033[J");
    draw(&tower);
    fflush(stdout);
    nanosleep(&(struct timespec){.tv_nsec = 50 * 1000 * 1000}, NULL);
  }
  elevators_drop_Tower(&tower);
}

int main(int argc, char **argv) {
  int seconds;
  char extra;
  if (argc == 1) {
    compare_car_counts();
  } else if (argc == 2 && strcmp(argv[1], "panels") == 0) {
    compare_landings();
  } else if (argc == 2 && strcmp(argv[1], "watch") == 0) {
    watch();
  } else if (argc == 3 && strcmp(argv[1], "at") == 0 && sscanf(argv[2], "%9d%c", &seconds, &extra) == 1) {
    elevators_Tower tower = build_office(PLANNED_CARS, buttons);
    advance(&tower, (int64_t)seconds * 1000);
    draw(&tower);
    elevators_drop_Tower(&tower);
  } else {
    fputs("usage: office [panels | watch | at SECONDS]\n", stderr);
    return 2;
  }
}
