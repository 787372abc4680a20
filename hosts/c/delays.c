// Times a front past 19 drops, sluices or sets of boards, with cells that are too short for
// src/delays.tests to run quickly.
#include <math.h>
#include <stdio.h>
#include <stdlib.h>
#include "canal.h"

enum { REACH_COUNT = 20 };

static void check(bool is_ok) {
  if (is_ok) return;
  puts("FAILED");
  exit(1);
}

// Every reach but the first is like `reach`, and any sluice that it has is at `opening`.
static double minutes_to_the_tail(canal_Reach reach, double opening, double cell_length) {
  reach.length = 500;
  reach.width = 3;
  reach.bank_height = 1.8;
  reach.roughness = 0.02;

  canal_Reach reaches[REACH_COUNT];
  for (int index = 0; index < REACH_COUNT; index++) reaches[index] = reach;
  reaches[0].drop = 0;
  reaches[0].sluice = (canal_SluiceOrNone){.is_some = true, .value = {.width = 2}};

  canal_Plan plan = {
    .reaches = {.data = reaches, .size = REACH_COUNT}, .source_depth = 2, .cell_length = cell_length};
  canal_CanalOrBadPlan made = canal_Canal_new(&plan);
  check(made.kind == canal_CanalOrBadPlan_ok);
  for (int index = 0; index < REACH_COUNT; index++) {
    if (!reaches[index].sluice.is_some) continue;
    check(canal_Canal_set_sluice(&made.ok, index, index == 0 ? 0.05 : opening).kind == canal_NothingOrBadRequest_ok);
  }

  while (canal_Canal_accounts(&made.ok).passed == 0) {
    check(canal_Canal_advance(&made.ok, canal_micros_per_second).kind == canal_NothingOrBadRequest_ok);
  }

  double minutes = canal_Canal_elapsed(&made.ok) / 60e6;
  canal_drop_Canal(&made.ok);
  return minutes;
}

static void expect_minutes(const char *name, canal_Reach reach, double opening, double expected) {
  double fine = minutes_to_the_tail(reach, opening, 5), coarser = minutes_to_the_tail(reach, opening, 10);
  printf("%s: %.0f minutes with cells of 5 m, and %.0f with 10 m\n", name, fine, coarser);
  check(fabs(fine - expected) <= 0.02 * expected);
  check(fabs(coarser - expected) <= 0.025 * expected);
}

int main(void) {
  canal_SluiceOrNone sluice = {.is_some = true, .value = {.width = 3}}, boarded = sluice;
  boarded.value.boards = (canal_BoardsOrNone){.is_some = true, .value = {.width = 3, .height = 1}};

  expect_minutes("drops", (canal_Reach){.slope = 0.0005, .drop = 0.3}, 0, 346);
  expect_minutes("sluices", (canal_Reach){.slope = 0.0005, .sluice = sluice}, 3, 376);
  expect_minutes("boards", (canal_Reach){.slope = 0.002, .sluice = boarded}, 0, 874);
}
