// Tests the built library through its C header.
#include <math.h>
#include <stdio.h>
#include <stdlib.h>
#include <string.h>
#include "canal.h"

#define EXPECT(condition)                                           \
  do {                                                              \
    if (!(condition)) {                                             \
      printf("FAILED at line %d: %s\n", __LINE__, #condition);      \
      exit(1);                                                      \
    }                                                               \
  } while (0)

#define SUCCEEDS(call) EXPECT((call).kind == canal_NothingOrBadRequest_ok)

static const int64_t SECOND = canal_micros_per_second;

static const canal_Reach EARTH_REACH = {
  .length = 600, .width = 3, .slope = 0.001, .bank_height = 1.2, .roughness = 0.025,
  .sluice = {.is_some = true, .value = {.width = 2}},
};

static canal_CanalOrBadPlan try_build(canal_Reach lower, double cell_length) {
  canal_Reach reaches[] = {EARTH_REACH, lower};
  canal_Offtake farm = {.reach = 1, .distance = lower.length, .width = 0.5};
  canal_Plan plan = {
    .reaches = {.data = reaches, .size = 2},
    .offtakes = {.data = &farm, .size = 1},
    .source_depth = 2,
    .tail_weir_height = 0.2,
    .cell_length = cell_length,
  };
  return canal_Canal_new(&plan);
}

static canal_Canal build(canal_Reach lower, double cell_length) {
  canal_CanalOrBadPlan made = try_build(lower, cell_length);
  EXPECT(made.kind == canal_CanalOrBadPlan_ok);
  return made.ok;
}

static bool is_balanced(const canal_Canal *canal) {
  canal_Accounts water = canal_Canal_accounts(canal);
  return water.initial + water.supplied == water.stored + water.delivered + water.spilled + water.passed;
}

// Frees the text too.
static bool says(canal_Text text, const char *expected) {
  bool is_same = text.size == strlen(expected) && memcmp(text.data, expected, text.size) == 0;
  canal_drop_Text(&text);
  return is_same;
}

static bool is_refused(canal_NothingOrBadRequest result, canal_BadRequest reason) {
  return result.kind == canal_NothingOrBadRequest_failed && result.failed == reason;
}

// Floods a canal, drains it and fills it again, in calls of at most `stride` microseconds.
static canal_Canal play(int64_t stride) {
  const struct { double headgate, check; int64_t time; } moves[] = {
    {0.4, 0.1, 3000 * SECOND + 400000}, {0, 2, 20000 * SECOND + 700000}, {0.2, 0.5, 2500 * SECOND},
  };
  canal_Canal canal = build(EARTH_REACH, 50);
  SUCCEEDS(canal_Canal_set_offtake(&canal, 0, 0.2));
  for (int move = 0; move < 3; move++) {
    SUCCEEDS(canal_Canal_set_sluice(&canal, 0, moves[move].headgate));
    SUCCEEDS(canal_Canal_set_sluice(&canal, 1, moves[move].check));
    for (int64_t left = moves[move].time; left > 0; left -= stride) {
      SUCCEEDS(canal_Canal_advance(&canal, left < stride ? left : stride));
      EXPECT(is_balanced(&canal));
    }
  }
  return canal;
}

static void test_fast_forwarding(void) {
  canal_Canal watched = play(16667), skipped = play(86400 * SECOND);
  EXPECT(canal_Canal_elapsed(&watched) == 25501 * SECOND + 100000);

  canal_Accounts water = canal_Canal_accounts(&watched), skipped_water = canal_Canal_accounts(&skipped);
  EXPECT(water.stored > 0 && water.delivered > 0 && water.spilled > 0 && water.passed > 0);
  EXPECT(memcmp(&water, &skipped_water, sizeof water) == 0);

  canal_CellReadingList cells = canal_Canal_profile(&watched), skipped_cells = canal_Canal_profile(&skipped);
  EXPECT(cells.size == 24 && skipped_cells.size == 24);
  EXPECT(memcmp(cells.data, skipped_cells.data, cells.size * sizeof *cells.data) == 0);

  canal_drop_CellReadingList(&cells);
  canal_drop_CellReadingList(&skipped_cells);
  canal_drop_Canal(&watched);
  canal_drop_Canal(&skipped);
}

static void test_refusals(void) {
  canal_Reach bad = EARTH_REACH;
  bad.width = NAN;
  canal_CanalOrBadPlan made = try_build(bad, 50);
  EXPECT(made.kind == canal_CanalOrBadPlan_failed);
  EXPECT(says(canal_describe_bad_plan(&made.failed), "reach_width[1] must be from 0.1 to 200"));

  made = canal_Canal_new(&(canal_Plan){.cell_length = 50});
  EXPECT(made.kind == canal_CanalOrBadPlan_failed && made.failed.kind == canal_BadPlan_no_headgate);

  canal_Canal canal = build(EARTH_REACH, 50);
  EXPECT(is_refused(canal_Canal_set_sluice(&canal, INT64_MIN, 1), canal_BadRequest_no_such_sluice));
  EXPECT(is_refused(canal_Canal_set_offtake(&canal, 1, 1), canal_BadRequest_no_such_offtake));
  EXPECT(is_refused(canal_Canal_set_sluice(&canal, 0, NAN), canal_BadRequest_bad_opening));
  EXPECT(is_refused(canal_Canal_advance(&canal, INT64_MIN), canal_BadRequest_negative_time));
  EXPECT(is_refused(canal_Canal_advance(&canal, INT64_MAX), canal_BadRequest_lesson_too_long));
  EXPECT(says(canal_describe_bad_request(canal_BadRequest_negative_time), "time can't go backward"));
  canal_drop_Canal(&canal);
}

static void test_boards(void) {
  canal_Reach checked = EARTH_REACH;
  checked.sluice.value.boards = (canal_BoardsOrNone){.is_some = true, .value = {.width = 0, .height = 0.5}};
  canal_CanalOrBadPlan made = try_build(checked, 50);
  EXPECT(made.kind == canal_CanalOrBadPlan_failed);
  EXPECT(says(canal_describe_bad_plan(&made.failed), "boards_width[1] must be from 0.01 to 200"));

  checked.sluice.value.boards.value.width = 3;
  canal_Canal canal = build(checked, 50);
  EXPECT(is_refused(canal_Canal_set_boards(&canal, 0, 1), canal_BadRequest_no_such_boards));
  EXPECT(is_refused(canal_Canal_set_boards(&canal, INT64_MIN, 1), canal_BadRequest_no_such_boards));
  EXPECT(is_refused(canal_Canal_set_boards(&canal, 1, NAN), canal_BadRequest_bad_height));
  EXPECT(is_refused(canal_Canal_set_tail_weir(&canal, NAN), canal_BadRequest_bad_height));
  EXPECT(canal_Canal_boards(&canal, 2).kind == canal_BoardsReadingOrBadRequest_failed);

  SUCCEEDS(canal_Canal_set_sluice(&canal, 0, 0.1));
  SUCCEEDS(canal_Canal_advance(&canal, 10000 * SECOND));
  canal_BoardsReading boards = canal_Canal_boards(&canal, 1).ok, tail = canal_Canal_tail_weir(&canal);
  double supply = canal_Canal_sluice(&canal, 0).ok.flow;
  EXPECT(boards.state == canal_BoardsState_free && fabs(boards.flow - supply) < 0.001);
  EXPECT(tail.state == canal_BoardsState_free && fabs(tail.flow - supply) < 0.001 && tail.height == 0.2);
  EXPECT(canal_Canal_sluice(&canal, 1).ok.flow == 0);

  SUCCEEDS(canal_Canal_set_boards(&canal, 1, 20));
  SUCCEEDS(canal_Canal_set_tail_weir(&canal, 20));
  SUCCEEDS(canal_Canal_advance(&canal, SECOND));
  boards = canal_Canal_boards(&canal, 1).ok, tail = canal_Canal_tail_weir(&canal);
  EXPECT(boards.state == canal_BoardsState_dry && boards.flow == 0 && boards.height == 20);
  EXPECT(tail.state == canal_BoardsState_dry && tail.flow == 0 && is_balanced(&canal));
  canal_drop_Canal(&canal);
}

static void test_source(void) {
  canal_Canal canal = build(EARTH_REACH, 50);
  const double bad_depths[] = {-0.001, 20.001, INFINITY, NAN};
  for (int index = 0; index < 4; index++) {
    EXPECT(is_refused(canal_Canal_set_source_depth(&canal, bad_depths[index]), canal_BadRequest_bad_source_depth));
  }
  EXPECT(canal_Canal_source_depth(&canal) == 2);
  EXPECT(says(canal_describe_bad_request(canal_BadRequest_bad_source_depth),
              "the source's depth must be from 0 to 20 meters"));

  SUCCEEDS(canal_Canal_set_sluice(&canal, 0, 0.2));
  SUCCEEDS(canal_Canal_advance(&canal, 60 * SECOND));
  SUCCEEDS(canal_Canal_set_source_depth(&canal, 1.2));
  canal_GateReading headgate = canal_Canal_sluice(&canal, 0).ok;
  EXPECT(canal_Canal_source_depth(&canal) == 1.2 && headgate.upstream_level == 1.2);
  EXPECT(headgate.regime == canal_Regime_free && fabs(headgate.flow - 1.481) < 0.001);

  SUCCEEDS(canal_Canal_advance(&canal, SECOND));
  EXPECT(fabs(canal_Canal_sluice(&canal, 0).ok.flow - 1.122) < 0.001 && is_balanced(&canal));
  canal_drop_Canal(&canal);
}

// It has the most cells that are allowed, all as large as they can be, and they start full.
// Two farms share the end of each reach, and every other check has the widest boards.
static void test_largest_canal(void) {
  enum { REACHES = 100, FARMS = 2 * REACHES };
  canal_Reach reaches[REACHES];
  for (int index = 0; index < REACHES; index++) {
    reaches[index] = (canal_Reach){
      .length = 1e5, .width = 200, .bank_height = 20, .roughness = 0.02, .start_depth = 20,
      .sluice = {.is_some = true, .value = {.width = 200}},
    };
    reaches[index].sluice.value.boards = (canal_BoardsOrNone){.is_some = index % 2, .value = {.width = 200}};
  }
  canal_Offtake farms[FARMS];
  for (int index = 0; index < FARMS; index++) {
    farms[index] = (canal_Offtake){.reach = index % REACHES, .distance = 1e5, .width = 200};
  }
  canal_Plan plan = {
    .reaches = {.data = reaches, .size = REACHES},
    .offtakes = {.data = farms, .size = FARMS},
    .source_depth = 20,
    .cell_length = 100,
  };
  canal_CanalOrBadPlan made = canal_Canal_new(&plan);
  EXPECT(made.kind == canal_CanalOrBadPlan_ok);

  for (int index = 0; index < REACHES; index++) SUCCEEDS(canal_Canal_set_sluice(&made.ok, index, 20));
  for (int index = 0; index < FARMS; index++) SUCCEEDS(canal_Canal_set_offtake(&made.ok, index, 20));
  SUCCEEDS(canal_Canal_advance(&made.ok, 300 * SECOND));
  EXPECT(is_balanced(&made.ok) && canal_Canal_accounts(&made.ok).passed > 0);
  for (int index = 0; index < REACHES; index++) {
    int64_t delivered = canal_Canal_offtake(&made.ok, index).ok.delivered;
    EXPECT(delivered > 0 && delivered == canal_Canal_offtake(&made.ok, index + REACHES).ok.delivered);
  }

  SUCCEEDS(canal_Canal_set_source_depth(&made.ok, 0));
  SUCCEEDS(canal_Canal_advance(&made.ok, 10 * SECOND));
  EXPECT(is_balanced(&made.ok) && canal_Canal_sluice(&made.ok, 0).ok.flow < 0);

  // The water that's rushing upstream takes about 14 s to turn.
  SUCCEEDS(canal_Canal_set_source_depth(&made.ok, 20));
  SUCCEEDS(canal_Canal_advance(&made.ok, 20 * SECOND));
  EXPECT(is_balanced(&made.ok) && canal_Canal_sluice(&made.ok, 0).ok.flow > 0);

  canal_CellReadingList cells = canal_Canal_profile(&made.ok);
  EXPECT(cells.size == 100000);
  canal_drop_CellReadingList(&cells);
  canal_drop_Canal(&made.ok);
}

// The widest farms there are, all at one place in a full canal.
static canal_CanalOrBadPlan try_build_crowd(int farm_count) {
  canal_Reach reach = {
    .length = 200, .width = 200, .bank_height = 20, .roughness = 0.02, .start_depth = 20,
    .sluice = {.is_some = true, .value = {.width = 200}},
  };
  canal_Offtake *farms = malloc(farm_count * sizeof *farms);
  EXPECT(farms != NULL);
  for (int index = 0; index < farm_count; index++) farms[index] = (canal_Offtake){.width = 200};
  canal_Plan plan = {
    .reaches = {.data = &reach, .size = 1},
    .offtakes = {.data = farms, .size = farm_count},
    .cell_length = 100,
  };
  canal_CanalOrBadPlan made = canal_Canal_new(&plan);
  free(farms);
  return made;
}

// Two and a half million of these farms used to be accepted, and then abort the first advance.
static void test_most_farms(void) {
  enum { MOST = 1000000 };
  const int too_many[] = {MOST + 1, 2500000};
  for (int index = 0; index < 2; index++) {
    canal_CanalOrBadPlan refused = try_build_crowd(too_many[index]);
    EXPECT(refused.kind == canal_CanalOrBadPlan_failed && refused.failed.kind == canal_BadPlan_too_many_offtakes);
  }

  canal_CanalOrBadPlan made = try_build_crowd(MOST);
  EXPECT(made.kind == canal_CanalOrBadPlan_ok);
  for (int index = 0; index < MOST; index++) SUCCEEDS(canal_Canal_set_offtake(&made.ok, index, 20));
  SUCCEEDS(canal_Canal_advance(&made.ok, SECOND));

  int64_t share = canal_Canal_offtake(&made.ok, 0).ok.delivered;
  EXPECT(is_balanced(&made.ok) && share > 0 && canal_Canal_accounts(&made.ok).delivered == MOST * share);
  canal_drop_Canal(&made.ok);
}

int main(void) {
  test_fast_forwarding();
  test_refusals();
  test_boards();
  test_source();
  test_largest_canal();
  test_most_farms();
  puts("The C tests passed.");
}
