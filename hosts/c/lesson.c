// A short lesson. The headgate opens at dawn, and the far farm waits until about noon. In the
// evening a check gate is shut by mistake, which backs the canal up and over its banks.
#include <stdio.h>
#include <stdlib.h>
#include "canal.h"

// A sluice goes by the reach that it heads.
enum { HEADGATE, UPPER_CHECK, LOWER_CHECK, REACH_COUNT };
enum { NEAR_FARM, FAR_FARM, FARM_COUNT };

static const char *const regime_names[] = {
  [canal_Regime_closed] = "closed",
  [canal_Regime_clear] = "clear",
  [canal_Regime_free] = "free",
  [canal_Regime_drowned] = "drowned",
};

static _Noreturn void give_up(canal_Text reason) {
  fprintf(stderr, "%.*s\n", (int)reason.size, reason.data);
  canal_drop_Text(&reason);
  exit(1);
}

static void check(canal_NothingOrBadRequest result) {
  if (result.kind != canal_NothingOrBadRequest_ok) give_up(canal_describe_bad_request(result.failed));
}

static canal_Canal build_canal(void) {
  canal_Reach reaches[REACH_COUNT] = {
    {.length = 1500, .width = 3.0, .slope = 0.0005, .bank_height = 1.8, .roughness = 0.022,
     .sluice = {.is_some = true, .value = {.width = 2.0}}},
    {.length = 5500, .width = 3.0, .slope = 0.0003, .bank_height = 1.6, .roughness = 0.025, .drop = 0.5,
     .sluice = {.is_some = true, .value = {.width = 2.0}}},
    {.length = 4000, .width = 2.5, .slope = 0.0003, .bank_height = 1.4, .roughness = 0.025,
     .sluice = {.is_some = true, .value = {.width = 2.0}}},
  };
  canal_Offtake farms[FARM_COUNT] = {
    [NEAR_FARM] = {.reach = 0, .distance = 1450, .width = 0.6, .sill_height = 0.2},
    [FAR_FARM] = {.reach = 2, .distance = 3950, .width = 0.8, .sill_height = 0.1},
  };
  canal_Plan plan = {
    .reaches = {.data = reaches, .size = REACH_COUNT},
    .offtakes = {.data = farms, .size = FARM_COUNT},
    .bed_level = 100,
    .source_depth = 1.8,
    .tail_weir_height = 0.6,
    .cell_length = 50,
  };

  canal_CanalOrBadPlan made = canal_Canal_new(&plan);
  if (made.kind != canal_CanalOrBadPlan_ok) give_up(canal_describe_bad_plan(&made.failed));
  return made.ok;
}

static void print_row(const canal_Canal *canal, int hour) {
  printf("%02d:00", hour);
  for (int reach = 0; reach < REACH_COUNT; reach++) {
    canal_GateReadingOrBadRequest gate = canal_Canal_sluice(canal, reach);
    if (gate.kind != canal_GateReadingOrBadRequest_ok) give_up(canal_describe_bad_request(gate.failed));
    printf("  %4.2f %-7s", gate.ok.flow, regime_names[gate.ok.regime]);
  }
  for (int index = 0; index < FARM_COUNT; index++) {
    canal_OfftakeReadingOrBadRequest farm = canal_Canal_offtake(canal, index);
    if (farm.kind != canal_OfftakeReadingOrBadRequest_ok) give_up(canal_describe_bad_request(farm.failed));
    printf("  %9.2f", farm.ok.gate.flow);
  }
  printf("  %10.0f\n", canal_Canal_accounts(canal).spilled / 1e6);
}

static void run_hours(canal_Canal *canal, int from, int to) {
  for (int hour = from + 1; hour <= to; hour++) {
    check(canal_Canal_advance(canal, (int64_t)3600 * canal_micros_per_second));
    print_row(canal, hour);
  }
}

int main(void) {
  canal_Canal canal = build_canal();
  puts("m3/s   headgate      upper check   lower check   near farm   far farm  spilled m3");

  check(canal_Canal_set_sluice(&canal, HEADGATE, 0.2));
  check(canal_Canal_set_sluice(&canal, UPPER_CHECK, 0.35));
  check(canal_Canal_set_sluice(&canal, LOWER_CHECK, 1.5));
  check(canal_Canal_set_offtake(&canal, NEAR_FARM, 0.15));
  check(canal_Canal_set_offtake(&canal, FAR_FARM, 0.3));
  puts("06:00  The gates are opened.");
  run_hours(&canal, 6, 17);

  check(canal_Canal_set_sluice(&canal, UPPER_CHECK, 0));
  puts("17:00  The upper check is shut.");
  run_hours(&canal, 17, 23);

  canal_Accounts water = canal_Canal_accounts(&canal);
  printf("Of %.0f m3 supplied, %.0f is stored, %.0f was delivered, %.0f spilled and %.0f passed on.\n",
         water.supplied / 1e6, water.stored / 1e6, water.delivered / 1e6, water.spilled / 1e6,
         water.passed / 1e6);
  canal_drop_Canal(&canal);
}
