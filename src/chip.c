// Answers the port in chip.stet, by calling the driver.
// files: driver
// cc: -Idriver driver/pm3.c driver/dump.c
#include <stdlib.h>
#include "pm3.h"
#include "stet.h"

static StetOutcome fail_with_error(const dump_error *error) {
  return fail_with_DamagedDump((DamagedDump){.line = error->line, .message = stet_string(error->message)});
}

static StetOutcome chip_Chip_open(Bytes dump, StetOutcome ok(Chip *result)) {
  pm3_chip *chip;
  dump_error error;
  switch (pm3_open(dump.data, dump.size, &chip, &error)) {
    case PM3_OK: return ok((Chip *)chip);
    case PM3_DAMAGED: return fail_with_error(&error);
    case PM3_NO_MEMORY: return stet_fail("the driver is out of memory");
    default: abort();
  }
}

static PhaseList chip_Chip_wiring(Chip *self) {
  static const Phase phases[PM3_PHASES] = {Phase_l1, Phase_l2, Phase_l3};
  const pm3_chip *chip = (const pm3_chip *)self;
  PhaseList wiring = {0};
  for (unsigned outlet = 0; outlet < pm3_outlet_count(chip); outlet++) {
    stet_push(&wiring, phases[pm3_outlet_phase(chip, outlet)]);
  }
  return wiring;
}

static Sample latched_sample(const pm3_chip *chip) {
  Sample sample = {0};
  for (unsigned phase = 0; phase < PM3_PHASES; phase++) {
    sample.totals.data[phase] = pm3_phase_milliamps(chip, phase);
  }
  for (unsigned outlet = 0; outlet < pm3_outlet_count(chip); outlet++) {
    stet_push(&sample.outlets, pm3_outlet_milliamps(chip, outlet));
  }
  return sample;
}

static StetOutcome chip_Chip_next_sample(Chip *self, int64_t outlet_count, StetOutcome ok(SampleOrNone result)) {
  (void)outlet_count;  // It's for the guarded claim, which compares it with what the driver gives.
  pm3_chip *chip = (pm3_chip *)self;
  dump_error error;
  switch (pm3_latch(chip, &error)) {
    case PM3_OK: return ok((SampleOrNone){.is_some = true, .value = latched_sample(chip)});
    case PM3_END: return ok((SampleOrNone){.is_some = false});
    case PM3_DAMAGED: return fail_with_error(&error);
    default: abort();
  }
}

static void chip_free_Chip(Chip *self) { pm3_close((pm3_chip *)self); }
