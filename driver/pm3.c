#include "pm3.h"

#include <assert.h>
#include <stdlib.h>
#include <string.h>

#define CHIP_ID 0x4D33

/* The register map. */
#define REG_ID 0x0000
#define REG_OUTLET_COUNT 0x0001
#define REG_WIRING 0x0100
#define REG_PHASE_MILLIAMPS 0x0200
#define REG_OUTLET_MILLIAMPS 0x0300

struct pm3_chip {
  unsigned char *text;
  dump_reader reader;
  unsigned outlet_count;
  unsigned wiring[PM3_MAX_OUTLETS]; /* 1 to 3, as in the registers. */
  unsigned phase_milliamps[PM3_PHASES];
  unsigned outlet_milliamps[PM3_MAX_OUTLETS];
  int is_damaged;
  dump_error damage;
};

static int read_setup(pm3_chip *chip, dump_error *error) {
  dump_reader *reader = &chip->reader;
  unsigned id, outlet;

  if (!dump_load_block(reader, error)) return 0;
  if (!dump_take(reader, REG_ID, CHIP_ID, CHIP_ID, "the chip's id", &id, error)) return 0;
  if (!dump_take(reader, REG_OUTLET_COUNT, 1, PM3_MAX_OUTLETS, "the number of outlets",
                 &chip->outlet_count, error))
    return 0;

  for (outlet = 0; outlet < chip->outlet_count; outlet++) {
    if (!dump_take(reader, REG_WIRING + outlet, 1, PM3_PHASES, "an outlet's phase",
                   &chip->wiring[outlet], error))
      return 0;
  }
  return dump_check_all_taken(reader, error);
}

static int read_sample(pm3_chip *chip, dump_error *error) {
  dump_reader *reader = &chip->reader;
  unsigned phase, outlet;

  if (!dump_load_block(reader, error)) return 0;
  for (phase = 0; phase < PM3_PHASES; phase++) {
    if (!dump_take(reader, REG_PHASE_MILLIAMPS + phase, 0, 0xFFFF, "a phase's total",
                   &chip->phase_milliamps[phase], error))
      return 0;
  }
  for (outlet = 0; outlet < chip->outlet_count; outlet++) {
    if (!dump_take(reader, REG_OUTLET_MILLIAMPS + outlet, 0, 0xFFFF, "an outlet's current",
                   &chip->outlet_milliamps[outlet], error))
      return 0;
  }
  return dump_check_all_taken(reader, error);
}

pm3_status pm3_open(const unsigned char *dump, size_t size, pm3_chip **chip, dump_error *error) {
  pm3_chip *opened = calloc(1, sizeof *opened);
  if (!opened) return PM3_NO_MEMORY;

  /* There's no spare byte, so the sanitizers see any read past the end. malloc(0) may be NULL. */
  opened->text = malloc(size > 0 ? size : 1);
  if (!opened->text) {
    pm3_close(opened);
    return PM3_NO_MEMORY;
  }
  if (size > 0) memcpy(opened->text, dump, size);
  dump_start(&opened->reader, opened->text, size);

  if (!read_setup(opened, error)) {
    pm3_close(opened);
    return PM3_DAMAGED;
  }
  *chip = opened;
  return PM3_OK;
}

void pm3_close(pm3_chip *chip) {
  free(chip->text);
  free(chip);
}

unsigned pm3_outlet_count(const pm3_chip *chip) { return chip->outlet_count; }

unsigned pm3_outlet_phase(const pm3_chip *chip, unsigned outlet) {
  assert(outlet < chip->outlet_count);
  return chip->wiring[outlet] - 1;
}

pm3_status pm3_latch(pm3_chip *chip, dump_error *error) {
  if (!chip->is_damaged) {
    if (!chip->reader.has_next_block) return PM3_END;
    if (read_sample(chip, &chip->damage)) return PM3_OK;
    chip->is_damaged = 1;
  }
  *error = chip->damage;
  return PM3_DAMAGED;
}

unsigned pm3_phase_milliamps(const pm3_chip *chip, unsigned phase) {
  assert(phase < PM3_PHASES);
  return chip->phase_milliamps[phase];
}

unsigned pm3_outlet_milliamps(const pm3_chip *chip, unsigned outlet) {
  assert(outlet < chip->outlet_count);
  return chip->outlet_milliamps[outlet];
}
