/* Gives the driver mutated dumps, for sanitizers.sh. The same count always gives the same dumps.
 *
 * Usage: mutate_dumps COUNT */
#include <stdint.h>
#include <stdio.h>
#include <stdlib.h>
#include <string.h>

#include "pm3.h"

#define CHECK(condition) ((condition) ? (void)0 : fail(#condition))
#define COUNT_OF(array) (sizeof(array) / sizeof *(array))

static char dump[32768];
static size_t dump_size;
static long dump_number;

static void fail(const char *condition) {
  fprintf(stderr, "dump %ld broke %s:\n", dump_number, condition);
  fwrite(dump, 1, dump_size, stderr);
  exit(1);
}

static size_t random_below(size_t limit) {
  static uint64_t state = 1;
  state = state * 6364136223846793005u + 1442695040888963407u;
  return (size_t)(state >> 33) % limit;
}

static void insert(size_t at, const char *text, size_t size) {
  CHECK(size <= sizeof dump - dump_size);
  memmove(dump + at + size, dump + at, dump_size - at);
  memcpy(dump + at, text, size);
  dump_size += size;
}

static void append(const char *format, size_t number) {
  char text[32];
  insert(dump_size, text, (size_t)snprintf(text, sizeof text, format, (unsigned)number));
}

static void append_registers(size_t address, size_t count, size_t low, size_t high) {
  append("\n%04X:", address);
  while (count-- > 0) append(" %04X", low + random_below(high - low + 1));
}

/* It's sound, unless it has one outlet too many. It ends without a newline. */
static void write_dump(void) {
  static const size_t outlet_counts[] = {1, 2, 3, 6, 24, 48, PM3_MAX_OUTLETS, PM3_MAX_OUTLETS + 1};
  size_t outlet_count = outlet_counts[random_below(COUNT_OF(outlet_counts))];

  dump_size = 0;
  append("0000: 4D33 %04X # a strip", outlet_count);
  append_registers(0x100, outlet_count, 1, PM3_PHASES);
  for (size_t samples = random_below(4); samples > 0; samples--) {
    insert(dump_size, "\nsample", 7);
    append_registers(0x200, PM3_PHASES, 0, 0xFFFF);
    append_registers(0x300, outlet_count, 0, 0xFFFF);
  }
}

static void mutate(void) {
  static const char *const pieces[] = {
      "\n", "\r", " ", "#", ":", "sample", "\nsample\n", " 0000", " FFFF",
      "\n0001: 0101\n", "\n03FF: 0001 0001\n", "\n0400: 0001\n", "\nFFFF: 0001 0001\n"};
  const char *piece = pieces[random_below(COUNT_OF(pieces))];
  size_t at = random_below(dump_size + 1), after = dump_size - at;
  char run[64];
  size_t run_size = random_below((after < sizeof run ? after : sizeof run) + 1);

  switch (random_below(6)) {
    case 0: /* Any byte. */
      if (after > 0) dump[at] = (char)random_below(256);
      break;
    case 1: /* A digit, which often leaves the dump sound. */
      if (after > 0) dump[at] = "0123456789ABCDEF"[random_below(16)];
      break;
    case 2: /* A piece of the format. */
      insert(at, piece, strlen(piece));
      break;
    case 3: /* Some bytes are repeated elsewhere. */
      memcpy(run, dump + at, run_size);
      insert(random_below(dump_size + 1), run, run_size);
      break;
    case 4: /* Some bytes are lost. */
      memmove(dump + at, dump + at + run_size, after - run_size);
      dump_size -= run_size;
      break;
    default: /* The dump is cut off. */
      dump_size = at;
  }
}

static void check_error(const dump_error *error) {
  size_t line_count = 1;
  for (size_t at = 0; at < dump_size; at++) {
    int is_after_cr = at > 0 && dump[at - 1] == '\r';
    line_count += dump[at] == '\r' || (dump[at] == '\n' && !is_after_cr);
  }
  CHECK(error->line >= 1 && error->line <= line_count);
  CHECK(strlen(error->message) > 0 && strlen(error->message) < sizeof error->message - 1);
}

/* Makes every call that src/chip.c does, and checks the ranges that it relies on. */
static pm3_status read_samples(pm3_chip *chip) {
  unsigned outlet_count = pm3_outlet_count(chip);
  dump_error error;
  pm3_status status;

  CHECK(outlet_count >= 1 && outlet_count <= PM3_MAX_OUTLETS);
  for (unsigned i = 0; i < outlet_count; i++) CHECK(pm3_outlet_phase(chip, i) < PM3_PHASES);

  while ((status = pm3_latch(chip, &error)) == PM3_OK) {
    for (unsigned i = 0; i < PM3_PHASES; i++) CHECK(pm3_phase_milliamps(chip, i) <= 0xFFFF);
    for (unsigned i = 0; i < outlet_count; i++) CHECK(pm3_outlet_milliamps(chip, i) <= 0xFFFF);
  }

  CHECK(status == PM3_END || status == PM3_DAMAGED);
  CHECK(pm3_latch(chip, &error) == status);
  if (status == PM3_DAMAGED) check_error(&error);
  return status;
}

int main(int argc, char **argv) {
  long count = argc == 2 ? atol(argv[1]) : 0, sound = 0, bad_setups = 0, bad_samples = 0;

  for (dump_number = 1; dump_number <= count; dump_number++) {
    unsigned char *lent;
    pm3_chip *chip;
    dump_error error;
    pm3_status status;

    write_dump();
    for (size_t left = 1 + random_below(3); left > 0; left--) mutate();

    /* Stet only lends the bytes for the call, so they're freed before the chip is read. */
    lent = malloc(dump_size > 0 ? dump_size : 1);
    CHECK(lent != NULL);
    memcpy(lent, dump, dump_size);
    status = pm3_open(lent, dump_size, &chip, &error);
    free(lent);

    if (status == PM3_OK) {
      if (read_samples(chip) == PM3_END) sound++;
      else bad_samples++;
      pm3_close(chip);
    } else {
      CHECK(status == PM3_DAMAGED);
      check_error(&error);
      bad_setups++;
    }
  }

  /* A run in which nearly every dump ended the same way would have tried little. */
  printf("%ld sound, %ld with a damaged setup, %ld with a damaged sample\n", sound, bad_setups,
         bad_samples);
  return sound > count / 50 && bad_setups > count / 50 && bad_samples > count / 50 ? 0 : 1;
}
