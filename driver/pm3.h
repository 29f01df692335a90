/* The driver for the PM3, an invented metering chip for three-phase power strips.
 * It uses only the C standard library. Outlets and phases are counted from 0. */
#ifndef PM3_H
#define PM3_H

#include "dump.h"

#define PM3_PHASES 3
#define PM3_MAX_OUTLETS 256

typedef struct pm3_chip pm3_chip;
typedef enum { PM3_OK, PM3_END, PM3_DAMAGED, PM3_NO_MEMORY } pm3_status;

/* Keeps its own copy of the dump. PM3_DAMAGED comes with an error, and only PM3_OK with a chip. */
pm3_status pm3_open(const unsigned char *dump, size_t size, pm3_chip **chip, dump_error *error);
void pm3_close(pm3_chip *chip);

unsigned pm3_outlet_count(const pm3_chip *chip);
unsigned pm3_outlet_phase(const pm3_chip *chip, unsigned outlet);

/* Latches the next sample, or returns PM3_END if there are no more. After PM3_DAMAGED, every later
 * call gives the same error. */
pm3_status pm3_latch(pm3_chip *chip, dump_error *error);

/* These read the sample that was just latched. */
unsigned pm3_phase_milliamps(const pm3_chip *chip, unsigned phase);
unsigned pm3_outlet_milliamps(const pm3_chip *chip, unsigned outlet);

#endif
