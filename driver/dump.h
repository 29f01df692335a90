/* Stands in for the hardware, by reading registers from a dump. README.md has the format.
 *
 * A dump is a series of blocks, with a "sample" line between each two. The driver loads a block,
 * takes each register that it expects, and then checks that none is left. So a value can never
 * carry over from one sample into the next. */
#ifndef DUMP_H
#define DUMP_H

#include <stddef.h>

#define DUMP_REGISTERS 0x400

typedef struct {
  size_t line; /* Counted from 1. */
  char message[96];
} dump_error;

typedef struct {
  const unsigned char *at, *end; /* The text that hasn't been read. */
  size_t line;                   /* The last line that was read. */
  size_t block_line;             /* The line on which the loaded block began. */
  int has_next_block;
  unsigned untaken;
  unsigned short values[DUMP_REGISTERS];
  size_t given_on[DUMP_REGISTERS]; /* Each register's line, or 0 if it has no value now. */
} dump_reader;

/* The text has to outlive the reader. */
void dump_start(dump_reader *reader, const unsigned char *text, size_t size);

/* These return 1, or else fill in the error and return 0. */
int dump_load_block(dump_reader *reader, dump_error *error);
int dump_take(dump_reader *reader, unsigned address, unsigned low, unsigned high, const char *name,
              unsigned *value, dump_error *error);
int dump_check_all_taken(const dump_reader *reader, dump_error *error);

#endif
