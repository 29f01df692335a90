#include "dump.h"

#include <stdarg.h>
#include <stdio.h>
#include <string.h>

typedef struct {
  const unsigned char *at, *end;
} span;

static int refuse(dump_error *error, size_t line, const char *format, ...) {
  va_list arguments;
  va_start(arguments, format);
  vsnprintf(error->message, sizeof error->message, format, arguments);
  va_end(arguments);
  error->line = line;
  return 0;
}

static int is_blank(unsigned char c) { return c == ' ' || c == '\t'; }

static int is_line_end(unsigned char c) { return c == '\n' || c == '\r'; }

static size_t size_of(span text) { return (size_t)(text.end - text.at); }

/* Returns the next line, without its comment. A line ends with LF, CR LF or CR. */
static span next_line(dump_reader *reader) {
  const unsigned char *comment;
  span line;

  line.at = line.end = reader->at;
  while (line.end < reader->end && !is_line_end(*line.end)) line.end++;

  reader->at = line.end;
  if (reader->at < reader->end && *reader->at == '\r') reader->at++;
  if (reader->at < reader->end && *reader->at == '\n') reader->at++;
  reader->line++;

  comment = memchr(line.at, '#', size_of(line));
  if (comment) line.end = comment;
  return line;
}

/* Takes the next word off the line. It's empty if there are no more. */
static span next_word(span *line) {
  span word;
  while (line->at < line->end && is_blank(*line->at)) line->at++;
  word.at = line->at;
  while (line->at < line->end && !is_blank(*line->at)) line->at++;
  word.end = line->at;
  return word;
}

/* Needs exactly four digits, so that a value that was cut short isn't read as a smaller one. */
static int parse_hex(span word, unsigned *number) {
  if (size_of(word) != 4) return 0;
  for (*number = 0; word.at < word.end; word.at++) {
    unsigned c = *word.at;
    if (c >= '0' && c <= '9') *number = *number * 16 + (c - '0');
    else if (c >= 'A' && c <= 'F') *number = *number * 16 + (c - 'A' + 10);
    else if (c >= 'a' && c <= 'f') *number = *number * 16 + (c - 'a' + 10);
    else return 0;
  }
  return 1;
}

static int parse_address(span word, unsigned *address) {
  word.end--;
  return *word.end == ':' && parse_hex(word, address);
}

/* Stores a line's values in the registers from this address up. */
static int load_values(dump_reader *reader, unsigned address, span line, dump_error *error) {
  span word = next_word(&line);
  do {
    unsigned value;
    if (!parse_hex(word, &value))
      return refuse(error, reader->line, "register %04X needs four hex digits", address);
    if (address >= DUMP_REGISTERS)
      return refuse(error, reader->line, "register %04X doesn't belong here", address);
    if (reader->given_on[address])
      return refuse(error, reader->line, "register %04X is given twice", address);

    reader->values[address] = (unsigned short)value;
    reader->given_on[address] = reader->line;
    reader->untaken++;
    address++;
    word = next_word(&line);
  } while (size_of(word) > 0);
  return 1;
}

void dump_start(dump_reader *reader, const unsigned char *text, size_t size) {
  memset(reader, 0, sizeof *reader);
  reader->at = text;
  reader->end = text + size;
}

int dump_load_block(dump_reader *reader, dump_error *error) {
  reader->block_line = reader->line > 0 ? reader->line : 1;
  reader->has_next_block = 0;

  while (reader->at < reader->end) {
    span line = next_line(reader);
    span first = next_word(&line);
    unsigned address;

    if (size_of(first) == 0) continue;
    if (parse_address(first, &address)) {
      if (!load_values(reader, address, line, error)) return 0;
    } else if (size_of(first) == 6 && memcmp(first.at, "sample", 6) == 0 &&
               size_of(next_word(&line)) == 0) {
      reader->has_next_block = 1;
      break;
    } else {
      return refuse(error, reader->line, "expected an address such as 0100: or just the word sample");
    }
  }
  return 1;
}

int dump_take(dump_reader *reader, unsigned address, unsigned low, unsigned high, const char *name,
              unsigned *value, dump_error *error) {
  size_t line = reader->given_on[address];
  if (!line) return refuse(error, reader->block_line, "register %04X (%s) is missing", address, name);

  *value = reader->values[address];
  if (low == high && *value != low)
    return refuse(error, line, "register %04X (%s) must be %04X", address, name, low);
  if (*value < low || *value > high)
    return refuse(error, line, "register %04X (%s) must be %04X to %04X", address, name, low, high);

  reader->given_on[address] = 0;
  reader->untaken--;
  return 1;
}

int dump_check_all_taken(const dump_reader *reader, dump_error *error) {
  unsigned address = 0;
  if (reader->untaken == 0) return 1;
  while (!reader->given_on[address]) address++;
  return refuse(error, reader->given_on[address], "register %04X doesn't belong here", address);
}
