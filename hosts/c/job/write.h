// The command `write`, which turns a report into messages.
//
// In a report, a line of "bulletin" and codes begins a message, and each line after it has a code
// and a value. A # begins a comment. Every line needs its ending, since without one it may have been
// cut short.
#pragma once
#include <string.h>
#include "common.h"

typedef struct {
  size_t line;  // Zero before the first bulletin.
  uint32_t *codes;
  size_t code_count, code_capacity;
  rain_Reading *readings;
  size_t reading_count, reading_capacity;
} Draft;

static const char blanks[] = " \t";
static const char byte_order_mark[] = "\xef\xbb\xbf";

// Like getline, except that a line ends with LF, CR LF or CR, and its ending is left out.
static ssize_t read_line(char **line, size_t *capacity, bool *has_ending, FILE *file) {
  size_t size = 0;
  int byte;
  for (;;) {
    *line = with_room(*line, size, capacity, 1);
    byte = getc(file);
    if (byte == EOF || byte == '\n' || byte == '\r') break;
    (*line)[size++] = (char)byte;
  }

  (*line)[size] = 0;
  *has_ending = byte != EOF;
  if (byte == '\r' && (byte = getc(file)) != '\n') ungetc(byte, file);
  return ferror(file) || (feof(file) && !size) ? -1 : (ssize_t)size;
}

static rain_Bytes bytes_of(const char *word) { return (rain_Bytes){(const uint8_t *)word, strlen(word)}; }

// These two take the rest of their line from strtok.
static bool add_codes(Draft *draft) {
  for (char *word; (word = strtok(NULL, blanks));) {
    rain_U32OrNone code = rain_parse_code(bytes_of(word));
    if (!code.is_some) return false;
    draft->codes = with_room(draft->codes, draft->code_count, &draft->code_capacity, sizeof(uint32_t));
    draft->codes[draft->code_count++] = code.value;
  }

  return true;
}

static bool add_reading(Draft *draft, const char *code_word) {
  char *value_word = strtok(NULL, blanks);
  if (!draft->line || !value_word || strtok(NULL, blanks)) return false;

  rain_U32OrNone code = rain_parse_code(bytes_of(code_word));
  rain_ValueOrNone value = rain_Value_parse(bytes_of(value_word));
  if (!code.is_some || !value.is_some) return false;

  draft->readings =
      with_room(draft->readings, draft->reading_count, &draft->reading_capacity, sizeof(rain_Reading));
  draft->readings[draft->reading_count++] = (rain_Reading){.code = code.value, .value = value.value};
  return true;
}

static bool write_draft(const Job *job, const Draft *draft) {
  if (!draft->line) return true;

  rain_U32Slice codes = {draft->codes, draft->code_count};
  rain_ReadingSlice readings = {draft->readings, draft->reading_count};
  rain_U8ListOrProblem message = rain_encode(job->tables, codes, readings, job->work_limit);
  if (message.kind == rain_U8ListOrProblem_failed) {
    print_problem(job->path, "bulletin at line", draft->line, message.failed);
    return false;
  }

  fwrite(message.ok.data, 1, message.ok.size, stdout);
  rain_drop_U8List(&message.ok);
  return true;
}

// Stops at the first mistake, having written only the whole messages before it.
static bool write_report(const Job *job) {
  const char *path = job->path;
  FILE *report = fopen(path, "r");
  if (!report) die(path, "can't open it");

  Draft draft = {0};
  char *line = NULL;
  size_t capacity = 0;
  bool is_ok = true, has_ending;
  ssize_t size;
  for (size_t number = 1; is_ok && (size = read_line(&line, &capacity, &has_ending, report)) >= 0; number++) {
    size_t skipped = number == 1 && strncmp(line, byte_order_mark, 3) == 0 ? 3 : 0;
    if ((size_t)size == skipped) continue;  // The line is empty, or the report has nothing but the mark.

    // C's strings end at a zero byte, which would cut a number short.
    if (!has_ending || memchr(line, 0, (size_t)size)) {
      fprintf(stderr, "rainjob: %s: line %zu has %s\n", path, number, has_ending ? "a zero byte" : "no line ending");
      is_ok = false;
      break;
    }

    line[strcspn(line, "#")] = 0;
    char *first = strtok(line + skipped, blanks);
    if (!first) continue;

    if (strcmp(first, "bulletin") == 0) {
      if (!(is_ok = write_draft(job, &draft))) break;
      draft.line = number;
      draft.code_count = draft.reading_count = 0;
      is_ok = add_codes(&draft);
    } else {
      is_ok = add_reading(&draft, first);
    }

    if (!is_ok) fprintf(stderr, "rainjob: %s: line %zu isn't a bulletin's codes or one of its readings\n", path, number);
  }

  if (is_ok && ferror(report)) die(path, "can't read it");
  is_ok = is_ok && write_draft(job, &draft);
  fclose(report);
  free(line);
  free(draft.codes);
  free(draft.readings);
  return is_ok;
}
