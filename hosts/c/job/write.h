// The command `write`, which turns a report into messages.
//
// In a report, a line of "bulletin" and codes begins a message, and each line after it has a code
// and a value. A # begins a comment. Every line needs its ending, since without one it may have been
// cut short.
#pragma once
#include "lines.h"

// The bulletin in progress. It's written when the next begins, or the report ends.
typedef struct {
  size_t line;  // Zero before the first bulletin.
  uint32_t *codes;
  size_t code_count, code_capacity;
  rain_Reading *readings;
  size_t reading_count, reading_capacity;
} Draft;

// Empties the draft for the bulletin at that line. Returns false unless all the words are codes.
static bool begin_draft(Draft *draft, size_t line, rain_Bytes words) {
  draft->line = line;
  draft->code_count = draft->reading_count = 0;
  for (rain_Bytes word; (word = take_word(&words)).size;) {
    rain_U32OrNone code = rain_parse_code(word);
    if (!code.is_some) return false;
    draft->codes = with_room(draft->codes, draft->code_count, &draft->code_capacity, sizeof(uint32_t));
    draft->codes[draft->code_count++] = code.value;
  }

  return true;
}

// Returns false unless a bulletin has begun, and the words are just a code and a value.
static bool add_reading(Draft *draft, rain_Bytes code_word, rain_Bytes other_words) {
  rain_U32OrNone code = rain_parse_code(code_word);
  rain_ValueOrNone value = rain_Value_parse(take_word(&other_words));
  if (!draft->line || !code.is_some || !value.is_some || take_word(&other_words).size) return false;

  draft->readings =
      with_room(draft->readings, draft->reading_count, &draft->reading_capacity, sizeof(rain_Reading));
  draft->readings[draft->reading_count++] = (rain_Reading){.code = code.value, .value = value.value};
  return true;
}

static bool write_draft(const Job *job, const Draft *draft) {
  if (!draft->line) return true;

  rain_U32Slice codes = {draft->codes, draft->code_count};
  rain_ReadingSlice readings = {draft->readings, draft->reading_count};
  rain_U8ListOrProblem message = rain_encode(job->tables, codes, readings, job->work_limit);
  if (message.kind == rain_U8ListOrProblem_failed) {
    print_problem(job->path, "bulletin at line", draft->line, message.failed);
    return false;
  }

  fwrite(message.ok.data, 1, message.ok.size, stdout);
  rain_drop_U8List(&message.ok);
  return true;
}

static bool refuse_line(const Job *job, const Line *line, const char *why) {
  fprintf(stderr, "rainjob: %s: line %zu %s\n", job->path, line->number, why);
  return false;
}

// Returns whether the line is whole text, and complains if it isn't.
static bool check_line(const Job *job, const Line *line) {
  if (!line->has_ending) return refuse_line(job, line, "has no line ending");
  if (memchr(line->text.data, 0, line->text.size)) return refuse_line(job, line, "has a zero byte");
  return true;
}

// Adds a reading to the draft, or writes it and begins the next. Returns false if it had to complain.
static bool follow_line(const Job *job, const Line *line, Draft *draft) {
  static const char bad_words[] = "isn't a bulletin's codes or one of its readings";
  rain_Bytes words = without_comment(line->text);
  rain_Bytes first = take_word(&words);
  if (!first.size) return true;
  if (!is_word(first, "bulletin")) return add_reading(draft, first, words) || refuse_line(job, line, bad_words);

  if (!write_draft(job, draft)) return false;
  return begin_draft(draft, line->number, words) || refuse_line(job, line, bad_words);
}

// Stops at the first mistake, having written only the whole messages before it.
static bool write_report(const Job *job) {
  LineReader report = open_lines(job->path);
  Draft draft = {0};
  bool is_ok = true;
  for (Line line; is_ok && next_line(&report, &line);) {
    if (line.text.size) is_ok = check_line(job, &line) && follow_line(job, &line, &draft);
  }

  is_ok = is_ok && write_draft(job, &draft);
  close_lines(&report);
  free(draft.codes);
  free(draft.readings);
  return is_ok;
}
