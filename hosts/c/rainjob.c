// A small batch job that keeps the files and the statistics, and leaves the format to the library.
#define _XOPEN_SOURCE 700
#include <inttypes.h>
#include <search.h>
#include <stdio.h>
#include <stdlib.h>
#include <string.h>
#include "rain.h"

static const char usage[] =
    "usage: rainjob write TABLES REPORT > BULLETINS\n"
    "       rainjob show TABLES BULLETINS\n"
    "       rainjob stats TABLES BULLETINS\n"
    "       rainjob days TABLES BULLETINS\n"
    "       rainjob months TABLES BULLETINS\n"
    "WORK_LIMIT sets the most steps that one message may take.\n";

static int64_t work_limit = 1000000;

static _Noreturn void die(const char *where, const char *why) {
  fprintf(stderr, "rainjob: %s: %s\n", where, why);
  exit(1);
}

// Returns the array, with room for one more than `size` items.
static void *with_room(void *items, size_t size, size_t *capacity, size_t item_size) {
  if (size < *capacity) return items;
  *capacity = *capacity ? 2 * *capacity : 64;
  items = realloc(items, *capacity * item_size);
  if (!items) die("realloc", "out of memory");
  return items;
}

// The caller frees the contents.
static rain_Bytes read_file(const char *path) {
  FILE *file = fopen(path, "rb");
  if (!file) die(path, "can't open it");

  uint8_t *data = NULL;
  size_t size = 0, capacity = 0;
  while (!feof(file)) {
    data = with_room(data, size, &capacity, 1);
    size += fread(data + size, 1, capacity - size, file);
    if (ferror(file)) die(path, "can't read it");
  }

  fclose(file);
  return (rain_Bytes){data, size};
}

static void print_text(FILE *to, rain_Text text) {
  fwrite(text.data, 1, text.size, to);
  rain_drop_Text(&text);
}

static void print_problem(const char *path, const char *part, size_t at, rain_Problem problem) {
  fprintf(stderr, "rainjob: %s: ", path);
  if (part) fprintf(stderr, "%s %zu: ", part, at);
  print_text(stderr, rain_Problem_message(&problem));
  fputc('\n', stderr);
}

// ---- Writing ----
// In a report, a line of "bulletin" and codes begins a message, and each line after it has a code
// and a value. A # begins a comment. Every line needs its ending, since without one it may have been
// cut short.

typedef struct {
  size_t line;  // Zero before the first bulletin.
  uint32_t *codes;
  size_t code_count, code_capacity;
  rain_Reading *readings;
  size_t reading_count, reading_capacity;
} Draft;

static const char blanks[] = " \t";
static const char byte_order_mark[] = "\xef\xbb\xbf";

// Like getline, except that a line ends with LF, CR LF or CR, and its ending is left out.
static ssize_t read_line(char **line, size_t *capacity, bool *has_ending, FILE *file) {
  size_t size = 0;
  int byte;
  for (;;) {
    *line = with_room(*line, size, capacity, 1);
    byte = getc(file);
    if (byte == EOF || byte == '\n' || byte == '\r') break;
    (*line)[size++] = (char)byte;
  }

  (*line)[size] = 0;
  *has_ending = byte != EOF;
  if (byte == '\r' && (byte = getc(file)) != '\n') ungetc(byte, file);
  return ferror(file) || (feof(file) && !size) ? -1 : (ssize_t)size;
}

static rain_Bytes bytes_of(const char *word) { return (rain_Bytes){(const uint8_t *)word, strlen(word)}; }

// These two take the rest of their line from strtok.
static bool add_codes(Draft *draft) {
  for (char *word; (word = strtok(NULL, blanks));) {
    rain_U32OrNone code = rain_parse_code(bytes_of(word));
    if (!code.is_some) return false;
    draft->codes = with_room(draft->codes, draft->code_count, &draft->code_capacity, sizeof(uint32_t));
    draft->codes[draft->code_count++] = code.value;
  }

  return true;
}

static bool add_reading(Draft *draft, const char *code_word) {
  char *value_word = strtok(NULL, blanks);
  if (!draft->line || !value_word || strtok(NULL, blanks)) return false;

  rain_U32OrNone code = rain_parse_code(bytes_of(code_word));
  rain_ValueOrNone value = rain_Value_parse(bytes_of(value_word));
  if (!code.is_some || !value.is_some) return false;

  draft->readings =
      with_room(draft->readings, draft->reading_count, &draft->reading_capacity, sizeof(rain_Reading));
  draft->readings[draft->reading_count++] = (rain_Reading){.code = code.value, .value = value.value};
  return true;
}

static bool write_draft(const rain_Tables *tables, const char *path, const Draft *draft) {
  if (!draft->line) return true;

  rain_U8ListOrProblem message = rain_encode(tables, (rain_U32Slice){draft->codes, draft->code_count},
                                             (rain_ReadingSlice){draft->readings, draft->reading_count}, work_limit);
  if (message.kind == rain_U8ListOrProblem_failed) {
    print_problem(path, "bulletin at line", draft->line, message.failed);
    return false;
  }

  fwrite(message.ok.data, 1, message.ok.size, stdout);
  rain_drop_U8List(&message.ok);
  return true;
}

// Stops at the first mistake, having written only the whole messages before it.
static bool write_report(const rain_Tables *tables, const char *path) {
  FILE *report = fopen(path, "r");
  if (!report) die(path, "can't open it");

  Draft draft = {0};
  char *line = NULL;
  size_t capacity = 0;
  bool is_ok = true, has_ending;
  ssize_t size;
  for (size_t number = 1; is_ok && (size = read_line(&line, &capacity, &has_ending, report)) >= 0; number++) {
    size_t skipped = number == 1 && strncmp(line, byte_order_mark, 3) == 0 ? 3 : 0;
    if ((size_t)size == skipped) continue;  // The line is empty, or the report has nothing but the mark.

    // C's strings end at a zero byte, which would cut a number short.
    if (!has_ending || memchr(line, 0, (size_t)size)) {
      fprintf(stderr, "rainjob: %s: line %zu has %s\n", path, number, has_ending ? "a zero byte" : "no line ending");
      is_ok = false;
      break;
    }

    line[strcspn(line, "#")] = 0;
    char *first = strtok(line + skipped, blanks);
    if (!first) continue;

    if (strcmp(first, "bulletin") == 0) {
      if (!(is_ok = write_draft(tables, path, &draft))) break;
      draft.line = number;
      draft.code_count = draft.reading_count = 0;
      is_ok = add_codes(&draft);
    } else {
      is_ok = add_reading(&draft, first);
    }

    if (!is_ok) fprintf(stderr, "rainjob: %s: line %zu isn't a bulletin's codes or one of its readings\n", path, number);
  }

  if (is_ok && ferror(report)) die(path, "can't read it");
  is_ok = is_ok && write_draft(tables, path, &draft);
  fclose(report);
  free(line);
  free(draft.codes);
  free(draft.readings);
  return is_ok;
}

// ---- Reading ----

typedef struct {
  const rain_Tables *tables;
  const char *path;
  size_t at;  // Where it starts in that file.
  rain_Bytes bytes;
} Message;

static bool skip(const Message *message, rain_Problem problem) {
  print_problem(message->path, "skipped the message at byte", message->at, problem);
  return false;
}

static bool with_bulletin(const Message *message, void (*visit)(const rain_Bulletin *)) {
  rain_BulletinOrProblem bulletin = rain_decode(message->tables, message->bytes, work_limit);
  if (bulletin.kind == rain_BulletinOrProblem_failed) return skip(message, bulletin.failed);

  visit(&bulletin.ok);
  rain_drop_Bulletin(&bulletin.ok);
  return true;
}

static bool skip_damage(const char *path, rain_Stretch stretch) {
  fprintf(stderr, "rainjob: %s: skipped %" PRId64 " %s at byte %" PRId64 ": ", path, stretch.size,
          stretch.size == 1 ? "byte" : "bytes", stretch.start);
  print_text(stderr, rain_Problem_message(&(rain_Problem){.fault = stretch.damage.value}));
  fputc('\n', stderr);
  return false;
}

// Visits each whole message in a file and reports its damage. Returns whether all was good.
static bool each_message(const rain_Tables *tables, const char *path, bool (*visit)(const Message *)) {
  rain_Bytes file = read_file(path);
  rain_StretchList found = rain_find_messages(file);
  bool is_ok = true;
  for (size_t i = 0; i < found.size; i++) {
    rain_Stretch each = found.data[i];
    Message message = {tables, path, (size_t)each.start, {file.data + each.start, (size_t)each.size}};
    is_ok &= each.damage.is_some ? skip_damage(path, each) : visit(&message);
  }

  rain_drop_StretchList(&found);
  free((void *)file.data);
  return is_ok;
}

// The tables set an observation's depth and labels. With these, the work limit bounds the output too.
enum { MAX_INDENTS = 20, MAX_LABEL_BYTES = 200 };

static void print_label(rain_Str label) {
  size_t size = label.size;
  if (size > MAX_LABEL_BYTES) {
    size = MAX_LABEL_BYTES;
    while ((label.data[size] & 0xc0) == 0x80) size--;  // That byte is inside a UTF-8 character.
  }

  printf("%.*s%s", (int)size, label.data, size < label.size ? "..." : "");
}

// Prints the bulletin as a report that `write` can read.
static void show(const rain_Bulletin *bulletin) {
  printf("bulletin");
  for (size_t i = 0; i < bulletin->codes.size; i++) printf(" %06u", bulletin->codes.data[i]);
  putchar('\n');

  for (size_t i = 0; i < bulletin->observations.size; i++) {
    const rain_Observation *each = &bulletin->observations.data[i];
    int indents = each->depth < MAX_INDENTS ? (int)each->depth : MAX_INDENTS;
    printf("%*s%06u ", 2 * indents, "", each->code);
    print_text(stdout, rain_Value_text(&each->value));
    printf("  # ");
    print_label(each->name);
    if (each->unit.size) {
      printf(" (");
      print_label(each->unit);
      putchar(')');
    }

    putchar('\n');
  }
}

static bool show_message(const Message *message) { return with_bulletin(message, show); }

static bool show_file(const rain_Tables *tables, const char *path) { return each_message(tables, path, show_message); }

// ---- Statistics ----

// C would read a code with its leading zeros as octal. The tables may give these any kind.
enum { STATION_CODE = 1001, RAINFALL_CODE = 13011 };

// Totals are exact, in thousandths of the rainfall's unit.
enum { TOTAL_SCALE = 3 };

typedef struct {
  const char *fault;  // The first reason why it can't have a row, if there is one.
  int64_t wet, dry, traces, missing, total, most;
} Tally;

typedef struct {
  rain_Value id;  // It's missing for rainfall that has no station before it.
  Tally tally;
} Station;

// A search tree, which lasts until the job exits.
static void *stations;
static bool is_any_row_lost;

static int compare_stations(const void *left, const void *right) {
  rain_Value a = ((const Station *)left)->id, b = ((const Station *)right)->id;
  if (a.kind != rain_Value_amount || b.kind != rain_Value_amount) return b.kind - a.kind;
  if (a.amount.scale != b.amount.scale) return a.amount.scale - b.amount.scale;
  return (a.amount.units > b.amount.units) - (a.amount.units < b.amount.units);
}

// Gives equal numbers the same units and scale. That scale is 0 just for a whole number of 64 bits.
static rain_Amount normalized(rain_Amount number) {
  rain_IntOrInexact whole = rain_Amount_units_at(&number, 0);
  if (whole.kind == rain_IntOrInexact_ok) return (rain_Amount){.units = whole.ok, .scale = 0};

  for (; number.units % 10 == 0; number.scale--) number.units /= 10;
  return number;
}

static void lose_row(Tally *tally, const char *fault) {
  if (!tally->fault) tally->fault = fault;
  is_any_row_lost = true;
}

static Station *find_station(rain_Value id) {
  if (id.kind == rain_Value_amount) id.amount = normalized(id.amount);
  Station **found = tfind(&(Station){.id = id}, &stations, compare_stations);
  if (found) return *found;

  Station *station = malloc(sizeof *station);
  if (station) *station = (Station){.id = id};
  if (!station || !tsearch(station, &stations, compare_stations)) die("stats", "out of memory");
  if (id.kind == rain_Value_amount && id.amount.scale != 0) {
    lose_row(&station->tally, "its number isn't a whole number of 64 bits");
  }

  return station;
}

static void add_rainfall(Tally *tally, rain_Value value) {
  if (value.kind == rain_Value_missing) {
    tally->missing++;
  } else if (value.kind == rain_Value_trace) {
    tally->traces++;
  } else if (value.amount.units == 0) {
    tally->dry++;
  } else if (value.amount.units < 0) {
    lose_row(tally, "its rainfall is negative");
  } else {
    rain_IntOrInexact units = rain_Amount_units_at(&value.amount, TOTAL_SCALE);
    if (units.kind != rain_IntOrInexact_ok || __builtin_add_overflow(tally->total, units.ok, &tally->total)) {
      lose_row(tally, "its total can't be kept exactly in thousandths");
      return;
    }

    tally->wet++;
    if (units.ok > tally->most) tally->most = units.ok;
  }
}

// Rainfall belongs to the last station that came before it in the same bulletin.
static void add_to_stats(const rain_Bulletin *bulletin) {
  Station *station = NULL;
  for (size_t i = 0; i < bulletin->observations.size; i++) {
    const rain_Observation *each = &bulletin->observations.data[i];
    if (each->code == STATION_CODE) station = find_station(each->value);
    if (each->code != RAINFALL_CODE) continue;
    if (!station) station = find_station((rain_Value){.kind = rain_Value_missing});
    add_rainfall(&station->tally, each->value);
  }
}

static void print_counts(const Tally *tally) {
  printf(",%" PRId64 ",%" PRId64 ",%" PRId64 ",%" PRId64, tally->wet, tally->dry, tally->traces, tally->missing);
}

// A station with nothing but gaps has no total, and one whose only rain was a trace isn't shown as dry.
static void print_rainfall(const Tally *tally, int64_t units) {
  rain_Value value = {.kind = rain_Value_amount, .amount = {.units = units, .scale = TOTAL_SCALE}};
  if (!tally->wet && tally->traces) value.kind = rain_Value_trace;
  if (!tally->wet && !tally->traces && !tally->dry) value.kind = rain_Value_missing;
  putchar(',');
  print_text(stdout, rain_Value_text(&value));
}

static void print_station(const void *node, VISIT visit, int depth) {
  (void)depth;
  if (visit != postorder && visit != leaf) return;

  const Station *station = *(Station *const *)node;
  const Tally *each = &station->tally;
  if (each->fault) {
    fputs("rainjob: stats: no row for station ", stderr);
    print_text(stderr, rain_Value_text(&station->id));
    fprintf(stderr, ": %s\n", each->fault);
    return;
  }

  print_text(stdout, rain_Value_text(&station->id));
  print_counts(each);
  print_rainfall(each, each->total);
  print_rainfall(each, each->most);
  putchar('\n');
}

static bool add_message_to_stats(const Message *message) { return with_bulletin(message, add_to_stats); }

static bool print_stats(const rain_Tables *tables, const char *path) {
  bool is_ok = each_message(tables, path, add_message_to_stats);
  puts("station,wet,dry,trace,missing,total,most");
  twalk(stations, print_station);
  return is_ok && !is_any_row_lost;
}

// ---- The daily record ----

static rain_DailyRecord record;

static bool add_to_record(const Message *message) {
  rain_IntOrProblem left_out = rain_DailyRecord_add(&record, message->tables, message->bytes, work_limit);
  if (left_out.kind == rain_IntOrProblem_failed) return skip(message, left_out.failed);
  if (!left_out.ok) return true;

  fprintf(stderr, "rainjob: %s: message at byte %zu: %" PRId64 " %s left out, with no valid station, date or correction\n",
          message->path, message->at, left_out.ok, left_out.ok == 1 ? "reading" : "readings");
  return false;
}

// Lists a file's days, and returns whether there was nothing to report. The caller frees them.
static bool read_days(const rain_Tables *tables, const char *path, rain_DailyEntryList *days) {
  rain_DailyRecord_new(&record);
  bool is_ok = each_message(tables, path, add_to_record);
  *days = rain_DailyRecord_entries(&record);
  rain_drop_DailyRecord(&record);

  for (size_t i = 0; i < days->size; i++) {
    const rain_DailyEntry *day = &days->data[i];
    if (day->rain.kind != rain_Rain_disputed) continue;
    fprintf(stderr, "rainjob: %s: station %" PRId64 " is disputed on %04d-%02d-%02d\n", path, day->station,
            day->date.year, day->date.month, day->date.day);
    is_ok = false;
  }

  return is_ok;
}

static bool print_days(const rain_Tables *tables, const char *path) {
  rain_DailyEntryList days;
  bool is_ok = read_days(tables, path, &days);
  puts("station,date,rain,correction");
  for (size_t i = 0; i < days.size; i++) {
    const rain_DailyEntry *day = &days.data[i];
    printf("%" PRId64 ",%04d-%02d-%02d,", day->station, day->date.year, day->date.month, day->date.day);
    if (day->rain.kind == rain_Rain_disputed) {
      fputs("disputed", stdout);
    } else {
      print_text(stdout, rain_Value_text(&day->rain.settled));
    }

    printf(",%" PRId64 "\n", day->correction);
  }

  rain_drop_DailyEntryList(&days);
  return is_ok;
}

static bool is_same_station_and_month(const rain_DailyEntry *a, const rain_DailyEntry *b) {
  return a->station == b->station && a->date.year == b->date.year && a->date.month == b->date.month;
}

// Takes all of one station's entries for one month, and returns whether they have a row.
static bool print_month(const rain_DailyEntry *days, size_t count) {
  Tally tally = {.missing = rain_Date_days_in_month(&days->date) - (int64_t)count};
  int64_t disputed = 0;
  for (size_t i = 0; i < count; i++) {
    if (days[i].rain.kind == rain_Rain_disputed) {
      disputed++;
    } else {
      add_rainfall(&tally, days[i].rain.settled);
    }
  }

  if (tally.fault) {
    fprintf(stderr, "rainjob: months: no row for station %" PRId64 " in %04d-%02d: %s\n", days->station,
            days->date.year, days->date.month, tally.fault);
    return false;
  }

  printf("%" PRId64 ",%04d-%02d", days->station, days->date.year, days->date.month);
  print_counts(&tally);
  printf(",%" PRId64, disputed);
  print_rainfall(&tally, tally.total);
  print_rainfall(&tally, tally.most);
  putchar('\n');
  return true;
}

static bool print_months(const rain_Tables *tables, const char *path) {
  rain_DailyEntryList days;
  bool is_ok = read_days(tables, path, &days);
  puts("station,month,wet,dry,trace,missing,disputed,total,most");
  for (size_t first = 0, end = 0; first < days.size; first = end) {
    while (end < days.size && is_same_station_and_month(&days.data[first], &days.data[end])) end++;
    is_ok &= print_month(&days.data[first], end - first);
  }

  rain_drop_DailyEntryList(&days);
  return is_ok;
}

// ---- Commands ----

// Each returns whether it had nothing to report.
typedef bool Command(const rain_Tables *tables, const char *path);

static Command *find_command(const char *name) {
  if (strcmp(name, "write") == 0) return write_report;
  if (strcmp(name, "show") == 0) return show_file;
  if (strcmp(name, "stats") == 0) return print_stats;
  if (strcmp(name, "days") == 0) return print_days;
  if (strcmp(name, "months") == 0) return print_months;
  return NULL;
}

int main(int argc, char **argv) {
  Command *command = argc == 4 ? find_command(argv[1]) : NULL;
  if (!command) {
    fputs(usage, stderr);
    return 2;
  }

  const char *limit = getenv("WORK_LIMIT");
  if (limit) {
    char *end;
    work_limit = strtoll(limit, &end, 10);
    if (end == limit || *end || work_limit < 0) die("WORK_LIMIT", "it isn't a number of steps");
  }

  rain_Bytes contents = read_file(argv[2]);
  rain_TablesOrProblem tables = rain_Tables_parse(contents);
  free((void *)contents.data);
  if (tables.kind == rain_TablesOrProblem_failed) {
    print_problem(argv[2], NULL, 0, tables.failed);
    return 1;
  }

  bool is_ok = command(&tables.ok, argv[3]);
  rain_drop_Tables(&tables.ok);
  if (fflush(stdout) != 0 || ferror(stdout)) die("standard output", "can't write it");
  return is_ok ? 0 : 1;
}
