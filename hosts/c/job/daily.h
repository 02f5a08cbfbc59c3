// The commands `days` and `months`, which print the daily record and its totals.
#pragma once
#include "messages.h"
#include "tally.h"

static rain_DailyRecord record;

static bool add_to_record(const Message *message) {
  rain_IntOrProblem left_out = rain_DailyRecord_add(&record, message->tables, message->bytes, work_limit);
  if (left_out.kind == rain_IntOrProblem_failed) return skip(message, left_out.failed);
  if (!left_out.ok) return true;

  fprintf(stderr, "rainjob: %s: message at byte %zu: %" PRId64 " %s left out, with no valid station, date or correction\n",
          message->path, message->at, left_out.ok, left_out.ok == 1 ? "reading" : "readings");
  return false;
}

// Lists a file's days, and returns whether there was nothing to report. The caller frees them.
static bool read_days(const rain_Tables *tables, const char *path, rain_DailyEntryList *days) {
  rain_DailyRecord_new(&record);
  bool is_ok = each_message(tables, path, add_to_record);
  *days = rain_DailyRecord_entries(&record);
  rain_drop_DailyRecord(&record);

  for (size_t i = 0; i < days->size; i++) {
    const rain_DailyEntry *day = &days->data[i];
    if (day->rain.kind != rain_Rain_disputed) continue;
    fprintf(stderr, "rainjob: %s: station %" PRId64 " is disputed on %04d-%02d-%02d\n", path, day->station,
            day->date.year, day->date.month, day->date.day);
    is_ok = false;
  }

  return is_ok;
}

static bool print_days(const rain_Tables *tables, const char *path) {
  rain_DailyEntryList days;
  bool is_ok = read_days(tables, path, &days);
  puts("station,date,rain,correction");
  for (size_t i = 0; i < days.size; i++) {
    const rain_DailyEntry *day = &days.data[i];
    printf("%" PRId64 ",%04d-%02d-%02d,", day->station, day->date.year, day->date.month, day->date.day);
    if (day->rain.kind == rain_Rain_disputed) {
      fputs("disputed", stdout);
    } else {
      print_text(stdout, rain_Value_text(&day->rain.settled));
    }

    printf(",%" PRId64 "\n", day->correction);
  }

  rain_drop_DailyEntryList(&days);
  return is_ok;
}

static bool is_same_station_and_month(const rain_DailyEntry *a, const rain_DailyEntry *b) {
  return a->station == b->station && a->date.year == b->date.year && a->date.month == b->date.month;
}

// Takes all of one station's entries for one month, and returns whether they have a row.
static bool print_month(const rain_DailyEntry *days, size_t count) {
  Tally tally = {.missing = rain_Date_days_in_month(&days->date) - (int64_t)count};
  int64_t disputed = 0;
  for (size_t i = 0; i < count; i++) {
    if (days[i].rain.kind == rain_Rain_disputed) {
      disputed++;
    } else {
      add_rainfall(&tally, days[i].rain.settled);
    }
  }

  if (tally.fault) {
    fprintf(stderr, "rainjob: months: no row for station %" PRId64 " in %04d-%02d: %s\n", days->station,
            days->date.year, days->date.month, tally.fault);
    return false;
  }

  printf("%" PRId64 ",%04d-%02d", days->station, days->date.year, days->date.month);
  print_counts(&tally);
  printf(",%" PRId64, disputed);
  print_rainfall(&tally, tally.total);
  print_rainfall(&tally, tally.most);
  putchar('\n');
  return true;
}

static bool print_months(const rain_Tables *tables, const char *path) {
  rain_DailyEntryList days;
  bool is_ok = read_days(tables, path, &days);
  puts("station,month,wet,dry,trace,missing,disputed,total,most");
  for (size_t first = 0, end = 0; first < days.size; first = end) {
    while (end < days.size && is_same_station_and_month(&days.data[first], &days.data[end])) end++;
    is_ok &= print_month(&days.data[first], end - first);
  }

  rain_drop_DailyEntryList(&days);
  return is_ok;
}
