// The commands `days` and `months`, which print the daily record and its totals.
#pragma once
#include "messages.h"
#include "tally.h"

static void report_left_out(const char *path, Message message, int64_t count) {
  fprintf(stderr,
          "rainjob: %s: message at byte %zu: %" PRId64 " %s left out, with no valid station, date or correction\n",
          path, message.at, count, count == 1 ? "reading" : "readings");
}

// Adds each message in the job's file, and returns whether nothing was skipped or left out.
static bool add_file_to_record(const Job *job, rain_DailyRecord *record) {
  MessageFile file = open_messages(job);
  bool is_all_dated = true;
  for (Message message; next_message(&file, &message);) {
    rain_IntOrProblem left_out = rain_DailyRecord_add(record, job->tables, message.bytes, job->work_limit);
    if (left_out.kind == rain_IntOrProblem_failed) {
      skip_message(&file, message, left_out.failed);
    } else if (left_out.ok) {
      report_left_out(job->path, message, left_out.ok);
      is_all_dated = false;
    }
  }

  return close_messages(&file) && is_all_dated;
}

// Lists the days in the job's file, and returns whether there was nothing to report. The caller frees them.
static bool read_days(const Job *job, rain_DailyEntryList *days) {
  rain_DailyRecord record;
  rain_DailyRecord_new(&record);
  bool is_ok = add_file_to_record(job, &record);
  *days = rain_DailyRecord_entries(&record);
  rain_drop_DailyRecord(&record);

  for (size_t i = 0; i < days->size; i++) {
    const rain_DailyEntry *day = &days->data[i];
    if (day->rain.kind != rain_Rain_disputed) continue;
    fprintf(stderr, "rainjob: %s: station %" PRId64 " is disputed on %04d-%02d-%02d\n", job->path, day->station,
            day->date.year, day->date.month, day->date.day);
    is_ok = false;
  }

  return is_ok;
}

static bool print_days(const Job *job) {
  rain_DailyEntryList days;
  bool is_ok = read_days(job, &days);
  puts("station,date,rain,correction");
  for (size_t i = 0; i < days.size; i++) {
    const rain_DailyEntry *day = &days.data[i];
    printf("%" PRId64 ",%04d-%02d-%02d,", day->station, day->date.year, day->date.month, day->date.day);
    if (day->rain.kind == rain_Rain_disputed) {
      fputs("disputed", stdout);
    } else {
      print_text(stdout, rain_Value_text(&day->rain.settled));
    }

    printf(",%" PRId64 "\n", day->correction);
  }

  rain_drop_DailyEntryList(&days);
  return is_ok;
}

static bool is_same_station_and_month(const rain_DailyEntry *a, const rain_DailyEntry *b) {
  return a->station == b->station && a->date.year == b->date.year && a->date.month == b->date.month;
}

// Takes all of one station's entries for one month, and returns whether they have a row.
static bool print_month(const rain_DailyEntry *days, size_t count) {
  Tally tally = {.missing = rain_Date_days_in_month(&days->date) - (int64_t)count};
  int64_t disputed = 0;
  for (size_t i = 0; i < count; i++) {
    if (days[i].rain.kind == rain_Rain_disputed) {
      disputed++;
    } else {
      add_rainfall(&tally, days[i].rain.settled);
    }
  }

  if (tally.fault) {
    fprintf(stderr, "rainjob: months: no row for station %" PRId64 " in %04d-%02d: %s\n", days->station,
            days->date.year, days->date.month, tally.fault);
    return false;
  }

  printf("%" PRId64 ",%04d-%02d", days->station, days->date.year, days->date.month);
  print_counts(&tally);
  printf(",%" PRId64, disputed);
  print_rainfall(&tally, tally.total);
  print_rainfall(&tally, tally.most);
  putchar('\n');
  return true;
}

static bool print_months(const Job *job) {
  rain_DailyEntryList days;
  bool is_ok = read_days(job, &days);
  puts("station,month,wet,dry,trace,missing,disputed,total,most");
  for (size_t first = 0, end = 0; first < days.size; first = end) {
    while (end < days.size && is_same_station_and_month(&days.data[first], &days.data[end])) end++;
    is_ok &= print_month(&days.data[first], end - first);
  }

  rain_drop_DailyEntryList(&days);
  return is_ok;
}
