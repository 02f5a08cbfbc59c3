// The counts and totals of rainfall in one row of `stats` or `months`.
#pragma once
#include <inttypes.h>
#include "common.h"

// Totals are exact, in thousandths of the rainfall's unit.
enum { TOTAL_SCALE = 3 };

typedef struct {
  const char *fault;  // The first reason why it can't have a row, if there is one.
  int64_t wet, dry, traces, missing, total, most;
} Tally;

static void lose_row(Tally *tally, const char *fault) {
  if (!tally->fault) tally->fault = fault;
}

static void add_rainfall(Tally *tally, rain_Value value) {
  if (value.kind == rain_Value_missing) {
    tally->missing++;
  } else if (value.kind == rain_Value_trace) {
    tally->traces++;
  } else if (value.amount.units == 0) {
    tally->dry++;
  } else if (value.amount.units < 0) {
    lose_row(tally, "its rainfall is negative");
  } else {
    rain_IntOrInexact units = rain_Amount_units_at(&value.amount, TOTAL_SCALE);
    if (units.kind != rain_IntOrInexact_ok || __builtin_add_overflow(tally->total, units.ok, &tally->total)) {
      lose_row(tally, "its total can't be kept exactly in thousandths");
      return;
    }

    tally->wet++;
    if (units.ok > tally->most) tally->most = units.ok;
  }
}

static void print_counts(const Tally *tally) {
  printf(",%" PRId64 ",%" PRId64 ",%" PRId64 ",%" PRId64, tally->wet, tally->dry, tally->traces, tally->missing);
}

// A station with nothing but gaps has no total, and one whose only rain was a trace isn't shown as dry.
static void print_rainfall(const Tally *tally, int64_t units) {
  rain_Value value = {.kind = rain_Value_amount, .amount = {.units = units, .scale = TOTAL_SCALE}};
  if (!tally->wet && tally->traces) value.kind = rain_Value_trace;
  if (!tally->wet && !tally->traces && !tally->dry) value.kind = rain_Value_missing;
  putchar(',');
  print_text(stdout, rain_Value_text(&value));
}
