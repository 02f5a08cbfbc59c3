// The command `stats`, which adds up each station's rainfall.
#pragma once
#include <search.h>
#include "messages.h"
#include "tally.h"

// C would read a code with its leading zeros as octal. The tables may give these any kind.
enum { STATION_CODE = 1001, RAINFALL_CODE = 13011 };

typedef struct {
  rain_Value id;  // It's missing for rainfall that has no station before it.
  Tally tally;
} Station;

// A search tree, which lasts until the job exits.
static void *stations;

static int compare_stations(const void *left, const void *right) {
  rain_Value a = ((const Station *)left)->id, b = ((const Station *)right)->id;
  if (a.kind != rain_Value_amount || b.kind != rain_Value_amount) return b.kind - a.kind;
  if (a.amount.scale != b.amount.scale) return a.amount.scale - b.amount.scale;
  return (a.amount.units > b.amount.units) - (a.amount.units < b.amount.units);
}

// Gives equal numbers the same units and scale. That scale is 0 just for a whole number of 64 bits.
static rain_Amount normalized(rain_Amount number) {
  rain_IntOrInexact whole = rain_Amount_units_at(&number, 0);
  if (whole.kind == rain_IntOrInexact_ok) return (rain_Amount){.units = whole.ok, .scale = 0};

  for (; number.units % 10 == 0; number.scale--) number.units /= 10;
  return number;
}

static Station *find_station(rain_Value id) {
  if (id.kind == rain_Value_amount) id.amount = normalized(id.amount);
  Station **found = tfind(&(Station){.id = id}, &stations, compare_stations);
  if (found) return *found;

  Station *station = malloc(sizeof *station);
  if (station) *station = (Station){.id = id};
  if (!station || !tsearch(station, &stations, compare_stations)) die("stats", "out of memory");
  if (id.kind == rain_Value_amount && id.amount.scale != 0) {
    lose_row(&station->tally, "its number isn't a whole number of 64 bits");
  }

  return station;
}

// Rainfall belongs to the last station that came before it in the same bulletin.
static void add_to_stats(const rain_Bulletin *bulletin) {
  Station *station = NULL;
  for (size_t i = 0; i < bulletin->observations.size; i++) {
    const rain_Observation *each = &bulletin->observations.data[i];
    if (each->code == STATION_CODE) station = find_station(each->value);
    if (each->code != RAINFALL_CODE) continue;
    if (!station) station = find_station((rain_Value){.kind = rain_Value_missing});
    add_rainfall(&station->tally, each->value);
  }
}

static void print_station(const void *node, VISIT visit, int depth) {
  (void)depth;
  if (visit != postorder && visit != leaf) return;

  const Station *station = *(Station *const *)node;
  const Tally *each = &station->tally;
  if (each->fault) {
    fputs("rainjob: stats: no row for station ", stderr);
    print_text(stderr, rain_Value_text(&station->id));
    fprintf(stderr, ": %s\n", each->fault);
    return;
  }

  print_text(stdout, rain_Value_text(&station->id));
  print_counts(each);
  print_rainfall(each, each->total);
  print_rainfall(each, each->most);
  putchar('\n');
}

static bool print_stats(const Job *job) {
  MessageFile file = open_messages(job);
  for (rain_Bulletin bulletin; next_bulletin(&file, &bulletin);) {
    add_to_stats(&bulletin);
    rain_drop_Bulletin(&bulletin);
  }

  bool is_ok = close_messages(&file);
  puts("station,wet,dry,trace,missing,total,most");
  twalk(stations, print_station);
  return is_ok && !is_any_row_lost;
}
