// The command `stats`, which adds up each station's rainfall.
#pragma once
#include "messages.h"
#include "stations.h"

// C would read a code with its leading zeros as octal. The tables may give these any kind.
enum { STATION_CODE = 1001, RAINFALL_CODE = 13011 };

// Rainfall belongs to the last station that came before it in the same bulletin.
static void add_to_stats(Station **tree, const rain_Bulletin *bulletin) {
  Station *station = NULL;
  for (size_t i = 0; i < bulletin->observations.size; i++) {
    const rain_Observation *each = &bulletin->observations.data[i];
    if (each->code == STATION_CODE) station = find_or_add_station(tree, each->value);
    if (each->code != RAINFALL_CODE) continue;
    if (!station) station = find_or_add_station(tree, (rain_Value){.kind = rain_Value_missing});
    add_rainfall(&station->tally, each->value);
  }
}

// Returns whether the station has a row.
static bool print_station(const Station *station) {
  const Tally *tally = &station->tally;
  if (tally->fault) {
    fputs("rainjob: stats: no row for station ", stderr);
    print_text(stderr, rain_Value_text(&station->id));
    fprintf(stderr, ": %s\n", tally->fault);
    return false;
  }

  print_text(stdout, rain_Value_text(&station->id));
  print_counts(tally);
  print_rainfall(tally, tally->total);
  print_rainfall(tally, tally->most);
  putchar('\n');
  return true;
}

// Returns whether all of them have rows.
static bool print_stations(const Station *tree) {
  if (!tree) return true;
  bool is_ok = print_stations(tree->left);
  is_ok &= print_station(tree);
  is_ok &= print_stations(tree->right);
  return is_ok;
}

static bool print_stats(const Job *job) {
  Station *tree = NULL;
  MessageFile file = open_messages(job);
  for (rain_Bulletin bulletin; next_bulletin(&file, &bulletin);) {
    add_to_stats(&tree, &bulletin);
    rain_drop_Bulletin(&bulletin);
  }

  bool is_ok = close_messages(&file);
  puts("station,wet,dry,trace,missing,total,most");
  is_ok &= print_stations(tree);
  free_stations(tree);
  return is_ok;
}
