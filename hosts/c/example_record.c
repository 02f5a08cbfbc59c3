// Keeps a daily record. It takes a file of tables, and then files that hold one small message each.
#include <inttypes.h>
#include <stdio.h>
#include <stdlib.h>
#include "rain.h"

// The contents last until the next call.
static rain_Bytes read_small_file(const char *path) {
  static uint8_t contents[1 << 16];
  FILE *file = fopen(path, "rb");
  if (!file) exit(1);

  size_t size = fread(contents, 1, sizeof contents, file);
  if (!feof(file)) exit(1);
  fclose(file);
  return (rain_Bytes){contents, size};
}

int main(int argc, char **argv) {
  if (argc < 2) return 2;
  rain_TablesOrProblem tables = rain_Tables_parse(read_small_file(argv[1]));
  if (tables.kind != rain_TablesOrProblem_ok) return 1;

  rain_DailyRecord record;
  rain_DailyRecord_new(&record);
  int64_t work_limit = 1000;
  for (int i = 2; i < argc; i++) {
    rain_IntOrProblem left_out = rain_DailyRecord_add(&record, &tables.ok, read_small_file(argv[i]), work_limit);
    if (left_out.kind != rain_IntOrProblem_ok) {
      fprintf(stderr, "%s: refused\n", argv[i]);
    } else if (left_out.ok) {
      fprintf(stderr, "%s: %" PRId64 " left out\n", argv[i], left_out.ok);
    }
  }

  rain_drop_Tables(&tables.ok);  // The record doesn't point into them.

  rain_DailyEntryList entries = rain_DailyRecord_entries(&record);
  for (size_t i = 0; i < entries.size; i++) {
    rain_DailyEntry each = entries.data[i];
    printf("%" PRId64 ",%04d-%02d-%02d,", each.station, each.date.year, each.date.month, each.date.day);
    if (each.rain.kind == rain_Rain_disputed) {
      printf("disputed");
    } else {
      rain_Text text = rain_Value_text(&each.rain.settled);
      printf("%.*s", (int)text.size, text.data);
      rain_drop_Text(&text);
    }

    printf(",%" PRId64 "\n", each.correction);
  }

  rain_drop_DailyEntryList(&entries);
  rain_drop_DailyRecord(&record);
}
