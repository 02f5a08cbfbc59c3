// Writes the years 1991 to 2020 from 600 stations, in a shuffled order, for the demo tables.
// Its argument is the number of readings in each message. Station s has (s + d) % 10 mm on day d of
// a month, except that the 15th is first sent as 99 mm, and so comes with a correction.
#include <stdio.h>
#include <stdlib.h>
#include "rain.h"

enum { STATIONS = 600, FIRST_YEAR = 1991, YEARS = 30, FIELDS = 6 };

// Each month is padded to 31 days, and a 32nd stands for the false reading.
enum { SLOTS = STATIONS * YEARS * 12 * 32 };

static const char table_text[] =
    "001001,identifier,,,0,0,17\n004001,identifier,,,0,0,12\n004002,identifier,,,0,0,4\n"
    "004003,identifier,,,0,0,6\n008192,identifier,,,0,0,4\n013011,rainfall,,,1,0,12\n031001,count,,,0,0,8\n";
static const uint32_t codes[] = {106000, 31001, 1001, 4001, 4002, 4003, 8192, 13011};

static rain_Reading whole(uint32_t code, int64_t number) {
  return (rain_Reading){.code = code, .value = {.kind = rain_Value_amount, .amount = {.units = number, .scale = 0}}};
}

static void fill(rain_Reading *fields, int slot) {
  int day = 1 + slot % 32, month = 1 + slot / 32 % 12, year = FIRST_YEAR + slot / 384 % YEARS;
  int station = 1 + slot / 384 / YEARS;
  int lengths[] = {31, year % 4 ? 28 : 29, 31, 30, 31, 30, 31, 31, 30, 31, 30, 31};
  int numbers[FIELDS] = {station, year, month, day == 32 ? 15 : day, day == 15, day == 32 ? 99 : (station + day) % 10};
  for (int i = 0; i < FIELDS; i++) fields[i] = whole(codes[2 + i], numbers[i]);
  if (day > lengths[month - 1] && day < 32) fields[FIELDS - 1].value.kind = rain_Value_missing;
}

int main(int argc, char **argv) {
  int per_message = argc == 2 ? atoi(argv[1]) : 0;
  if (per_message < 1 || SLOTS % per_message) return 2;

  rain_TablesOrProblem tables = rain_Tables_parse((rain_Bytes){(const uint8_t *)table_text, sizeof table_text - 1});
  size_t size = 1 + (size_t)per_message * FIELDS;
  rain_Reading *readings = malloc(size * sizeof *readings);
  if (tables.kind != rain_TablesOrProblem_ok || !readings) return 1;

  readings[0] = whole(31001, per_message);
  for (int64_t n = 0; n < SLOTS;) {
    // The stride is prime to SLOTS, so each slot comes once.
    for (int i = 0; i < per_message; i++, n++) fill(&readings[1 + i * FIELDS], (int)(n * 4271863 % SLOTS));

    rain_U8ListOrProblem message =
        rain_encode(&tables.ok, (rain_U32Slice){codes, 2 + FIELDS}, (rain_ReadingSlice){readings, size}, INT64_MAX);
    if (message.kind != rain_U8ListOrProblem_ok) return 1;
    fwrite(message.ok.data, 1, message.ok.size, stdout);
    rain_drop_U8List(&message.ok);
  }

  free(readings);
  rain_drop_Tables(&tables.ok);
}
