// Tests what only a C caller shows: large inputs, damaged bytes, small stacks and several threads.
#include <pthread.h>
#include <stdio.h>
#include <stdlib.h>
#include <string.h>
#include <time.h>
#include "rain.h"

#define EXPECT(condition) \
  do { \
    if (!(condition)) { \
      fprintf(stderr, "%s:%d: expected %s\n", __FILE__, __LINE__, #condition); \
      exit(1); \
    } \
  } while (0)

enum { STATION = 1001, RAINFALL = 13011, COUNT = 31001 };

static const char table_text[] =
    "001001,identifier,Station,,0,0,17\n"
    "013011,rainfall,Rainfall,mm,1,0,12\n"
    "031001,count,Count,,0,0,8\n"
    "302001,sequence,Fine rainfall,207001 013011 207000\n"
    "307001,sequence,A station's days,001001 101000 031001 302001\n";
static const uint32_t network_codes[] = {101000, COUNT, 307001};
static rain_Tables tables;

static rain_Tables parse(const char *text) {
  rain_TablesOrProblem parsed = rain_Tables_parse((rain_Bytes){(const uint8_t *)text, strlen(text)});
  EXPECT(parsed.kind == rain_TablesOrProblem_ok);
  return parsed.ok;
}

static rain_Reading amount(uint32_t code, int64_t units, int8_t scale) {
  return (rain_Reading){.code = code, .value = {.kind = rain_Value_amount, .amount = {.units = units, .scale = scale}}};
}

static bool is_same(rain_Value a, rain_Value b) {
  if (a.kind != rain_Value_amount || b.kind != rain_Value_amount) return a.kind == b.kind;
  return a.amount.units == b.amount.units && a.amount.scale == b.amount.scale;
}

static double seconds_since(clock_t start) { return (double)(clock() - start) / CLOCKS_PER_SEC; }

// Writes one message for a network of stations, and checks that every reading comes back.
static rain_U8List round_trip(int stations, int days, bool is_timed) {
  rain_Reading *readings = malloc((1 + (size_t)stations * (2 + days)) * sizeof *readings);
  EXPECT(readings);
  size_t size = 0;
  readings[size++] = amount(COUNT, stations, 0);
  for (int station = 0; station < stations; station++) {
    readings[size++] = amount(STATION, 80000 + station, 0);
    readings[size++] = amount(COUNT, days, 0);
    for (int day = 0; day < days; day++, size++) {
      readings[size] = amount(RAINFALL, day % 3 ? (int64_t)(size * 7919 % 90000) : 0, 2);
      if (day % 7 == 1) readings[size].value.kind = day % 2 ? rain_Value_missing : rain_Value_trace;
    }
  }

  clock_t start = clock();
  rain_U8ListOrProblem message =
      rain_encode(&tables, (rain_U32Slice){network_codes, 3}, (rain_ReadingSlice){readings, size}, INT64_MAX);
  EXPECT(message.kind == rain_U8ListOrProblem_ok);
  if (is_timed) printf("Wrote %zu readings in %.2f s.\n", size, seconds_since(start));

  start = clock();
  rain_BulletinOrProblem read = rain_decode(&tables, (rain_Bytes){message.ok.data, message.ok.size}, INT64_MAX);
  EXPECT(read.kind == rain_BulletinOrProblem_ok && read.ok.observations.size == size);
  if (is_timed) printf("Read %zu bytes in %.2f s.\n", message.ok.size, seconds_since(start));

  for (size_t i = 0; i < size; i++) {
    rain_Observation each = read.ok.observations.data[i];
    EXPECT(each.code == readings[i].code && is_same(each.value, readings[i].value));
  }

  rain_drop_Bulletin(&read.ok);
  free(readings);
  return message.ok;
}

// Returns whether the message is accepted. If so, writing what was read has to give the same bytes.
static bool is_accepted(rain_Bytes message) {
  enum { LIMIT = 1000 };
  rain_BulletinOrProblem read = rain_decode(&tables, message, LIMIT);
  if (read.kind == rain_BulletinOrProblem_failed) return false;

  rain_Reading readings[LIMIT];
  rain_ObservationList found = read.ok.observations;
  for (size_t i = 0; i < found.size; i++) readings[i] = (rain_Reading){.code = found.data[i].code, .value = found.data[i].value};

  rain_U8ListOrProblem again = rain_encode(&tables, (rain_U32Slice){read.ok.codes.data, read.ok.codes.size},
                                           (rain_ReadingSlice){readings, found.size}, LIMIT);
  EXPECT(again.kind == rain_U8ListOrProblem_ok);
  EXPECT(again.ok.size == message.size && memcmp(again.ok.data, message.data, message.size) == 0);
  rain_drop_U8List(&again.ok);
  rain_drop_Bulletin(&read.ok);
  return true;
}

// Gives the message the checksum of what it now holds.
static void reseal(uint8_t *message, size_t size) {
  uint32_t crc = UINT32_MAX;
  for (size_t at = 0; at < size - 8; at++) {
    crc ^= message[at];
    for (int bit = 0; bit < 8; bit++) crc = (crc >> 1) ^ (crc & 1 ? 0xedb88320 : 0);
  }

  for (int i = 0; i < 4; i++) message[size - 8 + i] = (uint8_t)(~crc >> (24 - 8 * i));
}

// Each change is refused as it is. With a right checksum, it goes on to the codes and the fields.
static void test_every_change_of_one_byte(void) {
  rain_U8List message = round_trip(2, 9, false);
  uint8_t *damaged = malloc(message.size);
  EXPECT(damaged);
  size_t accepted = 0;
  for (size_t at = 0; at < message.size; at++) {
    for (int byte = 0; byte < 256; byte++) {
      memcpy(damaged, message.data, message.size);
      damaged[at] = (uint8_t)byte;
      EXPECT(is_accepted((rain_Bytes){damaged, message.size}) == (byte == message.data[at]));
      reseal(damaged, message.size);
      accepted += is_accepted((rain_Bytes){damaged, message.size});
    }
  }

  // Resealing undoes the 4 * 255 changes to the checksum itself.
  EXPECT(accepted > message.size + 4 * 255 && accepted < 256 * message.size);
  free(damaged);
  rain_drop_U8List(&message);
}

// The tables have all 16,384 sequences, each inside the one before.
static void test_deepest_tables(void) {
  enum { SEQUENCES = 64 * 256 };
  char *text = malloc(sizeof table_text + 40 * SEQUENCES);
  EXPECT(text);
  char *end = text + sprintf(text, "013011,rainfall,Rainfall,mm,1,0,12\n");
  for (int n = 0; n < SEQUENCES; n++) {
    int inner = n + 1 < SEQUENCES ? 300000 + (n + 1) / 256 * 1000 + (n + 1) % 256 : RAINFALL;
    end += sprintf(end, "3%02d%03d,sequence,,101001 %06d\n", n / 256, n % 256, inner);
  }

  rain_Tables deep = parse(text);
  uint32_t outermost = 300000;
  rain_Reading reading = amount(RAINFALL, 5000, 1);
  rain_U8ListOrProblem message = rain_encode(&deep, (rain_U32Slice){&outermost, 1}, (rain_ReadingSlice){&reading, 1}, 40000);
  EXPECT(message.kind == rain_U8ListOrProblem_ok);
  rain_BulletinOrProblem read = rain_decode(&deep, (rain_Bytes){message.ok.data, message.ok.size}, 40000);
  EXPECT(read.kind == rain_BulletinOrProblem_ok && read.ok.observations.size == 1);
  EXPECT(read.ok.observations.data[0].depth == SEQUENCES && is_same(read.ok.observations.data[0].value, reading.value));

  // Now the innermost contains the outermost.
  end--;
  end += sprintf(end, " 300000\n");
  rain_TablesOrProblem circular = rain_Tables_parse((rain_Bytes){(const uint8_t *)text, (size_t)(end - text)});
  EXPECT(circular.kind == rain_TablesOrProblem_failed && circular.failed.fault == rain_Fault_circular);

  rain_drop_Bulletin(&read.ok);
  rain_drop_U8List(&message.ok);
  rain_drop_Tables(&deep);
  free(text);
}

static void *run_worker(void *unused) {
  for (int stations = 0; stations < 100; stations++) {
    rain_U8List message = round_trip(stations, 31, false);
    rain_drop_U8List(&message);
  }

  test_deepest_tables();
  return unused;
}

static void test_threads_with_small_stacks_sharing_tables(void) {
  pthread_attr_t attributes;
  pthread_t threads[4];
  EXPECT(pthread_attr_init(&attributes) == 0 && pthread_attr_setstacksize(&attributes, 256 << 10) == 0);
  for (int i = 0; i < 4; i++) EXPECT(pthread_create(&threads[i], &attributes, run_worker, NULL) == 0);
  for (int i = 0; i < 4; i++) EXPECT(pthread_join(threads[i], NULL) == 0);
  pthread_attr_destroy(&attributes);
}

// An argument sets the number of stations in the large message, each with 30 years of days.
int main(int argc, char **argv) {
  tables = parse(table_text);
  test_every_change_of_one_byte();
  test_threads_with_small_stacks_sharing_tables();

  rain_U8List message = round_trip(argc > 1 ? atoi(argv[1]) : 300, 10957, true);
  rain_drop_U8List(&message);
  rain_drop_Tables(&tables);
}
