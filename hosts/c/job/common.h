// What all of the commands use.
#pragma once
#include <stdio.h>
#include <stdlib.h>
#include "rain.h"

// What a command works on.
typedef struct {
  const rain_Tables *tables;
  const char *path;    // The report, or the file of bulletins.
  int64_t work_limit;  // The most steps that one message may take.
} Job;

static _Noreturn void die(const char *where, const char *why) {
  fprintf(stderr, "rainjob: %s: %s\n", where, why);
  exit(1);
}

// Returns the array, with room for one more than `size` items.
static void *with_room(void *items, size_t size, size_t *capacity, size_t item_size) {
  if (size < *capacity) return items;
  *capacity = *capacity ? 2 * *capacity : 64;
  items = realloc(items, *capacity * item_size);
  if (!items) die("realloc", "out of memory");
  return items;
}

static FILE *open_file(const char *path) {
  FILE *file = fopen(path, "rb");
  if (!file) die(path, "can't open it");
  return file;
}

// The caller frees the contents.
static rain_Bytes read_file(const char *path) {
  FILE *file = open_file(path);
  uint8_t *data = NULL;
  size_t size = 0, capacity = 0;
  while (!feof(file)) {
    data = with_room(data, size, &capacity, 1);
    size += fread(data + size, 1, capacity - size, file);
    if (ferror(file)) die(path, "can't read it");
  }

  fclose(file);
  return (rain_Bytes){data, size};
}

static void print_text(FILE *to, rain_Text text) {
  fwrite(text.data, 1, text.size, to);
  rain_drop_Text(&text);
}

static void print_problem(const char *path, const char *part, size_t at, rain_Problem problem) {
  fprintf(stderr, "rainjob: %s: ", path);
  if (part) fprintf(stderr, "%s %zu: ", part, at);
  print_text(stderr, rain_Problem_message(&problem));
  fputc('\n', stderr);
}
