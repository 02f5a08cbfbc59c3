// Goes through a file's whole messages, and reports its damage.
#pragma once
#include <inttypes.h>
#include "common.h"

typedef struct {
  const rain_Tables *tables;
  const char *path;
  size_t at;  // Where it starts in that file.
  rain_Bytes bytes;
} Message;

static bool skip(const Message *message, rain_Problem problem) {
  print_problem(message->path, "skipped the message at byte", message->at, problem);
  return false;
}

static bool with_bulletin(const Message *message, void (*visit)(const rain_Bulletin *)) {
  rain_BulletinOrProblem bulletin = rain_decode(message->tables, message->bytes, work_limit);
  if (bulletin.kind == rain_BulletinOrProblem_failed) return skip(message, bulletin.failed);

  visit(&bulletin.ok);
  rain_drop_Bulletin(&bulletin.ok);
  return true;
}

static bool skip_damage(const char *path, rain_Stretch stretch) {
  fprintf(stderr, "rainjob: %s: skipped %" PRId64 " %s at byte %" PRId64 ": ", path, stretch.size,
          stretch.size == 1 ? "byte" : "bytes", stretch.start);
  print_text(stderr, rain_Problem_message(&(rain_Problem){.fault = stretch.damage.value}));
  fputc('\n', stderr);
  return false;
}

// Visits each whole message in a file and reports its damage. Returns whether all was good.
static bool each_message(const rain_Tables *tables, const char *path, bool (*visit)(const Message *)) {
  rain_Bytes file = read_file(path);
  rain_StretchList found = rain_find_messages(file);
  bool is_ok = true;
  for (size_t i = 0; i < found.size; i++) {
    rain_Stretch each = found.data[i];
    Message message = {tables, path, (size_t)each.start, {file.data + each.start, (size_t)each.size}};
    is_ok &= each.damage.is_some ? skip_damage(path, each) : visit(&message);
  }

  rain_drop_StretchList(&found);
  free((void *)file.data);
  return is_ok;
}
