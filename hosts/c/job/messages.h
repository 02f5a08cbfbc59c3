// Goes through the whole messages in a job's file, and reports what has to be skipped.
#pragma once
#include <inttypes.h>
#include "common.h"

typedef struct {
  const Job *job;
  rain_Bytes contents;
  rain_StretchList stretches;
  size_t next;  // The index of the first stretch that hasn't been reached.
  bool is_ok;   // Whether nothing has been skipped so far.
} MessageFile;

typedef struct {
  size_t at;  // Where it starts in its file.
  rain_Bytes bytes;
} Message;

static MessageFile open_messages(const Job *job) {
  rain_Bytes contents = read_file(job->path);
  return (MessageFile){.job = job, .contents = contents, .stretches = rain_find_messages(contents), .is_ok = true};
}

// Returns whether nothing was skipped.
static bool close_messages(MessageFile *file) {
  rain_drop_StretchList(&file->stretches);
  free((void *)file->contents.data);
  return file->is_ok;
}

static void skip_damage(MessageFile *file, rain_Stretch stretch) {
  fprintf(stderr, "rainjob: %s: skipped %" PRId64 " %s at byte %" PRId64 ": ", file->job->path, stretch.size,
          stretch.size == 1 ? "byte" : "bytes", stretch.start);
  print_text(stderr, rain_Problem_message(&(rain_Problem){.fault = stretch.damage.value}));
  fputc('\n', stderr);
  file->is_ok = false;
}

static void skip_message(MessageFile *file, Message message, rain_Problem problem) {
  print_problem(file->job->path, "skipped the message at byte", message.at, problem);
  file->is_ok = false;
}

// Finds the next whole message, skipping any damage before it. Returns false if there's none.
static bool next_message(MessageFile *file, Message *message) {
  while (file->next < file->stretches.size) {
    rain_Stretch each = file->stretches.data[file->next++];
    if (!each.damage.is_some) {
      *message = (Message){(size_t)each.start, {file->contents.data + each.start, (size_t)each.size}};
      return true;
    }

    skip_damage(file, each);
  }

  return false;
}

// Decodes the next message that isn't refused. Returns false if there's none. The caller frees the bulletin.
static bool next_bulletin(MessageFile *file, rain_Bulletin *bulletin) {
  for (Message message; next_message(file, &message);) {
    rain_BulletinOrProblem decoded = rain_decode(file->job->tables, message.bytes, file->job->work_limit);
    if (decoded.kind == rain_BulletinOrProblem_ok) {
      *bulletin = decoded.ok;
      return true;
    }

    skip_message(file, message, decoded.failed);
  }

  return false;
}
