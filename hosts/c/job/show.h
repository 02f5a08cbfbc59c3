// The command `show`, which prints each message as a report.
#pragma once
#include "messages.h"

// The tables set an observation's depth and labels. With these, the work limit bounds the output too.
enum { MAX_INDENTS = 20, MAX_LABEL_BYTES = 200 };

static void print_label(rain_Str label) {
  size_t size = label.size;
  if (size > MAX_LABEL_BYTES) {
    size = MAX_LABEL_BYTES;
    while ((label.data[size] & 0xc0) == 0x80) size--;  // That byte is inside a UTF-8 character.
  }

  printf("%.*s%s", (int)size, label.data, size < label.size ? "..." : "");
}

// Prints the bulletin as a report that `write` can read.
static void show_bulletin(const rain_Bulletin *bulletin) {
  printf("bulletin");
  for (size_t i = 0; i < bulletin->codes.size; i++) printf(" %06u", bulletin->codes.data[i]);
  putchar('\n');

  for (size_t i = 0; i < bulletin->observations.size; i++) {
    const rain_Observation *each = &bulletin->observations.data[i];
    int indents = each->depth < MAX_INDENTS ? (int)each->depth : MAX_INDENTS;
    printf("%*s%06u ", 2 * indents, "", each->code);
    print_text(stdout, rain_Value_text(&each->value));
    printf("  # ");
    print_label(each->name);
    if (each->unit.size) {
      printf(" (");
      print_label(each->unit);
      putchar(')');
    }

    putchar('\n');
  }
}

static bool show_file(const Job *job) {
  MessageFile file = open_messages(job);
  for (rain_Bulletin bulletin; next_bulletin(&file, &bulletin);) {
    show_bulletin(&bulletin);
    rain_drop_Bulletin(&bulletin);
  }

  return close_messages(&file);
}
