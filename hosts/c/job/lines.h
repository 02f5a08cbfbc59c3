// Reads a report's text, a line and then a word at a time.
#pragma once
#include <string.h>
#include "common.h"

typedef struct {
  size_t number;    // It's counted from 1.
  rain_Bytes text;  // It has no ending, and lasts until the next line is read.
  bool has_ending;
} Line;

typedef struct {
  const char *path;
  FILE *file;
  size_t line_count;
  uint8_t *buffer;
  size_t capacity;
} LineReader;

static LineReader open_lines(const char *path) { return (LineReader){.path = path, .file = open_file(path)}; }

static void close_lines(LineReader *reader) {
  fclose(reader->file);
  free(reader->buffer);
}

static rain_Bytes without_byte_order_mark(rain_Bytes text) {
  bool has_mark = text.size >= 3 && memcmp(text.data, "\xef\xbb\xbf", 3) == 0;
  return has_mark ? (rain_Bytes){text.data + 3, text.size - 3} : text;
}

// Reads up to LF, CR LF, CR or the end of the file, and skips a byte order mark at the very start.
// Returns false if there's no line left.
static bool next_line(LineReader *reader, Line *line) {
  size_t size = 0;
  int byte;
  for (;;) {
    reader->buffer = with_room(reader->buffer, size, &reader->capacity, 1);
    byte = getc(reader->file);
    if (byte == EOF || byte == '\n' || byte == '\r') break;
    reader->buffer[size++] = (uint8_t)byte;
  }

  *line = (Line){.number = ++reader->line_count, .text = {reader->buffer, size}, .has_ending = byte != EOF};
  if (byte == '\r' && (byte = getc(reader->file)) != '\n') ungetc(byte, reader->file);
  if (ferror(reader->file)) die(reader->path, "can't read it");

  if (line->number == 1) line->text = without_byte_order_mark(line->text);
  return line->has_ending || line->text.size;
}

static rain_Bytes without_comment(rain_Bytes text) {
  const uint8_t *comment = memchr(text.data, '#', text.size);
  return comment ? (rain_Bytes){text.data, (size_t)(comment - text.data)} : text;
}

static bool is_blank(uint8_t byte) { return byte == ' ' || byte == '\t'; }

// Removes the text's first word, and returns it. That's empty if there's none.
static rain_Bytes take_word(rain_Bytes *text) {
  size_t start = 0;
  while (start < text->size && is_blank(text->data[start])) start++;
  size_t end = start;
  while (end < text->size && !is_blank(text->data[end])) end++;

  rain_Bytes word = {text->data + start, end - start};
  *text = (rain_Bytes){text->data + end, text->size - end};
  return word;
}

static bool is_word(rain_Bytes word, const char *expected) {
  return word.size == strlen(expected) && memcmp(word.data, expected, word.size) == 0;
}
