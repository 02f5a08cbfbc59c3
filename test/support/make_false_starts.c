// Writes the damage that's hardest to search. It takes a number of rounds, and a file of one small
// message. Each round is a false start and that message. Every false start has the right marks and
// sizes to end where the output does, so only its checksum shows that it isn't whole.
#include <stdint.h>
#include <stdio.h>
#include <stdlib.h>

enum { HEADER_SIZE = 10, TRAILER_SIZE = 8 };

int main(int argc, char **argv) {
  FILE *file = argc == 3 ? fopen(argv[2], "rb") : NULL;
  if (!file) return 2;

  uint8_t message[256];
  size_t message_size = fread(message, 1, sizeof message, file);
  fclose(file);

  for (long left = atol(argv[1]); left > 0; left--) {
    uint32_t size = left * (HEADER_SIZE + message_size) + TRAILER_SIZE;
    uint8_t header[HEADER_SIZE] = {'R', 'A', 'I', 'N', size >> 24, size >> 16, size >> 8, size};
    fwrite(header, 1, HEADER_SIZE, stdout);
    fwrite(message, 1, message_size, stdout);
  }

  fputs("oops7777", stdout);
}
