// Lists the whole messages and the damage in a small file on standard input. That needs no tables.
#include <inttypes.h>
#include <stdio.h>
#include "rain.h"

int main(void) {
  static uint8_t contents[1 << 16];
  size_t size = fread(contents, 1, sizeof contents, stdin);
  if (!feof(stdin)) return 1;

  rain_StretchList found = rain_find_messages((rain_Bytes){contents, size});
  for (size_t i = 0; i < found.size; i++) {
    rain_Stretch each = found.data[i];
    printf("%" PRId64 " bytes at %" PRId64 ": ", each.size, each.start);
    if (each.damage.is_some) {
      rain_Text reason = rain_Problem_message(&(rain_Problem){.fault = each.damage.value});
      printf("damage, since %.*s\n", (int)reason.size, reason.data);
      rain_drop_Text(&reason);
    } else {
      puts("a whole message");  // These are the bytes for rain_decode or rain_DailyRecord_add.
    }
  }

  rain_drop_StretchList(&found);
}
