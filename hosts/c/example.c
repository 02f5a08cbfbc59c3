// Writes three days of rainfall, and reads them back.
#include <stdio.h>
#include "rain.h"

int main(void) {
  static const uint8_t csv[] = "013011,rainfall,Rainfall,mm,1,0,12\n";
  rain_TablesOrProblem tables = rain_Tables_parse((rain_Bytes){csv, sizeof csv - 1});
  if (tables.kind != rain_TablesOrProblem_ok) return 1;

  // Leave out a code's leading zeros, or C will read it as octal.
  uint32_t codes[] = {101003, 13011};
  rain_Reading readings[] = {
      {.code = 13011, .value = {.kind = rain_Value_missing}},
      {.code = 13011, .value = {.kind = rain_Value_trace}},
      {.code = 13011, .value = {.kind = rain_Value_amount, .amount = {.units = 6828, .scale = 1}}},
  };

  int64_t work_limit = 1000;
  rain_U8ListOrProblem message =
      rain_encode(&tables.ok, (rain_U32Slice){codes, 2}, (rain_ReadingSlice){readings, 3}, work_limit);
  if (message.kind != rain_U8ListOrProblem_ok) return 1;

  rain_BulletinOrProblem bulletin =
      rain_decode(&tables.ok, (rain_Bytes){message.ok.data, message.ok.size}, work_limit);
  if (bulletin.kind != rain_BulletinOrProblem_ok) return 1;

  for (size_t i = 0; i < bulletin.ok.observations.size; i++) {
    rain_Observation each = bulletin.ok.observations.data[i];
    rain_Text text = rain_Value_text(&each.value);
    printf("%.*s: %.*s\n", (int)each.name.size, each.name.data, (int)text.size, text.data);
    rain_drop_Text(&text);
  }

  rain_drop_Bulletin(&bulletin.ok);
  rain_drop_U8List(&message.ok);
  rain_drop_Tables(&tables.ok);  // This comes last, since the observations' names point into it.
}
