// A small batch job that keeps the files and the statistics, and leaves the format to the library.
//
// The commands are in job/. They're included here, so that this is the only file to compile.
#include <string.h>
#include "job/daily.h"
#include "job/show.h"
#include "job/stats.h"
#include "job/write.h"

static const char usage[] =
    "usage: rainjob write TABLES REPORT > BULLETINS\n"
    "       rainjob show TABLES BULLETINS\n"
    "       rainjob stats TABLES BULLETINS\n"
    "       rainjob days TABLES BULLETINS\n"
    "       rainjob months TABLES BULLETINS\n"
    "WORK_LIMIT sets the most steps that one message may take.\n";

enum { DEFAULT_WORK_LIMIT = 1000000 };

// Each returns whether it had nothing to report.
typedef bool Command(const Job *job);

static Command *find_command(const char *name) {
  if (strcmp(name, "write") == 0) return write_report;
  if (strcmp(name, "show") == 0) return show_file;
  if (strcmp(name, "stats") == 0) return print_stats;
  if (strcmp(name, "days") == 0) return print_days;
  if (strcmp(name, "months") == 0) return print_months;
  return NULL;
}

static int64_t read_work_limit(void) {
  const char *text = getenv("WORK_LIMIT");
  if (!text) return DEFAULT_WORK_LIMIT;

  char *end;
  int64_t limit = strtoll(text, &end, 10);
  if (end == text || *end || limit < 0) die("WORK_LIMIT", "it isn't a number of steps");
  return limit;
}

int main(int argc, char **argv) {
  Command *command = argc == 4 ? find_command(argv[1]) : NULL;
  if (!command) {
    fputs(usage, stderr);
    return 2;
  }

  int64_t work_limit = read_work_limit();
  rain_Bytes contents = read_file(argv[2]);
  rain_TablesOrProblem tables = rain_Tables_parse(contents);
  free((void *)contents.data);
  if (tables.kind == rain_TablesOrProblem_failed) {
    print_problem(argv[2], NULL, 0, tables.failed);
    return 1;
  }

  bool is_ok = command(&(Job){.tables = &tables.ok, .path = argv[3], .work_limit = work_limit});
  rain_drop_Tables(&tables.ok);
  if (fflush(stdout) != 0 || ferror(stdout)) die("standard output", "can't write it");
  return is_ok ? 0 : 1;
}
