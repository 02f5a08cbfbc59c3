// Runs a command, and exits as it did, unless it took more than tables of 20 MB may: 150 MB of
// resident memory, or a second of the processor's time. Then it says so, and exits with 2.
#include <stdio.h>
#include <sys/resource.h>
#include <sys/wait.h>
#include <unistd.h>

int main(int argc, char **argv) {
  if (argc < 2) return 2;
  pid_t child = fork();
  if (child == 0) {
    execvp(argv[1], argv + 1);
    _exit(2);
  }

  int status;
  struct rusage usage;
  if (child < 0 || wait4(child, &status, 0, &usage) != child || !WIFEXITED(status)) return 2;

  double megabytes = usage.ru_maxrss * 1024 / 1e6;
  double seconds = usage.ru_utime.tv_sec + usage.ru_utime.tv_usec / 1e6;
  if (megabytes < 150 && seconds < 1) return WEXITSTATUS(status);
  fprintf(stderr, "it took %.0f MB and %.2f s\n", megabytes, seconds);
  return 2;
}
