// Times the checks in processor time, which other programs on the machine hardly affect.
#pragma once

#include <cstdio>
#include <ctime>

// The library works on its caller's thread, whose clock is fine enough for a call of a microsecond.
template <class Work>
double seconds(Work work) {
  timespec start, end;
  clock_gettime(CLOCK_THREAD_CPUTIME_ID, &start);
  work();
  clock_gettime(CLOCK_THREAD_CPUTIME_ID, &end);
  return (end.tv_sec - start.tv_sec) + (end.tv_nsec - start.tv_nsec) / 1e9;
}

// For work whose time is shown, but has no limit.
template <class Work>
void print_time(const char *name, Work work) {
  std::printf("%9.1f ms  %s\n", seconds(work) * 1e3, name);
  std::fflush(stdout);
}
