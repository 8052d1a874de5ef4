// Reads a pump timer, such as 0-7@50,10-18.
#ifndef SEASON_TIMER_H
#define SEASON_TIMER_H

#include <ctype.h>
#include <stdio.h>
#include <stdlib.h>

enum { MIN_SPEED = 20, FULL_SPEED = 100 };

typedef struct {
  int speed[24];  // For each hour, in percent. It's 0 while the pump is off.
} Timer;

// Reads the speed that may end a span, and moves past it. Returns 0 if it's mistyped.
static int read_speed(const char **rest) {
  if (**rest != '@') return FULL_SPEED;
  const char *digits = *rest + 1;
  if (!isdigit((unsigned char)*digits)) return 0;  // strtol would take a space or a sign.

  char *end;
  long speed = strtol(digits, &end, 10);
  *rest = end;
  return speed >= MIN_SPEED && speed <= FULL_SPEED ? (int)speed : 0;
}

// A mistyped timer ends the program.
static Timer read_timer(const char *text) {
  Timer timer = {0};
  for (const char *rest = text;; rest++) {
    int from, to, size;
    if (sscanf(rest, "%2d-%2d%n", &from, &to, &size) != 2 || from < 0 || from > 23 || to < 0 || to > 24) break;

    rest += size;
    int speed = read_speed(&rest);
    if (speed == 0) break;

    // A span such as 22-6 runs past midnight. Where spans overlap, the fastest wins.
    for (int hour = from; hour < (to < from ? to + 24 : to); hour++) {
      if (speed > timer.speed[hour % 24]) timer.speed[hour % 24] = speed;
    }

    if (*rest == '\0') return timer;
    if (*rest != ',') break;
  }

  fprintf(stderr,
          "season: \"%s\" isn't a timer. Write hours from 0 to 24, as in 11-16 or 4-7,12-15. "
          "A span may end in a speed from %d to %d, as in 0-7@50,10-18@70.\n",
          text, MIN_SPEED, FULL_SPEED);
  exit(2);
}

#endif
