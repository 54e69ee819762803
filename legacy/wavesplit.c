/* Edges are found by level and not by slope, because a spike's recovery can be steeper and larger
 * than the step itself. Opening a waveform marks each sample as on or off, and a cycle is then
 * read from the runs of those marks. */
#include "wavesplit.h"

#include <stdlib.h>
#include <string.h>

#define MIN_STEP 5000.0      /* microvolts between the two levels */
#define MIN_HOLD 50000       /* microseconds; a shorter run is ringing or noise */
#define MIN_STRETCH 30000000 /* microseconds; long enough to hold both levels */
#define MAX_ROUNDS 32

/* The step has to be this many times the median distance from a sample to its level. With no
 * interrupter, plain noise gives about 3.5, a steady drift 4, and mains hum 6. */
#define MIN_CONTRAST 8.0

enum state { UNKNOWN, ON, OFF };

struct ws_waveform {
  size_t count;
  int64_t *times;
  unsigned char *states;
};

typedef struct {
  size_t first, last;
  enum state state;
} run;

static int compare_doubles(const void *a, const void *b) {
  double x = *(const double *)a, y = *(const double *)b;
  return (x > y) - (x < y);
}

/* Moves a guess at the threshold to halfway between the medians on its two sides, until it stays
 * put. Returns whether those medians are two distinct levels. */
static int settle_threshold(const double *sorted, size_t count, double *threshold) {
  double low = 0, high = 0, tolerance;
  size_t i, close = 0;
  int round;

  for (round = 0; round < MAX_ROUNDS; round++) {
    size_t below = 0;
    while (below < count && sorted[below] <= *threshold) below++;
    if (below == 0 || below == count) return 0;

    low = sorted[below / 2];
    high = sorted[below + (count - below) / 2];
    if (*threshold == (low + high) / 2) break;
    *threshold = (low + high) / 2;
  }

  tolerance = (high - low) / MIN_CONTRAST;
  for (i = 0; i < count; i++) {
    double level = sorted[i] <= *threshold ? low : high;
    if (level - tolerance <= sorted[i] && sorted[i] <= level + tolerance) close++;
  }

  return high - low >= MIN_STEP && close > count / 2;
}

/* Finds the potential that divides on from off, and returns 0 if there aren't two levels. */
static int find_threshold(const double *sorted, size_t count, double *threshold) {
  size_t trimmed = count / 50, i; /* The extremes are spikes. */
  double total = 0;

  /* The mean is the better guess when spikes are long, since those of the two edges cancel. */
  for (i = trimmed; i < count - trimmed; i++) total += sorted[i];
  *threshold = total / (count - 2 * trimmed);
  if (settle_threshold(sorted, count, threshold)) return 1;

  /* But if one period is much the longer, the mean is lost in that period's noise. */
  *threshold = (sorted[trimmed] + sorted[count - 1 - trimmed]) / 2;
  return settle_threshold(sorted, count, threshold);
}

/* Protection current makes the pipe more negative, so low is on. */
static enum state state_of(int64_t potential, double threshold) {
  return (double)potential <= threshold ? ON : OFF;
}

/* Marks the samples from `first` up to `end`, which are one or more, by their own two levels.
 * Returns 0 if memory runs out. */
static int mark_stretch(const int64_t *potentials, size_t first, size_t end, unsigned char *states) {
  size_t count = end - first, i;
  double *sorted = malloc(count * sizeof *sorted), threshold;

  if (!sorted) return 0;
  for (i = 0; i < count; i++) sorted[i] = (double)potentials[first + i];
  qsort(sorted, count, sizeof *sorted, compare_doubles);

  if (find_threshold(sorted, count, &threshold)) {
    for (i = first; i < end; i++) states[i] = state_of(potentials[i], threshold);

    /* A change of state that comes only from the change of threshold must not pass for an edge. */
    if (first > 0 && states[first - 1] != state_of(potentials[first - 1], threshold)) {
      states[first - 1] = UNKNOWN;
    }
  } else {
    memset(states + first, UNKNOWN, count);
  }

  free(sorted);
  return 1;
}

/* Both levels drift, so they are found afresh for each stretch. The last stretch takes in whatever
 * is too short to be one. Returns 0 if memory runs out. */
static int mark_states(const int64_t *times, const int64_t *potentials, size_t count,
                       unsigned char *states) {
  size_t first, end;

  for (first = 0; first < count; first = end) {
    end = first + 1;
    while (end < count && times[end] - times[first] < MIN_STRETCH) end++;
    if (end < count && times[count - 1] - times[end] < MIN_STRETCH) end = count;
    if (!mark_stretch(potentials, first, end, states)) return 0;
  }

  return 1;
}

ws_waveform *ws_open(const int64_t *times, const int64_t *potentials, size_t count) {
  ws_waveform *waveform = calloc(1, sizeof *waveform);
  if (!waveform || count == 0) return waveform;

  waveform->count = count;
  waveform->times = malloc(count * sizeof *times);
  waveform->states = malloc(count);
  if (!waveform->times || !waveform->states ||
      !mark_states(times, potentials, count, waveform->states)) {
    ws_close(waveform);
    return NULL;
  }

  memcpy(waveform->times, times, count * sizeof *times);
  return waveform;
}

void ws_close(ws_waveform *waveform) {
  free(waveform->times);
  free(waveform->states);
  free(waveform);
}

/* Finds the next run that holds for MIN_HOLD, and so has two samples or more, and moves `at` past
 * it. An unknown run counts however short it is, so that no cycle spans one. Returns 0 if there is
 * none. */
static int next_steady_run(const ws_waveform *waveform, size_t *at, size_t end, run *found) {
  while (*at < end) {
    found->first = *at;
    found->state = (enum state)waveform->states[*at];
    while (*at < end && waveform->states[*at] == found->state) ++*at;
    found->last = *at - 1;
    if (found->state == UNKNOWN) return 1;
    if (waveform->times[found->last] - waveform->times[found->first] >= MIN_HOLD) return 1;
  }

  return 0;
}

/* The latest sample of a run that is worth reading: three quarters of the way through, since the
 * last few may be on the slope of the next edge. It is never the run's first. */
static size_t latest_reading(const run *period) {
  size_t length = period->last - period->first;
  return length < 2 ? period->last : period->first + length * 3 / 4;
}

static size_t off_reading(const ws_waveform *waveform, const run *off, int64_t off_delay) {
  size_t at = off->first + 1, latest = latest_reading(off);
  while (at < latest && waveform->times[at] - waveform->times[off->first] < off_delay) at++;
  return at;
}

int ws_next_cycle(const ws_waveform *waveform, size_t from, size_t end, int64_t off_delay,
                  ws_cycle *cycle) {
  run on = {0, 0, UNKNOWN}, off = {0, 0, UNKNOWN}, next;

  if (end > waveform->count) end = waveform->count;

  /* A glitch splits a period into two runs, and may have a spike of its own. So the readings come
   * from the two runs beside the switch-off edge: the last on run, and the first off run. */
  while (next_steady_run(waveform, &from, end, &next)) {
    if (next.state == OFF) {
      if (on.state == ON && off.state != OFF) off = next;
    } else if (next.state == ON && off.state == OFF) {
      cycle->start = on.first;
      cycle->on = latest_reading(&on);
      cycle->off_edge = off.first;
      cycle->off = off_reading(waveform, &off, off_delay);
      cycle->next_edge = next.first;
      return 1;
    } else {
      on = next;
      off.state = UNKNOWN;
    }
  }

  return 0;
}
