/* Edges are found by level and not by slope, because a spike's recovery can be steeper and larger
 * than the step itself. Opening a waveform marks each sample as on or off, and a cycle is then
 * read from the runs of those marks.
 *
 * If wander carries the potential from one level to the other, it does so gradually, and the run
 * that follows is marked as unknown. */
#include "wavesplit.h"

#include <math.h>
#include <stdlib.h>
#include <string.h>

#define MIN_STEP 5000.0      /* microvolts between the two levels */
#define MIN_HOLD 50000       /* microseconds; a shorter run is ringing or noise */
#define MIN_STRETCH 30000000 /* microseconds; long enough to hold both levels */
#define MAX_ROUNDS 32

/* The step has to be this many times the median distance from a sample to its level. With no
 * interrupter, plain noise gives about 3.5, a steady drift 4, and mains hum 6. */
#define MIN_CONTRAST 8.0

/* The potential beside an edge is the median over EDGE_TIME. In a slower log it is the median of
 * EDGE_SAMPLES, as far as MAX_EDGE_TIME allows. Both times are in microseconds. A switch moves that
 * potential by MIN_EDGE_SHARE of the step, even if it takes a few samples. */
#define EDGE_TIME 200000
#define EDGE_SAMPLES 3
#define MAX_EDGE_TIME 400000
#define MIN_EDGE_SHARE 0.4

enum state { UNKNOWN, ON, OFF };

/* The mean is the better guess at a threshold when spikes are long, since those of the two edges
 * cancel. But if one period is much the longer, the mean is lost in that period's noise. */
enum guess { MEAN, MIDRANGE };

struct ws_waveform {
  size_t count;
  int64_t *times;
  unsigned char *states;
};

/* Consecutive samples of a record, with their marks. */
typedef struct {
  size_t count;
  const int64_t *times, *potentials;
  unsigned char *states;
} span;

typedef struct {
  size_t first, last;
  enum state state;
} run;

/* The potential halfway between on and off, and the distance from one to the other. */
typedef struct {
  double threshold, step;
} levels;

static span part_of(span whole, size_t first, size_t end) {
  span part = {end - first, whole.times + first, whole.potentials + first, whole.states + first};
  return part;
}

/* The first sample that is `time` or more after `first`, or the span's count if there is none. */
static size_t index_after(span samples, size_t first, int64_t time) {
  size_t end = first;
  while (end < samples.count && samples.times[end] - samples.times[first] < time) end++;
  return end;
}

static int compare_doubles(const void *a, const void *b) {
  double x = *(const double *)a, y = *(const double *)b;
  return (x > y) - (x < y);
}

/* Sorts up to `most` of the potentials, taken at even intervals, and returns how many it took. */
static size_t sort_some(const int64_t *potentials, size_t count, double *sorted, size_t most) {
  size_t taken = count < most ? count : most, i, at;

  for (i = 0; i < taken; i++) {
    double potential = (double)potentials[i * count / taken];
    for (at = i; at > 0 && sorted[at - 1] > potential; at--) sorted[at] = sorted[at - 1];
    sorted[at] = potential;
  }

  return taken;
}

static double median(const int64_t *potentials, size_t count) {
  double sorted[32];
  size_t taken = sort_some(potentials, count, sorted, sizeof sorted / sizeof *sorted);
  return (sorted[(taken - 1) / 2] + sorted[taken / 2]) / 2;
}

/* Protection current makes the pipe more negative, so low is on. */
static enum state state_of(double potential, levels at) {
  return potential <= at.threshold ? ON : OFF;
}

/* How far a potential is above the nearer of the two levels. */
static double offset_of(double potential, levels at) {
  return potential - at.threshold + (state_of(potential, at) == ON ? at.step : -at.step) / 2;
}

/* Moves a guess at the threshold to halfway between the medians on its two sides, until it stays
 * put. Returns whether those medians are two distinct levels. */
static int settle_levels(const double *sorted, size_t count, double guess, double contrast,
                         levels *found) {
  size_t i, close = 0;
  int round;

  for (round = 0; round < MAX_ROUNDS; round++) {
    size_t below = 0;
    double low, high;
    while (below < count && sorted[below] <= guess) below++;
    if (below == 0 || below == count) return 0;

    low = sorted[below / 2];
    high = sorted[below + (count - below) / 2];
    found->threshold = (low + high) / 2;
    found->step = high - low;
    if (guess == found->threshold) break;
    guess = found->threshold;
  }

  for (i = 0; i < count; i++) {
    if (fabs(offset_of(sorted[i], *found)) <= found->step / contrast) close++;
  }

  return found->step >= MIN_STEP && close > count / 2;
}

/* Finds two levels from a first guess at the threshold, and returns 0 if that leads to none. */
static int find_levels(const double *sorted, size_t count, enum guess guess, double contrast,
                       levels *found) {
  size_t trimmed = count / 50, i; /* The extremes are spikes. */
  double threshold = (sorted[trimmed] + sorted[count - 1 - trimmed]) / 2, total = 0;

  if (guess == MEAN) {
    for (i = trimmed; i < count - trimmed; i++) total += sorted[i];
    threshold = total / (count - 2 * trimmed);
  }

  return settle_levels(sorted, count, threshold, contrast, found);
}

static void mark(span samples, levels at) {
  size_t i;
  for (i = 0; i < samples.count; i++) {
    samples.states[i] = state_of((double)samples.potentials[i], at);
  }
}

/* Finds the next run that holds for MIN_HOLD, and so has two samples or more, and moves `at` past
 * it. An unknown run counts however short it is, so that no cycle spans one. Returns 0 if there is
 * none. */
static int next_steady_run(const int64_t *times, const unsigned char *states, size_t *at,
                           size_t end, run *found) {
  while (*at < end) {
    found->first = *at;
    found->state = (enum state)states[*at];
    while (*at < end && states[*at] == found->state) ++*at;
    found->last = *at - 1;
    if (found->state == UNKNOWN) return 1;
    if (times[found->last] - times[found->first] >= MIN_HOLD) return 1;
  }

  return 0;
}

/* Whether a sample is beside an edge, if it is `place` samples and `time` away from it. */
static int is_beside_edge(size_t place, int64_t time, int reach) {
  return time <= EDGE_TIME * reach ||
         (place < (size_t)(EDGE_SAMPLES * reach) && time <= MAX_EDGE_TIME * reach);
}

/* How far the potential moves toward the new level, from the end of one run to the start of the
 * next. A `reach` above 1 looks that many times as far into both. */
static double change_between(span samples, run before, run after, int reach) {
  const int64_t *times = samples.times;
  size_t tail = 1, head = 1;
  double rise;

  while (tail <= before.last - before.first &&
         is_beside_edge(tail, times[before.last] - times[before.last - tail], reach)) {
    tail++;
  }
  while (head <= after.last - after.first &&
         is_beside_edge(head, times[after.first + head] - times[after.first], reach)) {
    head++;
  }

  rise = median(samples.potentials + after.first, head) -
         median(samples.potentials + before.last + 1 - tail, tail);
  return after.state == OFF ? rise : -rise;
}

/* Whether two runs differ in state with no switch between them. A switch makes much of its step at
 * once, and then stops. Wander makes little of it, or else goes on at the same pace. */
static int is_gradual_change(span samples, run before, run after, double step) {
  if (before.state == UNKNOWN || after.state == UNKNOWN || before.state == after.state) return 0;
  return change_between(samples, before, after, 1) <
         MIN_EDGE_SHARE * fmax(step, change_between(samples, before, after, 4));
}

/* Marks a stretch of one sample or more by its own two levels, and returns their step. Returns 0
 * if there aren't two. `work` has room for the stretch's samples. */
static double mark_stretch(span stretch, double *work) {
  size_t count = stretch.count, i;
  levels fixed;

  for (i = 0; i < count; i++) work[i] = (double)stretch.potentials[i];
  qsort(work, count, sizeof *work, compare_doubles);
  if (find_levels(work, count, MEAN, MIN_CONTRAST, &fixed) ||
      find_levels(work, count, MIDRANGE, MIN_CONTRAST, &fixed)) {
    mark(stretch, fixed);
    return fixed.step;
  }

  return 0;
}

/* A run that was reached gradually may well be the same period as the run before it. This also
 * covers a change of state that comes only from the change of levels between two stretches. */
static void unmark_gradual_changes(span record, const float *steps) {
  run before = {0, 0, UNKNOWN}, next;
  size_t at = 0;

  while (next_steady_run(record.times, record.states, &at, record.count, &next)) {
    if (is_gradual_change(record, before, next, steps[next.first])) {
      memset(record.states + next.first, UNKNOWN, next.last + 1 - next.first);
    }

    before = next;
  }
}

/* Both levels drift, so they are found afresh for each stretch. The last stretch takes in
 * whatever is too short to be one. Returns 0 if memory runs out. */
static int mark_states(span record) {
  size_t count = record.count, first, end, i;
  float *steps = malloc(count * sizeof *steps);

  if (!steps) return 0;
  for (first = 0; first < count; first = end) {
    double *work, step;
    end = index_after(record, first, MIN_STRETCH);
    if (end < count && record.times[count - 1] - record.times[end] < MIN_STRETCH) end = count;

    work = malloc((end - first) * sizeof *work);
    if (!work) {
      free(steps);
      return 0;
    }

    step = mark_stretch(part_of(record, first, end), work);
    if (step == 0) memset(record.states + first, UNKNOWN, end - first);
    for (i = first; i < end; i++) steps[i] = (float)step;
    free(work);
  }

  unmark_gradual_changes(record, steps);
  free(steps);
  return 1;
}

ws_waveform *ws_open(const int64_t *times, const int64_t *potentials, size_t count) {
  ws_waveform *waveform = calloc(1, sizeof *waveform);
  if (!waveform || count == 0) return waveform;

  waveform->count = count;
  waveform->times = malloc(count * sizeof *times);
  waveform->states = malloc(count);
  if (!waveform->times || !waveform->states ||
      !mark_states((span){count, times, potentials, waveform->states})) {
    ws_close(waveform);
    return NULL;
  }

  memcpy(waveform->times, times, count * sizeof *times);
  return waveform;
}

void ws_close(ws_waveform *waveform) {
  free(waveform->times);
  free(waveform->states);
  free(waveform);
}

/* The latest sample of a run that is worth reading: three quarters of the way through, since the
 * last few may be on the slope of the next edge. It is never the run's first. */
static size_t latest_reading(const run *period) {
  size_t length = period->last - period->first;
  return length < 2 ? period->last : period->first + length * 3 / 4;
}

static size_t off_reading(const ws_waveform *waveform, const run *off, int64_t off_delay) {
  size_t at = off->first + 1, latest = latest_reading(off);
  while (at < latest && waveform->times[at] - waveform->times[off->first] < off_delay) at++;
  return at;
}

int ws_next_cycle(const ws_waveform *waveform, size_t from, size_t end, int64_t off_delay,
                  ws_cycle *cycle) {
  run on = {0, 0, UNKNOWN}, off = {0, 0, UNKNOWN}, next;

  if (end > waveform->count) end = waveform->count;

  /* A glitch splits a period into two runs, and may have a spike of its own. So the readings come
   * from the two runs beside the switch-off edge: the last on run, and the first off run. */
  while (next_steady_run(waveform->times, waveform->states, &from, end, &next)) {
    if (next.state == OFF) {
      if (on.state == ON && off.state != OFF) off = next;
    } else if (next.state == ON && off.state == OFF) {
      cycle->start = on.first;
      cycle->on = latest_reading(&on);
      cycle->off_edge = off.first;
      cycle->off = off_reading(waveform, &off, off_delay);
      cycle->next_edge = next.first;
      return 1;
    } else {
      on = next;
      off.state = UNKNOWN;
    }
  }

  return 0;
}
