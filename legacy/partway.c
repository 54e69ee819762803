/* Stage 1. In a slow log, a sample that was caught partway through an edge would pass for noise, or
 * make the edge look gradual. So each such sample is moved to one of the levels. */
#include <math.h>
#include <string.h>

#include "levels.h"
#include "stages.h"

/* How far apart the samples on either side of a partway one may be, in microseconds. That allows
 * for about six samples a second, down to one on an uneven clock. */
#define MIN_PARTWAY_SPAN 300000
#define MAX_PARTWAY_SPAN 2500000

/* A sample is only taken to be partway if the record switches near it: MIN_EDGES times, with levels
 * that hold to LEVEL_SLACK of the step. A record that is all within that reach may have just one
 * cycle, if it is cleaner. Loosening these makes cycles from drifting noise, and from wander. */
#define SWITCHING_REACH 60000000 /* microseconds */
#define MIN_EDGES 4
#define LEVEL_SLACK (1.0 / 6)
#define LONE_CYCLE_SLACK (1.0 / 16)

/* How far the potential rises from one sample to another, or 0 if either is outside the span. */
static double rise_between(span samples, size_t from, size_t to) {
  if (from >= samples.count || to >= samples.count) return 0;
  return (double)samples.potentials[to] - (double)samples.potentials[from];
}

static int is_near(double value, double wanted, double slack) {
  return fabs(value - wanted) <= slack;
}

/* Whether a span mostly stays level, but for `least` edges of about this step. Those go up and down
 * by turns, and take one gap or two. Any other movement has to be made up for by more edges. */
static int is_switching(span samples, double step, double slack, size_t least) {
  size_t level = 0, edges = 0, others = 0, i;
  double last_edge = 0;

  for (i = 0; i + 1 < samples.count; i++) {
    double rise = rise_between(samples, i, i + 1), longer = rise_between(samples, i, i + 2);

    if (fabs(rise) <= slack * step) {
      level++;
      continue;
    }
    if (is_near(fabs(longer), step, 2 * slack * step)) {
      rise = longer;
      i++;
    }
    if (is_near(fabs(rise), step, 2 * slack * step) && rise * last_edge <= 0) {
      last_edge = rise;
      edges++;
    } else {
      others++;
    }
  }

  return level >= edges && edges >= least + 2 * others;
}

static int is_switching_near(span record, size_t at, double step) {
  size_t first = at, end = index_after(record, at, SWITCHING_REACH);

  while (first > 0 && record.times[at] - record.times[first - 1] < SWITCHING_REACH) first--;
  return is_switching(part_of(record, first, end), step, LEVEL_SLACK, MIN_EDGES) ||
         (end - first == record.count && is_switching(record, step, LONE_CYCLE_SLACK, 2));
}

/* Whether the potential stays level, next to a step of this size, from a sample to the next. */
static int is_level(span record, size_t at, double step) {
  return is_near(rise_between(record, at, at + 1), 0, LEVEL_SLACK * fabs(step));
}

/* Whether a sample is about halfway between its neighbors. */
static int is_halfway(span record, size_t at) {
  double rise = rise_between(record, at - 1, at + 1);
  return is_near(rise_between(record, at - 1, at), rise / 2, fabs(rise) / 4);
}

/* Whether a sample is all that shows a period's level, with a halfway one on each side of it. */
static int is_lone_sample(span record, size_t at) {
  double step = rise_between(record, at - 2, at);

  return at + 2 < record.count && is_halfway(record, at - 1) && is_halfway(record, at + 1) &&
         is_near(rise_between(record, at + 2, at), step, 2 * LEVEL_SLACK * fabs(step)) &&
         is_level(record, at + 2, step);
}

void sharpen_edges(span record, int64_t *sharpened) {
  const int64_t *potentials = record.potentials;
  size_t i;

  memcpy(sharpened, potentials, record.count * sizeof *sharpened);
  for (i = 1; i + 1 < record.count; i++) {
    int64_t time = record.times[i + 1] - record.times[i - 1];
    double rise = rise_between(record, i - 1, i + 1), step = fabs(rise), share;

    if (time <= MIN_PARTWAY_SPAN || time > MAX_PARTWAY_SPAN || step < MIN_STEP) continue;
    share = rise_between(record, i - 1, i) / rise;
    if (share <= LEVEL_SLACK || share >= 1 - LEVEL_SLACK) continue;
    if (!is_level(record, i - 2, step) || !is_switching_near(record, i, step)) continue;

    if (is_level(record, i + 1, step)) {
      /* Exactly halfway is on, as it is in state_of. */
      sharpened[i] = potentials[share < 0.5 || (share == 0.5 && rise > 0) ? i - 1 : i + 1];
    } else if (is_lone_sample(record, i + 1)) {
      /* Both of its neighbors join its period, so that it holds, and has it for its reading. */
      sharpened[i] = sharpened[i + 2] = potentials[i + 1];
    }
  }
}
