/* Reads the runs of equal marks in a span, and tells a switch from a gradual change. */
#ifndef RUNS_H
#define RUNS_H

#include "span.h"

#define MIN_HOLD 50000 /* microseconds; a shorter run is ringing or noise */

/* The potential beside an edge is the median over EDGE_TIME. In a slower log it is the median of
 * EDGE_SAMPLES, as far as MAX_EDGE_TIME allows. Both times are in microseconds. A switch moves that
 * potential by MIN_EDGE_SHARE of the step, even if it takes a few samples. */
#define EDGE_TIME 200000
#define EDGE_SAMPLES 3
#define MAX_EDGE_TIME 400000
#define MIN_EDGE_SHARE 0.4

/* Samples further apart than SLOW_GAP microseconds span enough time for a quick swell to make that
 * share, so more is asked of them. */
#define SLOW_GAP 150000
#define SLOW_EDGE_SHARE 0.5

typedef struct {
  size_t first, last;
  enum state state;
} run;

/* A move to the state `to`, with the samples that may show the potential on each side of it. */
typedef struct {
  range before, after;
  enum state to;
} change;

/* How far a change is measured on each side, as a multiple of what is beside an edge. */
enum reach { BESIDE_EDGE = 1, PAST_SPIKE = 4 };

static inline int is_change(run before, run after) {
  return before.state != UNKNOWN && after.state != UNKNOWN && before.state != after.state;
}

static inline change change_between(run before, run after) {
  return (change){{before.first, before.last + 1}, {after.first, after.last + 1}, after.state};
}

/* Finds the next run that holds for MIN_HOLD, and so has two samples or more, and moves `at` past
 * it. An unknown run counts however short it is, so that no cycle spans one. Returns 0 if there is
 * none. */
int next_steady_run(const int64_t *times, const unsigned char *states, size_t *at,
                    size_t end, run *found);

/* How far the potential moves toward the new level. */
double size_of_change(span samples, change moved, enum reach reach);

/* Whether a change is no switch. A switch makes much of its step at once, and then stops. Wander
 * makes little of it, or else goes on at the same pace. */
int is_gradual(span samples, change moved, double step);

/* The share of a marked span that is spent at its rarer level, or 0 if any change is gradual. */
double share_held(span samples, double step);

/* How many times a marked span changes suddenly from one level to the other. */
size_t count_switches(span samples, double step);

#endif
