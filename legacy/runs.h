/* Reads the runs of equal marks in a span, and tells a switch from a gradual change. */
#ifndef RUNS_H
#define RUNS_H

#include "span.h"

#define MIN_HOLD 50000 /* microseconds; a shorter run is ringing or noise */

/* The potential beside an edge is the median over EDGE_TIME. In a slower log it is the median of
 * EDGE_SAMPLES, as far as MAX_EDGE_TIME allows. Both times are in microseconds. A switch moves that
 * potential by MIN_EDGE_SHARE of the step, even if it takes a few samples. */
#define EDGE_TIME 200000
#define EDGE_SAMPLES 3
#define MAX_EDGE_TIME 400000
#define MIN_EDGE_SHARE 0.4

/* Samples further apart than SLOW_GAP microseconds span enough time for a quick swell to make that
 * share, so more is asked of them. */
#define SLOW_GAP 150000
#define SLOW_EDGE_SHARE 0.5

typedef struct {
  size_t first, last;
  enum state state;
} run;

/* Finds the next run that holds for MIN_HOLD, and so has two samples or more, and moves `at` past
 * it. An unknown run counts however short it is, so that no cycle spans one. Returns 0 if there is
 * none. */
int next_steady_run(const int64_t *times, const unsigned char *states, size_t *at,
                    size_t end, run *found);

/* How far the potential moves toward the new level, from the end of one run to the start of the
 * next. A `reach` above 1 looks that many times as far into both. */
double change_between(span samples, run before, run after, int reach);

int is_change(run before, run after);

/* Whether two runs differ in state with no switch between them. A switch makes much of its step at
 * once, and then stops. Wander makes little of it, or else goes on at the same pace. */
int is_gradual_change(span samples, run before, run after, double step);

/* The share of a marked span that is spent at its rarer level, or 0 if any change is gradual. */
double share_held(span samples, double step);

/* How many times a marked span changes suddenly from one level to the other. */
size_t count_switches(span samples, double step);

#endif
