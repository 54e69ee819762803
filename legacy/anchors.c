#include "anchors.h"

#include <math.h>

#include "runs.h"

/* A window is short enough that wander of a tenth of the step each second can't mix the two levels
 * in it. That wander does blur them, so less contrast is asked of a window. */
#define WINDOW 4000000 /* microseconds */
#define MIN_WINDOW_SAMPLES 6
#define MIN_WINDOW_CONTRAST 6.0

/* Wander within the limit can't move a window's levels faster than this, in the window's own steps
 * each second, or change that step by more than this share. More is a spike or noise. */
#define MAX_WINDOW_PACE 0.15
#define MAX_WINDOW_SHARE 0.45

/* A window whose potentials span over MAX_PLAIN_SPAN steps may have a period that was taken for a
 * spike. It is dropped if the slope of one run makes over MAX_SLOPE_SHARE of its step. */
#define MAX_PLAIN_SPAN 3
#define MAX_SLOPE_SHARE 0.6

/* A level that lasts this share of its window counts in full. Otherwise noise, which splits evenly,
 * would outweigh a short off period. */
#define FULL_WEIGHT_HELD 0.125

/* Wander that turns can make one window's step too large, and another's too small. Between these
 * shares of the usual step, it is still that step. */
#define MIN_LIKE_STEP 0.6
#define MAX_LIKE_STEP 1.6

/* An anchor is only placed if its rarer level holds for this share of the best one's. A briefer
 * level may be a spike. */
#define MIN_SHARE_OF_BEST 0.4

/* How fast the potential moves within a run, in microvolts each second, or 0 if the run is too
 * short to tell. The first sample is left out, since it may be a spike. */
static double pace_in(span samples, run period) {
  size_t half = (period.last - period.first) / 2;
  size_t early = period.first + 1, late = period.last + 1 - half;

  if (half == 0) return 0;
  return (median(samples.potentials + late, half) - median(samples.potentials + early, half)) /
         ((double)(samples.times[late] - samples.times[early]) / 1e6);
}

/* How many seconds later a marked window's off samples are than its on samples, on average. */
static double time_between_levels(span window) {
  double on_time = 0, off_time = 0;
  size_t off_count = 0, i;

  for (i = 0; i < window.count; i++) {
    double time = (double)(window.times[i] - window.times[0]);
    if (window.states[i] == OFF) {
      off_time += time;
      off_count++;
    } else {
      on_time += time;
    }
  }

  return (off_time / off_count - on_time / (window.count - off_count)) / 1e6;
}

/* How much of a marked window's step is really wander. Its two levels are seen at different times,
 * which in a slow log are seconds apart. The longest run shows how fast they move meanwhile. */
static double wander_in_step(span window, double step) {
  run longest = {0, 0, UNKNOWN}, next;
  size_t at = 0;
  double pace;

  while (next_steady_run(window.times, window.states, &at, window.count, &next)) {
    if (next.last - next.first > longest.last - longest.first) longest = next;
  }

  pace = limit(pace_in(window, longest), MAX_WINDOW_PACE * step);
  return limit(pace * time_between_levels(window), MAX_WINDOW_SHARE * step);
}

/* Whether a long run slopes enough to make most of a marked window's step. The two levels may then
 * be the same one, before and after a short period that was taken for a spike. */
static int may_be_one_level(span window, double step) {
  double apart = time_between_levels(window);
  size_t at = 0;
  run next;

  while (next_steady_run(window.times, window.states, &at, window.count, &next)) {
    if (next.last - next.first < window.count / 3) continue;
    if (pace_in(window, next) * apart > MAX_SLOPE_SHARE * step) return 1;
  }

  return 0;
}

/* Finds a window's levels, and returns their share_held, or 0 if the window has no switch. */
static double find_switch(span window, levels *found) {
  double sorted[256];
  size_t taken = sort_some(window.potentials, window.count, sorted, sizeof sorted / sizeof *sorted);
  enum guess guess;

  for (guess = MEAN; guess <= MIDRANGE; guess++) {
    double held;
    if (!find_levels(sorted, taken, guess, MIN_WINDOW_CONTRAST, found)) continue;
    mark_by_threshold(window, *found);
    held = share_held(window, found->step);
    if (held == 0) continue;
    if (sorted[taken - 1] - sorted[0] > MAX_PLAIN_SPAN * found->step &&
        may_be_one_level(window, found->step)) {
      continue;
    }

    found->step -= wander_in_step(window, found->step);
    return held;
  }

  return 0;
}

size_t find_anchors(span stretch, anchor *anchors) {
  size_t count = 0, first, end = 0;

  for (first = 0; end < stretch.count; first = index_after(stretch, first, WINDOW_HOP)) {
    anchor next;
    end = index_after(stretch, first, WINDOW);
    while (end < stretch.count && end - first < MIN_WINDOW_SAMPLES) end++;

    next.middle = (first + end) / 2;
    next.held = find_switch(part_of(stretch, first, end), &next.found);
    if (next.held > 0) anchors[count++] = next;
  }

  return count;
}

/* A window can mistake a spike for a level, which is then brief, or noise for a step, which is then
 * small. Either has little say in what the step is. */
static double weight_of(anchor window) {
  return fmin(window.held, FULL_WEIGHT_HELD) * window.found.step;
}

/* The weighted median of the steps of one anchor or more. */
static double median_step(const anchor *anchors, size_t count) {
  double least = INFINITY;
  size_t i, other;

  for (i = 0; i < count; i++) {
    double step = anchors[i].found.step, balance = 0;
    for (other = 0; other < count; other++) {
      balance += (anchors[other].found.step <= step ? 1 : -1) * weight_of(anchors[other]);
    }

    if (balance >= 0) least = fmin(least, step);
  }

  return least;
}

static int has_step(anchor window, double step) {
  return MIN_LIKE_STEP * step <= window.found.step && window.found.step <= MAX_LIKE_STEP * step;
}

double usual_step(const anchor *anchors, size_t count) {
  double middle = median_step(anchors, count), total = 0, held = 0;
  size_t i;

  for (i = 0; i < count; i++) {
    if (!has_step(anchors[i], middle)) continue;
    total += anchors[i].held * anchors[i].found.step;
    held += anchors[i].held;
  }

  return total / held;
}

void place_anchors(const anchor *anchors, size_t count, double step, span stretch,
                   double *anchored) {
  double best = 0;
  size_t i;

  for (i = 0; i < stretch.count; i++) anchored[i] = NAN;
  for (i = 0; i < count; i++) {
    if (has_step(anchors[i], step)) best = fmax(best, anchors[i].held);
  }
  for (i = 0; i < count; i++) {
    if (has_step(anchors[i], step) && anchors[i].held >= MIN_SHARE_OF_BEST * best) {
      anchored[anchors[i].middle] = anchors[i].found.threshold;
    }
  }
}
