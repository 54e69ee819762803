#include "levels.h"

#include <math.h>
#include <stdlib.h>

#define MAX_ROUNDS 32

/* The extremes are spikes, so a guess leaves out one sample in TRIM_RATIO at each end. As few as
 * MIN_TRIMMED_SAMPLES may have a spike, and so lose one. */
#define TRIM_RATIO 50
#define MIN_TRIMMED_SAMPLES 6

static int compare_doubles(const void *a, const void *b) {
  double x = *(const double *)a, y = *(const double *)b;
  return (x > y) - (x < y);
}

void sort_all(double *potentials, size_t count) {
  qsort(potentials, count, sizeof *potentials, compare_doubles);
}

/* Whether the step is large enough, and most of the potentials are close to their level. */
static int are_distinct(const double *potentials, size_t count, levels at, double contrast) {
  size_t close = 0, i;

  for (i = 0; i < count; i++) {
    if (fabs(offset_of(potentials[i], at)) <= at.step / contrast) close++;
  }

  return at.step >= MIN_WANDERING_STEP && close > count / 2;
}

static levels levels_at(double low, double high) {
  levels at = {(low + high) / 2, high - low};
  return at;
}

/* Halfway between the values a little below the median and a little above it. */
static double broad_median(const double *sorted, size_t count) {
  return (sorted[count * 7 / 16] + sorted[count * 9 / 16]) / 2;
}

int settle_levels(const double *sorted, size_t count, double guess, double contrast,
                  levels *found) {
  size_t below = 0;
  int round;

  for (round = 0; round < MAX_ROUNDS; round++) {
    below = 0;
    while (below < count && sorted[below] <= guess) below++;
    if (below == 0 || below == count) return 0;

    *found = levels_at(sorted[below / 2], sorted[below + (count - below) / 2]);
    if (guess == found->threshold) break;
    guess = found->threshold;
  }

  if (are_distinct(sorted, count, *found, contrast)) return 1;

  /* Hum can put half the samples well above their level and half well below. A median is then in
   * one of those halves, and the level is between them. */
  *found = levels_at(broad_median(sorted, below), broad_median(sorted + below, count - below));
  return are_distinct(sorted, count, *found, contrast);
}

int find_levels(const double *sorted, size_t count, enum guess guess, double contrast,
                levels *found) {
  size_t trimmed = count < MIN_TRIMMED_SAMPLES ? 0 : count < TRIM_RATIO ? 1 : count / TRIM_RATIO, i;
  double threshold = (sorted[trimmed] + sorted[count - 1 - trimmed]) / 2, total = 0;

  if (guess == MEAN) {
    for (i = trimmed; i < count - trimmed; i++) total += sorted[i];
    threshold = total / (count - 2 * trimmed);
  }

  return settle_levels(sorted, count, threshold, contrast, found);
}

int beats_chance(const double *potentials, size_t count, levels at, double needed) {
  double used = 0, sum = 0, squares = 0, misfit = 0, runs = 1, spread;
  size_t known = 0, i;

  for (i = 0; i < count && known < FEW_SAMPLES; i++) known += !isnan(potentials[i]);
  if (known == FEW_SAMPLES) return 1;

  for (i = 0; i < count; i++) {
    double height = potentials[i] - at.threshold, offset = offset_of(potentials[i], at);
    if (isnan(height)) continue;
    if (i > 0 && state_of(potentials[i], at) != state_of(potentials[i - 1], at)) runs++;

    /* A sample that is far from both levels is a spike, and says nothing of them. */
    if (fabs(offset) > at.step / 2) continue;
    used++;
    sum += height;
    squares += height * height;
    misfit += offset * offset;
  }

  if (misfit == 0) return 1;
  spread = squares - sum * sum / used;
  return used / 2 * log(spread / misfit) - RUN_COST * runs * (1 + log(count / runs)) > needed;
}

void mark_by_threshold(span samples, levels at) {
  size_t i;
  for (i = 0; i < samples.count; i++) {
    samples.states[i] = state_of((double)samples.potentials[i], at);
  }
}
