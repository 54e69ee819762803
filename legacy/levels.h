/* Finds the on and off levels of some potentials, on the assumption that they hold still. */
#ifndef LEVELS_H
#define LEVELS_H

#include "span.h"

/* The levels are found afresh for each stretch of a record, which is long enough to hold both. */
#define MIN_STRETCH 30000000 /* microseconds */

#define MIN_STEP 5000.0 /* microvolts between the two levels */

/* A step that is measured under wander is less exact, so it is rounded to a millivolt. */
#define MIN_WANDERING_STEP (MIN_STEP - 500)

/* The step has to be this many times the median distance from a sample to its level. With no
 * interrupter, plain noise gives about 3.5, a steady drift 4, and mains hum 6. */
#define MIN_CONTRAST 8.0

/* Among fewer samples than FEW_SAMPLES, noise can have that contrast by chance, so the levels also
 * need evidence. MIN_EVIDENCE is a natural logarithm of odds. It and RUN_COST come from trials on
 * Gaussian noise. Raising either loses real cycles in short, slow and noisy records. */
#define FEW_SAMPLES 200
#define MIN_EVIDENCE 8.0
#define MIN_MOVING_EVIDENCE 12.0 /* Levels that may move fit noise more easily. */
#define RUN_COST 1.5

/* The mean is the better guess at a threshold when spikes are long, since those of the two edges
 * cancel. But if one period is much the longer, the mean is lost in that period's noise. */
enum guess { MEAN, MIDRANGE };

/* The potential halfway between on and off, and the distance from one to the other. */
typedef struct {
  double threshold, step;
} levels;

/* Protection current makes the pipe more negative, so low is on. */
static inline enum state state_of(double potential, levels at) {
  return potential <= at.threshold ? ON : OFF;
}

/* How far a potential is above the nearer of the two levels. */
static inline double offset_of(double potential, levels at) {
  return potential - at.threshold + (state_of(potential, at) == ON ? at.step : -at.step) / 2;
}

void sort_all(double *potentials, size_t count);

/* Moves a guess at the threshold to halfway between the medians on its two sides, until it stays
 * put. Returns whether those medians are two distinct levels. */
int settle_levels(const double *sorted, size_t count, double guess, double contrast,
                  levels *found);

/* Finds two levels from a first guess at the threshold, and returns 0 if that leads to none. */
int find_levels(const double *sorted, size_t count, enum guess guess, double contrast,
                levels *found);

/* Whether two levels explain the potentials too well to be chance. Each sample is evidence if it is
 * much closer to its level than to the mean. Each run at one level counts against that, since any
 * noise fits two levels if it may change between them at will. Ignores a NAN. */
int beats_chance(const double *potentials, size_t count, levels at, double needed);

/* Marks each sample as on or off, by its side of the threshold alone. */
void mark_by_threshold(span samples, levels at);

#endif
