/* Stage 2. The step can change, so each stretch of a record is marked by its own two levels. Those
 * come from levels.c if they hold still, and otherwise from wander.c. */
#include <math.h>
#include <stdlib.h>
#include <string.h>

#include "levels.h"
#include "runs.h"
#include "stages.h"
#include "wander.h"

/* The levels have moved if over MAX_SIDE_SHARE of the samples in any STILL_TIME lie to one side of
 * theirs, by more than STILL_SLACK of the step. That is tried every STILL_HOP. */
#define STILL_TIME 2000000 /* microseconds */
#define STILL_HOP 500000   /* microseconds */
#define STILL_SLACK (1.0 / 32)
#define MAX_SIDE_SHARE 0.7

/* What lies over MIN_HIDDEN_HEIGHT steps above the threshold may be an off period, if it has one
 * sample in HIDDEN_RATIO, and that comes to MIN_HIDDEN_SAMPLES. */
#define MIN_HIDDEN_HEIGHT 2
#define HIDDEN_RATIO 16
#define MIN_HIDDEN_SAMPLES 4

/* The samples of a record from `first` up to `end`, and how many switches their levels showed. */
typedef struct {
  size_t first, end, switches;
} part;

/* Whether a stretch has no part in which most samples lie to one side of their level. Noise lies to
 * both sides, and a spike is too brief. */
static int levels_hold_still(span stretch, levels at) {
  size_t first, end = 0, i;

  for (first = 0; end < stretch.count; first = index_after(stretch, first, STILL_HOP)) {
    size_t above = 0, below = 0;
    end = index_after(stretch, first, STILL_TIME);
    for (i = first; i < end; i++) {
      double offset = offset_of((double)stretch.potentials[i], at);
      if (offset > STILL_SLACK * at.step) above++;
      if (offset < -STILL_SLACK * at.step) below++;
    }

    if ((above > below ? above : below) > MAX_SIDE_SHARE * (end - first)) return 0;
  }

  return 1;
}

/* Whether a marked stretch's two levels may both be the on level, before and after some wander. It
 * then shows a single switch, and the real off period lies far above, like a long spike. */
static int may_hide_off_period(span stretch, const double *sorted, levels at) {
  size_t high = stretch.count / HIDDEN_RATIO;

  return high >= MIN_HIDDEN_SAMPLES &&
         sorted[stretch.count - high] > at.threshold + MIN_HIDDEN_HEIGHT * at.step &&
         count_switches(stretch, at.step) == 1;
}

/* Marks a stretch of one sample or more by its own two levels, and returns those, with a step of 0
 * if there aren't two. Leaves the potentials that they are the levels of in `work.steadied`. */
static levels mark_by_own_levels(span stretch, workspace work) {
  double *sorted = work.sorted, *steadied = work.steadied;
  size_t count = stretch.count, i;
  levels fixed, moving, none = {0, 0};
  int has_fixed;

  for (i = 0; i < count; i++) sorted[i] = steadied[i] = (double)stretch.potentials[i];
  sort_all(sorted, count);
  has_fixed = find_levels(sorted, count, MEAN, MIN_CONTRAST, &fixed) ||
              find_levels(sorted, count, MIDRANGE, MIN_CONTRAST, &fixed);
  has_fixed = has_fixed && beats_chance(steadied, count, fixed, MIN_EVIDENCE);

  /* Levels that hold still are known exactly, and following them would only add error. */
  if (has_fixed) {
    mark_by_threshold(stretch, fixed);
    if (levels_hold_still(stretch, fixed) && share_held(stretch, fixed.step) > 0 &&
        !may_hide_off_period(stretch, sorted, fixed)) {
      return fixed.step >= MIN_STEP ? fixed : none;
    }
  }

  if (remove_wander(stretch, work, &moving) &&
      beats_chance(steadied, count, moving, MIN_MOVING_EVIDENCE)) {
    mark_steadied(stretch, steadied, moving);
    return moving;
  }

  /* Long spikes can hide the levels from every window, though the whole stretch shows them. */
  if (has_fixed && fixed.step >= MIN_STEP) {
    for (i = 0; i < count; i++) steadied[i] = (double)stretch.potentials[i];
    mark_steadied(stretch, steadied, fixed);
    return fixed;
  }

  return none;
}

static void free_workspace(workspace work) {
  free(work.sorted);
  free(work.steadied);
  free(work.anchored);
  free(work.forward);
  free(work.backward);
  free(work.states);
}

/* One workspace serves all of a record's stretches, since fresh memory is slow. Returns 0 if memory
 * runs out. */
static int make_room(workspace *work, size_t count) {
  if (count <= work->capacity) return 1;

  free_workspace(*work);
  work->capacity = count;
  work->sorted = malloc(count * sizeof(double));
  work->steadied = malloc(count * sizeof(double));
  work->anchored = malloc(count * sizeof(double));
  work->forward = malloc(count * sizeof(double));
  work->backward = malloc(count * sizeof(double));
  work->states = malloc(count);
  return work->sorted && work->steadied && work->anchored && work->forward && work->backward &&
         work->states;
}

/* Marks a part of the record by the levels of the samples `around` it, and writes their step for
 * each of its samples. It does neither unless those levels show more switches than the ones that
 * the part was marked by. Returns 0 if memory runs out. */
static int take_better_levels(span record, part *marked, range around, float *steps,
                              workspace *work) {
  span stretch = part_of(record, around.first, around.end);
  levels found;
  size_t switches, i;

  if (!make_room(work, stretch.count)) return 0;
  stretch.states = work->states;
  found = mark_by_own_levels(stretch, *work);
  switches = found.step == 0 ? 0 : count_switches(stretch, found.step);

  if (switches > marked->switches) {
    marked->switches = switches;
    for (i = marked->first; i < marked->end; i++) {
      double offset = offset_of(work->steadied[i - around.first], found);
      record.states[i] = stretch.states[i - around.first];
      record.faults[i] = fabs(offset) > found.step ? OUTLIER : SOUND;
      steps[i] = (float)found.step;
    }
  }

  return 1;
}

/* Where the switching starts or stops, a cycle may reach into a stretch that has no whole period,
 * and so shows its levels poorly or not at all. The nearer half of that stretch is marked again, by
 * the samples on both sides of the border. Returns 0 if memory runs out. */
static int revisit_border(span record, part before, part after, float *steps, workspace *work) {
  part *weaker = before.switches < after.switches ? &before : &after;

  if (before.switches == after.switches || weaker->switches >= 2) return 1;
  before.first = index_after(part_of(record, 0, before.end), before.first, MIN_STRETCH / 2);
  after.end = index_after(record, after.first, MIN_STRETCH / 2);
  return take_better_levels(record, weaker, (range){before.first, after.end}, steps, work);
}

int mark_stretches(span record, float *steps) {
  size_t count = record.count;
  part before = {0, 0, 0}, next;
  workspace work = {0};
  int has_memory = 1;

  memset(record.states, UNKNOWN, count);
  memset(record.faults, SOUND, count);
  for (; has_memory && before.end < count; before = next) {
    next = (part){before.end, index_after(record, before.end, MIN_STRETCH), 0};

    /* The last stretch takes in whatever is too short to be one. */
    if (next.end < count && record.times[count - 1] - record.times[next.end] < MIN_STRETCH) {
      next.end = count;
    }

    has_memory = take_better_levels(record, &next, (range){next.first, next.end}, steps, &work) &&
                 (next.first == 0 || revisit_border(record, before, next, steps, &work));
  }

  free_workspace(work);
  return has_memory;
}
