/* Stage 4. A spike that kicks against the step keeps the potential on its old side, so the edge is
 * late and the run before it ends in the kick. Those samples keep their states, but are never
 * read. */
#include <math.h>
#include <string.h>

#include "runs.h"
#include "stages.h"

/* The step is at most this many times a kick's height beyond the level. */
#define KICK_RATIO 3

/* Two levels, or two steps, count as the same if they are within this share of the step. */
#define KICK_SLACK (1.0 / 6)

/* A kick is measured from the level in the KICK_LEVEL_TIME before it. A slower log uses
 * EDGE_SAMPLES, as far as MAX_KICK_LEVEL_TIME allows. Smoothing over a mains period spreads a
 * kick's rise over up to MAX_KICK_RISE. These are all in microseconds. */
#define KICK_LEVEL_TIME 100000
#define MAX_KICK_LEVEL_TIME 1500000
#define MAX_KICK_RISE 25000

/* No kick lasts over MAX_KICK. One that is under MAX_LONE_KICK may fill more of its period. Both
 * are in microseconds. */
#define MAX_KICK 2000000
#define MAX_LONE_KICK 200000

/* The level after a kick comes from the next run's first NEXT_LEVEL_TIME. That may start with a
 * spike, so it is the potential with only NEXT_LEVEL_SHARE of those samples on its inner side. */
#define NEXT_LEVEL_TIME 1000000 /* microseconds */
#define NEXT_LEVEL_SHARE 0.25

/* The level of some samples in one state: the potential that has this share of them on its inner
 * side, toward the other level. */
static double inner_level(span samples, enum state state, double share) {
  double sorted[9];
  size_t most = sizeof sorted / sizeof *sorted;
  size_t taken = sort_some(samples.potentials, samples.count, sorted, most);
  size_t place = (size_t)(share * (taken - 1));
  return sorted[state == OFF ? place : taken - 1 - place];
}

/* The level of a period just before one of its samples, which can't be its first. */
static double level_before(span record, run period, size_t at) {
  size_t first = index_before(record.times, period.first, at - 1, KICK_LEVEL_TIME);

  while (first > period.first && at - first < EDGE_SAMPLES &&
         record.times[at] - record.times[first - 1] <= MAX_KICK_LEVEL_TIME) {
    first--;
  }

  /* Of two samples the later is the level, since the earlier may be on the period's own edge. */
  if ((at - first) % 2 == 0) first++;
  return inner_level(part_of(record, first, at), period.state, 0.5);
}

/* Whether the potential leaves its level `at` a sample, but comes back and holds there until the
 * period ends. After a kick it only passes through. */
static int comes_back(span record, run period, size_t at, double slack) {
  double level = level_before(record, period, at);
  size_t end = period.last + 1, middle;

  while (at < end && height_of((double)record.potentials[at], level, period.state) >= slack) at++;
  middle = (at + end) / 2;
  return record.times[end] - record.times[at] >= MIN_HOLD &&
         fabs(median(record.potentials + middle, end - middle) - level) < slack;
}

/* The level of the run that follows a period, or INFINITY if it isn't the other level. */
static double level_after(span record, run period, run next) {
  span samples = part_of(record, next.first, next.last + 1);

  if (!is_change(period, next)) return INFINITY;
  samples = part_of(samples, 0, index_after(samples, 0, NEXT_LEVEL_TIME));
  return inner_level(samples, next.state, NEXT_LEVEL_SHARE);
}

/* A switch that comes in two stages has the same shape as a long kick, so this limits how much of a
 * period's `length` a kick may fill. It may fill more if the switch before it kicked too. But past
 * three quarters, it outlasts the reading's delay, so the spike window rejects that reading. */
static double longest_kick(double length, double last_kick) {
  double alone = fmax(length / 4, fmin(length / 2, MAX_LONE_KICK) - 1);
  return fmin(fmax(alone, 2 * last_kick), fmin(0.75 * length, MAX_KICK));
}

/* The last sample of a period that is high enough for a kick, whichever of the others is its level.
 * That saves finding the level at each one. It is the period's first if there is none. */
static size_t last_high_sample(span record, run period, double step, double next_level) {
  double innermost = (double)record.potentials[period.first];
  size_t found = period.first, i;

  for (i = period.first + 1; i <= period.last; i++) {
    double height = height_of((double)record.potentials[i], innermost, period.state);
    if (height < 0) innermost = (double)record.potentials[i];
    if (KICK_RATIO * height >= step || KICK_RATIO * height >= fabs(innermost - next_level)) {
      found = i;
    }
  }

  return found;
}

/* The first sample of the kick that ends a period, or the one after the period if there is none. A
 * kick goes a third of the step beyond the level, or more. `last_kick` is how long the one before
 * the period lasted. */
static size_t find_kick(span record, run period, run next, double step, int64_t last_kick) {
  const int64_t *times = record.times;
  size_t end = period.last + 1, kick = end, at;
  double longest = longest_kick(times[end] - times[period.first], last_kick);
  double next_level = level_after(record, period, next), level = 0;

  for (at = last_high_sample(record, period, step, next_level); at > period.first; at--) {
    double earlier = level_before(record, period, at), height, own_step;
    int is_brief = end - at < EDGE_SAMPLES || times[end] - times[at] < MIN_HOLD;

    /* From inside a kick, the innermost level that's seen is the true one. */
    if (kick == end || height_of(earlier, level, period.state) < 0) level = earlier;
    height = height_of((double)record.potentials[at], level, period.state);

    /* Long kicks sway a level, and so make `step` too large. But this switch's own step is noisier,
     * so a brief kick only goes by it if it's much smaller. */
    own_step = fmin(step, fabs(level - next_level));
    if (is_brief && own_step > (1 - KICK_SLACK) * step) own_step = step;

    /* Noise may take some of a kick below that height, so the search goes on down to half of it. */
    if (KICK_RATIO * height >= own_step) kick = at;
    else if (times[end] - times[at] > longest) break;
    else if (kick < end && 2 * KICK_RATIO * height < own_step) break;
  }

  if (kick == end || times[end] - times[kick] > longest) return end;
  if (comes_back(record, period, kick, KICK_SLACK * step)) return end;

  /* The last quarter before a kick is never read. If that can't cover its rise, that counts too. */
  return times[kick] - times[period.first] < 4 * MAX_KICK_RISE ? at + 1 : kick;
}

void mark_kicks(span record, const float *steps) {
  run period, next;
  int64_t last_kick = 0;
  size_t at = 0;

  if (!next_steady_run(record.times, record.states, &at, record.count, &period)) return;
  for (; next_steady_run(record.times, record.states, &at, record.count, &next); period = next) {
    size_t end = period.last + 1, kick = end;
    if (period.state != UNKNOWN) kick = find_kick(record, period, next, steps[end - 1], last_kick);

    memset(record.faults + kick, KICK, end - kick);
    last_kick = record.times[end] - record.times[kick];
  }
}
