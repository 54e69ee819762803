#include "runs.h"

#include <math.h>

int next_steady_run(const int64_t *times, const unsigned char *states, size_t *at,
                    size_t end, run *found) {
  while (*at < end) {
    found->first = *at;
    found->state = (enum state)states[*at];
    while (*at < end && states[*at] == found->state) ++*at;
    found->last = *at - 1;
    if (found->state == UNKNOWN) return 1;
    if (times[found->last] - times[found->first] >= MIN_HOLD) return 1;
  }

  return 0;
}

/* Whether a sample is beside an edge, if it is `place` samples and `time` away from it. */
static int is_beside_edge(size_t place, int64_t time, int reach) {
  return time <= EDGE_TIME * reach ||
         (place < (size_t)(EDGE_SAMPLES * reach) && time <= MAX_EDGE_TIME * reach);
}

double change_between(span samples, run before, run after, int reach) {
  const int64_t *times = samples.times;
  size_t tail = 1, head = 1;
  double rise;

  while (tail <= before.last - before.first &&
         is_beside_edge(tail, times[before.last] - times[before.last - tail], reach)) {
    tail++;
  }
  while (head <= after.last - after.first &&
         is_beside_edge(head, times[after.first + head] - times[after.first], reach)) {
    head++;
  }

  rise = median(samples.potentials + after.first, head) -
         median(samples.potentials + before.last + 1 - tail, tail);
  return after.state == OFF ? rise : -rise;
}

int is_change(run before, run after) {
  return before.state != UNKNOWN && after.state != UNKNOWN && before.state != after.state;
}

int is_gradual_change(span samples, run before, run after, double step) {
  double share = MIN_EDGE_SHARE;

  if (!is_change(before, after)) return 0;
  if (samples.times[after.first] - samples.times[after.first - 1] > SLOW_GAP) {
    share = SLOW_EDGE_SHARE;
  }

  return change_between(samples, before, after, 1) <
         share * fmax(step, change_between(samples, before, after, 4));
}

double share_held(span samples, double step) {
  run before = {0, 0, UNKNOWN}, next;
  size_t held[] = {0, 0, 0}, at = 0;

  while (next_steady_run(samples.times, samples.states, &at, samples.count, &next)) {
    if (is_gradual_change(samples, before, next, step)) return 0;
    held[next.state] += next.last - next.first;
    before = next;
  }

  return (double)(held[ON] < held[OFF] ? held[ON] : held[OFF]) / samples.count;
}

size_t count_switches(span samples, double step) {
  run before = {0, 0, UNKNOWN}, next;
  size_t count = 0, at = 0;

  while (next_steady_run(samples.times, samples.states, &at, samples.count, &next)) {
    count += is_change(before, next) && !is_gradual_change(samples, before, next, step);
    before = next;
  }

  return count;
}
