#include "runs.h"

#include <math.h>

int next_steady_run(const int64_t *times, const unsigned char *states, size_t *at,
                    size_t end, run *found) {
  while (*at < end) {
    found->first = *at;
    found->state = (enum state)states[*at];
    while (*at < end && states[*at] == found->state) ++*at;
    found->last = *at - 1;
    if (found->state == UNKNOWN) return 1;
    if (times[found->last] - times[found->first] >= MIN_HOLD) return 1;
  }

  return 0;
}

/* Whether a sample is beside an edge, if it is `place` samples and `time` away from it. */
static int is_beside_edge(size_t place, int64_t time, int reach) {
  return time <= EDGE_TIME * reach ||
         (place < (size_t)(EDGE_SAMPLES * reach) && time <= MAX_EDGE_TIME * reach);
}

double size_of_change(span samples, change moved, enum reach reach) {
  const int64_t *times = samples.times;
  size_t last = moved.before.end - 1, first = moved.after.first, tail = 1, head = 1;
  double rise;

  while (tail <= last - moved.before.first &&
         is_beside_edge(tail, times[last] - times[last - tail], reach)) {
    tail++;
  }
  while (head < moved.after.end - first &&
         is_beside_edge(head, times[first + head] - times[first], reach)) {
    head++;
  }

  rise = median(samples.potentials + first, head) -
         median(samples.potentials + last + 1 - tail, tail);
  return moved.to == OFF ? rise : -rise;
}

int is_gradual(span samples, change moved, double step) {
  int64_t gap = samples.times[moved.after.first] - samples.times[moved.after.first - 1];
  double share = gap > SLOW_GAP ? SLOW_EDGE_SHARE : MIN_EDGE_SHARE;

  return size_of_change(samples, moved, BESIDE_EDGE) <
         share * fmax(step, size_of_change(samples, moved, PAST_SPIKE));
}

double share_held(span samples, double step) {
  run before = {0, 0, UNKNOWN}, next;
  size_t held[] = {0, 0, 0}, at = 0;

  while (next_steady_run(samples.times, samples.states, &at, samples.count, &next)) {
    if (is_change(before, next) && is_gradual(samples, change_between(before, next), step)) {
      return 0;
    }

    held[next.state] += next.last - next.first;
    before = next;
  }

  return (double)(held[ON] < held[OFF] ? held[ON] : held[OFF]) / samples.count;
}

size_t count_switches(span samples, double step) {
  run before = {0, 0, UNKNOWN}, next;
  size_t count = 0, at = 0;

  while (next_steady_run(samples.times, samples.states, &at, samples.count, &next)) {
    count += is_change(before, next) && !is_gradual(samples, change_between(before, next), step);
    before = next;
  }

  return count;
}
