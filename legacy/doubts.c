/* Stage 3. Not every change of state is one switch at a known time. Long ringing may hide others,
 * and wander can carry the potential from one level to the other, though only gradually. */
#include <string.h>

#include "runs.h"
#include "stages.h"

/* Runs that don't hold are ringing, unless they go on for longer than both of these. */
#define MAX_RINGING 500000 /* microseconds */
#define MIN_RINGING_SAMPLES 4

/* Whether no level holds between two runs for so long that a switch could be hidden there. */
static int is_long_ringing(span record, run before, run after) {
  return after.first > before.last + 1 + MIN_RINGING_SAMPLES &&
         record.times[after.first] - record.times[before.last + 1] > MAX_RINGING;
}

/* A run that begins where the levels do may be only the end of a slope. So the change from it is
 * judged by the samples before it as well, though they have no marks. */
static int is_reached_gradually(span record, run before, run next, const float *steps) {
  int begins_levels = before.first > 0 && steps[before.first - 1] == 0;
  change moved = {
    .before = {begins_levels ? 0 : before.first, before.last + 1},
    .after = {next.first, next.last + 1},
    .to = next.state,
  };

  return is_gradual(record, moved, steps[next.first]);
}

/* A run that was reached gradually may well be the same period as the run before it. Where the two
 * were marked by different levels, that is the cause, and the later run only lacks an edge. */
void unmark_doubtful_changes(span record, const float *steps) {
  run before = {0, 0, UNKNOWN}, next;
  size_t at = 0;

  while (next_steady_run(record.times, record.states, &at, record.count, &next)) {
    if (is_long_ringing(record, before, next)) {
      memset(record.states + before.last + 1, UNKNOWN, next.first - before.last - 1);
    }

    if (is_change(before, next) && is_reached_gradually(record, before, next, steps)) {
      int has_new_levels = steps[next.first] != steps[before.last];
      memset(record.states + next.first, UNKNOWN, has_new_levels ? 1 : next.last + 1 - next.first);
    }

    before = next;
  }
}
