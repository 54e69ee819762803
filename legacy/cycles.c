/* Stage 6. A cycle is an on run, an off run and the start of another on run. This finds those, and
 * chooses the sample to read in each of the first two. */
#include "runs.h"
#include "stages.h"

/* Ends a run before its kick, and returns whether that leaves a sample to read after the edge. */
static int drop_kick(const unsigned char *faults, run *period) {
  while (period->last > period->first && faults[period->last] == KICK) period->last--;
  return period->last > period->first;
}

/* The latest sample of a run that is worth reading: the last within three quarters of its time,
 * since those after it may be on the slope of the next edge. It is never the run's first. */
static size_t latest_reading(const int64_t *times, const run *period) {
  int64_t quarter = (times[period->last] - times[period->first] + 3) / 4;
  size_t at = period->last;

  while (at > period->first + 1 && times[period->last] - times[at] < quarter) at--;
  return at;
}

static size_t off_reading(const int64_t *times, const run *off, int64_t off_delay) {
  size_t at = off->first + 1, latest = latest_reading(times, off);
  while (at < latest && times[at] - times[off->first] < off_delay) at++;
  return at;
}

int read_cycle(const int64_t *times, const unsigned char *states, const unsigned char *faults,
               size_t from, size_t end, int64_t off_delay, ws_cycle *cycle) {
  run on = {0, 0, UNKNOWN}, off = {0, 0, UNKNOWN}, next;

  /* A glitch splits a period into two runs, and may have a spike of its own. So the readings come
   * from the two runs beside the switch-off edge: the last on run, and the first off run. */
  while (next_steady_run(times, states, &from, end, &next)) {
    if (next.state == OFF) {
      if (on.state == ON && off.state != OFF) off = next;
    } else if (next.state == ON && off.state == OFF && drop_kick(faults, &on) &&
               drop_kick(faults, &off)) {
      cycle->start = on.first;
      cycle->on = latest_reading(times, &on);
      cycle->off_edge = off.first;
      cycle->off = off_reading(times, &off, off_delay);
      cycle->next_edge = next.first;
      cycle->on_is_outlier = faults[cycle->on] == OUTLIER;
      cycle->off_is_outlier = faults[cycle->off] == OUTLIER;
      return 1;
    } else {
      on = next;
      off.state = UNKNOWN;
    }
  }

  return 0;
}
