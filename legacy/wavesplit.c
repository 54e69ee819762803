/* Edges are found by level and not by slope, because a spike's recovery can be steeper and larger
 * than the step itself. Opening a waveform marks each sample as on or off, and a cycle is then
 * read from the runs of those marks.
 *
 * Wander moves both levels together, so it is followed and taken away before the samples are
 * marked. If it still carries the potential from one level to the other, it does so gradually, and
 * the run that follows is marked as unknown.
 *
 * In a slow log, a sample that was caught partway through an edge would pass for noise, or make the
 * edge look gradual. So before anything else, each such sample is moved to one of the levels.
 *
 * A spike that kicks against the step keeps the potential on its old side, so the edge is late and
 * the run before it ends in the kick. Those samples keep their marks, but are never read.
 *
 * A slipped lead can be taken for one of the levels, and so hide the real ones. If the record shows
 * more cycles without it, it is cut out, and the pieces on its two sides are marked afresh. */
#include "wavesplit.h"

#include <math.h>
#include <stdlib.h>
#include <string.h>

#include "runs.h"
#include "stages.h"

struct ws_waveform {
  size_t count;
  int64_t *times;
  unsigned char *states, *faults;
};

int mark_uncut(span record) {
  int64_t *sharpened = malloc(record.count * sizeof *sharpened);
  float *steps = calloc(record.count, sizeof *steps);
  int has_memory = sharpened && steps;

  if (has_memory) {
    sharpen_edges(record, sharpened);
    record.potentials = sharpened;
    has_memory = mark_stretches(record, steps);
  }
  if (has_memory) {
    unmark_doubtful_changes(record, steps);
    mark_kicks(record, steps);
  }

  free(steps);
  free(sharpened);
  return has_memory;
}

ws_waveform *ws_open(const int64_t *times, const int64_t *potentials, size_t count) {
  ws_waveform *waveform = calloc(1, sizeof *waveform);
  span record;

  if (!waveform || count == 0) return waveform;

  waveform->count = count;
  waveform->times = malloc(count * sizeof *times);
  waveform->states = malloc(count);
  waveform->faults = malloc(count);
  record = (span){count, times, potentials, waveform->states, waveform->faults};
  if (!waveform->times || !waveform->states || !waveform->faults || !mark_uncut(record) ||
      !cut_out_slips(record)) {
    ws_close(waveform);
    return NULL;
  }

  memcpy(waveform->times, times, count * sizeof *times);
  return waveform;
}

void ws_close(ws_waveform *waveform) {
  free(waveform->times);
  free(waveform->states);
  free(waveform->faults);
  free(waveform);
}

/* Ends a run before its kick, and returns whether that leaves a sample to read after the edge. */
static int drop_kick(const unsigned char *faults, run *period) {
  while (period->last > period->first && faults[period->last] == KICK) period->last--;
  return period->last > period->first;
}

/* The latest sample of a run that is worth reading: the last within three quarters of its time,
 * since those after it may be on the slope of the next edge. It is never the run's first. */
static size_t latest_reading(const int64_t *times, const run *period) {
  int64_t quarter = (times[period->last] - times[period->first] + 3) / 4;
  size_t at = period->last;

  while (at > period->first + 1 && times[period->last] - times[at] < quarter) at--;
  return at;
}

static size_t off_reading(const ws_waveform *waveform, const run *off, int64_t off_delay) {
  size_t at = off->first + 1, latest = latest_reading(waveform->times, off);
  while (at < latest && waveform->times[at] - waveform->times[off->first] < off_delay) at++;
  return at;
}

int ws_next_cycle(const ws_waveform *waveform, size_t from, size_t end, int64_t off_delay,
                  ws_cycle *cycle) {
  run on = {0, 0, UNKNOWN}, off = {0, 0, UNKNOWN}, next;

  if (end > waveform->count) end = waveform->count;

  /* A glitch splits a period into two runs, and may have a spike of its own. So the readings come
   * from the two runs beside the switch-off edge: the last on run, and the first off run. */
  while (next_steady_run(waveform->times, waveform->states, &from, end, &next)) {
    if (next.state == OFF) {
      if (on.state == ON && off.state != OFF) off = next;
    } else if (next.state == ON && off.state == OFF && drop_kick(waveform->faults, &on) &&
               drop_kick(waveform->faults, &off)) {
      cycle->start = on.first;
      cycle->on = latest_reading(waveform->times, &on);
      cycle->off_edge = off.first;
      cycle->off = off_reading(waveform, &off, off_delay);
      cycle->next_edge = next.first;
      cycle->on_is_outlier = waveform->faults[cycle->on] == OUTLIER;
      cycle->off_is_outlier = waveform->faults[cycle->off] == OUTLIER;
      return 1;
    } else {
      on = next;
      off.state = UNKNOWN;
    }
  }

  return 0;
}
