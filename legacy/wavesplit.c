/* Edges are found by level and not by slope, because a spike's recovery can be steeper and larger
 * than the step itself. Opening a waveform marks each sample, in stages 1 to 5, and each call for a
 * cycle is stage 6. stages.h declares them.
 *
 *   1. partway.c    moves a sample that was caught partway through an edge to one of the levels.
 *   2. stretches.c  marks each sample as on or off. levels.c finds those two levels, and if they
 *                   move, wander.c follows them between the points that anchors.c finds.
 *   3. doubts.c     unmarks each change that isn't one sudden switch.
 *   4. kicks.c      marks the spikes that kick against the step, so that they aren't read.
 *   5. slips.c      cuts out the times with the leads off, from those that cuts.c proposes.
 *   6. cycles.c     reads off the cycles, and chooses their samples.
 *
 * They share span.c, for the samples and their marks, and runs.c, for runs of equal marks. */
#include "wavesplit.h"

#include <stdlib.h>
#include <string.h>

#include "stages.h"

struct ws_waveform {
  size_t count;
  int64_t *times;
  unsigned char *states, *faults;
};

int mark_uncut(span record) {
  int64_t *sharpened = malloc(record.count * sizeof *sharpened);
  float *steps = calloc(record.count, sizeof *steps);
  int has_memory = sharpened && steps;

  if (has_memory) {
    sharpen_edges(record, sharpened);
    record.potentials = sharpened;
    has_memory = mark_stretches(record, steps);
  }
  if (has_memory) {
    unmark_doubtful_changes(record, steps);
    mark_kicks(record, steps);
  }

  free(steps);
  free(sharpened);
  return has_memory;
}

ws_waveform *ws_open(const int64_t *times, const int64_t *potentials, size_t count) {
  ws_waveform *waveform = calloc(1, sizeof *waveform);
  span record;

  if (!waveform || count == 0) return waveform;

  waveform->count = count;
  waveform->times = malloc(count * sizeof *times);
  waveform->states = malloc(count);
  waveform->faults = malloc(count);
  record = (span){count, times, potentials, waveform->states, waveform->faults};
  if (!waveform->times || !waveform->states || !waveform->faults || !mark_uncut(record) ||
      !cut_out_slips(record)) {
    ws_close(waveform);
    return NULL;
  }

  memcpy(waveform->times, times, count * sizeof *times);
  return waveform;
}

void ws_close(ws_waveform *waveform) {
  free(waveform->times);
  free(waveform->states);
  free(waveform->faults);
  free(waveform);
}

int ws_next_cycle(const ws_waveform *waveform, size_t from, size_t end, int64_t off_delay,
                  ws_cycle *cycle) {
  if (end > waveform->count) end = waveform->count;
  return read_cycle(waveform->times, waveform->states, waveform->faults, from, end, off_delay,
                    cycle);
}
