// The C side of splitter.stet, which passes each call on to the older routine.
// files: legacy
// cc: -Ilegacy legacy/anchors.c legacy/cuts.c legacy/cycles.c legacy/doubts.c legacy/kicks.c
// cc: legacy/levels.c legacy/partway.c legacy/runs.c legacy/slips.c legacy/span.c
// cc: legacy/stretches.c legacy/wander.c legacy/wavesplit.c -lm
//
// The stages call each other's small helpers so often that those have to be inlined across files.
// cc: -flto
#include <stdio.h>
#include <stdlib.h>
#include "stet.h"
#include "wavesplit.h"

static Waveform *splitter_Waveform_load(DurationList times, IntSlice microvolts) {
  ws_waveform *waveform = ws_open(times.data, microvolts.data, times.size);
  if (!waveform) {
    fputs("there isn't enough memory for the record\n", stderr);
    abort();
  }

  return (Waveform *)waveform;
}

static CycleOrNone splitter_Waveform_next_cycle(Waveform *self, int64_t from, int64_t end,
                                                Duration off_delay) {
  ws_cycle found;
  if (!ws_next_cycle((ws_waveform *)self, from, end, off_delay, &found)) return (CycleOrNone){0};

  Cycle cycle = {
    .start = found.start,
    .on = found.on,
    .off_edge = found.off_edge,
    .off = found.off,
    .next_edge = found.next_edge,
    .on_is_outlier = found.on_is_outlier,
    .off_is_outlier = found.off_is_outlier,
  };
  return (CycleOrNone){.is_some = true, .value = cycle};
}

static void splitter_free_Waveform(Waveform *self) { ws_close((ws_waveform *)self); }
