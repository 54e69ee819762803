/* wavesplit: finds the interrupter cycles in a logged pipe potential.
 *
 * Times are in microseconds, and have to rise. Potentials are in microvolts. The routine knows
 * nothing about spike windows, so the caller has to judge the samples that it chooses. */
#ifndef WAVESPLIT_H
#define WAVESPLIT_H

#include <stddef.h>
#include <stdint.h>

typedef struct ws_waveform ws_waveform;

/* Sample indices, in rising order. An edge is the first sample that holds at the new level.
 *
 * `start` begins the last unbroken part of the on period, and counts as its edge. It is the
 * switch-on edge, unless the record starts later than that, or the period has a glitch, a slip or
 * fast wander in it. It is then the record's first sample, or the first one after that break. */
typedef struct {
  size_t start;
  size_t on;
  size_t off_edge;
  size_t off;
  size_t next_edge;
  int on_is_outlier, off_is_outlier; /* whether that reading is over a step beyond the two levels */
} ws_cycle;

/* Keeps no pointer to either array. Returns NULL if memory runs out. */
ws_waveform *ws_open(const int64_t *times, const int64_t *potentials, size_t count);
void ws_close(ws_waveform *waveform);

/* Finds the first cycle whose indices are all at least `from` and less than `end`, and returns 0
 * if there is none. To go on, pass its next_edge as `from`. The off sample is the first one that
 * is `off_delay` after its edge, or an earlier one if the off period is too short for that. */
int ws_next_cycle(const ws_waveform *waveform, size_t from, size_t end, int64_t off_delay,
                  ws_cycle *cycle);

#endif
