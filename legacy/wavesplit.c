/* Edges are found by level and not by slope, because a spike's recovery can be steeper and larger
 * than the step itself. Opening a waveform marks each sample as on or off, and a cycle is then
 * read from the runs of those marks.
 *
 * Wander moves both levels together, so it is followed and taken away before the samples are
 * marked. If it still carries the potential from one level to the other, it does so gradually, and
 * the run that follows is marked as unknown.
 *
 * In a slow log, a sample that was caught partway through an edge would pass for noise, or make the
 * edge look gradual. So before anything else, each such sample is moved to one of the levels.
 *
 * A spike that kicks against the step keeps the potential on its old side, so the edge is late and
 * the run before it ends in the kick. Those samples keep their marks, but are never read.
 *
 * A slipped lead can be taken for one of the levels, and so hide the real ones. If the record shows
 * more cycles without it, it is cut out, and the pieces on its two sides are marked afresh. */
#include "wavesplit.h"

#include <math.h>
#include <stdlib.h>
#include <string.h>

#include "cuts.h"
#include "runs.h"
#include "stages.h"

/* A record is searched this many microseconds at a time, along with as much again on each side. */
#define SLIP_REACH 60000000
#define MAX_CUT_DEPTH 8

struct ws_waveform {
  size_t count;
  int64_t *times;
  unsigned char *states, *faults;
};

int mark_uncut(span record) {
  int64_t *sharpened = malloc(record.count * sizeof *sharpened);
  float *steps = calloc(record.count, sizeof *steps);
  int has_memory = sharpened && steps;

  if (has_memory) {
    sharpen_edges(record, sharpened);
    record.potentials = sharpened;
    has_memory = mark_stretches(record, steps);
  }
  if (has_memory) {
    unmark_doubtful_changes(record, steps);
    mark_kicks(record, steps);
  }

  free(steps);
  free(sharpened);
  return has_memory;
}

static int mark_around_slips(span record, int depth);

/* Writes the score that a span would have if it were cut at these slips. Leaves its marks as they
 * are, and returns 0 if memory runs out. */
static int try_cutting(span near, const cut *slips, int depth, long *score) {
  size_t place;
  int is_marked = 1;

  near.states = calloc(2, near.count);
  if (!near.states) return 0;
  near.faults = near.states + near.count;
  for (place = 0; is_marked && place <= slips->count; place++) {
    span piece = piece_of(near, slips, place);

    /* A flat piece has no plain cycle. Skipping it saves time where real periods are tried. */
    if (!is_flat(piece)) is_marked = mark_around_slips(piece, depth);
  }

  if (is_marked) *score = score_cycles(near, slips);
  free(near.states);
  return is_marked;
}

/* Lists the slips that hide the most cycles of a marked span, or none if no cycle is hidden.
 * Returns 0 if memory runs out. */
static int find_hiding_slips(span near, int depth, cut *found) {
  cut cuts[MAX_CUTS];
  size_t count = propose_cuts(near, cuts), i;
  long best = 0, score;

  found->count = 0;
  for (i = 0; i < count; i++) {
    /* A slip to another potential may hide the same cycles, so a trial may cut once more. */
    if (!try_cutting(near, &cuts[i], depth > 1 && !cuts[i].is_brief, &score)) return 0;
    if (covers_cost(score, &cuts[i]) && score > best && score > score_cycles(near, &cuts[i])) {
      best = score;
      *found = cuts[i];
    }
  }

  return 1;
}

/* Marks a record, but leaves each slip that hides a cycle unknown. The pieces between those are
 * marked as records of their own, and may be cut in turn, `depth` times in all. Returns 0 if memory
 * runs out. */
static int mark_around_slips(span record, int depth) {
  size_t done = 0, first, end, i;

  if (record.count == 0) return 1;
  if (!mark_uncut(record)) return 0;
  for (first = 0; depth > 0 && first < record.count; first = end) {
    size_t from = index_before(record.times, done, first, SLIP_REACH);
    span near;
    cut slips;

    end = index_after(record, first, SLIP_REACH);
    near = part_of(record, from, index_after(record, end - 1, SLIP_REACH));
    if (!find_hiding_slips(near, depth, &slips)) return 0;
    for (i = 0; i < slips.count; i++) {
      size_t slip = from + slips.slips[i].first;
      if (!mark_around_slips(part_of(record, done, slip), depth - 1)) return 0;
      done = from + slips.slips[i].end;
      memset(record.states + slip, UNKNOWN, done - slip);

      /* The marks near here are out of date, so any slip there is left to the next piece. */
      end = index_after(record, done, 2 * SLIP_REACH);
    }
  }

  return done == 0 || mark_around_slips(part_of(record, done, record.count), depth - 1);
}

ws_waveform *ws_open(const int64_t *times, const int64_t *potentials, size_t count) {
  ws_waveform *waveform = calloc(1, sizeof *waveform);
  if (!waveform || count == 0) return waveform;

  waveform->count = count;
  waveform->times = malloc(count * sizeof *times);
  waveform->states = malloc(count);
  waveform->faults = malloc(count);
  if (!waveform->times || !waveform->states || !waveform->faults ||
      !mark_around_slips((span){count, times, potentials, waveform->states, waveform->faults},
                         MAX_CUT_DEPTH)) {
    ws_close(waveform);
    return NULL;
  }

  memcpy(waveform->times, times, count * sizeof *times);
  return waveform;
}

void ws_close(ws_waveform *waveform) {
  free(waveform->times);
  free(waveform->states);
  free(waveform->faults);
  free(waveform);
}

/* Ends a run before its kick, and returns whether that leaves a sample to read after the edge. */
static int drop_kick(const unsigned char *faults, run *period) {
  while (period->last > period->first && faults[period->last] == KICK) period->last--;
  return period->last > period->first;
}

/* The latest sample of a run that is worth reading: the last within three quarters of its time,
 * since those after it may be on the slope of the next edge. It is never the run's first. */
static size_t latest_reading(const int64_t *times, const run *period) {
  int64_t quarter = (times[period->last] - times[period->first] + 3) / 4;
  size_t at = period->last;

  while (at > period->first + 1 && times[period->last] - times[at] < quarter) at--;
  return at;
}

static size_t off_reading(const ws_waveform *waveform, const run *off, int64_t off_delay) {
  size_t at = off->first + 1, latest = latest_reading(waveform->times, off);
  while (at < latest && waveform->times[at] - waveform->times[off->first] < off_delay) at++;
  return at;
}

int ws_next_cycle(const ws_waveform *waveform, size_t from, size_t end, int64_t off_delay,
                  ws_cycle *cycle) {
  run on = {0, 0, UNKNOWN}, off = {0, 0, UNKNOWN}, next;

  if (end > waveform->count) end = waveform->count;

  /* A glitch splits a period into two runs, and may have a spike of its own. So the readings come
   * from the two runs beside the switch-off edge: the last on run, and the first off run. */
  while (next_steady_run(waveform->times, waveform->states, &from, end, &next)) {
    if (next.state == OFF) {
      if (on.state == ON && off.state != OFF) off = next;
    } else if (next.state == ON && off.state == OFF && drop_kick(waveform->faults, &on) &&
               drop_kick(waveform->faults, &off)) {
      cycle->start = on.first;
      cycle->on = latest_reading(waveform->times, &on);
      cycle->off_edge = off.first;
      cycle->off = off_reading(waveform, &off, off_delay);
      cycle->next_edge = next.first;
      cycle->on_is_outlier = waveform->faults[cycle->on] == OUTLIER;
      cycle->off_is_outlier = waveform->faults[cycle->off] == OUTLIER;
      return 1;
    } else {
      on = next;
      off.state = UNKNOWN;
    }
  }

  return 0;
}
