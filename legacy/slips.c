/* Stage 5. A slipped lead can be taken for one of the levels, and so hide the real ones. If the
 * record shows more cycles without it, it is cut out, and the pieces on its two sides are marked
 * afresh, as records of their own. That is one round, and each piece then gets another. */
#include <stdlib.h>
#include <string.h>

#include "cuts.h"
#include "stages.h"

/* A record is searched this many microseconds at a time, along with as much again on each side. */
#define SLIP_REACH 60000000

#define MAX_CUT_ROUNDS 8

/* A way to mark one piece in a trial. Like each function here that marks or tries anything, it
 * returns 0 if memory runs out. */
typedef int marker(span piece);

/* Writes the score that a span would have after a cut, and leaves its own marks as they are. */
static int try_cut(span near, const cut *tried, marker *mark_piece, long *score) {
  span trial = near;
  size_t place;
  int has_memory;

  trial.states = calloc(near.count, 1);
  trial.faults = calloc(near.count, 1);
  has_memory = trial.states && trial.faults;
  for (place = 0; has_memory && place <= tried->count; place++) {
    span piece = piece_of(trial, tried, place);

    /* Leaving a flat piece unknown saves time where real periods are tried. */
    if (!is_flat(piece)) has_memory = mark_piece(piece);
  }

  if (has_memory) *score = score_cycles(trial, tried);
  free(trial.states);
  free(trial.faults);
  return has_memory;
}

/* Finds the cut that brings out the most cycles of a marked span. It has no slips if no cycle is
 * hidden. Brief slips may well be spikes, so their trial only ever uses mark_uncut. */
static int find_best_cut(span near, marker *mark_piece, cut *best) {
  cut cuts[MAX_CUTS];
  size_t count = propose_cuts(near, cuts), i;
  long best_score = 0, score;

  best->count = 0;
  for (i = 0; i < count; i++) {
    const cut *tried = &cuts[i];

    if (!try_cut(near, tried, tried->is_brief ? mark_uncut : mark_piece, &score)) return 0;
    if (covers_cost(score, tried) && score > best_score && score > score_cycles(near, tried)) {
      best_score = score;
      *best = *tried;
    }
  }

  return 1;
}

/* Makes each slip that hides a cycle of a marked record unknown, and gives it the fault SLIP. */
static int mark_slips(span record, marker *mark_piece) {
  size_t done = 0, first, end, i;

  for (first = 0; first < record.count; first = end) {
    size_t from = index_before(record.times, done, first, SLIP_REACH);
    span near;
    cut best;

    end = index_after(record, first, SLIP_REACH);
    near = part_of(record, from, index_after(record, end - 1, SLIP_REACH));
    if (!find_best_cut(near, mark_piece, &best)) return 0;
    if (best.count == 0) continue;

    for (i = 0; i < best.count; i++) {
      span slip = part_of(near, best.slips[i].first, best.slips[i].end);
      memset(slip.states, UNKNOWN, slip.count);
      memset(slip.faults, SLIP, slip.count);
    }

    /* The marks near here are out of date, so any other slip there is left to the next round. */
    done = from + best.slips[best.count - 1].end;
    end = index_after(record, done, 2 * SLIP_REACH);
  }

  return 1;
}

static int has_slips(span record) { return memchr(record.faults, SLIP, record.count) != NULL; }

/* Finds the next piece between a record's slips, and moves `at` past it. Returns whether there is
 * one. */
static int next_piece(span record, size_t *at, span *piece) {
  size_t first = *at;
  const unsigned char *slip;

  while (first < record.count && record.faults[first] == SLIP) first++;
  slip = memchr(record.faults + first, SLIP, record.count - first);
  *at = slip ? (size_t)(slip - record.faults) : record.count;
  *piece = part_of(record, first, *at);
  return piece->count > 0;
}

/* Cuts a marked record for the last time. Neither its trials nor its pieces cut any further. */
static int cut_once(span record) {
  size_t at = 0;
  span piece;

  if (!mark_slips(record, mark_uncut)) return 0;
  if (!has_slips(record)) return 1;
  while (next_piece(record, &at, &piece)) {
    if (!mark_uncut(piece)) return 0;
  }

  return 1;
}

static int mark_and_cut_once(span piece) { return mark_uncut(piece) && cut_once(piece); }

/* Slips to two potentials may hide the same cycles, and then neither cut shows any by itself. So
 * while there is a round to come, each trial looks one cut ahead. */
static int cut_in_rounds(span record, int rounds) {
  size_t at = 0;
  span piece;

  if (rounds == 1) return cut_once(record);
  if (!mark_slips(record, mark_and_cut_once)) return 0;
  if (!has_slips(record)) return 1;
  while (next_piece(record, &at, &piece)) {
    if (!mark_uncut(piece) || !cut_in_rounds(piece, rounds - 1)) return 0;
  }

  return 1;
}

int cut_out_slips(span record) { return cut_in_rounds(record, MAX_CUT_ROUNDS); }
