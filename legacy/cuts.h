/* Proposes slips to cut out of a span, and scores the cycles that a cut leaves. */
#ifndef CUTS_H
#define CUTS_H

#include "span.h"

#define MAX_SLIPS 12 /* that are near each other, and so cut out together */
#define MAX_CUTS 4   /* one of long slips and one that has brief ones too, for each side */

/* Some parts of a span that may be slips to about the same potential, in order. */
typedef struct {
  size_t count;
  range slips[MAX_SLIPS];
  int is_brief; /* whether they may be as brief as a spike */
  int cost;     /* how many cycles the cut would lose, if they are really periods */
  double least_jump;
} cut;

/* Lists up to MAX_CUTS cuts that are worth a trial, by the potentials alone. Returns how many. */
size_t propose_cuts(span near, cut *cuts);

/* The piece of a span before one of a cut's slips, or after them all if `place` is their count. */
span piece_of(span near, const cut *tried, size_t place);

/* Whether a piece is too flat to have a plain cycle. */
int is_flat(span piece);

/* How well a marked span shows an interrupter between a cut's slips. */
long score_cycles(span near, const cut *tried);

/* Whether a score comes to a plain cycle, and to one for each that the cut may lose. */
int covers_cost(long score, const cut *tried);

#endif
