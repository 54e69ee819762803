/* Wander moves both levels together. This follows it from one anchor to the next, and takes it
 * away, which leaves the steadied potentials. */
#ifndef WANDER_H
#define WANDER_H

#include "levels.h"

/* Room to work on a stretch of up to `capacity` samples. Each array has an item for each. */
typedef struct {
  size_t capacity;
  double *sorted, *steadied;             /* potentials */
  double *anchored, *forward, *backward; /* thresholds, from the anchors and from each pass */
  unsigned char *states;                 /* marks that the record may or may not take */
} workspace;

/* Writes each potential with its wander taken away to `work.steadied`, or NAN where the wander was
 * too fast to follow, and finds the levels of those. Returns 0 if there aren't two. */
int remove_wander(span stretch, workspace work, levels *found);

/* Marks a stretch by its steadied potentials. Where those stray from their level for longer than a
 * glitch, and not in the spike after an edge, the wander got away and a switch could be missed or
 * misplaced. So that part is unknown, from a little before it shows. */
void mark_steadied(span stretch, const double *steadied, levels at);

#endif
