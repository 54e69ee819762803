/* Where the levels wander, only a short window can show them. Each window that has a switch in it
 * is an anchor, which gives the step, and where the levels were at that time. */
#ifndef ANCHORS_H
#define ANCHORS_H

#include "levels.h"

#define WINDOW_HOP 1000000 /* microseconds from one window to the next */
#define MAX_WINDOWS (2 * MIN_STRETCH / WINDOW_HOP) /* The last stretch may take in another. */

typedef struct {
  levels found;
  size_t middle; /* an index into the stretch */
  double held;   /* the share of the window that is spent at its rarer level */
} anchor;

/* Lists the windows that have a switch in them, and returns how many there are. It leaves the
 * stretch's marks in any state. */
size_t find_anchors(span stretch, anchor *anchors);

/* The mean of the steps that are like the median. Wander adds to the step at one edge what it takes
 * away at the next, so the median itself won't do. */
double usual_step(const anchor *anchors, size_t count);

/* Writes the threshold at the middle of each anchor that shows the step well, and NAN elsewhere. */
void place_anchors(const anchor *anchors, size_t count, double step, span stretch,
                   double *anchored);

#endif
