/* The stages of the routine, in the order that they run. Each has a file of its own. */
#ifndef STAGES_H
#define STAGES_H

#include "span.h"

/* 1. partway.c copies the potentials, but where a slow log has one partway through an edge, writes
 * the nearer of its neighbors in its place. */
void sharpen_edges(span record, int64_t *sharpened);

/* 3. doubts.c leaves only those changes of state that are one switch at a known time. */
void unmark_doubtful_changes(span record, const float *steps);

/* 4. kicks.c gives the fault KICK to a period's last samples, if they are the next one's spike. */
void mark_kicks(span record, const float *steps);

#endif
