/* The stages of the routine, in the order that they run. Each has a file of its own. */
#ifndef STAGES_H
#define STAGES_H

#include "span.h"
#include "wavesplit.h"

/* 1. partway.c copies the potentials, but where a slow log has one partway through an edge, writes
 * the nearer of its neighbors in its place. */
void sharpen_edges(span record, int64_t *sharpened);

/* 2. stretches.c marks each sample as on, off or unknown. Where it finds two levels, it writes
 * their step in `steps`, which has to start as zeros. Returns 0 if memory runs out. */
int mark_stretches(span record, float *steps);

/* 3. doubts.c leaves only those changes of state that are one switch at a known time. */
void unmark_doubtful_changes(span record, const float *steps);

/* 4. kicks.c gives the fault KICK to a period's last samples, if they are the next one's spike. */
void mark_kicks(span record, const float *steps);

/* Runs stages 1 to 4 on one sample or more, whatever marks they had. It is in wavesplit.c, and
 * returns 0 if memory runs out. */
int mark_uncut(span record);

/* 5. slips.c cuts out each slip that hides a cycle of a marked record, and runs mark_uncut again on
 * the pieces that are left. Returns 0 if memory runs out. */
int cut_out_slips(span record);

/* 6. cycles.c reads one cycle off the finished marks, as ws_next_cycle describes. */
int read_cycle(const int64_t *times, const unsigned char *states, const unsigned char *faults,
               size_t from, size_t end, int64_t off_delay, ws_cycle *cycle);

#endif
