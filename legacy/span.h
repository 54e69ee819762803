/* The samples of a record and their marks, which every stage works on. */
#ifndef SPAN_H
#define SPAN_H

#include <stddef.h>
#include <stdint.h>

enum state { UNKNOWN, ON, OFF };

enum fault {
  SOUND,
  KICK,    /* part of the next period's spike, and so never read */
  OUTLIER, /* over a step beyond the two levels, with the wander taken away */
  SLIP     /* cut out, and so in no cycle */
};

/* Consecutive samples of a record, with their marks. */
typedef struct {
  size_t count;
  const int64_t *times, *potentials;
  unsigned char *states, *faults;
} span;

/* The samples of a span from `first` up to `end`. */
typedef struct {
  size_t first, end;
} range;

static inline span part_of(span whole, size_t first, size_t end) {
  return (span){end - first, whole.times + first, whole.potentials + first, whole.states + first,
                whole.faults + first};
}

/* How far a potential is beyond the level of this state, away from the other level. */
static inline double height_of(double potential, double level, enum state state) {
  return state == OFF ? potential - level : level - potential;
}

/* This runs for every sample, and fmin and fmax are calls. */
static inline double limit(double value, double most) {
  return value < -most ? -most : value > most ? most : value;
}

/* The first sample that is `time` or more after `first`, or the span's count if there is none. */
size_t index_after(span samples, size_t first, int64_t time);

/* The first sample from `first` on that is at most `time` before the one `at`. */
size_t index_before(const int64_t *times, size_t first, size_t at, int64_t time);

/* Sorts up to `most` of the potentials, taken at even intervals, and returns how many it took. */
size_t sort_some(const int64_t *potentials, size_t count, double *sorted, size_t most);

double median(const int64_t *potentials, size_t count);

#endif
