#include "span.h"

size_t index_after(span samples, size_t first, int64_t time) {
  size_t low = first, end = samples.count;

  while (low < end) {
    size_t middle = (low + end) / 2;
    if (samples.times[middle] - samples.times[first] < time) low = middle + 1;
    else end = middle;
  }

  return end;
}

size_t index_before(const int64_t *times, size_t first, size_t at, int64_t time) {
  size_t end = at;

  while (first < end) {
    size_t middle = (first + end) / 2;
    if (times[at] - times[middle] > time) first = middle + 1;
    else end = middle;
  }

  return first;
}

size_t sort_some(const int64_t *potentials, size_t count, double *sorted, size_t most) {
  size_t taken = count < most ? count : most, i, at;

  for (i = 0; i < taken; i++) {
    double potential = (double)potentials[i * count / taken];
    for (at = i; at > 0 && sorted[at - 1] > potential; at--) sorted[at] = sorted[at - 1];
    sorted[at] = potential;
  }

  return taken;
}

double median(const int64_t *potentials, size_t count) {
  double sorted[32];
  size_t taken = sort_some(potentials, count, sorted, sizeof sorted / sizeof *sorted);
  return (sorted[(taken - 1) / 2] + sorted[taken / 2]) / 2;
}
