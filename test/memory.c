/* Runs the C routine on records with uneven, extreme and awkwardly spaced times. memory.sh builds
 * this with the sanitizers, which see the overruns that a right answer can hide. */
#include <stdio.h>
#include <stdlib.h>

#include "wavesplit.h"

#define RECORDS 26000
#define SLIPPED_RECORDS 6000
#define MAX_SAMPLES 1500
#define LATEST ((int64_t)1 << 61) /* further from 0 than any time that the reader accepts */
#define COUNT_OF(array) (sizeof array / sizeof *array)

/* Each of the routine's own limits, in microseconds, and gaps far to either side of them. */
static const int64_t gaps[] = {1,      1000,    10000,   50000,   100000,  150000,   200000,
                               250000, 400000,  500000,  1000000, 2000000, 4000000,  15000000,
                               30000000, 60000000, 86400000000, LATEST / 2};
static const int64_t starts[] = {0, -1, -45000000, 1800000000000000, -LATEST};
static const int64_t steps[] = {0, 4500, 5000, 100000, 300000, INT64_MAX / 8};

static uint64_t state;

static uint64_t below(uint64_t limit) {
  state = state * 6364136223846793005u + 1442695040888963407u;
  return (state >> 11) % limit;
}

static int64_t any_gap(size_t kinds) {
  int64_t gap = gaps[below(kinds)] + (int64_t)below(3) - 1;
  return gap < 1 ? 1 : gap;
}

/* A logger that now and then changes its rate, pauses or jitters. Returns how many times fit. */
static size_t draw_times(int64_t *times, size_t count) {
  int64_t usual = any_gap(12), time = starts[below(COUNT_OF(starts))];
  uint64_t calm = 1 + below(200);
  int jitters = below(2);
  size_t i;

  for (i = 0; i < count && time <= LATEST; i++) {
    times[i] = time;
    if (below(calm) == 0) usual = any_gap(12);
    if (below(calm) == 0) time += any_gap(COUNT_OF(gaps));
    else time += jitters ? 1 + (int64_t)below(2 * usual) : usual;
  }

  return i;
}

/* The most windows that one stretch can have: two spans of just under 30 s, with a pause between. */
static size_t fullest_stretch(int64_t *times) {
  int64_t gap = below(2) ? 50000 : 125000, pause = any_gap(COUNT_OF(gaps));
  size_t half = 30000000 / gap, i;

  for (i = 0; i < 2 * half; i++) times[i] = (int64_t)i * gap + (i < half ? 0 : pause);
  return 2 * half;
}

/* An interrupter with spikes or sloped edges, under wander and noise. A few potentials are at the
 * ends of the range. */
static void draw_potentials(int64_t *potentials, size_t count) {
  int64_t step = steps[below(COUNT_OF(steps))], noise = step >> below(12), wander = 0, pace = 0;
  size_t on = 1 + below(below(2) ? 8 : 80), off = 1 + below(below(2) ? 8 : 30), i;
  int spikes = below(2), wanders = below(3), is_wild = below(8) == 0, slopes = below(2);

  for (i = 0; i < count; i++) {
    size_t phase = i % (on + off);
    int64_t level = phase < on ? 0 : step;
    if (spikes && (phase == 0 || phase == on)) level += phase == 0 ? -step : step;
    else if (slopes && (phase == 0 || phase == on)) level = step / 2;
    if (wanders && below(40) == 0) pace = step / 1000 * ((int64_t)below(41) - 20);
    if (llabs(wander + pace) < INT64_MAX / 4) wander += pace;

    potentials[i] = level + wander + (int64_t)below(noise + 1);
    if (is_wild && below(20) == 0) potentials[i] = below(2) ? INT64_MIN : INT64_MAX;
  }
}

/* Leads that are off for a while, perhaps at an end of the record, or again and again. */
static void draw_slips(int64_t *potentials, size_t count) {
  static const int64_t readings[] = {1000000, -2000000, INT64_MAX, INT64_MIN};
  size_t slips = below(below(4) ? 3 : 16), kinds = 1 + below(COUNT_OF(readings)), end, length;

  while (slips-- > 0) {
    int64_t reading = readings[below(kinds)];
    for (length = 1 + below(40), end = below(count + length); length > 0 && end > 0; length--) {
      if (--end < count) potentials[end] = reading;
    }
  }
}

static int lies_in(ws_cycle cycle, size_t from, size_t end) {
  return from <= cycle.start && cycle.start < cycle.on && cycle.on < cycle.off_edge &&
         cycle.off_edge < cycle.off && cycle.off < cycle.next_edge && cycle.next_edge < end;
}

int main(void) {
  static int64_t drawn[MAX_SAMPLES];
  int record, with_cycles = 0;

  for (record = 0; record < RECORDS; record++) {
    size_t count, from = 0, i;
    int64_t *times, *potentials;
    ws_waveform *waveform;
    ws_cycle cycle;

    state = record;
    if (record % 50 == 0) count = fullest_stretch(drawn);
    else count = draw_times(drawn, below(below(4) ? 260 : MAX_SAMPLES));

    /* These have no room to spare, so that reading one item too far is caught. */
    times = malloc(count * sizeof *times);
    potentials = malloc(count * sizeof *potentials);
    for (i = 0; i < count; i++) times[i] = drawn[i];
    draw_potentials(potentials, count);
    if (record >= RECORDS - SLIPPED_RECORDS) draw_slips(potentials, count);
    waveform = ws_open(times, potentials, count);
    free(times);
    free(potentials);

    for (; ws_next_cycle(waveform, from, count, any_gap(COUNT_OF(gaps)), &cycle);
         from = cycle.next_edge) {
      if (!lies_in(cycle, from, count)) {
        printf("record %d has a cycle whose indices are out of order\n", record);
        return 1;
      }
    }

    with_cycles += from > 0;
    ws_close(waveform);
  }

  /* Records with no cycles leave most of the routine untried. */
  printf("%d of %d records had cycles\n", with_cycles, RECORDS);
  return with_cycles < RECORDS / 4;
}
