/* Edges are found by level and not by slope, because a spike's recovery can be steeper and larger
 * than the step itself. Opening a waveform marks each sample as on or off, and a cycle is then
 * read from the runs of those marks.
 *
 * Wander moves both levels together, so it is followed and taken away before the samples are
 * marked. If it still carries the potential from one level to the other, it does so gradually, and
 * the run that follows is marked as unknown.
 *
 * In a slow log, a sample that was caught partway through an edge would pass for noise, or make the
 * edge look gradual. So before anything else, each such sample is moved to one of the levels.
 *
 * A spike that kicks against the step keeps the potential on its old side, so the edge is late and
 * the run before it ends in the kick. Those samples keep their marks, but are never read.
 *
 * A slipped lead can be taken for one of the levels, and so hide the real ones. If the record shows
 * more cycles without it, it is cut out, and the pieces on its two sides are marked afresh. */
#include "wavesplit.h"

#include <math.h>
#include <stdlib.h>
#include <string.h>

#include "levels.h"
#include "runs.h"
#include "stages.h"

/* A slip lasts up to MAX_SLIP, which is 5 s and some room for smoothing. Spikes may go further than
 * it does, but don't stay there for LONG_SLIP_HOLD. Both times are in microseconds. Up to MAX_SLIPS
 * that are near each other are cut out together. */
#define MAX_SLIP 5250000
#define LONG_SLIP_HOLD 200000
#define MAX_SLIPS 12
#define MAX_CUT_DEPTH 8

/* A record is searched this many microseconds at a time, along with as much again on each side. */
#define SLIP_REACH 60000000

/* Cutting out a real period can leave flicker, hum or a spike that passes for a cycle. So only a
 * plain cycle shows that a cut was right. These come from trials on logs with no slip. */
#define MIN_PLAIN_STEP 16000.0  /* microvolts */
#define MIN_PLAIN_PERIOD 150000 /* microseconds */
#define MAX_PLAIN_SHARE 0.9     /* of a slip's jump */

/* How much a cycle says for a cut. One whose on period the cut leaves short only breaks a tie. */
enum score { DOUBTFUL = -4, CUT_SHORT = 1, PLAIN = 4 };

struct ws_waveform {
  size_t count;
  int64_t *times;
  unsigned char *states, *faults;
};

/* The parts of a span that may be slips, in order. */
typedef struct {
  size_t count;
  int cost; /* how many cycles a cut would lose, if they are really periods */
  double least_jump;
  range items[MAX_SLIPS];
} slip_list;

int mark_uncut(span record) {
  int64_t *sharpened = malloc(record.count * sizeof *sharpened);
  float *steps = calloc(record.count, sizeof *steps);
  int has_memory = sharpened && steps;

  if (has_memory) {
    sharpen_edges(record, sharpened);
    record.potentials = sharpened;
    has_memory = mark_stretches(record, steps);
  }
  if (has_memory) {
    unmark_doubtful_changes(record, steps);
    mark_kicks(record, steps);
  }

  free(steps);
  free(sharpened);
  return has_memory;
}

/* The piece of a span before one of its slips, or after them all if `place` is their count. */
static span piece_of(span whole, const slip_list *slips, size_t place) {
  return part_of(whole, place == 0 ? 0 : slips->items[place - 1].end,
                 place == slips->count ? whole.count : slips->items[place].first);
}

/* About the furthest that the potential goes on one state's side, and then stays for `hold`. */
static double furthest_held(span samples, enum state side, int64_t hold) {
  double furthest = side == OFF ? -INFINITY : INFINITY, innermost = 0;
  size_t first = 0, i;

  for (i = 0; i < samples.count; i++) {
    double potential = (double)samples.potentials[i];
    if (height_of(potential, furthest, side) <= 0) {
      first = i + 1;
      continue;
    }

    if (i == first || height_of(potential, innermost, side) < 0) innermost = potential;
    if (samples.times[i] - samples.times[first] >= hold) {
      furthest = innermost;
      first = i + 1;
    }
  }

  return furthest;
}

/* How much of a change comes at once, and outlasts any spike. */
static double lasting_size(span samples, change moved) {
  return fmin(size_of_change(samples, moved, BESIDE_EDGE),
              size_of_change(samples, moved, PAST_SPIKE));
}

/* How far the potential jumps as a slip to one state's side begins or ends, whichever is more. */
static double jump_of(span near, range slip, enum state side) {
  change out = {{0, slip.first}, slip, side};
  change back = {slip, {slip.end, near.count}, side == ON ? OFF : ON};

  return fmax(slip.first == 0 ? 0 : lasting_size(near, out),
              slip.end == near.count ? 0 : lasting_size(near, back));
}

/* Whether three slips or more inside a span come as evenly as switches do, and as often. */
static int are_regular(span near, const slip_list *slips, int inside_count) {
  const range *inside = slips->items + (slips->items[0].first == 0);
  double least = INFINITY, most = 0;
  int i;

  for (i = 1; i < inside_count; i++) {
    double interval = (double)(near.times[inside[i].first] - near.times[inside[i - 1].first]);
    least = fmin(least, interval);
    most = fmax(most, interval);
  }

  return inside_count >= 3 && most <= fmin(1.1 * least, MIN_STRETCH + MAX_SLIP);
}

/* Lists the parts of a span that stay for `hold` in the last third of the way from `base` to
 * `furthest`. Returns whether there are some, and they are few, brief, sudden and irregular. */
static int list_slips(span near, double base, double furthest, int64_t hold, slip_list *slips) {
  double bound = furthest - (furthest - base) / 3;
  enum state side = furthest > base ? OFF : ON;
  size_t slipped = 0, first, end;
  int inside_count = 0;

  *slips = (slip_list){.least_jump = INFINITY};
  for (first = 0; first < near.count; first = end + 1) {
    end = first;
    while (end < near.count && height_of((double)near.potentials[end], bound, side) > 0) end++;
    if (end == first || near.times[end - 1] - near.times[first] < hold) continue;

    if (slips->count == MAX_SLIPS || near.times[end - 1] - near.times[first] > MAX_SLIP) return 0;
    inside_count += first > 0 && end < near.count;
    slips->items[slips->count++] = (range){first, end};
    slips->least_jump = fmin(slips->least_jump, jump_of(near, (range){first, end}, side));
    slipped += end - first;
  }

  /* An off period at an end is in no cycle. But what is more negative for most of the time is
   * likely to be the on level. */
  slips->cost = side == ON && 2 * slipped > near.count ? (int)slips->count : inside_count;
  if (slips->count == 0 || are_regular(near, slips, inside_count)) return 0;

  /* A slip jumps most of its way. `base` may be another slip, so the median will do instead. */
  return slips->least_jump >= fabs(furthest - base) / 2 ||
         slips->least_jump >= 0.8 * fabs(furthest - median(near.potentials, near.count));
}

static int is_plain_on_period(span piece, run on) {
  return on.last + 1 - on.first >= EDGE_SAMPLES &&
         piece.times[on.last] - piece.times[on.first] >= MIN_PLAIN_PERIOD;
}

static enum score score_cycle(span piece, run on, run off, run next, double least_jump) {
  double step = fmin(size_of_change(piece, change_between(on, off), PAST_SPIKE),
                     size_of_change(piece, change_between(off, next), PAST_SPIKE));

  if (step < MIN_PLAIN_STEP || step > MAX_PLAIN_SHARE * least_jump) return DOUBTFUL;
  if (piece.times[next.first] - piece.times[off.first] < MIN_PLAIN_PERIOD) return DOUBTFUL;
  if (is_plain_on_period(piece, on) && is_plain_on_period(piece, next)) return PLAIN;
  if (piece.times[on.first] - piece.times[0] < MIN_HOLD) return CUT_SHORT;
  return piece.times[piece.count - 1] - piece.times[next.last] < MIN_HOLD ? CUT_SHORT : DOUBTFUL;
}

/* How well a marked span shows an interrupter between its slips. */
static long score_cycles(span near, const slip_list *slips) {
  size_t place, at;
  long score = 0;

  for (place = 0; place <= slips->count; place++) {
    span piece = piece_of(near, slips, place);
    run on = {0, 0, UNKNOWN}, off = on, next;
    for (at = 0; next_steady_run(piece.times, piece.states, &at, piece.count, &next); off = next) {
      if (on.state == ON && off.state == OFF && next.state == ON) {
        score += score_cycle(piece, on, off, next, slips->least_jump);
      }

      on = off;
    }
  }

  return score;
}

static int mark_around_slips(span record, int depth);

/* Writes the score that a span would have if it were cut at these slips. Leaves its marks as they
 * are, and returns 0 if memory runs out. */
static int try_cutting(span near, const slip_list *slips, int depth, long *score) {
  size_t place;
  int is_marked = 1;

  near.states = calloc(2, near.count);
  if (!near.states) return 0;
  near.faults = near.states + near.count;
  for (place = 0; is_marked && place <= slips->count; place++) {
    span piece = piece_of(near, slips, place);
    int64_t hold = 2 * MIN_HOLD;
    double spread = furthest_held(piece, OFF, hold) - furthest_held(piece, ON, hold);

    /* A flat piece has no plain cycle. Skipping it saves time where real periods are tried. */
    if (spread >= MIN_PLAIN_STEP / 2) is_marked = mark_around_slips(piece, depth);
  }

  if (is_marked) *score = score_cycles(near, slips);
  free(near.states);
  return is_marked;
}

/* Lists the slips that hide the most cycles of a marked span, or none if no cycle is hidden.
 * Returns 0 if memory runs out. */
static int find_hiding_slips(span near, int depth, slip_list *found) {
  double low = furthest_held(near, ON, LONG_SLIP_HOLD);
  double high = furthest_held(near, OFF, LONG_SLIP_HOLD);
  long best = 0, score;
  enum state side;
  int is_brief;

  found->count = 0;
  for (side = ON; side <= OFF && isfinite(low); side++) {
    double base = side == OFF ? low : high, tried = base, furthest = side == OFF ? high : low;

    for (is_brief = 0; is_brief <= 1; is_brief++) {
      int64_t hold = is_brief ? MIN_HOLD : LONG_SLIP_HOLD;
      slip_list slips;

      if (is_brief) furthest = furthest_held(near, side, hold);

      /* What is little further than the last try would give the same cut. */
      if (height_of(furthest, tried, side) < fmax(MIN_PLAIN_STEP, fabs(tried - base) / 2)) continue;
      if (!list_slips(near, base, furthest, hold, &slips)) continue;
      tried = furthest;

      /* A slip to another potential may hide the same cycles, so a trial may cut once more. */
      if (!try_cutting(near, &slips, depth > 1 && !is_brief, &score)) return 0;
      if (score < PLAIN || score < PLAIN * slips.cost) continue;
      if (score > best && score > score_cycles(near, &slips)) {
        best = score;
        *found = slips;
      }
    }
  }

  return 1;
}

/* Marks a record, but leaves each slip that hides a cycle unknown. The pieces between those are
 * marked as records of their own, and may be cut in turn, `depth` times in all. Returns 0 if memory
 * runs out. */
static int mark_around_slips(span record, int depth) {
  size_t done = 0, first, end, i;

  if (record.count == 0) return 1;
  if (!mark_uncut(record)) return 0;
  for (first = 0; depth > 0 && first < record.count; first = end) {
    size_t from = index_before(record.times, done, first, SLIP_REACH);
    span near;
    slip_list slips;

    end = index_after(record, first, SLIP_REACH);
    near = part_of(record, from, index_after(record, end - 1, SLIP_REACH));
    if (!find_hiding_slips(near, depth, &slips)) return 0;
    for (i = 0; i < slips.count; i++) {
      size_t slip = from + slips.items[i].first;
      if (!mark_around_slips(part_of(record, done, slip), depth - 1)) return 0;
      done = from + slips.items[i].end;
      memset(record.states + slip, UNKNOWN, done - slip);

      /* The marks near here are out of date, so any slip there is left to the next piece. */
      end = index_after(record, done, 2 * SLIP_REACH);
    }
  }

  return done == 0 || mark_around_slips(part_of(record, done, record.count), depth - 1);
}

ws_waveform *ws_open(const int64_t *times, const int64_t *potentials, size_t count) {
  ws_waveform *waveform = calloc(1, sizeof *waveform);
  if (!waveform || count == 0) return waveform;

  waveform->count = count;
  waveform->times = malloc(count * sizeof *times);
  waveform->states = malloc(count);
  waveform->faults = malloc(count);
  if (!waveform->times || !waveform->states || !waveform->faults ||
      !mark_around_slips((span){count, times, potentials, waveform->states, waveform->faults},
                         MAX_CUT_DEPTH)) {
    ws_close(waveform);
    return NULL;
  }

  memcpy(waveform->times, times, count * sizeof *times);
  return waveform;
}

void ws_close(ws_waveform *waveform) {
  free(waveform->times);
  free(waveform->states);
  free(waveform->faults);
  free(waveform);
}

/* Ends a run before its kick, and returns whether that leaves a sample to read after the edge. */
static int drop_kick(const unsigned char *faults, run *period) {
  while (period->last > period->first && faults[period->last] == KICK) period->last--;
  return period->last > period->first;
}

/* The latest sample of a run that is worth reading: the last within three quarters of its time,
 * since those after it may be on the slope of the next edge. It is never the run's first. */
static size_t latest_reading(const int64_t *times, const run *period) {
  int64_t quarter = (times[period->last] - times[period->first] + 3) / 4;
  size_t at = period->last;

  while (at > period->first + 1 && times[period->last] - times[at] < quarter) at--;
  return at;
}

static size_t off_reading(const ws_waveform *waveform, const run *off, int64_t off_delay) {
  size_t at = off->first + 1, latest = latest_reading(waveform->times, off);
  while (at < latest && waveform->times[at] - waveform->times[off->first] < off_delay) at++;
  return at;
}

int ws_next_cycle(const ws_waveform *waveform, size_t from, size_t end, int64_t off_delay,
                  ws_cycle *cycle) {
  run on = {0, 0, UNKNOWN}, off = {0, 0, UNKNOWN}, next;

  if (end > waveform->count) end = waveform->count;

  /* A glitch splits a period into two runs, and may have a spike of its own. So the readings come
   * from the two runs beside the switch-off edge: the last on run, and the first off run. */
  while (next_steady_run(waveform->times, waveform->states, &from, end, &next)) {
    if (next.state == OFF) {
      if (on.state == ON && off.state != OFF) off = next;
    } else if (next.state == ON && off.state == OFF && drop_kick(waveform->faults, &on) &&
               drop_kick(waveform->faults, &off)) {
      cycle->start = on.first;
      cycle->on = latest_reading(waveform->times, &on);
      cycle->off_edge = off.first;
      cycle->off = off_reading(waveform, &off, off_delay);
      cycle->next_edge = next.first;
      cycle->on_is_outlier = waveform->faults[cycle->on] == OUTLIER;
      cycle->off_is_outlier = waveform->faults[cycle->off] == OUTLIER;
      return 1;
    } else {
      on = next;
      off.state = UNKNOWN;
    }
  }

  return 0;
}
