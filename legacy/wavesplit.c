/* Edges are found by level and not by slope, because a spike's recovery can be steeper and larger
 * than the step itself. Opening a waveform marks each sample as on or off, and a cycle is then
 * read from the runs of those marks.
 *
 * Wander moves both levels together, so it is followed and taken away before the samples are
 * marked. If it still carries the potential from one level to the other, it does so gradually, and
 * the run that follows is marked as unknown.
 *
 * In a slow log, a sample that was caught partway through an edge would pass for noise, or make the
 * edge look gradual. So before anything else, each such sample is moved to one of the levels.
 *
 * A spike that kicks against the step keeps the potential on its old side, so the edge is late and
 * the run before it ends in the kick. Those samples keep their marks, but are never read.
 *
 * A slipped lead can be taken for one of the levels, and so hide the real ones. If the record shows
 * more cycles without it, it is cut out, and the pieces on its two sides are marked afresh. */
#include "wavesplit.h"

#include <math.h>
#include <stdlib.h>
#include <string.h>

#include "levels.h"
#include "runs.h"
#include "stages.h"
#include "wander.h"

/* The levels have moved if over MAX_SIDE_SHARE of the samples in any STILL_TIME lie to one side of
 * theirs, by more than STILL_SLACK of the step. That is tried every STILL_HOP. */
#define STILL_TIME 2000000 /* microseconds */
#define STILL_HOP 500000   /* microseconds */
#define STILL_SLACK (1.0 / 32)
#define MAX_SIDE_SHARE 0.7

/* What lies over MIN_HIDDEN_HEIGHT steps above the threshold may be an off period, if it has one
 * sample in HIDDEN_RATIO, and that comes to MIN_HIDDEN_SAMPLES. */
#define MIN_HIDDEN_HEIGHT 2
#define HIDDEN_RATIO 16
#define MIN_HIDDEN_SAMPLES 4

/* A slip lasts up to MAX_SLIP, which is 5 s and some room for smoothing. Spikes may go further than
 * it does, but don't stay there for LONG_SLIP_HOLD. Both times are in microseconds. Up to MAX_SLIPS
 * that are near each other are cut out together. */
#define MAX_SLIP 5250000
#define LONG_SLIP_HOLD 200000
#define MAX_SLIPS 12
#define MAX_CUT_DEPTH 8

/* A record is searched this many microseconds at a time, along with as much again on each side. */
#define SLIP_REACH 60000000

/* Cutting out a real period can leave flicker, hum or a spike that passes for a cycle. So only a
 * plain cycle shows that a cut was right. These come from trials on logs with no slip. */
#define MIN_PLAIN_STEP 16000.0  /* microvolts */
#define MIN_PLAIN_PERIOD 150000 /* microseconds */
#define MAX_PLAIN_SHARE 0.9     /* of a slip's jump */

/* How much a cycle says for a cut. One whose on period the cut leaves short only breaks a tie. */
enum score { DOUBTFUL = -4, CUT_SHORT = 1, PLAIN = 4 };

struct ws_waveform {
  size_t count;
  int64_t *times;
  unsigned char *states, *faults;
};

/* The samples of a record from `first` up to `end`, and how many switches their levels showed. */
typedef struct {
  size_t first, end, switches;
} part;

/* The parts of a span that may be slips, in order. */
typedef struct {
  size_t count;
  int cost; /* how many cycles a cut would lose, if they are really periods */
  double least_jump;
  part items[MAX_SLIPS];
} slip_list;

/* Whether a stretch has no part in which most samples lie to one side of their level. Noise lies to
 * both sides, and a spike is too brief. */
static int levels_hold_still(span stretch, levels at) {
  size_t first, end = 0, i;

  for (first = 0; end < stretch.count; first = index_after(stretch, first, STILL_HOP)) {
    size_t above = 0, below = 0;
    end = index_after(stretch, first, STILL_TIME);
    for (i = first; i < end; i++) {
      double offset = offset_of((double)stretch.potentials[i], at);
      if (offset > STILL_SLACK * at.step) above++;
      if (offset < -STILL_SLACK * at.step) below++;
    }

    if ((above > below ? above : below) > MAX_SIDE_SHARE * (end - first)) return 0;
  }

  return 1;
}

/* Whether a marked stretch's two levels may both be the on level, before and after some wander. It
 * then shows a single switch, and the real off period lies far above, like a long spike. */
static int may_hide_off_period(span stretch, const double *sorted, levels at) {
  size_t high = stretch.count / HIDDEN_RATIO;

  return high >= MIN_HIDDEN_SAMPLES &&
         sorted[stretch.count - high] > at.threshold + MIN_HIDDEN_HEIGHT * at.step &&
         count_switches(stretch, at.step) == 1;
}

/* Marks a stretch of one sample or more by its own two levels, and returns those, with a step of 0
 * if there aren't two. Writes the `steadied` potentials that they are the levels of. `work` has
 * room for three times the stretch's samples. */
static levels mark_stretch(span stretch, double *work, double *steadied) {
  size_t count = stretch.count, i;
  levels fixed, moving, none = {0, 0};
  int has_fixed;

  for (i = 0; i < count; i++) work[i] = steadied[i] = (double)stretch.potentials[i];
  sort_all(work, count);
  has_fixed = find_levels(work, count, MEAN, MIN_CONTRAST, &fixed) ||
              find_levels(work, count, MIDRANGE, MIN_CONTRAST, &fixed);
  has_fixed = has_fixed && beats_chance(steadied, count, fixed, MIN_EVIDENCE);

  /* Levels that hold still are known exactly, and following them would only add error. */
  if (has_fixed) {
    mark_by_threshold(stretch, fixed);
    if (levels_hold_still(stretch, fixed) && share_held(stretch, fixed.step) > 0 &&
        !may_hide_off_period(stretch, work, fixed)) {
      return fixed.step >= MIN_STEP ? fixed : none;
    }
  }

  if (remove_wander(stretch, work, steadied, &moving) &&
      beats_chance(steadied, count, moving, MIN_MOVING_EVIDENCE)) {
    mark_steadied(stretch, steadied, moving);
    return moving;
  }

  /* Long spikes can hide the levels from every window, though the whole stretch shows them. */
  if (has_fixed && fixed.step >= MIN_STEP) {
    for (i = 0; i < count; i++) steadied[i] = (double)stretch.potentials[i];
    mark_steadied(stretch, steadied, fixed);
    return fixed;
  }

  return none;
}

/* Marks a part of the record by the levels of the samples `around` it, and writes their step for
 * each of its samples. It does neither unless those levels show more switches than the ones that
 * the part was marked by. Returns 0 if memory runs out. */
static int mark_part(span record, part *marked, part around, float *steps) {
  span stretch = part_of(record, around.first, around.end);
  double *work = malloc(4 * stretch.count * sizeof *work + stretch.count), *steadied;
  levels found;
  size_t switches, i;

  if (!work) return 0;
  stretch.states = (unsigned char *)(work + 4 * stretch.count);
  steadied = work + 3 * stretch.count;
  found = mark_stretch(stretch, work, steadied);
  switches = found.step == 0 ? 0 : count_switches(stretch, found.step);

  if (switches > marked->switches) {
    marked->switches = switches;
    for (i = marked->first; i < marked->end; i++) {
      double offset = offset_of(steadied[i - around.first], found);
      record.states[i] = stretch.states[i - around.first];
      record.faults[i] = fabs(offset) > found.step ? SLIPPED : SOUND;
      steps[i] = (float)found.step;
    }
  }

  free(work);
  return 1;
}

/* Where the switching starts or stops, a cycle may reach into a stretch that has no whole period,
 * and so shows its levels poorly or not at all. The nearer half of that stretch is marked again, by
 * the samples on both sides of the border. Returns 0 if memory runs out. */
static int mark_border(span record, part before, part after, float *steps) {
  part *weaker = before.switches < after.switches ? &before : &after;

  if (before.switches == after.switches || weaker->switches >= 2) return 1;
  before.first = index_after(part_of(record, 0, before.end), before.first, MIN_STRETCH / 2);
  after.end = index_after(record, after.first, MIN_STRETCH / 2);
  return mark_part(record, weaker, (part){before.first, after.end, 0}, steps);
}

/* The step can change, so the levels are found afresh for each stretch. The last stretch takes in
 * whatever is too short to be one. Returns 0 if memory runs out. */
static int mark_states(span record) {
  size_t count = record.count;
  float *steps = calloc(count, sizeof *steps);
  part before = {0, 0, 0}, next;

  if (!steps) return 0;
  memset(record.states, UNKNOWN, count);
  memset(record.faults, SOUND, count);
  for (; before.end < count; before = next) {
    next = (part){before.end, index_after(record, before.end, MIN_STRETCH), 0};
    if (next.end < count && record.times[count - 1] - record.times[next.end] < MIN_STRETCH) {
      next.end = count;
    }

    if (!mark_part(record, &next, next, steps) ||
        (next.first > 0 && !mark_border(record, before, next, steps))) {
      free(steps);
      return 0;
    }
  }

  unmark_doubtful_changes(record, steps);
  mark_kicks(record, steps);
  free(steps);
  return 1;
}

/* Returns 0 if memory runs out. */
static int mark_record(span record) {
  int64_t *sharpened = malloc(record.count * sizeof *sharpened);
  int is_marked;

  if (!sharpened) return 0;
  sharpen_edges(record, sharpened);
  record.potentials = sharpened;
  is_marked = mark_states(record);
  free(sharpened);
  return is_marked;
}

/* The piece of a span before one of its slips, or after them all if `place` is their count. */
static span piece_of(span whole, const slip_list *slips, size_t place) {
  return part_of(whole, place == 0 ? 0 : slips->items[place - 1].end,
                 place == slips->count ? whole.count : slips->items[place].first);
}

/* About the furthest that the potential goes on one state's side, and then stays for `hold`. */
static double furthest_held(span samples, enum state side, int64_t hold) {
  double furthest = side == OFF ? -INFINITY : INFINITY, innermost = 0;
  size_t first = 0, i;

  for (i = 0; i < samples.count; i++) {
    double potential = (double)samples.potentials[i];
    if (height_of(potential, furthest, side) <= 0) {
      first = i + 1;
      continue;
    }

    if (i == first || height_of(potential, innermost, side) < 0) innermost = potential;
    if (samples.times[i] - samples.times[first] >= hold) {
      furthest = innermost;
      first = i + 1;
    }
  }

  return furthest;
}

/* How much of a change comes at once, and outlasts any spike. */
static double lasting_change(span samples, run before, run after) {
  return fmin(change_between(samples, before, after, 1), change_between(samples, before, after, 4));
}

/* How far the potential jumps as a slip begins or ends, whichever is more. */
static double jump_of(span near, run slip) {
  enum state other = slip.state == ON ? OFF : ON;
  run before = {0, slip.first - 1, other}, after = {slip.last + 1, near.count - 1, other};

  return fmax(slip.first == 0 ? 0 : lasting_change(near, before, slip),
              after.first == near.count ? 0 : lasting_change(near, slip, after));
}

/* Whether three slips or more inside a span come as evenly as switches do, and as often. */
static int are_regular(span near, const slip_list *slips, int inside_count) {
  const part *inside = slips->items + (slips->items[0].first == 0);
  double least = INFINITY, most = 0;
  int i;

  for (i = 1; i < inside_count; i++) {
    double interval = (double)(near.times[inside[i].first] - near.times[inside[i - 1].first]);
    least = fmin(least, interval);
    most = fmax(most, interval);
  }

  return inside_count >= 3 && most <= fmin(1.1 * least, MIN_STRETCH + MAX_SLIP);
}

/* Lists the parts of a span that stay for `hold` in the last third of the way from `base` to
 * `furthest`. Returns whether there are some, and they are few, brief, sudden and irregular. */
static int list_slips(span near, double base, double furthest, int64_t hold, slip_list *slips) {
  double bound = furthest - (furthest - base) / 3;
  enum state side = furthest > base ? OFF : ON;
  size_t slipped = 0, first, end;
  int inside_count = 0;

  *slips = (slip_list){.least_jump = INFINITY};
  for (first = 0; first < near.count; first = end + 1) {
    end = first;
    while (end < near.count && height_of((double)near.potentials[end], bound, side) > 0) end++;
    if (end == first || near.times[end - 1] - near.times[first] < hold) continue;

    if (slips->count == MAX_SLIPS || near.times[end - 1] - near.times[first] > MAX_SLIP) return 0;
    inside_count += first > 0 && end < near.count;
    slips->items[slips->count++] = (part){first, end, 0};
    slips->least_jump = fmin(slips->least_jump, jump_of(near, (run){first, end - 1, side}));
    slipped += end - first;
  }

  /* An off period at an end is in no cycle. But what is more negative for most of the time is
   * likely to be the on level. */
  slips->cost = side == ON && 2 * slipped > near.count ? (int)slips->count : inside_count;
  if (slips->count == 0 || are_regular(near, slips, inside_count)) return 0;

  /* A slip jumps most of its way. `base` may be another slip, so the median will do instead. */
  return slips->least_jump >= fabs(furthest - base) / 2 ||
         slips->least_jump >= 0.8 * fabs(furthest - median(near.potentials, near.count));
}

static int is_plain_on_period(span piece, run on) {
  return on.last + 1 - on.first >= EDGE_SAMPLES &&
         piece.times[on.last] - piece.times[on.first] >= MIN_PLAIN_PERIOD;
}

static enum score score_cycle(span piece, run on, run off, run next, double least_jump) {
  double step = fmin(change_between(piece, on, off, 4), change_between(piece, off, next, 4));

  if (step < MIN_PLAIN_STEP || step > MAX_PLAIN_SHARE * least_jump) return DOUBTFUL;
  if (piece.times[next.first] - piece.times[off.first] < MIN_PLAIN_PERIOD) return DOUBTFUL;
  if (is_plain_on_period(piece, on) && is_plain_on_period(piece, next)) return PLAIN;
  if (piece.times[on.first] - piece.times[0] < MIN_HOLD) return CUT_SHORT;
  return piece.times[piece.count - 1] - piece.times[next.last] < MIN_HOLD ? CUT_SHORT : DOUBTFUL;
}

/* How well a marked span shows an interrupter between its slips. */
static long score_cycles(span near, const slip_list *slips) {
  size_t place, at;
  long score = 0;

  for (place = 0; place <= slips->count; place++) {
    span piece = piece_of(near, slips, place);
    run on = {0, 0, UNKNOWN}, off = on, next;
    for (at = 0; next_steady_run(piece.times, piece.states, &at, piece.count, &next); off = next) {
      if (on.state == ON && off.state == OFF && next.state == ON) {
        score += score_cycle(piece, on, off, next, slips->least_jump);
      }

      on = off;
    }
  }

  return score;
}

static int mark_around_slips(span record, int depth);

/* Writes the score that a span would have if it were cut at these slips. Leaves its marks as they
 * are, and returns 0 if memory runs out. */
static int try_cutting(span near, const slip_list *slips, int depth, long *score) {
  size_t place;
  int is_marked = 1;

  near.states = calloc(2, near.count);
  if (!near.states) return 0;
  near.faults = near.states + near.count;
  for (place = 0; is_marked && place <= slips->count; place++) {
    span piece = piece_of(near, slips, place);
    int64_t hold = 2 * MIN_HOLD;
    double range = furthest_held(piece, OFF, hold) - furthest_held(piece, ON, hold);

    /* A flat piece has no plain cycle. Skipping it saves time where real periods are tried. */
    if (range >= MIN_PLAIN_STEP / 2) is_marked = mark_around_slips(piece, depth);
  }

  if (is_marked) *score = score_cycles(near, slips);
  free(near.states);
  return is_marked;
}

/* Lists the slips that hide the most cycles of a marked span, or none if no cycle is hidden.
 * Returns 0 if memory runs out. */
static int find_hiding_slips(span near, int depth, slip_list *found) {
  double low = furthest_held(near, ON, LONG_SLIP_HOLD);
  double high = furthest_held(near, OFF, LONG_SLIP_HOLD);
  long best = 0, score;
  enum state side;
  int is_brief;

  found->count = 0;
  for (side = ON; side <= OFF && isfinite(low); side++) {
    double base = side == OFF ? low : high, tried = base, furthest = side == OFF ? high : low;

    for (is_brief = 0; is_brief <= 1; is_brief++) {
      int64_t hold = is_brief ? MIN_HOLD : LONG_SLIP_HOLD;
      slip_list slips;

      if (is_brief) furthest = furthest_held(near, side, hold);

      /* What is little further than the last try would give the same cut. */
      if (height_of(furthest, tried, side) < fmax(MIN_PLAIN_STEP, fabs(tried - base) / 2)) continue;
      if (!list_slips(near, base, furthest, hold, &slips)) continue;
      tried = furthest;

      /* A slip to another potential may hide the same cycles, so a trial may cut once more. */
      if (!try_cutting(near, &slips, depth > 1 && !is_brief, &score)) return 0;
      if (score < PLAIN || score < PLAIN * slips.cost) continue;
      if (score > best && score > score_cycles(near, &slips)) {
        best = score;
        *found = slips;
      }
    }
  }

  return 1;
}

/* Marks a record, but leaves each slip that hides a cycle unknown. The pieces between those are
 * marked as records of their own, and may be cut in turn, `depth` times in all. Returns 0 if memory
 * runs out. */
static int mark_around_slips(span record, int depth) {
  size_t done = 0, first, end, i;

  if (record.count == 0) return 1;
  if (!mark_record(record)) return 0;
  for (first = 0; depth > 0 && first < record.count; first = end) {
    size_t from = index_before(record.times, done, first, SLIP_REACH);
    span near;
    slip_list slips;

    end = index_after(record, first, SLIP_REACH);
    near = part_of(record, from, index_after(record, end - 1, SLIP_REACH));
    if (!find_hiding_slips(near, depth, &slips)) return 0;
    for (i = 0; i < slips.count; i++) {
      size_t slip = from + slips.items[i].first;
      if (!mark_around_slips(part_of(record, done, slip), depth - 1)) return 0;
      done = from + slips.items[i].end;
      memset(record.states + slip, UNKNOWN, done - slip);

      /* The marks near here are out of date, so any slip there is left to the next piece. */
      end = index_after(record, done, 2 * SLIP_REACH);
    }
  }

  return done == 0 || mark_around_slips(part_of(record, done, record.count), depth - 1);
}

ws_waveform *ws_open(const int64_t *times, const int64_t *potentials, size_t count) {
  ws_waveform *waveform = calloc(1, sizeof *waveform);
  if (!waveform || count == 0) return waveform;

  waveform->count = count;
  waveform->times = malloc(count * sizeof *times);
  waveform->states = malloc(count);
  waveform->faults = malloc(count);
  if (!waveform->times || !waveform->states || !waveform->faults ||
      !mark_around_slips((span){count, times, potentials, waveform->states, waveform->faults},
                         MAX_CUT_DEPTH)) {
    ws_close(waveform);
    return NULL;
  }

  memcpy(waveform->times, times, count * sizeof *times);
  return waveform;
}

void ws_close(ws_waveform *waveform) {
  free(waveform->times);
  free(waveform->states);
  free(waveform->faults);
  free(waveform);
}

/* Ends a run before its kick, and returns whether that leaves a sample to read after the edge. */
static int drop_kick(const unsigned char *faults, run *period) {
  while (period->last > period->first && faults[period->last] == KICK) period->last--;
  return period->last > period->first;
}

/* The latest sample of a run that is worth reading: the last within three quarters of its time,
 * since those after it may be on the slope of the next edge. It is never the run's first. */
static size_t latest_reading(const int64_t *times, const run *period) {
  int64_t quarter = (times[period->last] - times[period->first] + 3) / 4;
  size_t at = period->last;

  while (at > period->first + 1 && times[period->last] - times[at] < quarter) at--;
  return at;
}

static size_t off_reading(const ws_waveform *waveform, const run *off, int64_t off_delay) {
  size_t at = off->first + 1, latest = latest_reading(waveform->times, off);
  while (at < latest && waveform->times[at] - waveform->times[off->first] < off_delay) at++;
  return at;
}

int ws_next_cycle(const ws_waveform *waveform, size_t from, size_t end, int64_t off_delay,
                  ws_cycle *cycle) {
  run on = {0, 0, UNKNOWN}, off = {0, 0, UNKNOWN}, next;

  if (end > waveform->count) end = waveform->count;

  /* A glitch splits a period into two runs, and may have a spike of its own. So the readings come
   * from the two runs beside the switch-off edge: the last on run, and the first off run. */
  while (next_steady_run(waveform->times, waveform->states, &from, end, &next)) {
    if (next.state == OFF) {
      if (on.state == ON && off.state != OFF) off = next;
    } else if (next.state == ON && off.state == OFF && drop_kick(waveform->faults, &on) &&
               drop_kick(waveform->faults, &off)) {
      cycle->start = on.first;
      cycle->on = latest_reading(waveform->times, &on);
      cycle->off_edge = off.first;
      cycle->off = off_reading(waveform, &off, off_delay);
      cycle->next_edge = next.first;
      cycle->on_slipped = waveform->faults[cycle->on] == SLIPPED;
      cycle->off_slipped = waveform->faults[cycle->off] == SLIPPED;
      return 1;
    } else {
      on = next;
      off.state = UNKNOWN;
    }
  }

  return 0;
}
