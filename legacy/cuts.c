#include "cuts.h"

#include <math.h>

#include "levels.h"
#include "runs.h"

/* A slip lasts up to MAX_SLIP, which is 5 s and some room for smoothing. Spikes may go further than
 * it does, but don't stay there for LONG_SLIP_HOLD. Both times are in microseconds. */
#define MAX_SLIP 5250000
#define LONG_SLIP_HOLD 200000

/* If the way from one extreme to the other is split into this many zones, a slip is in the last. */
#define ZONES 3

/* A slip jumps MIN_JUMP_SHARE of that way. But the other extreme may be a slip too, so it will do
 * to jump MIN_JUMP_FROM_MEDIAN of the way from the median. */
#define MIN_JUMP_SHARE 0.5
#define MIN_JUMP_FROM_MEDIAN 0.8

/* Brief slips have to go this share further than the long ones, or they would give the same cut. */
#define MIN_FURTHER_SHARE 0.5

/* MIN_REGULAR or more are really periods, if their longest interval is within REGULAR_RATIO of
 * their shortest, and no longer than MAX_REGULAR_INTERVAL. */
#define MIN_REGULAR 3
#define REGULAR_RATIO 1.1
#define MAX_REGULAR_INTERVAL (MIN_STRETCH + MAX_SLIP)

/* Cutting out a real period can leave flicker, hum or a spike that passes for a cycle. So only a
 * plain cycle shows that a cut was right. These come from trials on logs with no slip. */
#define MIN_PLAIN_STEP 16000.0  /* microvolts */
#define MIN_PLAIN_PERIOD 150000 /* microseconds */
#define MIN_PLAIN_SAMPLES 3     /* in an on period */
#define MAX_PLAIN_SHARE 0.9     /* of a slip's jump */

/* A piece is flat if all that it stays at for FLAT_HOLD spans less than FLAT_SPREAD. */
#define FLAT_HOLD (2 * MIN_HOLD)
#define FLAT_SPREAD (MIN_PLAIN_STEP / 2)

/* How much a cycle says for a cut. One whose on period the cut leaves short only breaks a tie. */
enum score { DOUBTFUL = -4, CUT_SHORT = 1, PLAIN = 4 };

/* About the furthest that the potential goes on one state's side, and then stays for `hold`. */
static double furthest_held(span samples, enum state side, int64_t hold) {
  double furthest = side == OFF ? -INFINITY : INFINITY, innermost = 0;
  size_t first = 0, i;

  for (i = 0; i < samples.count; i++) {
    double potential = (double)samples.potentials[i];
    if (height_of(potential, furthest, side) <= 0) {
      first = i + 1;
      continue;
    }

    if (i == first || height_of(potential, innermost, side) < 0) innermost = potential;
    if (samples.times[i] - samples.times[first] >= hold) {
      furthest = innermost;
      first = i + 1;
    }
  }

  return furthest;
}

/* How much of a change comes at once, and outlasts any spike. */
static double lasting_size(span samples, change moved) {
  return fmin(size_of_change(samples, moved, BESIDE_EDGE),
              size_of_change(samples, moved, PAST_SPIKE));
}

/* How far the potential jumps as a slip to one state's side begins or ends, whichever is more. */
static double jump_of(span near, range slip, enum state side) {
  change out = {{0, slip.first}, slip, side};
  change back = {slip, {slip.end, near.count}, side == ON ? OFF : ON};

  return fmax(slip.first == 0 ? 0 : lasting_size(near, out),
              slip.end == near.count ? 0 : lasting_size(near, back));
}

/* How many of a cut's slips touch neither end of the span. */
static int count_inside(span near, const cut *found) {
  int count = 0;
  size_t i;

  for (i = 0; i < found->count; i++) {
    count += found->slips[i].first > 0 && found->slips[i].end < near.count;
  }

  return count;
}

/* Whether the slips inside a span come as evenly as switches do, and as often. */
static int are_regular(span near, const cut *found) {
  const range *inside = found->slips + (found->slips[0].first == 0);
  double least = INFINITY, most = 0;
  int count = count_inside(near, found), i;

  for (i = 1; i < count; i++) {
    double interval = (double)(near.times[inside[i].first] - near.times[inside[i - 1].first]);
    least = fmin(least, interval);
    most = fmax(most, interval);
  }

  return count >= MIN_REGULAR && most <= fmin(REGULAR_RATIO * least, MAX_REGULAR_INTERVAL);
}

/* An off period at an end is in no cycle, so it costs nothing. But what is more negative for most
 * of the time is likely to be the on level, and then the ends count too. */
static int cost_of(span near, const cut *found, enum state side) {
  size_t cut_out = 0, i;

  for (i = 0; i < found->count; i++) cut_out += found->slips[i].end - found->slips[i].first;
  return side == ON && cut_out > near.count - cut_out ? (int)found->count
                                                      : count_inside(near, found);
}

/* Lists the parts of a span that stay for `hold` in the last zone of the way from `base` to
 * `furthest`. Returns whether there are some, and they are few, short, sudden and irregular. */
static int list_slips(span near, double base, double furthest, int64_t hold, cut *found) {
  double bound = furthest - (furthest - base) / ZONES;
  enum state side = furthest > base ? OFF : ON;
  size_t first, end;

  *found = (cut){.is_brief = hold < LONG_SLIP_HOLD, .least_jump = INFINITY};
  for (first = 0; first < near.count; first = end + 1) {
    end = first;
    while (end < near.count && height_of((double)near.potentials[end], bound, side) > 0) end++;
    if (end == first || near.times[end - 1] - near.times[first] < hold) continue;

    if (found->count == MAX_SLIPS || near.times[end - 1] - near.times[first] > MAX_SLIP) return 0;
    found->slips[found->count++] = (range){first, end};
    found->least_jump = fmin(found->least_jump, jump_of(near, (range){first, end}, side));
  }

  if (found->count == 0 || are_regular(near, found)) return 0;
  found->cost = cost_of(near, found, side);
  return found->least_jump >= MIN_JUMP_SHARE * fabs(furthest - base) ||
         found->least_jump >=
           MIN_JUMP_FROM_MEDIAN * fabs(furthest - median(near.potentials, near.count));
}

/* Whether an extreme is far enough beyond the last one that was `listed` to be worth a cut. */
static int goes_further(double furthest, double listed, double base, enum state side) {
  return height_of(furthest, listed, side) >=
         fmax(MIN_PLAIN_STEP, MIN_FURTHER_SHARE * fabs(listed - base));
}

size_t propose_cuts(span near, cut *cuts) {
  double low = furthest_held(near, ON, LONG_SLIP_HOLD);
  double high = furthest_held(near, OFF, LONG_SLIP_HOLD);
  size_t count = 0;
  enum state side;

  if (!isfinite(low)) return 0; /* The span is too short for anything to stay. */
  for (side = ON; side <= OFF; side++) {
    double base = side == OFF ? low : high, listed = base;
    double lasting = side == OFF ? high : low, brief = furthest_held(near, side, MIN_HOLD);

    if (goes_further(lasting, listed, base, side) &&
        list_slips(near, base, lasting, LONG_SLIP_HOLD, &cuts[count])) {
      listed = lasting;
      count++;
    }
    if (goes_further(brief, listed, base, side) &&
        list_slips(near, base, brief, MIN_HOLD, &cuts[count])) {
      count++;
    }
  }

  return count;
}

span piece_of(span near, const cut *tried, size_t place) {
  return part_of(near, place == 0 ? 0 : tried->slips[place - 1].end,
                 place == tried->count ? near.count : tried->slips[place].first);
}

int is_flat(span piece) {
  return furthest_held(piece, OFF, FLAT_HOLD) - furthest_held(piece, ON, FLAT_HOLD) < FLAT_SPREAD;
}

static int is_plain_on_period(span piece, run on) {
  return on.last + 1 - on.first >= MIN_PLAIN_SAMPLES &&
         piece.times[on.last] - piece.times[on.first] >= MIN_PLAIN_PERIOD;
}

static enum score score_cycle(span piece, run on, run off, run next, double least_jump) {
  double step = fmin(size_of_change(piece, change_between(on, off), PAST_SPIKE),
                     size_of_change(piece, change_between(off, next), PAST_SPIKE));

  if (step < MIN_PLAIN_STEP || step > MAX_PLAIN_SHARE * least_jump) return DOUBTFUL;
  if (piece.times[next.first] - piece.times[off.first] < MIN_PLAIN_PERIOD) return DOUBTFUL;
  if (is_plain_on_period(piece, on) && is_plain_on_period(piece, next)) return PLAIN;
  if (piece.times[on.first] - piece.times[0] < MIN_HOLD) return CUT_SHORT;
  return piece.times[piece.count - 1] - piece.times[next.last] < MIN_HOLD ? CUT_SHORT : DOUBTFUL;
}

long score_cycles(span near, const cut *tried) {
  size_t place, at;
  long score = 0;

  for (place = 0; place <= tried->count; place++) {
    span piece = piece_of(near, tried, place);
    run on = {0, 0, UNKNOWN}, off = on, next;
    for (at = 0; next_steady_run(piece.times, piece.states, &at, piece.count, &next); off = next) {
      if (on.state == ON && off.state == OFF && next.state == ON) {
        score += score_cycle(piece, on, off, next, tried->least_jump);
      }

      on = off;
    }
  }

  return score;
}

int covers_cost(long score, const cut *tried) {
  return score >= PLAIN && score >= PLAIN * tried->cost;
}
