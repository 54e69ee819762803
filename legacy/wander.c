#include "wander.h"

#include <math.h>
#include <string.h>

#include "anchors.h"
#include "runs.h"

/* The fastest wander that is followed, in steps each second. It leaves room above the tenth that is
 * promised, since spikes and noise hold the following back. */
#define MAX_WANDER 0.25
#define SMOOTHING 0.1    /* seconds */
#define MAX_PAIR_GAP 0.4 /* seconds */

/* How long the potential may be away from its level, in microseconds: just after an edge, and at
 * any other time. In a slow log, the second also takes more than MIN_STRAY_SAMPLES. */
#define MAX_SPIKE 2000000
#define MAX_STRAY 400000
#define MIN_STRAY_SAMPLES 4

/* These are shares of the step. */
#define MAX_STRAY_SHARE 0.25 /* A sample that is further than this from its level is away. */
#define MAX_PASS_SPREAD 0.6  /* Passes that differ by more than this have lost the levels. */

/* Goes through a stretch in one direction, and moves the levels a little toward each sample. Writes
 * the threshold that each sample met, and leaves `at` where the levels ended. */
static void follow(span stretch, const double *anchored, int is_backward, levels *at,
                   double *thresholds) {
  size_t done, previous = is_backward ? stretch.count - 1 : 0;
  double last_offset = 0;

  for (done = 0; done < stretch.count; done++) {
    size_t i = is_backward ? stretch.count - 1 - done : done;
    double seconds = fabs((double)(stretch.times[i] - stretch.times[previous])) / 1e6;
    double most = MAX_WANDER * at->step * seconds, offset;

    /* Faster wander can leave on taken for off, until an anchor shows where the levels went. */
    if (fabs(anchored[i] - at->threshold) > at->step / 2) at->threshold = anchored[i];
    thresholds[i] = at->threshold;

    /* A sample that is far from both levels is a spike, and says nothing of them. */
    offset = offset_of((double)stretch.potentials[i], *at);
    if (fabs(offset) <= at->step / 2) {
      /* In a log that is quick enough to afford the lag, two offsets are averaged. Otherwise hum
       * that alternates would move the levels away from each next sample. */
      double pull = seconds < MAX_PAIR_GAP ? (offset + last_offset) / 2 : offset;
      at->threshold += limit(pull * seconds / (seconds + SMOOTHING), most);
      last_offset = offset;
    }

    previous = i;
  }
}

/* Copies the potentials, but where one overshoots a sudden change, writes the next in its place. */
static void flatten_spikes(span stretch, double step, int64_t *flattened) {
  const int64_t *potentials = stretch.potentials;
  size_t i;

  memcpy(flattened, potentials, stretch.count * sizeof *flattened);
  for (i = 1; i + 1 < stretch.count; i++) {
    double rise = (double)potentials[i + 1] - (double)flattened[i - 1];
    double excess = (double)potentials[i] - (double)potentials[i + 1];
    if (fabs(rise) > MIN_EDGE_SHARE * step && (rise > 0 ? excess : -excess) > step / 6) {
      flattened[i] = potentials[i + 1];
    }
  }
}

int remove_wander(span stretch, workspace work, levels *found) {
  size_t count = stretch.count, anchor_count, kept = 0, i;
  anchor anchors[MAX_WINDOWS];
  int64_t flattened[FEW_SAMPLES];
  levels at;

  anchor_count = find_anchors(stretch, anchors);

  /* Among few samples, one spike can sway a window's levels, or make a pass lose them. The rough
   * step is enough to tell the spikes by, and the rest of the work is done without them. */
  if (anchor_count > 0 && count < FEW_SAMPLES) {
    flatten_spikes(stretch, usual_step(anchors, anchor_count), flattened);
    stretch.potentials = flattened;
    anchor_count = find_anchors(stretch, anchors);
  }

  if (anchor_count == 0) return 0;
  at = anchors[0].found;
  at.step = usual_step(anchors, anchor_count);
  place_anchors(anchors, anchor_count, at.step, stretch, work.anchored);

  /* Each pass starts where the last one ended, so the first only finds where to start. */
  follow(stretch, work.anchored, 0, &at, work.forward);
  follow(stretch, work.anchored, 1, &at, work.backward);
  follow(stretch, work.anchored, 0, &at, work.forward);

  /* A pass lags behind the wander, and errs after each edge if the step is a little off. The two
   * directions do so in opposite ways, so their mean is true, unless one is a whole step out. */
  for (i = 0; i < count; i++) {
    double forward = work.forward[i], backward = work.backward[i];

    work.steadied[i] = NAN;
    if (fabs(forward - backward) > MAX_PASS_SPREAD * at.step) continue;
    work.steadied[i] = (double)stretch.potentials[i] - (forward + backward) / 2;
    work.sorted[kept++] = work.steadied[i];
  }

  sort_all(work.sorted, kept);
  return settle_levels(work.sorted, kept, 0, MIN_CONTRAST, found);
}

void mark_steadied(span stretch, const double *steadied, levels at) {
  size_t edge = 0, doubted = 0, i;
  double stray_time = 0; /* the time away from the levels, less the time at them */
  int in_spike = 0;

  for (i = 0; i < stretch.count; i++) {
    size_t previous = i == 0 ? 0 : i - 1;
    enum state state = state_of(steadied[i], at);
    double gap = fmin(stretch.times[i] - stretch.times[previous], MAX_STRAY / MIN_STRAY_SAMPLES);
    double offset = offset_of(steadied[i], at);
    int is_away = isnan(offset) || fabs(offset) > MAX_STRAY_SHARE * at.step;
    int overshoots = fabs(steadied[i] - at.threshold) > at.step / 2;

    stretch.states[i] = isnan(steadied[i]) ? UNKNOWN : state;
    if (i == 0 || state != state_of(steadied[previous], at)) {
      /* A spike dies away, so what lasts all through a longer period is wander. */
      if (in_spike && stretch.times[i] - stretch.times[edge] > 2 * MAX_STRAY) {
        memset(stretch.states + edge, UNKNOWN, i - edge);
      }

      edge = i;
      in_spike = 1;
    }

    in_spike = in_spike && is_away && stretch.times[i] - stretch.times[edge] <= MAX_SPIKE;
    if (in_spike && overshoots) continue;

    stray_time += is_away ? gap : -gap;
    if (stray_time > MAX_STRAY) {
      memset(stretch.states + doubted, UNKNOWN, i + 1 - doubted);
      stray_time = MAX_STRAY;
      doubted = i;
    } else if (stray_time <= 0) {
      stray_time = 0;
      while (stretch.times[i] - stretch.times[doubted] > MAX_STRAY) doubted++;
    }
  }
}
