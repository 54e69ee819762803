// Says which cycles may be kept by hand, and what keeping one changes.

import ./measurements { Measurement }

// Whether the cycle is rejected, and that may be overruled.
pub fn can_be_kept(cycle: Measurement) -> Bool {
  not cycle.is_accepted() and cycle.verdict is not :off_in_spike and not cycle.may_be_mixed
}

// Whether the cycle may never enter an average, even by hand.
pub spec fn is_barred(cycle: Measurement) -> Bool {
  cycle.verdict is :off_in_spike or (cycle.may_be_mixed and cycle.verdict is not :accepted | :kept)
}

// Whether `cycle` is `judged`, with nothing changed but that it's kept if it was rejected and
// named.
pub spec fn follows_from(cycle: Measurement, judged: Measurement, is_named: Bool) -> Bool {
  if is_named and judged.verdict is not :accepted {
    cycle == Measurement { ..judged, verdict: :kept }
  } else {
    cycle == judged
  }
}
