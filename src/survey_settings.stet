// What the surveyor says about a survey, which each of its stations is measured by.

import ./mains
import ./samples

pub data Settings {
  spike_window: Duration,  // how long after an edge the samples are worthless
  off_delay: Duration,  // how long after its edge the routine aims to take an off reading
  off_period: Duration? = none,  // how long the interrupter is set to stay off
  min_step: samples.Millivolts? = none,  // the least step that a real cycle has
  mains: mains.Mains? = none,  // the frequency of the hum to smooth away
}

// The spike window that's used. A smoothed reading reaches back in time, so it has to wait longer.
pub fn Settings.window(self) -> Duration {
  claim result == @spike_window + (if @mains is none { 0ms } else { 25ms })

  if @mains is none { @spike_window } else { @spike_window + mains.lag }
}
