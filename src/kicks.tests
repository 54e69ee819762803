// Tries logs whose spikes kick against the step. What's right comes from the interrupter's
// schedule.
import ./mains { Mains }
import ./measurements { Settings, measure_record }
import ./samples { Millivolts, Sample }

table Logger | gap: Duration | mains: Mains? {
  european   | 1ms           | 50
  american   | 2ms           | 60
  quick      | 2ms           | none
  common     | 10ms          | none
}

type Length = Int where 150 <= it <= 3000  // of a period, in milliseconds
type Step = Int where 20 <= it <= 1000
type Height = Int where 34 <= it <= 300  // beyond the old level, in percent of the step
type Share = Int where 15 <= it <= 70    // of the shorter period, in percent

data Site { on_ms: Length, off_ms: Length, step: Step, height: Height, share: Share }

// A kick that filled much of both periods would look like a second interrupter that's late.
fn Site.kick_ms(self) -> Int {
  min(min(@on_ms, @off_ms) * @share / 100, max(@on_ms / 4, min(@on_ms * 2 / 5, 190)))
}

// Three cycles, with off at -870 mV. `kick` gives the percent of the step by which the potential
// is short of its new level, some milliseconds after a switch.
fn Site.record(self, gap: Duration, kick: fn(Int) -> F64) -> List<Sample> {
  period = @on_ms + @off_ms
  List.filled_by((3 * period + @on_ms) / gap.ms(), i => {
    (time, phase) = (i * gap.ms(), i * gap.ms() % period)
    percent = if phase >= @on_ms {
      -kick(phase - @on_ms)
    } else if time >= period {
      kick(phase) - 100.0
    } else {
      -100.0
    }

    microvolts = (10.0 * percent * F64(@step)).round().to_int() else panic("the kick is finite")
    Sample { time: i * gap, potential: Millivolts.units(microvolts - 870_000) }
  })
}

// Expects each accepted reading to come from its own period alone, past the real switch's spike.
// Returns how many cycles are accepted.
fn Site.count_sound(self, logger: Logger, spike_window: Duration, kick: fn(Int) -> F64) -> Int {
  record = @record(logger.gap, kick)
  settings = Settings { spike_window, off_delay: 1h, mains: logger.mains }
  accepted = measure_record(record, settings).filter(cycle => cycle.is_accepted())
  left = kick(spike_window.ms()) * F64(10 * @step)
  for cycle in accepted {
    phase = (cycle.off_edge_time + cycle.off.delay).ms() % (@on_ms + @off_ms)
    expect phase > @on_ms + spike_window.ms()
    expect F64((cycle.off.potential.units + 870_000).abs()) <= left
    expect F64((cycle.on.potential.units + 870_000 + 1000 * @step).abs()) <= left
  }

  accepted.size
}

test "no flat kick gets into an accepted reading, and a modest one costs no cycle" (site: Site) {
  logger = each(Logger.all)
  count = site.count_sound(logger, site.kick_ms() * 1ms, time => if time < site.kick_ms() {
    F64(100 + site.height)
  } else {
    0.0
  })

  if site.share <= 25 and site.height <= 90 { expect count == 3 }
}

test "nor does a kick that decays" (site: Site) {
  logger = each(Logger.all)

  // It still has its height after 10 ms, so smoothing leaves it that high.
  lag = F64(site.kick_ms()) / 3.0
  _ = site.count_sound(
    logger,
    site.kick_ms() * 1ms,
    time => F64(100 + site.height) * (F64(10 - time) / lag).exp(),
  )
}

test "a kick of twice the step that decays in 30 ms costs no cycle, with --mains or without" {
  site = Site { on_ms: 800, off_ms: 200, step: 300, height: 100, share: 40 }
  expect site.count_sound(each(Logger.all), 80ms, time => 200.0 * (F64(-time) / 30.0).exp()) == 3
}
