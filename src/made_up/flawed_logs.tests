// Logs of a steady interrupter, with one flaw each.
import ../samples { Millivolts }
import ./faults { with_noise }
import ./rigs { CycleCount, Rig }
import ./waves { decaying, held, interrupted, scheduled_edges }

pub type FlawedRig = Rig
  where it is :fast | :brisk | :common | :dense | :resting | :four_a_second | :long_even

pub type Flaw = clean | spike | ringing | sloped_edges | glitch | noise

pub data FlawedLog {
  rig: FlawedRig,
  flaw: Flaw,
  starts_off: Bool,
  cycle_count: CycleCount,
  seed: u8,
}

fn FlawedLog.periods(self) -> List<Int> { @rig.periods(@cycle_count, @starts_off) }

// What would be logged with no wander. The step is 300 mV.
pub fn FlawedLog.millivolts(self) -> List<Millivolts> {
  plain = interrupted(@periods())
  earlier = List.filled(2, plain[0]) + plain
  match @flaw {
    :clean => plain
    :spike => interrupted(@periods(), spike: decaying(400))
    :ringing => List.filled_by(plain.size, i => plain[i] + earlier[i] - earlier[i + 1])
    :sloped_edges => List.filled_by(
      plain.size,
      i => Millivolts.units((plain[i] + earlier[i] + earlier[i + 1]).units / 3),
    )
    :glitch => List.filled_by(plain.size, i => {
      is_glitch = i % (@rig.on + @rig.off) == (if @starts_off { @rig.off } else { 0 }) + @rig.on / 2
      if is_glitch { -900 } else { plain[i] }
    })
    :noise => with_noise(plain, @seed, 30)
  }
}

// The edges of each whole cycle, from the interrupter's schedule alone.
pub fn FlawedLog.switches(self) -> List<(Int, Int)> {
  // A sloped edge is past halfway at its second sample, and ringing has ended by its third.
  settling = if @flaw is :sloped_edges { 1 } else if @flaw is :ringing { 2 } else { 0 }
  scheduled_edges(@periods()).map(((_, off, on)) => (off + settling, on + settling))
}

// What the same logger records while the current stays on.
pub fn FlawedLog.idle(self, count: Size) -> List<Millivolts> {
  with_noise(held([(-1200, count)]), @seed, if @flaw is :noise { 30 } else { 0 })
}
