// Learns how the work at one stop grows with the gap ahead, which is how lateness feeds on itself.
//
// The model is `base + growth * gap`, where the gap is how long the stop had gone unserved when the
// vehicle arrived.

import ./policy { Seconds }
import ./samples { Point, remember, slope, typical }

data Sample { gap: F64, time: F64 }

pub type StopTime {
  samples: List<Sample>,
  usual: F64,
  pub readonly base: F64,
  pub readonly growth: F64,
}

// The guess is only used until the first visit has been measured.
pub fn StopTime.new(guess: Seconds) -> StopTime {
  StopTime { samples: [], usual: F64(guess), base: F64(guess), growth: 0.0 }
}

pub fn StopTime.learn(edit self, gap: Seconds, time: Seconds) {
  remember(edit @samples, Sample { gap: F64(gap), time: F64(time) })
  @usual = typical(@samples.map(sample => sample.time))

  // Noise can tilt the line either way, but a longer gap never leaves less work.
  measured = slope(@samples.map(sample => Point { x: sample.gap, y: sample.time })) else 0.0
  growth = max(measured, 0.0)
  @growth = growth
  @base = typical(@samples.map(sample => sample.time - growth * sample.gap))

  // Nor can more than the whole of a stop be put down to the gap. The usual gap isn't 0 here, or
  // the base would be made of plain stopping times.
  if @base < 0.0 {
    @base = 0.0
    @growth = @usual / typical(@samples.map(sample => sample.gap))
  }
}

// The stopping time after this gap, or the usual one if the gap isn't known.
pub fn StopTime.expected(self, gap: Seconds?) -> F64 {
  known = gap else return @usual
  @base + @growth * F64(known)
}

// The stopping time when vehicles come `headway` seconds apart. The stop is served while each one
// is there, so the gap is the headway less the stopping time itself.
pub fn StopTime.when_even(self, headway: F64) -> F64 {
  (@base + @growth * headway) / (1.0 + @growth)
}
