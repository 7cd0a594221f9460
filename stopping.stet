// Learns how the work at one stop grows with the gap ahead, which is how lateness feeds on itself.
//
// The model is `base + growth * gap`, where the gap is how long the stop had gone unserved when the
// vehicle arrived.

import ./policy { Seconds }
import ./samples { Point, confirmed_slope, memory, remember, slope, typical }

data Sample { gap: F64, time: F64, load: Size? }

pub type StopTime { samples: List<Sample>, pub readonly base: F64, pub readonly growth: F64 }

// The guess is only used until the first visit has been measured.
pub fn StopTime.new(guess: Seconds) -> StopTime {
  StopTime { samples: [], base: F64(guess), growth: 0.0 }
}

pub fn StopTime.learn(edit self, gap: Seconds, time: Seconds, load: Size?) {
  remember(edit @samples, Sample { gap: F64(gap), time: F64(time), load })
  measured = @growth_by_load() else @growth_by_gap() else 0.0

  // Noise can tilt the line either way, but a longer gap never leaves less work.
  growth = max(measured, 0.0)
  @growth = growth
  @base = typical(@samples.map(sample => sample.time - growth * sample.gap))

  // Nor can more than the whole of a stop be put down to the gap. The usual gap isn't 0 here, or
  // the base would be made of plain stopping times.
  if @base < 0.0 {
    @base = 0.0
    @growth =
      typical(@samples.map(sample => sample.time)) / typical(@samples.map(sample => sample.gap))
  }
}

fn StopTime.growth_by_gap(self) -> F64? {
  @trusted_slope(@samples.map(sample => Point { x: sample.gap, y: sample.time }))
}

// The better the holds work, the less the gaps vary, and the less they say about growth. Loads vary
// anyway, so this multiplies the time that each item takes by the rate at which items turn up.
fn StopTime.growth_by_load(self) -> F64? {
  points = @samples.filter_map(sample => Point { x: F64(try sample.load), y: sample.time })
  if points.size * 2 < @samples.size { return none }
  time_per_item = try @trusted_slope(points)

  // A vehicle that finds another at the stop shares the items that turned up in that one's gap. In
  // a bunch most visits are like that, and their items would seem to have come in no time at all.
  piles = @samples
    .filter(sample => sample.gap > 0.0)
    .filter_map(sample => Point { x: sample.gap, y: F64(try sample.load) })
  if piles.is_empty() { return none }
  time_per_item * typical(piles.map(pile => pile.y)) / typical(piles.map(pile => pile.x))
}

// At first, the head of a bunch may be the only visit to show the growth. Once the memory is full,
// a lone visit that shows it is an odd one.
fn StopTime.trusted_slope(self, points: [Point]) -> F64? {
  if @samples.size == memory { confirmed_slope(points) } else { slope(points) }
}

// The stopping time after this gap, or the shortest if the gap isn't known.
pub fn StopTime.expected(self, gap: Seconds?) -> F64 {
  known = gap else return @base
  @base + @growth * F64(known)
}

// When vehicles come `headway` seconds apart, each stops for `fixed_time + busy_share * headway`.
// These aren't the base and the growth, since the gap is the headway less the stopping time itself.
pub fn StopTime.fixed_time(self) -> F64 { @base / (1.0 + @growth) }

pub fn StopTime.busy_share(self) -> F64 { @growth / (1.0 + @growth) }
