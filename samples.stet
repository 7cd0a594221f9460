// Statistics of recent measurements, which a breakdown or a night's parking doesn't throw off.

// Enough to average out noise, and few enough to follow a rush hour.
pub const memory = 40

// Adds a sample, and forgets the oldest if there are too many.
pub fn remember<T: Owned>(edit samples: List<T>, take sample: T) {
  samples.push(sample)
  if samples.size > memory { _ = samples.remove(0) }
}

// The mean of the middle half of the values.
pub fn typical(values: [F64]) -> F64 {
  require values.size > 0

  dropped = (values.size + 1) / 4
  middle = values.sorted_by(value => value)[dropped..values.size - dropped]
  middle.sum() / F64(middle.size)
}

pub data Point { x: F64, y: F64 }

// How much y grows for each unit of x. It's none if x never varies.
pub fn slope(points: [Point]) -> F64? {
  slopes = paired_slopes(points)
  if slopes.is_empty() { none } else { typical(slopes) }
}

// The same, but one point is never enough to show growth, even where x hardly varies.
pub fn confirmed_slope(points: [Point]) -> F64? {
  slopes = paired_slopes(points)
  match slopes.size {
    0 | 1 => none
    2 => slopes.min()
    else => typical(slopes)  // This drops the highest anyway.
  }
}

// This is Theil's method: each point in the lower half of x is paired with one in the upper half,
// and the slopes between them vote.
fn paired_slopes(points: [Point]) -> List<F64> {
  sorted = points.sorted_by(point => point.x)
  half = (sorted.size + 1) / 2
  var slopes = List<F64>()
  for index in half..sorted.size {
    low = sorted[index - half]
    high = sorted[index]
    if high.x > low.x { slopes.push((high.y - low.y) / (high.x - low.x)) }
  }

  slopes
}
