// Statistics of recent measurements, which a breakdown or a night's parking doesn't throw off.

// Enough to average out noise, and few enough to follow a rush hour.
const memory = 40

// Adds a sample, and forgets the oldest if there are too many.
pub fn remember<T: Owned>(edit samples: List<T>, take sample: T) {
  samples.push(sample)
  if samples.size > memory { _ = samples.remove(0) }
}

// The mean of the middle half of the values.
pub fn typical(values: [F64]) -> F64 {
  require values.size > 0

  dropped = (values.size + 1) / 4
  middle = values.sorted_by(value => value)[dropped..values.size - dropped]
  middle.sum() / F64(middle.size)
}
