// Turns a value for each leg, or for each day, into the stretches that a band is drawn from.

// The positions from `start` up to, but not including, `end` all have this value.
pub data Stretch<T> { start: Int, end: Int, value: T }

pub fn Stretch.has(self, position: Int) -> Bool { @start <= position < @end }

spec fn is_true_to<T: Equal>(stretch: Stretch<T>, values: [T]) -> Bool {
  0 <= stretch.start < stretch.end <= values.size
    and every at in stretch.start..stretch.end { values[at] == stretch.value }
}

// How many of the stretches take in this position.
pub spec fn depth_at<T>(band: [Stretch<T>], at: Int) -> Int {
  band.count(stretch => stretch.has(at))
}

// Every position is in exactly one stretch, which has that position's value.
pub spec fn is_band_of<T: Equal>(band: [Stretch<T>], values: [T]) -> Bool {
  (every stretch in band { is_true_to(stretch, values) })
    and (every at in 0..values.size { depth_at(band, at) == 1 })
}

pub fn stretches<T: Equal + Copy + Owned>(values: [T]) -> List<Stretch<T>> {
  claim is_band_of(result, values)

  var band = List<Stretch<T>>(), start = 0
  for at, value in values {
    invariant 0 <= start <= at

    // The stretch that's still open has had the same value all along.
    invariant every open in start..at { at < values.size and values[open] == values[at] }
    invariant every stretch in band { stretch.end <= start and is_true_to(stretch, values) }
    invariant every done in 0..start { depth_at(band, done) == 1 }

    if at + 1 == values.size or values[at + 1] != value {
      band.push(Stretch { start, end: at + 1, value })
      start = at + 1
    }
  }

  band
}

expect stretches(List<Bool>()) == []

expect stretches([7, 7, 2, 7]) == [
  Stretch { start: 0, end: 2, value: 7 },
  Stretch { start: 2, end: 3, value: 2 },
  Stretch { start: 3, end: 4, value: 7 },
]

test "the stretches spell out the values, and neighbors differ" (values: List<Bool>) {
  band = stretches(values)
  expect band.flat_map(stretch => List.filled(stretch.end - stretch.start, stretch.value)) == values
  for i in 1..band.size { expect band[i - 1].value != band[i].value }
}
