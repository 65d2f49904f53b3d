// Divides work among the cores. The jobs depend only on the data, and never on the machine.

// Each group of a list of that size runs from its start to the next, and the last start is the end.
internal spec fn are_starts(starts: [Int], size: Int) -> Bool {
  starts.size > 0
    and starts[0] == 0
    and starts[starts.size - 1] == size
    and every later in 0..starts.size {
      every earlier in 0..=later { 0 <= starts[earlier] <= starts[later] <= size }
    }
}

// Returns the bounds of up to about `most` jobs of equal weight, each a range of `first..end`.
// `starts[i]` is the weight of all that comes before i. A job is worth a thread at `least_weight`.
internal fn divide(
  starts: [Int],
  first: Size,
  end: Size,
  most: Int,
  least_weight: Int,
) -> List<Int> {
  weight = max((starts[end] - starts[first]) / most, least_weight)
  var bounds: List<Int> = [first], at = first
  while at < end {
    goal = starts[at] + weight
    at += 1 + starts[at + 1..end].partition_point(start => start < goal)
    bounds.push(at)
  }

  bounds
}

// Returns the total of the sizes before each one, and then the total of them all.
internal fn starts_of(count: Size, size_of: fn(Size) -> Int) -> List<Int> {
  var total = 0
  List.filled_by(count + 1, i => {
    if i > 0 { total += size_of(i - 1) }
    total
  })
}
