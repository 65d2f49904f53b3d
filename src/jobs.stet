// Divides work among the cores. The jobs depend only on the data, and never on the machine.
import parallel

const list_jobs = 64
const least_list_job = 10_000

// Calls fill with ranges of the groups in `starts`, and their part of the list, on all cores.
internal fn each_job<T: Plain, R: Owned>(
  edit list: [T],
  starts: [Int],
  fill: pure fn(Int, Int, edit [T]) -> R,
) -> List<R> {
  bounds = divide(starts, 0, starts.size - 1, list_jobs, least_list_job)
  parallel.map_parts(edit list, bounds.map(bound => starts[bound]), (job, edit part) => {
    fill(bounds[job], bounds[job + 1], edit part)
  })
}

// Returns the bounds of up to about `most` jobs of equal weight, each a range of `first..end`.
// `starts[i]` is the weight of all that comes before i. A job is worth a thread at `least_weight`.
internal fn divide(
  starts: [Int],
  first: Size,
  end: Size,
  most: Int,
  least_weight: Int,
) -> List<Int> {
  weight = max((starts[end] - starts[first]) / most, least_weight)
  var bounds: List<Int> = [first], at = first
  while at < end {
    goal = starts[at] + weight
    at += 1 + starts[at + 1..end].partition_point(start => start < goal)
    bounds.push(at)
  }

  bounds
}

// Returns the total of the sizes before each one, and then the total of them all.
internal fn starts_of(count: Size, size_of: fn(Size) -> Int) -> List<Int> {
  var total = 0
  List.filled_by(count + 1, i => {
    if i > 0 { total += size_of(i - 1) }
    total
  })
}
