// Stops a build that has too many closed sets, before they fill the memory.
import parallel

// The most popular closed sets that a build may have, not counting the empty set.
pub type Ceiling = Int where it >= 0

// No memory could hold this many.
internal const no_ceiling: Ceiling = Int.max_value()

pub data OverCeiling { ceiling: Ceiling }

OverCeiling is Shown {
  fn text(self) -> Text {
    "the orders have more popular closed sets than the ceiling of {@ceiling}"
  }
}

// A job has found more sets than it was allowed.
internal data OverAllowance {}

// Counts the sets that one job finds.
internal type Allowance { most: Int, internal readonly set_count: Int }

internal fn Allowance.new(most: Int) -> Allowance { Allowance { most, set_count: 0 } }

internal inline fn Allowance.count_set(edit self) fails OverAllowance {
  if @set_count >= @most { fail OverAllowance {} }
  @set_count += 1
}

// `left` is what the sets that have been found leave of the ceiling.
internal type Headroom { ceiling: Ceiling, left: Int }

internal fn Headroom.new(ceiling: Ceiling) -> Headroom { Headroom { ceiling, left: ceiling } }

// Runs jobs on all cores, and returns their results. `run` is given a job's number and its
// allowance, and returns a result and how many sets that has.
//
// Jobs can't see each other's progress, so each is allowed twice its share of what's left. Together
// they never hold more than about twice the ceiling, however many cores there are. If half of them
// need more, there are too many sets. Otherwise those that did start again, with larger shares.
internal fn Headroom.spend<T: Owned>(
  edit self,
  job_count: Size,
  run: pure fn(Size, Int) -> (T, Int) fails OverAllowance,
) -> List<T> fails OverCeiling {
  var finished = List<(Size, T)>(), waiting = List.filled_by(job_count, job => job)
  while not waiting.is_empty() {
    allowance = @left / max(waiting.size / 2, 1)
    tries = parallel.map(waiting, job => (job, attempt(job, allowance, run)))
    waiting.clear()
    for (job, outcome) in take tries {
      match take outcome {
        some((found, set_count)) => {
          finished.push((job, found))
          @left -= set_count
        }
        none => waiting.push(job)
      }
    }

    // Each job that's waiting has more sets than the allowance.
    if @left < 0 or (waiting.size > 0 and allowance >= @left / waiting.size) {
      fail OverCeiling { ceiling: @ceiling }
    }
  }

  finished.sort_by(((job, _)) => job)
  var results = List<T>()
  for (_, found) in take finished { results.push(found) }
  results
}

fn attempt<T: Owned>(
  job: Size,
  allowance: Int,
  run: pure fn(Size, Int) -> (T, Int) fails OverAllowance,
) -> (T, Int)? {
  run(job, allowance) catch _ { return none }
}
