// Each job's result is its number.
fn spent(edit headroom: Headroom, sizes: [Int]) -> List<Size> {
  headroom.spend(sizes.size, (job, allowance) => {
    if sizes[job] > allowance { fail OverAllowance {} }
    (job, sizes[job])
  })
}

test "waves of jobs are refused just when their sets pass the ceiling" (waves: List<List<u8>>) {
  // Squares make the jobs uneven.
  sizes = waves.map(wave => wave.map(size => Int(size) * Int(size)))
  total = sizes.flatten().sum()
  for ceiling in [0, total / 2, max(total - 1, 0), total, total + 1, Int.max_value()] {
    var headroom = Headroom.new(ceiling), so_far = 0
    for wave in sizes {
      so_far += wave.sum()
      if so_far > ceiling {
        expect spent(edit headroom, wave) fails OverCeiling { .. }
        break
      }

      expect spent(edit headroom, wave) == List.filled_by(wave.size, job => job)
    }
  }
}

test "one job may have all of the sets" {
  var headroom = Headroom.new(100)
  expect spent(edit headroom, List.filled(30, 0) + [100, 0]).size == 32 and headroom.left == 0
}
