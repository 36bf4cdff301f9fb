test "a time is compared with the nearest reference, or the earlier of two" {
  expect kept_differences([-7, 0, 4, 5, 6, 10, 99], [0, 10, 10], 100) == [-7, 0, 4, 5, -4, 0, 89]
  expect kept_differences([1, 2], [], 100) == []
}

test "the reach includes its last tick, on both sides" {
  expect kept_differences([-21, -20, 20, 21], [0], 20) == [-20, 20]
  expect kept_differences([-1, 0, 1], [0], 0) == [0]
  expect kept_differences([-1_000_001, -1_000_000, 1_000_000, 1 << 48], [0], 1_000_000)
    == [-1_000_000, 1_000_000]
}

test "a peak needs five differences, all within the window" {
  expect estimate([], 10) == Estimate { kept: 0, peak_size: 0, delay: none }
  expect estimate([3, 3, 3, 3], 0) == Estimate { kept: 4, peak_size: 4, delay: none }
  expect estimate([3, 3, 3, 3, 3], 0) == Estimate { kept: 5, peak_size: 5, delay: 3 }
  expect estimate([10, 0, 1, 2, 3], 9) == Estimate { kept: 5, peak_size: 4, delay: none }
  expect estimate([10, 0, 1, 2, 3], 10) == Estimate { kept: 5, peak_size: 5, delay: 2 }
}

test "a peak needs more than twice as many as the next, on either side" {
  other: Delay = each(-50, 50)
  expect estimate(List.filled(6, 0) + [other, other, other], 10).delay is none
  expect estimate(List.filled(7, 0) + [other, other, other], 10).delay == 0

  // The remaining differences count only as far as they make a peak of their own.
  expect estimate(List.filled(5, 0) + [-50, -50, 50, 50, 90, 90], 10).delay == 0
}

test "the delay is the lower median of the lowest of the largest groups" {
  expect estimate([-6, -5, -4, -3, -2, -1], 5).delay == -4
  expect estimate([0, 1, 2, 3, 4, 5], 4) == Estimate { kept: 6, peak_size: 5, delay: 2 }
}

test "the widest window takes in every difference, and takes no time" {
  spread = List.filled_by(200_001, i => Delay(10 * i - 1_000_000))
  expect estimate(spread, Int.max_value())
    == Estimate { kept: 200_001, peak_size: 200_001, delay: 0 }
}
