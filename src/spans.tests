// Takes each block's sequence, clock and ticks, and returns its start and whether it continues.
fn laid_out(headers: [(u32, u32, u32)]) -> List<(Int, Bool)> {
  lay_out(headers.map(((sequence, clock, ticks)) => Block { board: 0, sequence, clock, ticks }))
    .map(span => (span.start, span.is_continuation))
}

test "ticks go on counting when the clock and the sequence wrap" {
  expect laid_out([(0xffffffff, 0xfffffffe, 5), (0, 3, 0xffffffff), (1, 2, 1)])
    == [(0xfffffffe, false), (0x1_00000003, true), (0x2_00000002, true)]
}

test "a missing block is a break, even if the clock fits" {
  expect laid_out([(0, 0, 10), (2, 20, 10)]) == [(0, false), (20, false)]
  expect laid_out([(0, 0, 10), (2, 10, 10)]) == [(0, false), (10, false)]
}

test "a clock that jumps is a break, and ticks never go back" {
  expect laid_out([(0, 50, 10), (1, 61, 10)]) == [(50, false), (61, false)]
  expect laid_out([(0, 50, 10), (1, 0, 10)]) == [(50, false), (0x1_00000000, false)]
}

test "a break is a gap only if the sequence skips ahead, even across its wrap" {
  first = Block { board: 0, sequence: 0xffffffff, clock: 0, ticks: 10 }
  (step, is_expected) =
    each((-1, false), (0, false), (1, false), (2, true), ((1 << 31) - 1, true), (1 << 31, false))
  second = Block { ..first, sequence: u32.wrap(step - 1), clock: 50 }
  expect lay_out([first, second])[1].follows_gap == is_expected
}
