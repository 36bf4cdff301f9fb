fn hits_of(times_and_boards: [(Int, u8)]) -> List<Hit> {
  var hits = List<Hit>()
  for pulse_id, (time, board) in times_and_boards { hits.push(Hit { time, board, pulse_id }) }
  hits
}

// Takes each hit's time and board, and returns the positions of those in each event.
fn events_of(times_and_boards: [(Int, u8)], window: Ticks = 10) -> List<List<Int>> {
  grouping = group(hits_of(times_and_boards), window)
  grouping.events.map(event => event.hits.map(hit => hit.pulse_id))
}

test "the window includes its last tick" {
  expect events_of([(10, 1), (0, 2)]) == [[1, 0]]
  expect events_of([(11, 1), (0, 2)]) == []
  expect events_of([(5, 1), (5, 2), (6, 3)], window: 0) == [[0, 1]]
}

test "one board can't make an event, but all its hits join one" {
  expect events_of([(0, 1), (1, 1)]) == []
  expect events_of([(0, 1), (1, 1), (2, 2), (3, 1)]) == [[0, 1, 2, 3]]
}

test "a hit with no partner doesn't use up a later hit that has one" {
  expect events_of([(0, 1), (8, 1), (15, 2)]) == [[1, 2]]
}

test "a chain of hits doesn't stretch the window" {
  expect events_of([(0, 1), (8, 2), (16, 3), (24, 1)]) == [[0, 1], [2, 3]]
}

test "a noisy board in a wide window takes no time" {
  noise = List.filled_by(200_000, i => Hit { time: i, board: 1, pulse_id: i })
  expect group(noise, Int.max_value()).alone.size == 200_000
}

type SmallTime = Int where 0 <= it <= 30
type FewBoards = u8 where it <= 2

test "grouping agrees with a slow model" (given: List<(SmallTime, FewBoards)>, window: SmallTime) {
  hits = hits_of(given.map(((time, board)) => (Int(time), u8(board))))

  var left = copy hits, expected = Grouping {}
  while left.min_by(hit => hit.time) is some(earliest) {
    first = copy earliest
    together = left.filter(hit => hit.time <= first.time + window)
    if together.any(hit => hit.board != first.board) {
      expected.events.push(Event { hits: together.sorted_by(hit => hit.time) })
      left.retain(hit => not together.has(hit))
    } else {
      expected.alone.push(first)
      left.retain(hit => hit != first)
    }
  }

  expect group(hits, window) == expected
}
