import ./blocks { Block, Signal, SignalKind }

const tolerance = Tolerance { holdover: 1500, max_drift: 10_000 }

fn span(
  start: Int,
  ticks: u32,
  signals: [(u32, SignalKind)],
  is_continuation: Bool = false,
) -> Span {
  block = Block {
    board: 0,
    sequence: 0,
    clock: u32.wrap(start),
    ticks,
    signals: signals.map(((offset, kind)) => Signal { offset, kind }),
  }

  Span { start, is_continuation, block }
}

fn timeline_of(signals: [(u32, SignalKind)]) -> Timeline {
  Timeline([span(0, 10_000, signals)], tolerance)
}

test "a board is synchronized from the tick of its first marker" {
  timeline = timeline_of([(100, :marker(7000))])
  expect timeline.place(99) == :lost(:no_marker_yet)
  expect timeline.place(100) == :at(7000)
  expect timeline.place(600) == :at(7500)
  expect timeline_of([]).place(0) == :lost(:no_marker_yet)
}

test "drift is spread evenly between two markers" {
  slow = timeline_of([(0, :marker(0)), (990, :marker(1000))])
  expect [0, 495, 989, 990].map(tick => slow.place(tick)) == [:at(0), :at(500), :at(999), :at(1000)]

  fast = timeline_of([(0, :marker(0)), (1010, :marker(1000))])
  expect fast.place(505) == :at(500)
}

test "after the last marker, the rate before it is used for one interval" {
  timeline = timeline_of([(0, :marker(0)), (990, :marker(1000))])
  expect timeline.place(990 + 495) == :at(1500)
  expect timeline.place(990 + 990 + 400) == :at(2400)
}

test "an unlock lasts until the next marker, and isn't measured across" {
  timeline = timeline_of([(0, :marker(0)), (300, :unlock), (700, :marker(1000))])
  expect [299, 300, 699, 700, 800].map(tick => timeline.place(tick))
    == [:at(299), :lost(:unlock), :lost(:unlock), :at(1000), :at(1100)]
}

test "a break lasts until the next marker, through later blocks" {
  board_spans = [
    span(0, 100, [(0, :marker(0))]),
    span(100, 100, []),
    span(200, 100, [(50, :marker(250))], is_continuation: true),
    span(300, 100, [], is_continuation: true),
    span(500, 100, [(0, :marker(9000))]),
  ]

  timeline = Timeline(board_spans, tolerance)
  expect [99, 100, 249, 250, 399, 500].map(tick => timeline.place(tick))
    == [:at(99), :lost(:broken_stream), :lost(:broken_stream), :at(250), :at(399), :at(9000)]
}

test "a clock may be out by its allowed drift and one tick, and no more" {
  for (ticks, is_slip) in [(988, true), (989, false), (1011, false), (1012, true)] {
    timeline = timeline_of([(0, :marker(0)), (u32(ticks), :marker(1000))])
    expect timeline.place(0) == if is_slip { :lost(:slip) } else { :at(0) }
  }
}

test "a slip spoils only its own interval, and its rate is never used" {
  timeline = timeline_of([(0, :marker(0)), (1000, :marker(1000)), (1500, :marker(2000))])
  expect [999, 1000, 1499, 1500, 1700].map(tick => timeline.place(tick))
    == [:at(999), :lost(:slip), :lost(:slip), :at(2000), :at(2200)]
}

test "a marker is trusted only for the holdover" {
  timeline = timeline_of([(0, :marker(0)), (3000, :marker(3000))])
  expect [1500, 1501, 2999, 3000].map(tick => timeline.place(tick))
    == [:at(1500), :lost(:marker_overdue), :lost(:marker_overdue), :at(3000)]
}

test "a marker that repeats or goes back isn't trusted" {
  timeline = timeline_of([
    (0, :marker(500)),
    (10, :marker(100)),
    (20, :marker(200)),
    (30, :marker(500)),
    (40, :marker(501)),
  ])

  stale = Placement.lost(:stale_marker)
  expect [9, 10, 20, 30, 40].map(tick => timeline.place(tick))
    == [:lost(:slip), stale, stale, stale, :at(501)]
  expect timeline.place(1) == :lost(:slip)
}

test "a marker far in the future doesn't make the later ones stale" {
  timeline = timeline_of([
    (0, :marker(0)),
    (1000, :marker(1 << 40)),
    (2000, :marker(2000)),
    (3000, :marker(3000)),
  ])

  expect timeline.place(2000) == :at(2000) and timeline.marker_times == [0, 2000, 3000]
  expect timeline.faults(3500) == [:slip, :stale_marker]
}

test "a marker that shows a slip is stale if the next reads strictly between it and the last" {
  trusted: List<(MarkerTime, List<MarkerTime>)> = [
    (100, [100, 5000]),
    (101, [100, 101]),
    (4999, [100, 4999]),
    (5000, [100, 5000]),
    (5001, [100, 5000, 5001]),
  ]

  for (next, times) in trusted {
    timeline = timeline_of([(0, :marker(100)), (1000, :marker(5000)), (2000, :marker(next))])
    expect timeline.marker_times == times
    expect (timeline.place(1000) == :lost(:stale_marker)) == (100 < next < 5000)
  }
}

type Between = nothing | unlock | gap | jump

test "a late marker is found whatever comes after it, unless an unlock or a jump comes before" {
  (before, after) = (each(Between.all), each(Between.all))
  var board_spans: List<Span> = [span(0, 1000, [(0, :marker(0))])]
  for (start, time, between) in [(1000, 5000, before), (2000, 2000, after)] {
    if between is :unlock {
      board_spans[board_spans.size - 1].block.signals.push(Signal { offset: 500, kind: :unlock })
    }

    next = span(start, 1000, [(0, :marker(time))], between is :nothing | :unlock)
    board_spans.push(Span { ..next, follows_gap: between is :gap })
  }

  is_exposed = before is :nothing | :gap
  expect Timeline(board_spans, tolerance).marker_times == [0, if is_exposed { 2000 } else { 5000 }]
}

test "the markers on either side of a late one count even if they're stale" {
  timeline = timeline_of([
    (0, :marker(3000)),
    (1000, :marker(4000)),
    (2000, :marker(10)),
    (3000, :marker(9000)),
    (4000, :marker(20)),
  ])

  expect timeline.marker_times == [3000, 4000]
}

test "a marker that agrees with the one before is trusted, even if the next reads between them" {
  timeline = timeline_of([(0, :marker(0)), (1000, :marker(1000)), (2000, :marker(500))])
  expect timeline.marker_times == [0, 1000]
}

test "a restart of the timing unit doesn't pass for a marker in the future" {
  timeline =
    timeline_of([(0, :marker(0)), (1000, :marker(1000)), (2000, :marker(0)), (3000, :marker(1000))])

  expect timeline.place(500) == :at(500) and timeline.place(3500) == :lost(:stale_marker)
}

test "a time before a loss is never later than the marker after it" {
  timeline = timeline_of([(0, :marker(0)), (1005, :unlock), (1010, :marker(1000))])
  expect [1000, 1001, 1004, 1005, 1010].map(tick => timeline.place(tick))
    == [:at(1000), :lost(:slip), :lost(:slip), :lost(:unlock), :at(1000)]
  expect timeline.faults(1011) == [:slip, :unlock]
}

test "the longest interval doesn't overflow" {
  last_time = (1 << 48) - 1
  changes = [
    Change { tick: 0, kind: :marker(0) },
    Change { tick: 1 << 47, kind: :marker(last_time) },
  ]
  loosest = Tolerance { holdover: Int.max_value(), max_drift: million }
  timeline = Timeline {
    changes,
    gaps: [],
    marker_times: [0, last_time],
    measured_starts: [0],
    tolerance: loosest,
  }

  expect timeline.place((1 << 47) - 1) == :at(last_time - 2)
}

test "each fault is listed, and drift is taken over measured intervals alone" {
  timeline = timeline_of([
    (0, :marker(0)),
    (1002, :marker(1000)),
    (1500, :marker(2000)),
    (1600, :unlock),
    (2000, :marker(3000)),
    (4004, :marker(5000)),
    (4100, :marker(10)),
  ])

  expect timeline.faults(10_000) == [:slip, :unlock, :marker_overdue, :slip, :stale_marker]
  expect timeline.drift() == 2000.0
  expect timeline.marker_times == [0, 1000, 2000, 3000, 5000]
}

test "a last marker is overdue only if the recording outlasts its holdover" {
  timeline = timeline_of([(0, :marker(0))])
  expect timeline.faults(1501) == [] and timeline.faults(1502) == [:marker_overdue]
  expect timeline.drift() is none
}

test "time went back even if an unlock and a break come between two stale markers" {
  board_spans = [
    span(0, 100, [(0, :marker(500)), (10, :marker(100)), (20, :unlock)]),
    span(200, 100, [(0, :marker(500)), (10, :marker(600))]),
  ]

  expect Timeline(board_spans, tolerance).went_back()
  expect not Timeline(board_spans[..1], tolerance).went_back()
}

test "rates are compared over the shorter interval, with no rounding" {
  // The rates differ by 4.0 or 4.125 ticks in 1,000.
  (gain, count) = each((32, 0), (33, 1), (-32, 0), (-33, 1))
  middle = each((1000, 1000), (8000 + gain, 8000))
  timeline = timeline_of([
    (0, :marker(0)),
    (u32(middle.0), :marker(middle.1)),
    (u32(9000 + gain), :marker(9000)),
  ])
  expect timeline.count_rate_changes(2) == count
}

test "a rate is compared with the last that was measured, and not with a slip's" {
  (last_tick, count) = each((u32(2504), 0), (u32(2505), 1))
  timeline = timeline_of([
    (0, :marker(0)),
    (1000, :marker(1000)),
    (1500, :marker(2000)),
    (last_tick, :marker(3000)),
  ])

  expect timeline.count_rate_changes(2) == count
}

test "comparing the longest intervals doesn't overflow, or lose a tick" {
  length = (1 << 47) - 1
  fast = Interval { ticks: 2 * length, shared_ticks: length }
  exact = Interval { ticks: length, shared_ticks: length }
  expect [length - 3, length - 2, Int.max_value()].map(
    window => fast.differs_in_rate(exact, window)
  ) == [true, false, false]
}

type Offset = u32 where it < 60
type SmallTime = Int where 0 <= it <= 60

test "a board's times never go back" (given: List<(Offset, SmallTime?)>, drift: PartsPerMillion) {
  var signals = given
    .map(((offset, time)) => {
      (u32(offset), if time is some(known) { SignalKind.marker(known) } else { SignalKind.unlock })
    })
    .sorted_by(signal => signal.0)

  signals.dedup_by(signal => signal.0)
  timeline = Timeline([span(0, 100, signals)], Tolerance { holdover: 40, max_drift: drift })
  times = List
    .filled_by(100, tick => timeline.place(tick))
    .filter_map(placement => if placement is :at(time) { some(time) } else { none })
  expect times.is_sorted()
}
