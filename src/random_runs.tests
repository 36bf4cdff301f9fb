// Makes random runs of drifting, faulty boards, and works out what the command should print.
//
// The model follows README.md and NOTES.md tick by tick. It never looks at a block's bytes, and
// shares no code with the command.

import random { Rng }
import ./old_writer { MarkerTime, WriterSettings }
import ./random_setups { Entry, NewSetup, Sighting, delay_of, is_masked }
import ./recording { Input, record }

const marker_period = 50
const window = 3
const holdover = 120
const max_drift_percent = 10

pub fn options() -> Text {
  "--window {window} --holdover {holdover} --max-drift {max_drift_percent * 10_000}"
}

type Signal = nothing | marker(MarkerTime) | unlock

// What a board saw on one tick of its own clock. A level of 0 is quiet.
data Tick { levels: [u16; 2] = [0, 0], signal: Signal = :nothing }

type Fate = arrives | dropped | damaged

// `fates` has an item for each block.
pub type History { settings: WriterSettings, ticks: List<Tick>, fates: List<Fate> }

pub fn random_histories(seed: u64) -> List<History> {
  var rng = random.new(seed)

  // One particle crosses the boards in each marker period, this long after the marker.
  delays = List.filled_by(1 + rng.below(12), _ => rng.below(marker_period))
  var histories = List.filled_by(3, board => {
    period_count = if rng.below(4) == 0 { 1 + rng.below(delays.size) } else { delays.size }
    random_history(edit rng, u8(board), delays[..period_count])
  })

  while rng.below(2) == 0 { histories[rng.below(3)].stick_a_channel(edit rng) }

  histories
}

// Keeps a channel loud for about the holdover, or to the end.
fn History.stick_a_channel(edit self, edit rng: Rng) {
  (channel, start) = (rng.below(2), rng.below(@ticks.size))
  length = if rng.below(4) == 0 { @ticks.size } else { holdover - 1 + rng.below(3) }
  for at in start..min(start + length, @ticks.size) { @ticks[at].levels[channel] = 999 }
}

fn random_history(edit rng: Rng, board: u8, delays: [Int]) -> History {
  var drift = rng.below(13) - 6  // in ticks for each period
  var ticks = List.filled(rng.below(5), Tick {})
  restart = if rng.below(6) == 0 { rng.below(delays.size) } else { 0 }
  for index, delay in delays {
    period = if index < restart { index } else { index - restart }
    if rng.below(4) == 0 { drift = -drift }
    slip = if rng.below(8) == 0 { rng.below(60) - 20 } else { 0 }
    ticks.append(random_period(edit rng, period, marker_period + drift + slip, delay))
  }

  // The clock and the sequence number often wrap.
  settings = WriterSettings {
    board,
    sequence: u32.wrap(-rng.below(40)),
    clock: u32.wrap(-rng.below(400)),
    block_ticks: u32(2 + rng.below(20)),
  }

  var fates = List.filled(ticks.size.ceil_div(settings.block_ticks), Fate.arrives)
  for _ in 0..rng.below(3) {
    fates[rng.below(fates.size)] = if rng.below(2) == 0 { :dropped } else { :damaged }
  }

  History { settings, ticks, fates }
}

fn random_period(edit rng: Rng, period: Int, size: Int, delay: Int) -> List<Tick> {
  var ticks = List.filled(size, Tick {})
  ticks[0].signal = match rng.below(8) {
    0 | 1 => :nothing
    2 => :marker(MarkerTime(rng.below(period + 1) * marker_period))  // This is often stale.
    else => :marker(MarkerTime(period * marker_period))
  }

  if rng.below(6) == 0 { ticks[rng.below(size)].signal = :unlock }

  // The particle, and some noise.
  for start in [delay * size / marker_period, rng.below(size)] {
    channel = rng.below(2)
    for at in start..min(start + rng.below(9), size) {
      ticks[at].levels[channel] = u16(1 + rng.below(999))
    }
  }

  ticks
}

// Returns the blocks that reach the shift crew, as the old C writer wrote them.
pub fn History.arriving_blocks(self) -> List<List<u8>> {
  var inputs = List<(Int, Input)>()
  for channel in 0..2 {
    inputs.push((0, :pulse(old_writer.Channel(channel), @ticks.map(tick => tick.levels[channel]))))
  }

  for at, tick in @ticks {
    match tick.signal {
      :marker(time) => inputs.push((at, :marker(time)))
      :unlock => inputs.push((at, :unlock))
      :nothing => {}
    }
  }

  var arriving = record(@settings, inputs)
  for index, fate in reverse @fates {
    if fate is :damaged { arriving[index][9] ^= 1 }
    if fate is :dropped { _ = arriving.remove(index) }
  }

  arriving
}

pub fn History.has_damage(self) -> Bool { @fates.has(:damaged) }

fn History.has_arrived(self, at: Int) -> Bool {
  0 <= at < @ticks.size and @fates[at / @settings.block_ticks] is :arrives
}

fn History.is_loud(self, at: Int, channel: Int) -> Bool {
  @has_arrived(at) and @ticks[at].levels[channel] > 0
}

type Verdict = time(Int) | reason(Text)

// Returns each tick that starts or ends synchronization, with its marker's time or the reason.
fn History.turning_points(self) -> List<(Int, Verdict)> {
  var points = List<(Int, Verdict)>()
  for at, tick in @ticks {
    if not @has_arrived(at) {
      if @has_arrived(at - 1) { points.push((at, :reason("broken_stream"))) }
      continue
    }

    match tick.signal {
      :marker(time) => points.push((at, :time(time)))
      :unlock => points.push((at, :reason("unlock")))
      :nothing => {}
    }
  }

  signals = without_breaks(points)
  var latest = -1
  for edit point in points {
    :time(time) = point.1 else continue
    if time <= latest or is_outvoted(signals, point.0) or overshoots(signals, point.0) {
      point.1 = :reason("stale_marker")
    } else {
      latest = time
    }
  }

  points
}

// Whether the two markers after the one at this tick show that it reads too late.
fn is_outvoted(signals: [(Int, Verdict)], at: Int) -> Bool {
  past = signals.filter(point => point.0 <= at)
  future = signals.filter(point => point.0 > at)
  (_, shared_ticks) = lengths(past.last(), future.first()) else return false
  shared_ticks <= 0
    and measured_lengths(past.last_items(2)).is_empty()
    and not measured_lengths(future.first_items(2)).is_empty()
}

// Whether the marker at this tick shows a slip, and the next reads between the last one and it.
fn overshoots(signals: [(Int, Verdict)], at: Int) -> Bool {
  pair = copy signals.filter(point => point.0 <= at).last_items(2)
  [(_, :time(before)), (_, :time(own))] = pair else return false
  next = signals.first_where(point => point.0 > at and point.1 is :time(_))
  measured_lengths(pair).is_empty() and next is some((_, :time(after))) and before < after < own
}

// Returns the board's ticks and the shared ticks from one point to another, if both are markers.
fn lengths(from: (Int, Verdict)?, to: (Int, Verdict)?) -> (Int, Int)? {
  (some((first, :time(early))), some((second, :time(late)))) = (from, to) else return none
  (second - first, late - early)
}

fn is_measured(own: Int, shared_ticks: Int) -> Bool {
  100 * (own - shared_ticks).abs() <= 100 + max_drift_percent * shared_ticks
}

// Every break in these runs is a missing block, which the clock runs on through.
fn without_breaks(points: [(Int, Verdict)]) -> List<(Int, Verdict)> {
  points.filter(point => point.1 != :reason("broken_stream"))
}

fn measured_lengths(all_points: [(Int, Verdict)]) -> List<(Int, Int)> {
  points = without_breaks(all_points)
  List
    .filled_by(points.size, i => lengths(points.get(i), points.get(i + 1)))
    .filter_map(interval => interval)
    .filter(((own, shared_ticks)) => is_measured(own, shared_ticks))
}

fn verdict_at(points: [(Int, Verdict)], at: Int) -> Verdict {
  past = points.filter(point => point.0 <= at)
  future = without_breaks(points).filter(point => point.0 > at)
  (marker_tick, latest) = past.last() else return :reason("no_marker_yet")
  :time(marker_time) = latest else return latest
  elapsed = at - marker_tick
  if elapsed > holdover { return :reason("marker_overdue") }

  if future.first()?.1 == :reason("stale_marker") { return :reason("slip") }

  ahead = lengths(past.last(), future.first())
  if ahead is some((own, shared_ticks)) and not is_measured(own, shared_ticks) {
    return :reason("slip")
  }

  var time = marker_time + elapsed
  measured = ahead else measured_lengths(past).last() else measured_lengths(future).first()
  if measured is some((own, shared_ticks)) {
    time += (shared_ticks - own).mul_div(min(elapsed, own), own, :half_even) else panic("no ticks")
  }

  if future.any(point => point.1 is :time(later) and later < time) { return :reason("slip") }
  :time(time)
}

data Pulse {
  board: u8,
  channel: Int,
  verdict: Verdict,
  is_masked: Bool,
  is_split: Bool,
  is_cut: Bool,
  sample_count: Int,
  json: Text,
}

// Returns each stretch of loud ticks that arrived.
fn History.pulses(self, entries: [Entry]) -> List<Pulse> {
  var found = List<Pulse>(), first_tick: Int? = none
  for start in 0..@ticks.size {
    if first_tick is none and @has_arrived(start) {
      first_tick = u32.wrap(start + @settings.clock) - start
    }

    for channel in 0..2 {
      if not @is_loud(start, channel) or @is_loud(start - 1, channel) { continue }
      var end = start
      while @is_loud(end, channel) { end += 1 }

      var verdict = verdict_at(@turning_points(), start)
      if edit verdict is :time(known) { known -= delay_of(entries, @settings.board, channel) }
      time = if verdict is :time(known) { "\"time\":{known}," } else { "" }
      tick = start + (first_tick else panic("a loud tick has arrived"))
      is_cut = not @has_arrived(start - 1) or not @has_arrived(end)
      samples = @ticks[start..end].map(each => "{each.levels[channel]}").join(",")
      json = "\{\"board\":{@settings.board},\"channel\":{channel},{time}\"tick\":{tick},"
        + "\"is_cut\":{is_cut},\"samples\":[{samples}]}"
      is_split = start / @settings.block_ticks != (end - 1) / @settings.block_ticks
      found.push(Pulse {
        board: @settings.board,
        channel,
        verdict,
        is_masked: is_masked(entries, @settings.board, channel),
        is_split,
        is_cut,
        sample_count: end - start,
        json,
      })
    }
  }

  found
}

fn Pulse.time(self) -> Int {
  if @verdict is :time(time) { time } else { panic("it has no time") }
}

pub fn expected_lines(histories: [History], entries: [Entry]) -> List<Text> {
  var lines = List<Text>(), left = histories.flat_map(history => history.pulses(entries))
  var alone = List<Pulse>()
  loop {
    free = left
      .filter(pulse => pulse.verdict is :time(_) and not pulse.is_masked and not alone.has(pulse))
      .sorted_by(pulse => pulse.time())
    first = free.first() else break
    time = first.time()
    together = free.filter(pulse => pulse.time() <= time + window)
    if together.all(pulse => pulse.board == first.board) {
      alone.push(first)
      continue
    }

    pulses = together.map(pulse => pulse.json).join(",")
    lines.push("\{\"type\":\"event\",\"time\":{time},\"pulses\":[{pulses}]}")
    left.retain(pulse => not together.has(pulse))
  }

  lines + left.map(pulse => {
    reason = if pulse.verdict is :reason(why) {
      why
    } else if pulse.is_masked {
      "masked"
    } else {
      "alone"
    }

    "\{\"type\":\"unmatched\",\"reason\":\"{reason}\",\"pulse\":{pulse.json}}"
  })
}

pub fn expected_setup(
  histories: [History],
  entries: [Entry],
  reference: Str,
  reach: Int,
  mask_above: Int?,
) -> NewSetup {
  sightings = histories.flat_map(history => history.pulses([])).map(pulse => {
    time = if pulse.verdict is :time(known) and not pulse.is_cut { some(known) } else { none }
    Sighting { board: pulse.board, channel: pulse.channel, time }
  })

  random_setups.expected_setup(sightings, entries, reference, reach, window, mask_above)
}

pub fn boards_that_went_back(histories: [History]) -> List<Int> {
  histories.filter(history => history.went_back()).map(history => Int(history.settings.board))
}

fn History.went_back(self) -> Bool {
  @turning_points()
    .split_where(point => point.1 is :time(_))
    .any(untrusted => untrusted.count(point => point.1 == :reason("stale_marker")) >= 2)
}

pub fn History.stuck_places(self) -> List<Text> {
  long = @pulses([]).filter(pulse => pulse.sample_count > holdover)
  [0, 1]
    .filter(channel => long.any(pulse => pulse.channel == channel))
    .map(channel => "{@settings.board}.{channel}")
}

// Returns the board's row of the health report, with one space between cells, if it has a row.
pub fn History.health_row(self, histories: [History], lines: [Text], has_setup: Bool) -> Text? {
  last_block = try @fates.find_last_where(fate => fate is :arrives)
  end = min((last_block + 1) * @settings.block_ticks, @ticks.size)
  is_in_sync = verdict_at(@turning_points(), end - 1) is :time(_)

  pulses = @pulses([])
  own = "\"board\":{@settings.board},"
  times = @turning_points().filter_map(point => if point.1 is :time(t) { some(t) } else { none })
  var counts: List<Int> = [
    @fates.count(fate => fate is :arrives),
    pulses.size,
    lines.filter(line => line.contains("event")).sum(line => line.count(own)),
    lines.count(line => line.contains("alone") and line.contains(own)),
    pulses.count(pulse => pulse.verdict is :reason(_)),
    pulses.count(pulse => pulse.is_split),
    pulses.count(pulse => pulse.is_cut),
    times.size,
  ]

  if has_setup {
    counts.insert(5, lines.count(line => line.contains("masked") and line.contains(own)))
  }

  cells = counts.map(count => "{count}").join(" ")

  has_stopped = is_in_sync and histories.any(other => {
    other.settings.board != @settings.board
      and other.measured_ends().any(time => time > times[times.size - 1] + holdover)
  })

  state = if has_stopped { "STOPPED" } else if is_in_sync { "in sync" } else { "OUT OF SYNC" }
  last_marker = if times.last() is some(time) { "{time}" } else { "-" }
  "{@settings.board} {state} {cells} {last_marker} {@drift()} {@faults(end, has_stopped)}"
}

// Returns the shared time at which each measured interval ends.
fn History.measured_ends(self) -> List<Int> {
  points = without_breaks(@turning_points())
  var ends = List<Int>()
  for i in 1..points.size {
    ends_one = not measured_lengths(points[i - 1..i + 1]).is_empty()
    if ends_one and points[i].1 is :time(time) { ends.push(time) }
  }

  ends
}

fn History.drift(self) -> Text {
  measured = measured_lengths(@turning_points())
  if measured.is_empty() { return "-" }

  (own, shared_ticks) = (measured.sum(each => each.0), measured.sum(each => each.1))
  (F64(own - shared_ticks) * 1e6 / F64(shared_ticks)).to_fixed(1)
}

fn count_rate_changes(measured: [(Int, Int)]) -> Int {
  var count = 0
  for i in 1..measured.size {
    (before, after) = (measured[i - 1], measured[i])
    scale = before.1 * after.1  // This makes both rates whole numbers.
    difference = (before.0 * scale / before.1 - after.0 * scale / after.1).abs()
    if difference * min(before.1, after.1) > (window + 2) * scale { count += 1 }
  }

  count
}

// A fault is counted on each tick where it begins, or happens again.
fn History.faults(self, end: Int, has_stopped: Bool) -> Text {
  points = @turning_points()
  verdicts = List.filled_by(end, at => verdict_at(points, at))
  var faults = List<Verdict>()
  for at, verdict in verdicts {
    if verdicts.get(at - 1) != verdict or points.any(point => point.0 == at) {
      faults.push(verdict)
    }
  }

  var found = ["broken_stream", "unlock", "stale_marker", "slip", "marker_overdue"].filter_map(
    name => {
      count = faults.count(fault => fault == :reason(name))
      if count > 0 { some("{count} {name}") } else { none }
    }
  )

  rate_changes = count_rate_changes(measured_lengths(points))
  if rate_changes > 0 { found.push("{rate_changes} rate_change") }
  stuck_count = @stuck_places().size
  if stuck_count > 0 { found.push("{stuck_count} stuck_channel") }
  if has_stopped { found.push("1 stopped_early") }
  if found.is_empty() { "none" } else { found.join(", ") }
}
