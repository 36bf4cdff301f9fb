// The report on each board's health, for the shift crew to read.

import unicode { Align }
import ./clocks { Loss, Ticks }
import ./readout { Board, Readout }
import ./warnings { Warnings }

pub data Report {
  readout: read Readout,
  warnings: read Warnings,
  window: Ticks,  // which decides what's a change of rate
  has_setup: Bool,
  checked_samples: Int,
  damaged_bytes: Int,
}

// What became of one board's pulses.
data Tally {
  rejoined: Int = 0,
  cut: Int = 0,
  in_events: Int = 0,
  alone: Int = 0,
  unsynced: Int = 0,
  masked: Int = 0,
  stuck_channels: Int = 0,
}

// How a board's recording ends.
table State   | label: Str {
  in_sync     | "in sync"
  stopped     | "STOPPED"
  out_of_sync | "OUT OF SYNC"
}

table Column | title: Str    | align: Align {
  board      | "board"       | :left
  state      | "at end"      | :left
  blocks     | "blocks"      | :right
  pulses     | "pulses"      | :right
  in_events  | "in events"   | :right
  alone      | "alone"       | :right
  unsynced   | "unsynced"    | :right
  masked     | "masked"      | :right
  rejoined   | "rejoined"    | :right
  cut        | "cut"         | :right
  markers    | "markers"     | :right
  latest     | "last marker" | :right
  drift      | "drift ppm"   | :right
  faults     | "faults"      | :left
}

// Returns the warnings' lines, a row for each board that sent blocks, and a line of totals.
pub fn Report.text(self) -> Text { @warnings.lines() + @board_table() + @totals() }

fn Report.board_table(self) -> Text {
  columns = Column.all.filter(column => @has_setup or column is not :masked)
  var rows: List<List<Text>> = [columns.map(column => Text(column.title))]
  for number, tally in tally_boards(@readout, @warnings) {
    board = @readout.boards[number]
    if board.block_count == 0 { continue }
    state = state_at_end(board, @readout.boards)
    rows.push(columns.map(column => column.cell(number, board, tally, state, @window)))
  }

  unicode.format_table(rows, columns.map(column => column.align))
}

fn Report.totals(self) -> Text {
  "events: {@readout.events.size}, unmatched pulses: {@readout.unmatched.size}, "
    + "samples that agree with the old reader: {@checked_samples}, "
    + "damaged bytes: {@damaged_bytes}\n"
}

fn tally_boards(readout: Readout, warnings: Warnings) -> List<Tally> {
  var tallies = List.filled(readout.boards.size, Tally {})
  for pulse in readout.pulses {
    if pulse.pieces > 1 { tallies[pulse.board].rejoined += 1 }
    if pulse.is_cut { tallies[pulse.board].cut += 1 }
  }

  for id in warnings.stuck_channels { tallies[id.board].stuck_channels += 1 }

  for event in readout.events {
    for hit in event.hits { tallies[hit.board].in_events += 1 }
  }

  for unmatched in readout.unmatched {
    edit tally = tallies[readout.pulses[unmatched.pulse_id].board]
    match unmatched.placement {
      :at(_) if unmatched.is_masked => tally.masked += 1
      :at(_) => tally.alone += 1
      :lost(_) => tally.unsynced += 1
    }
  }

  tallies
}

fn state_at_end(board: Board, all_boards: [Board]) -> State {
  claim (result is :out_of_sync) == (board.timeline.place(board.end - 1) is :lost(_))
  claim if result is not :out_of_sync {
    (result is :stopped) == any other in all_boards {
      other != board and board.timeline.spec_is_outlasted_by(other.timeline)
    }
  }

  if board.timeline.place(board.end - 1) is :lost(_) { return :out_of_sync }
  is_outlasted = all_boards.any(other => board.timeline.is_outlasted_by(other.timeline))
  if is_outlasted { :stopped } else { :in_sync }
}

fn Column.cell(self, number: Int, board: Board, tally: Tally, state: State, window: Ticks) -> Text {
  timeline = board.timeline
  match self {
    :board => "{number}"
    :state => state.label
    :blocks => "{board.block_count}"
    :pulses => "{tally.in_events + tally.alone + tally.unsynced + tally.masked}"
    :in_events => "{tally.in_events}"
    :alone => "{tally.alone}"
    :unsynced => "{tally.unsynced}"
    :masked => "{tally.masked}"
    :rejoined => "{tally.rejoined}"
    :cut => "{tally.cut}"
    :markers => "{timeline.marker_times.size}"
    :latest => if timeline.marker_times.last() is some(time) { "{time}" } else { "-" }
    :drift => timeline.drift()?.to_fixed(1) else "-"
    :faults => list_faults(board, tally, state, window)
  }
}

fn list_faults(board: Board, tally: Tally, state: State, window: Ticks) -> Text {
  losses = board.timeline.faults(board.end)
  var faults = Loss.all
    .filter(loss => losses.has(loss))
    .map(loss => "{losses.count(each => each == loss)} {loss.name}")

  rate_changes = board.timeline.count_rate_changes(window)
  if rate_changes > 0 { faults.push("{rate_changes} rate_change") }
  if tally.stuck_channels > 0 { faults.push("{tally.stuck_channels} stuck_channel") }
  if state is :stopped { faults.push("1 stopped_early") }
  if faults.is_empty() { "none" } else { faults.join(", ") }
}
