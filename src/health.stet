// The report on each board's health, for the shift crew to read.

import unicode { Align }
import ./clocks { Loss }
import ./readout { Board, Readout }

// What became of one board's pulses.
data Tally {
  rejoined: Int = 0,
  cut: Int = 0,
  in_events: Int = 0,
  alone: Int = 0,
  unsynced: Int = 0,
}

table Column | title: Str    | align: Align {
  board      | "board"       | :left
  state      | "at end"      | :left
  blocks     | "blocks"      | :right
  pulses     | "pulses"      | :right
  in_events  | "in events"   | :right
  alone      | "alone"       | :right
  unsynced   | "unsynced"    | :right
  rejoined   | "rejoined"    | :right
  cut        | "cut"         | :right
  markers    | "markers"     | :right
  latest     | "last marker" | :right
  drift      | "drift ppm"   | :right
  faults     | "faults"      | :left
}

// Returns a line for each board whose shared time went back.
pub fn warnings(readout: Readout) -> Text {
  advice = "check the files' order, and whether the timing unit restarted"
  var lines = ""
  for number, board in readout.boards {
    if board.timeline.went_back() {
      lines.add("readout: board {number}: shared time went back: {advice}\n")
    }
  }

  lines
}

pub fn report(readout: Readout, checked_samples: Int, damaged_bytes: Int) -> Text {
  var rows: List<List<Text>> = [Column.all.map(column => Text(column.title))]
  for number, tally in tally_boards(readout) {
    board = readout.boards[number]
    if board.block_count == 0 { continue }
    rows.push(Column.all.map(column => column.cell(number, board, tally)))
  }

  unicode.format_table(rows, Column.all.map(column => column.align))
    + "events: {readout.events.size}, unmatched pulses: {readout.unmatched.size}, "
    + "samples that agree with the old reader: {checked_samples}, damaged bytes: {damaged_bytes}"
}

fn tally_boards(readout: Readout) -> List<Tally> {
  var tallies = List.filled(readout.boards.size, Tally {})
  for pulse in readout.pulses {
    if pulse.pieces > 1 { tallies[pulse.board].rejoined += 1 }
    if pulse.is_cut { tallies[pulse.board].cut += 1 }
  }

  for event in readout.events {
    for hit in event.hits { tallies[hit.board].in_events += 1 }
  }

  for unmatched in readout.unmatched {
    edit tally = tallies[readout.pulses[unmatched.pulse_id].board]
    match unmatched.placement {
      :at(_) => tally.alone += 1
      :lost(_) => tally.unsynced += 1
    }
  }

  tallies
}

fn Column.cell(self, number: Int, board: Board, tally: Tally) -> Text {
  timeline = board.timeline
  match self {
    :board => "{number}"
    :state => if timeline.place(board.end - 1) is :at(_) { "in sync" } else { "OUT OF SYNC" }
    :blocks => "{board.block_count}"
    :pulses => "{tally.in_events + tally.alone + tally.unsynced}"
    :in_events => "{tally.in_events}"
    :alone => "{tally.alone}"
    :unsynced => "{tally.unsynced}"
    :rejoined => "{tally.rejoined}"
    :cut => "{tally.cut}"
    :markers => "{timeline.marker_times.size}"
    :latest => if timeline.marker_times.last() is some(time) { "{time}" } else { "-" }
    :drift => timeline.drift()?.to_fixed(1) else "-"
    :faults => summarize(timeline.faults(board.end))
  }
}

fn summarize(faults: [Loss]) -> Text {
  if faults.is_empty() { return "none" }
  Loss.all
    .filter(loss => faults.has(loss))
    .map(loss => "{faults.count(fault => fault == loss)} {loss.name}")
    .join(", ")
}
