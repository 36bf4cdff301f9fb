// Helpers that spell out the lines which the command should print, and read its report back.

import ../../main

with main

pub fn pulse_json(board: Int, time: Int?, tick: Int, value: Int, channel: Int = 0) -> Text {
  time_field = if time is some(known) { "\"time\":{known}," } else { "" }
  "\{\"board\":{board},\"channel\":{channel},{time_field}\"tick\":{tick},"
    + "\"is_cut\":false,\"samples\":[{value}]}"
}

pub fn event_json(time: Int, first: Str, second: Str) -> Text {
  "\{\"type\":\"event\",\"time\":{time},\"pulses\":[{first},{second}]}\n"
}

pub fn unmatched_json(reason: Str, pulse: Str) -> Text {
  "\{\"type\":\"unmatched\",\"reason\":\"{reason}\",\"pulse\":{pulse}}\n"
}

pub fn went_back_line(board: Int) -> Text {
  "readout: board {board}: shared time went back: "
    + "check the files' order, and whether the timing unit restarted\n"
}

pub fn stuck_line(place: Str) -> Text { "readout: channel {place}: stuck above the threshold\n" }

pub fn no_reference_line(place: Str) -> Text {
  "readout: --measure {place}: no usable pulse to measure against\n"
}

// Checks that these lines, and nothing else, come before the report.
pub fn expect_warnings(lines: [Text]) {
  expect Stderr.out.utf8_lossy().starts_with(lines.join("") + "board  at end")
}

pub fn expect_went_back(boards: [Int]) { expect_warnings(boards.map(went_back_line)) }

// Returns what each row of the report says under "at end" and "faults".
pub fn states_and_faults() -> List<Text> {
  report = Stderr.out.utf8_lossy()
  heading = report.lines().first_where(line => line.starts_with("board")) else panic("no report")
  rows = report.lines().filter(line => line[0].is_digit())
  rows.map(row => cell_under("at end", heading, row) + ": " + cell_under("faults", heading, row))
}

// A setup adds a column, so a cell has no fixed position.
fn cell_under(title: Str, heading: Str, row: Str) -> Text {
  column = cells_of(heading).find(title) else panic("no column has that title")
  cells_of(row)[column]
}

fn cells_of(row: Str) -> List<Text> {
  row.split_text("  ").filter(cell => not cell.is_blank()).map(cell => Text(cell.trim()))
}
