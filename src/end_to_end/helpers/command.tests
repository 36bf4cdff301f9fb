// Helpers that give the command its input, and run it.

import ../../main { run_with }
import ../../old_reader { Batch, OldReader }
import ./lines { no_reference_line }

with main

// Saves the blocks with and without stray bytes after each, and returns the exit code for those.
pub fn save_with_any_damage(name: Str, saved: [List<u8>]) -> u8 {
  is_damaged = each(false, true)
  Fs.files[name] = saved.flat_map(block => if is_damaged { block + [0xa0, 0x80] } else { block })
  if is_damaged { 1 } else { 0 }
}

pub fn save_setup(text: [u8]) { Fs.files["setup"] = copy text }

// In the next run, the old reader begins with a sample of 7 at this clock of the board's channel 0.
pub fn make_old_reader_misread(board: u8, clock: u32) {
  wrong = Batch { board, channels: [0], clocks: [clock], values: [7] }
  OldReader.next_batch.answer_next(some(wrong))
}

// Returns the exit code, standard output and standard error of one run.
pub fn outcome_of(arguments: Str) -> (u8, List<u8>, List<u8>) {
  Stdout.out.clear()
  Stderr.out.clear()
  exit_code = run_with(arguments)
  (exit_code, Stdout.out, Stderr.out)
}

// Measures with the saved setup and then with the printed one, and returns what both printed.
pub fn measure_twice(
  options: Str,
  reference: Str,
  mask_above: Int? = none,
  has_reference: Bool = true,
) -> List<u8> {
  var arguments = "run --setup setup {options} --measure {reference}"
  if mask_above is some(count) { arguments.add(" --mask-above {count}") }

  (plain_code, _, plain_report) = outcome_of("run --setup setup {options}")
  (exit_code, printed, report) = outcome_of(arguments)
  if has_reference {
    expect exit_code == plain_code and report == plain_report
  } else {
    expect exit_code == if plain_code == 5 { 5 } else { 6 }
    expect report
      == plain_report.replace("board  at end", no_reference_line(reference) + "board  at end")
  }

  save_setup(printed)
  (second_code, reprinted, _) = outcome_of(arguments)
  expect second_code == exit_code and reprinted == printed
  printed
}
