// readout [OPTIONS] FILE...
//
// Reads the boards' blocks, checks them against the old reader, and prints a health report
// and either the events or the cables' measured delays.
import cli
import io
import ./blocks
import ./clocks { PartsPerMillion, Ticks, Tolerance }
import ./cross_check { Disagreement, Sample }
import ./health { Report }
import ./measuring { Plan }
import ./noise { PulseLimit }
import ./output
import ./peaks { Reach }
import ./readout { Readout, Rules }
import ./run_files { Integrity }
import ./setups { BadLine, Place }
import ./warnings { Warnings }

// Groups the pulses in one run's readout blocks into events, and prints them as lines of JSON.
// A report on each board's health goes to standard error.
data Options {
  files: Files,  // the run's files, with each board's blocks in order
  window: Ticks = 10,  // how long after an event's first hit its last may be
  holdover: Ticks = 1_100_000,  // how long a board stays in sync with no new marker
  max_drift: PartsPerMillion = 100,  // how fast or slow a healthy clock may run
  setup: cli.File?,  // the cables' delays, and the channels to mask
  measure: Place?,  // print a new setup instead, with delays measured against this board or channel
  reach: Reach = 500,  // the longest delay to look for, either way
  mask_above: PulseLimit?,  // have the new setup mask each channel that has more pulses than this
} where mask_above is none or measure is not none, "--mask-above needs --measure"

type Files = List<cli.File> where it.size > 0

Options is cli.Cli {
  files as "FILE",
  window as "--window TICKS",
  holdover as "--holdover TICKS",
  max_drift as "--max-drift PPM",
  setup as "--setup FILE",
  measure as "--measure PLACE",
  reach as "--reach TICKS",
  mask_above as "--mask-above COUNT"
}

// What decides the exit code of a run that was printed in full.
data Findings { integrity: Integrity, warnings: Warnings }

type Failure =
  | read_failed(io.Error)
  | bad_setup(cli.File, BadLine)
  | write_failed(io.Error)
  | readers_differ(Disagreement)

fn Options.read_rules(self) -> Rules {
  Rules {
    window: @window,
    tolerance: Tolerance { holdover: @holdover, max_drift: @max_drift },
    setup: if @setup is some(file) { read_setup(file) } else { setups.Setup.empty() },
  }
}

// Returns none unless the command is to measure.
fn Options.plan(self) -> Plan? {
  Plan { reference: try @measure, reach: @reach, window: @window, mask_above: @mask_above }
}

fn read_setup(file: cli.File) -> setups.Setup {
  bytes = io.reader(file.path()).read_all() catch e { fail Failure.read_failed(e) }
  setups.parse(bytes) catch line { fail Failure.bad_setup(file, line) }
}

fn run(options: Options) -> Findings {
  // Pulses are printed only after those very pulses have passed the old reader's check.
  claim before output.print(printed) { cross_check.check(pulses: printed.pulses) returned _ }
  claim never uses Stdout except [output.print, output.print_setup]

  // So is a new setup, which comes from those pulses too.
  claim before output.print_setup(file) {
    any measuring.measure(measured, _) returned survey {
      (cross_check.check(pulses: measured.pulses) returned _)
        and measuring.new_setup(measured.setup, survey) returned file
    }
  }

  // Each pulse is printed once, or else only the new setup is.
  claim if succeeds and options.measure is none {
    any readout.build(_, _) returned built {
      readout.accounts_for_every_pulse(built)
        and io.printed() is some(out)
        and output.is_listing_of(out, built)
    }
  }

  claim if succeeds and options.measure is not none {
    any measuring.new_setup(_, _) returned file { io.printed() == file }
  }

  // Both readers get the same files, and every block that's decoded from them is used, in order.
  claim before cross_check.check(files, pulses) {
    files.size == options.files.size and any readout.build(given, _) returned built {
      pulses == built.pulses and given == files.flat_map(file => blocks.decode(file).blocks)
    }
  }

  // A run with any damage or an empty file never passes for an intact one.
  claim if succeeds { blocks.decode.calls.size == options.files.size }
  claim if succeeds {
    result.integrity.is_intact() == every blocks.decode(_) returned decoded { decoded.is_intact() }
  }

  claim if succeeds {
    any readout.build(_, _) returned built {
      result.warnings.went_back() == any board in built.boards { board.timeline.spec_went_back() }
    }
  }

  claim if succeeds {
    (result.warnings.unusable_reference is not none)
      == any measuring.measure(measured, plan) returned _ {
        not measuring.has_usable_reference(measured, plan.reference, plan.mask_above)
      }
  }

  rules = options.read_rules()
  input = run_files.read(options.files) catch e { fail Failure.read_failed(e) }
  built = readout.build(take input.blocks, rules)
  checked_samples = cross_check.check(input.contents, built.pulses) catch e {
    fail Failure.readers_differ(e)
  }

  unusable_reference = print_output(built, options.plan()) catch e { fail Failure.write_failed(e) }
  found = warnings.find(built, rules, unusable_reference)
  write_report(Report {
    readout: built,
    warnings: found,
    window: rules.window,
    has_setup: options.setup is not none,
    checked_samples,
    damaged_bytes: input.integrity.damaged_bytes,
  })

  Findings { integrity: input.integrity, warnings: found }
}

// Prints the pulses, or a new setup if there's a plan to measure. Returns the plan's reference if
// that had no usable pulse.
fn print_output(built: Readout, plan_to_measure: Plan?) -> Place? {
  plan = plan_to_measure else {
    output.print(built)
    return none
  }

  survey = measuring.measure(built, plan)
  output.print_setup(measuring.new_setup(built.setup, survey))
  if survey.has_reference { none } else { plan.reference }
}

fn write_report(report: Report) {
  if Stderr.write(report.text()) is :failed(reason) {
    fail Failure.write_failed(io.Error { path: "standard error", reason })
  }
}

fn Findings.exit_code(self) -> u8 {
  if @warnings.went_back() { return 5 }
  if @warnings.unusable_reference is not none { return 6 }
  if @integrity.is_intact() { 0 } else { 1 }
}

fn describe(sample: Sample?) -> LogLine {
  match sample {
    some(found) => "{found.value} at clock {found.clock}"
    none => "no more samples"
  }
}

fn Failure.report(self) -> u8 {
  match self {
    :read_failed(e) => io.report(2, "readout: {e}")
    :bad_setup(file, line) =>
      io.report(2, "readout: {file}: line {line.number}: {line.problem.message}")
    :write_failed(e) => io.report(3, "readout: the output is incomplete: {e}")
    :readers_differ(e) => {
      place: LogLine = "board {e.board}, channel {e.channel}"
      (was, now) = (describe(e.old_sample), describe(e.new_sample))
      io.report(4, "readout: {place}: the old reader has {was}, but the new one has {now}")
    }
  }
}

fn main() -> u8 {
  // A run in which a board's shared time went back never passes for a good one.
  claim if result is not 2..=4 {
    any readout.build(_, _) returned built {
      (result == 5) == any board in built.boards { board.timeline.spec_went_back() }
    }
  }

  // Nor does a measuring that had nothing to measure against.
  claim if result is not 2..=5 {
    (result == 6) == any measuring.measure(measured, plan) returned _ {
      not measuring.has_usable_reference(measured, plan.reference, plan.mask_above)
    }
  }

  // Nor does a run with a file that gave no block, or had any damage.
  claim if result is not 2..=6 {
    (result == 0) == every blocks.decode(_) returned decoded { decoded.is_intact() }
  }

  options = cli.read<Options>("readout", reject_repeats: true) catch e { return cli.report(e) }
  findings = run(options) catch failure { return failure.report() }
  findings.exit_code()
}
