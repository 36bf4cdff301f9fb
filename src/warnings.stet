// Finds the warnings that get a line before the health report. The report's rows and the exit code
// go by the same findings.

import ./clocks { Ticks }
import ./pulses { Pulse }
import ./readout { Board, Readout, Rules }
import ./setups { ChannelId, Place }

pub data Warnings {
  boards_that_went_back: List<Int>,
  stuck_channels: List<ChannelId>,
  unusable_reference: Place?,  // what was measured against, if it had no usable pulse
}

pub fn find(readout: Readout, rules: Rules, unusable_reference: Place?) -> Warnings {
  claim result.went_back() == any board in readout.boards { board.timeline.spec_went_back() }
  claim result.unusable_reference == unusable_reference

  Warnings {
    boards_that_went_back: find_boards_that_went_back(readout.boards),
    stuck_channels: find_stuck_channels(readout.pulses, rules.tolerance.holdover),
    unusable_reference,
  }
}

pub fn Warnings.went_back(self) -> Bool { not @boards_that_went_back.is_empty() }

pub fn Warnings.lines(self) -> Text {
  advice = "check the files' order, and whether the timing unit restarted"
  var lines = ""
  for number in @boards_that_went_back {
    lines.add("readout: board {number}: shared time went back: {advice}\n")
  }

  for id in @stuck_channels {
    lines.add("readout: channel {id}: stuck above the threshold\n")
  }

  if @unusable_reference is some(reference) {
    lines.add("readout: --measure {reference}: no usable pulse to measure against\n")
  }

  lines
}

fn find_boards_that_went_back(boards: [Board]) -> List<Int> {
  claim result.is_empty() == every board in boards { not board.timeline.spec_went_back() }

  var numbers = List<Int>()
  for number, board in boards {
    if board.timeline.went_back() { numbers.push(number) }
  }

  numbers
}

fn find_stuck_channels(pulses: [Pulse], holdover: Ticks) -> List<ChannelId> {
  claim result.is_sorted()
  claim every id: ChannelId {
    is_stuck = any pulse in pulses {
      pulse.board == id.board and pulse.channel == id.channel and pulse.samples.size > holdover
    }

    result.count(each => each == id) == if is_stuck { 1 } else { 0 }
  }

  var stuck = Set<ChannelId>()
  for pulse in pulses {
    if pulse.samples.size > holdover {
      stuck.add(ChannelId { board: pulse.board, channel: pulse.channel })
    }
  }

  stuck.keys().sorted()
}
