// Takes the blocks of all boards, in any interleaving, to events and unmatched pulses.

import ./blocks { Block, board_count }
import ./clocks { Loss, Placement, Ticks, Timeline, Tolerance }
import ./events { Event, Hit }
import ./pulses { Pulse }
import ./spans

pub data Rules { window: Ticks, tolerance: Tolerance }

// A pulse that's in no event. If it has a time, it was in sync but had no partner.
pub data Unmatched { pulse_id: Int, placement: Placement }

pub data Board {
  block_count: Int,
  end: Int,  // the tick after its last
  timeline: Timeline,
}

pub data Readout {
  boards: List<Board>,  // one for each board number, even if it sent nothing
  pulses: List<Pulse>,  // in order of board, tick and channel. A pulse's id is its position here
  events: List<Event>,  // in order of time
  unmatched: List<Unmatched>,  // in order of id
}

pub fn build(take blocks: List<Block>, rules: Rules) -> Readout {
  build_from_boards(sort_by_board(blocks), rules)
}

// Nothing after this step can tell how the blocks were interleaved.
fn sort_by_board(take blocks: List<Block>) -> List<List<Block>> {
  var by_board = List.filled(board_count, List<Block>())
  for block in take blocks { by_board[block.board].push(block) }
  by_board
}

fn build_from_boards(take by_board: List<List<Block>>, rules: Rules) -> Readout {
  var all_pulses = List<Pulse>(), boards = List<Board>()
  for board_blocks in take by_board {
    board_spans = spans.lay_out(board_blocks)
    all_pulses.append(pulses.rejoin(board_spans))
    boards.push(Board {
      block_count: board_spans.size,
      end: board_spans.last()?.end() else 0,
      timeline: Timeline(board_spans, rules.tolerance),
    })
  }

  match_pulses(all_pulses, boards, rules.window)
}

fn match_pulses(take all_pulses: List<Pulse>, take boards: List<Board>, window: Ticks) -> Readout {
  var hits = List<Hit>(), unmatched = List<Unmatched>()
  for pulse_id, pulse in all_pulses {
    placement = boards[pulse.board].timeline.place(pulse.tick)
    match placement {
      :at(time) => hits.push(Hit { time, board: pulse.board, pulse_id })
      :lost(_) => unmatched.push(Unmatched { pulse_id, placement })
    }
  }

  grouping = events.group(hits, window)
  for hit in grouping.alone {
    unmatched.push(Unmatched { pulse_id: hit.pulse_id, placement: :at(hit.time) })
  }

  unmatched.sort_by_int(each => each.pulse_id)
  Readout { boards, pulses: all_pulses, events: grouping.events, unmatched }
}
