// Takes the blocks of all boards, in any interleaving, to events and unmatched pulses.

part readout_rules

import ./blocks { Block, board_count, is_well_formed }
import ./clocks { Loss, Placement, Ticks, Timeline, Tolerance }
import ./events { Event, Hit, is_coincidence, times_in_events }
import ./pulses { Pulse, are_rejoined_from }
import ./setups
import ./spans { Span, is_layout_of }

pub data Rules { window: Ticks, tolerance: Tolerance, setup: setups.Setup = setups.Setup.empty() }

// A pulse that's in no event. If it has a time, it was in sync, but was masked or had no partner.
pub data Unmatched { pulse_id: Int, placement: Placement, is_masked: Bool = false }

pub data Board {
  block_count: Int,
  end: Int,  // the tick after its last
  timeline: Timeline,
}

pub data Readout {
  boards: List<Board>,  // one for each board number, even if it sent nothing
  pulses: List<Pulse>,  // in order of board, tick and channel. A pulse's id is its position here
  events: List<Event>,  // in order of time
  unmatched: List<Unmatched>,  // in order of id
  setup: setups.Setup,  // its delays have been subtracted from the times in those two lists
}

pub fn build(take blocks: List<Block>, rules: Rules) -> Readout {
  proved require every block in blocks { is_well_formed(block) }
  claim accounts_for_every_pulse(result)
  claim has_only_synchronized_hits(result)
  claim places_every_unmatched_pulse(result)
  claim respects_masks(result)
  claim every event in result.events { is_coincidence(event.hits, rules.window) }
  claim misses_no_coincidence(result, rules.window)
  claim has_whole_events(result, rules.window)
  claim keeps_times_in_order(result)
  claim result.setup == rules.setup
  claim every number in 0..board_count {
    follows_from(result, number, blocks_from(old blocks, number), rules.tolerance)
  }

  build_from_boards(sort_by_board(blocks), rules)
}

// If each board's own blocks are the same and in the same order, so is everything that's built.
pub proof fn interleaving_changes_nothing(a: List<Block>, b: List<Block>, rules: Rules) {
  require every block in a + b { is_well_formed(block) }
  require every board in 0..board_count { blocks_from(a, board) == blocks_from(b, board) }

  claim if build(a, rules) returns first {
    if build(b, rules) returns second { first == second }
  }
}

// A setup never changes which pulses there are, their samples, or the timelines that time them.
pub proof fn setup_changes_no_pulse(blocks: List<Block>, a: Rules, b: Rules) {
  require every block in blocks { is_well_formed(block) }
  require a.tolerance == b.tolerance

  claim if build(blocks, a) returns first {
    if build(blocks, b) returns second {
      first.pulses == second.pulses and first.boards == second.boards
    }
  }
}

spec fn blocks_from(blocks: [Block], board: Int) -> [Block] {
  blocks.filter(block => block.board == board)
}

// Nothing after this step can tell how the blocks were interleaved.
fn sort_by_board(take blocks: List<Block>) -> List<List<Block>> {
  claim result.size == board_count
  claim every board in 0..board_count { result[board] == blocks_from(old blocks, board) }

  var by_board = List.filled(board_count, List<Block>())
  for at, block in take blocks {
    invariant every board in 0..board_count {
      by_board[board] == blocks_from((old blocks)[..at], board)
    }

    by_board[block.board].push(block)
  }

  by_board
}

fn build_from_boards(take by_board: List<List<Block>>, rules: Rules) -> Readout {
  proved require by_board.size == board_count
  proved require every number, blocks in by_board {
    every block in blocks { block.board == number and is_well_formed(block) }
  }

  claim accounts_for_every_pulse(result)
  claim has_only_synchronized_hits(result)
  claim places_every_unmatched_pulse(result)
  claim respects_masks(result)
  claim every event in result.events { is_coincidence(event.hits, rules.window) }
  claim misses_no_coincidence(result, rules.window)
  claim has_whole_events(result, rules.window)
  claim keeps_times_in_order(result)
  claim result.setup == rules.setup
  claim every number in 0..board_count {
    follows_from(result, number, (old by_board)[number], rules.tolerance)
  }

  (all_pulses, boards) = read_boards(by_board, rules.tolerance)
  readout = match_pulses(all_pulses, boards, rules.window, rules.setup)
  proof own_placements_keep_order(readout)
  prove every number in 0..board_count {
    follows_from(readout, number, (old by_board)[number], rules.tolerance)
  } by {
    board_follows(readout, number, (old by_board)[number], rules.tolerance)
  }

  readout
}

// Returns the pulses and each board's timeline, which no setup has any part in.
fn read_boards(
  take by_board: List<List<Block>>,
  tolerance: Tolerance,
) -> (List<Pulse>, List<Board>) {
  proved require by_board.size == board_count
  proved require every number, blocks in by_board {
    every block in blocks { block.board == number and is_well_formed(block) }
  }

  claim result.1.size == board_count
  claim every number in 0..board_count {
    any board_spans: List<Span> {
      is_read_from(result.0, result.1, number, (old by_board)[number], board_spans, tolerance)
    }
  }

  var all_pulses = List<Pulse>(), boards = List<Board>()
  spec var layouts = List<List<Span>>()
  for number, board_blocks in take by_board {
    invariant boards.size == number and layouts.size == number
    invariant every pulse in all_pulses { pulse.board < number }

    // A later board's pulses don't disturb what's known of the earlier boards.
    invariant every done in 0..number {
      is_layout_of(layouts[done], (old by_board)[done])
        and boards[done].timeline.is_built_from(layouts[done], tolerance)
        and are_rejoined_from(pulses_from(all_pulses, done), layouts[done])
    }

    board_spans = spans.lay_out(board_blocks)
    board_pulses = pulses.rejoin(board_spans)
    spec layouts = layouts + [board_spans]
    spec before = all_pulses
    prove every other in 0..number + 1 {
      pulses_from(before + board_pulses, other)
        == if other == number { board_pulses } else { pulses_from(before, other) }
    }

    all_pulses.append(board_pulses)
    boards.push(Board {
      block_count: board_spans.size,
      end: board_spans.last()?.end() else 0,
      timeline: Timeline(board_spans, tolerance),
    })
  }

  // Each board's own layout is the one that the claim asks for.
  prove every number in 0..board_count {
    is_read_from(all_pulses, boards, number, (old by_board)[number], layouts[number], tolerance)
  }

  (all_pulses, boards)
}

fn match_pulses(
  take all_pulses: List<Pulse>,
  take boards: List<Board>,
  window: Ticks,
  setup: setups.Setup,
) -> Readout {
  claim result.pulses == old all_pulses and result.boards == old boards and result.setup == setup
  claim accounts_for_every_pulse(result)
  claim has_only_synchronized_hits(result)
  claim places_every_unmatched_pulse(result)
  claim respects_masks(result)
  claim every event in result.events { is_coincidence(event.hits, window) }
  claim misses_no_coincidence(result, window)
  claim has_whole_events(result, window)
  claim reports_own_placements(result)

  var hits = List<Hit>(), unmatched = List<Unmatched>()
  for pulse_id, pulse in all_pulses {
    invariant every hit in hits { is_synchronized(hit, all_pulses, boards, setup) }
    invariant every hit in hits { not has_mask(hit.pulse_id, all_pulses, setup) }
    invariant every each in unmatched {
      (each.placement is :lost(_) or each.is_masked)
        and each.is_masked == has_mask(each.pulse_id, all_pulses, setup)
        and is_own_placement(each.pulse_id, each.placement, all_pulses, boards, setup)
    }

    invariant every id: Int {
      hits.count(hit => hit.pulse_id == id) + unmatched.count(each => each.pulse_id == id)
        == if 0 <= id < pulse_id { 1 } else { 0 }
    }

    placement = boards[pulse.board].timeline.place(pulse.tick)
    is_masked = setup.is_masked(pulse.board, pulse.channel)
    match placement {
      :at(arrival) => {
        time = arrival - setup.delay(pulse.board, pulse.channel)
        if is_masked {
          unmatched.push(Unmatched { pulse_id, placement: :at(time), is_masked })
        } else {
          hits.push(Hit { time, board: pulse.board, pulse_id })
        }
      }
      :lost(_) => unmatched.push(Unmatched { pulse_id, placement, is_masked })
    }
  }

  grouping = events.group(hits, window)
  spec left_out = unmatched
  for at, hit in grouping.alone {
    invariant every each in unmatched {
      is_own_placement(each.pulse_id, each.placement, all_pulses, boards, setup)
        and each.is_masked == has_mask(each.pulse_id, all_pulses, setup)
        and if each.placement is :at(time) and not each.is_masked {
          any alone in grouping.alone { alone.pulse_id == each.pulse_id and alone.time == time }
        }
    }

    invariant every id: Int {
      unmatched.count(each => each.pulse_id == id)
        == left_out.count(each => each.pulse_id == id)
          + grouping.alone[..at].count(alone => alone.pulse_id == id)
    }

    unmatched.push(Unmatched { pulse_id: hit.pulse_id, placement: :at(hit.time) })
  }

  unmatched.sort_by_int(each => each.pulse_id)
  Readout { boards, pulses: all_pulses, events: grouping.events, unmatched, setup }
}
