// What a readout promises. Only proofs use this.

part of readout

pub spec fn accounts_for_every_pulse(readout: Readout) -> Bool {
  every id: Int {
    times_in_events(readout.events, id) + readout.unmatched.count(each => each.pulse_id == id)
      == if 0 <= id < readout.pulses.size { 1 } else { 0 }
  }
}

// Each hit is a real pulse, at the time that its own board's timeline gives it, less its delay.
spec fn has_only_synchronized_hits(readout: Readout) -> Bool {
  every event in readout.events {
    every hit in event.hits {
      is_synchronized(hit, readout.pulses, readout.boards, readout.setup)
    }
  }
}

spec fn is_synchronized(
  hit: Hit,
  all_pulses: [Pulse],
  boards: [Board],
  setup: setups.Setup,
) -> Bool {
  all_pulses.get(hit.pulse_id)?.board == hit.board
    and is_own_placement(hit.pulse_id, :at(hit.time), all_pulses, boards, setup)
}

// So is each unmatched pulse, masked or not, unless the timeline gives it a reason instead.
spec fn places_every_unmatched_pulse(readout: Readout) -> Bool {
  every each in readout.unmatched {
    is_own_placement(each.pulse_id, each.placement, readout.pulses, readout.boards, readout.setup)
  }
}

// No masked pulse is in an event, and the unmatched list says exactly which of its pulses are
// masked.
spec fn respects_masks(readout: Readout) -> Bool {
  (every event in readout.events {
    every hit in event.hits { not has_mask(hit.pulse_id, readout.pulses, readout.setup) }
  })
    and every each in readout.unmatched {
      each.is_masked == has_mask(each.pulse_id, readout.pulses, readout.setup)
    }
}

spec fn has_mask(id: Int, all_pulses: [Pulse], setup: setups.Setup) -> Bool {
  all_pulses.get(id) is some(pulse) and setup.is_masked(pulse.board, pulse.channel)
}

// Two unmasked pulses that could have made an event are never both left unmatched.
spec fn misses_no_coincidence(readout: Readout, window: Int) -> Bool {
  every a in readout.unmatched {
    every b in readout.unmatched {
      if a.placement is :at(first)
          and b.placement is :at(second)
          and not a.is_masked
          and not b.is_masked {
        board_of(readout, a.pulse_id) == board_of(readout, b.pulse_id)
          or (first - second).abs() > window
      }
    }
  }
}

// No event is split in two, or leaves out an unmasked pulse whose time is in its window.
spec fn has_whole_events(readout: Readout, window: Int) -> Bool {
  events.are_apart(readout.events, window) and every each in readout.unmatched {
    if each.placement is :at(time) and not each.is_masked {
      events.is_in_no_window(readout.events, window, time)
    }
  }
}

spec fn board_of(readout: Readout, id: Int) -> Int {
  if readout.pulses.get(id) is some(pulse) { pulse.board } else { -1 }
}

spec fn tick_of(readout: Readout, id: Int) -> Int { readout.pulses.get(id)?.tick else -1 }

// Whether `shown` is `own` less the delay. A reason for having no time stays as it is.
spec fn is_corrected(shown: Placement, own: Placement, delay: Int) -> Bool {
  match own {
    :at(arrival) => shown is :at(time) and time == arrival - delay
    :lost(_) => shown == own
  }
}

// Whether an event or the unmatched list gives a pulse this time less its delay, or this reason for
// having none.
spec fn reports(readout: Readout, id: Int, placement: Placement) -> Bool {
  pulse = readout.pulses.get(id) else return false
  delay = readout.setup.delay(pulse.board, pulse.channel)
  (any each in readout.unmatched {
    each.pulse_id == id and is_corrected(each.placement, placement, delay)
  })
    or any event in readout.events {
      any hit in event.hits {
        hit.pulse_id == id and is_corrected(:at(hit.time), placement, delay)
      }
    }
}

// Of two pulses from one board, the later never has the earlier time, before their delays.
spec fn keeps_times_in_order(readout: Readout) -> Bool {
  every a: Int {
    every b: Int {
      if board_of(readout, a) == board_of(readout, b)
          and tick_of(readout, a) <= tick_of(readout, b) {
        every first: Int {
          every second: Int {
            if reports(readout, a, :at(first)) and reports(readout, b, :at(second)) {
              first <= second
            }
          }
        }
      }
    }
  }
}

// A board's timeline, its pulses, and the time or lack of one that each is given, are what its own
// blocks say.
spec fn follows_from(readout: Readout, number: Int, blocks: [Block], tolerance: Tolerance) -> Bool {
  any board_spans: List<Span> {
    is_read_from(readout.pulses, readout.boards, number, blocks, board_spans, tolerance)
      and is_timed_by(readout, number, board_spans, tolerance)
  }
}

spec fn is_read_from(
  all_pulses: [Pulse],
  boards: [Board],
  number: Int,
  blocks: [Block],
  board_spans: [Span],
  tolerance: Tolerance,
) -> Bool {
  0 <= number < boards.size
    and is_layout_of(board_spans, blocks)
    and boards[number].timeline.is_built_from(board_spans, tolerance)
    and are_rejoined_from(pulses_from(all_pulses, number), board_spans)
}

spec fn pulses_from(all_pulses: [Pulse], number: Int) -> [Pulse] {
  all_pulses.filter(pulse => pulse.board == number)
}

spec fn is_timed_by(
  readout: Readout,
  number: Int,
  board_spans: [Span],
  tolerance: Tolerance,
) -> Bool {
  every id, pulse in readout.pulses {
    every placement: Placement {
      if pulse.board == number and reports(readout, id, placement) {
        clocks.is_right_placement(board_spans, tolerance, pulse.tick, placement)
          and if placement is :at(_) { clocks.has_marker_since_any_loss(board_spans, pulse.tick) }
      }
    }
  }
}

spec fn is_own_placement(
  id: Int,
  placement: Placement,
  all_pulses: [Pulse],
  boards: [Board],
  setup: setups.Setup,
) -> Bool {
  pulse = all_pulses.get(id) else return false
  board = boards.get(pulse.board) else return false
  (board.timeline.place(pulse.tick) returns _)
    and is_corrected(
      placement,
      board.timeline.place(pulse.tick),
      setup.delay(pulse.board, pulse.channel),
    )
}

spec fn reports_own_placements(readout: Readout) -> Bool {
  every id, pulse in readout.pulses {
    every placement: Placement {
      if reports(readout, id, placement) {
        readout.boards.get(pulse.board) is some(board)
          and (board.timeline.place(pulse.tick) returns _)
          and board.timeline.place(pulse.tick) == placement
      }
    }
  }
}

proof fn own_placements_keep_order(readout: Readout) {
  require reports_own_placements(readout)

  claim keeps_times_in_order(readout)

  prove every board in readout.boards {
    every a in readout.pulses {
      every b in readout.pulses {
        if a.tick <= b.tick {
          if board.timeline.place(a.tick) returns :at(first) {
            if board.timeline.place(b.tick) returns :at(second) { first <= second }
          }
        }
      }
    }
  } by {
    clocks.times_keep_their_order(board.timeline, a.tick, b.tick)
  }
}

proof fn board_follows(readout: Readout, number: Int, blocks: [Block], tolerance: Tolerance) {
  require reports_own_placements(readout)
  require any board_spans: List<Span> {
    is_read_from(readout.pulses, readout.boards, number, blocks, board_spans, tolerance)
  }

  claim follows_from(readout, number, blocks, tolerance)

  prove every board_spans: List<Span> {
    if is_read_from(readout.pulses, readout.boards, number, blocks, board_spans, tolerance) {
      is_timed_by(readout, number, board_spans, tolerance)
    }
  } by {
    if is_read_from(readout.pulses, readout.boards, number, blocks, board_spans, tolerance) {
      board_is_timed(readout, number, board_spans, tolerance)
    }
  }
}

proof fn board_is_timed(
  readout: Readout,
  number: Int,
  board_spans: List<Span>,
  tolerance: Tolerance,
) {
  require reports_own_placements(readout), 0 <= number < readout.boards.size
  require readout.boards[number].timeline.is_built_from(board_spans, tolerance)

  claim is_timed_by(readout, number, board_spans, tolerance)

  timeline = readout.boards[number].timeline
  prove every pulse in readout.pulses {
    if timeline.place(pulse.tick) returns placement {
      clocks.is_right_placement(board_spans, tolerance, pulse.tick, placement)
        and if placement is :at(_) { clocks.has_marker_since_any_loss(board_spans, pulse.tick) }
    }
  } by {
    clocks.placement_is_right(timeline, board_spans, tolerance, pulse.tick)
    clocks.no_time_without_a_marker(timeline, board_spans, tolerance, pulse.tick)
  }
}
