// What measuring promises. Only proofs use this.

part of measuring

// Whether any of the reference's pulses has a time, and is neither cut, masked nor noisy.
pub spec fn has_usable_reference(readout: Readout, reference: Place, limit: PulseLimit?) -> Bool {
  any pulse in readout.pulses {
    (reference == Place { board: pulse.board }
        or reference == Place { board: pulse.board, channel: pulse.channel })
      and is_usable(readout, readout.setup.masks, pulse)
      and not noise.is_noisy(readout.pulses, pulse.board, pulse.channel, limit)
  }
}

spec fn is_usable(readout: Readout, masks: Set<Place>, pulse: Pulse) -> Bool {
  board = readout.boards.get(pulse.board) else return false
  (board.timeline.place(pulse.tick) returns _)
    and board.timeline.place(pulse.tick) is :at(_)
    and not pulse.is_cut
    and not is_masked_by(masks, pulse.board, pulse.channel)
}

spec fn is_channel_outside(place: Place, reference: Place) -> Bool {
  place.channel is not none and place != reference and Place { board: place.board } != reference
}

// Measuring depends on a setup only through the reference's own delays, and which of the channels
// that aren't noisy are masked. The new setup changes neither.
pub proof fn new_entries_change_nothing(a: Readout, b: Readout, plan: Plan) {
  require a.pulses == b.pulses, a.boards == b.boards
  require every board: u8, channel: Channel {
    if not noise.is_noisy(a.pulses, board, channel, plan.mask_above) {
      a.setup.is_masked(board, channel) == b.setup.is_masked(board, channel)
    }
  }

  require every place: Place {
    if not is_channel_outside(place, plan.reference) {
      a.setup.delays.get(place) == b.setup.delays.get(place)
    }
  }

  claim if measure(a, plan) returns first {
    if measure(b, plan) returns second { first == second }
  }

  if noisy_channels(a.pulses, plan) returns noisy
      and masks_to_apply(a.setup, noisy) returns a_masks
      and masks_to_apply(b.setup, noisy) returns b_masks
      and all_arrivals(a) returns arrivals {
    filter_same(
      arrivals,
      arrival => not is_masked_by(a_masks, arrival.board, arrival.channel),
      arrival => not is_masked_by(b_masks, arrival.board, arrival.channel),
    )

    if usable_arrivals(a, a_masks) returns usable {
      map_same(
        usable.filter(arrival => plan.reference.covers(arrival.board, arrival.channel)),
        arrival => arrival.time - a.setup.delay(arrival.board, arrival.channel),
        arrival => arrival.time - b.setup.delay(arrival.board, arrival.channel),
      )
    }
  }
}
