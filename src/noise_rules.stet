// What makes a channel noisy. Only proofs use this.

part of noise

pub spec fn is_noisy(pulses: [Pulse], board: Int, channel: Int, limit: PulseLimit?) -> Bool {
  limit is some(most) and count_on(pulses, board, channel) > most
}

// Each noisy channel is listed once, in order and with its count, and no other is.
pub spec fn are_the_noisy_channels(
  found: [NoisyChannel],
  pulses: [Pulse],
  limit: PulseLimit?,
) -> Bool {
  are_noisy_before(found, pulses, limit, rank(board_count, 0))
}

spec fn are_noisy_before(
  found: [NoisyChannel],
  pulses: [Pulse],
  limit: PulseLimit?,
  end: Int,
) -> Bool {
  has_only_noisy = every each in found {
    rank(each.id.board, each.id.channel) < end
      and is_noisy(pulses, each.id.board, each.id.channel, limit)
      and each.pulse_count == count_on(pulses, each.id.board, each.id.channel)
  }

  has_all_noisy = every board: u8, channel: Channel {
    if rank(board, channel) < end and is_noisy(pulses, board, channel, limit) {
      any each in found { each.id.board == board and each.id.channel == channel }
    }
  }

  is_in_order = every i in 1..found.size {
    rank(found[i - 1].id.board, found[i - 1].id.channel)
      < rank(found[i].id.board, found[i].id.channel)
  }

  has_only_noisy and has_all_noisy and is_in_order
}

// A channel's position, if all of them go by board and then channel.
spec fn rank(board: Int, channel: Int) -> Int { board * channel_count + channel }

spec fn are_counts_of(counts: [List<Int>], pulses: [Pulse]) -> Bool {
  counts.size == board_count and every board, row in counts {
    row.size == channel_count
      and every channel, count in row { count == count_on(pulses, board, channel) }
  }
}

spec fn count_on(pulses: [Pulse], board: Int, channel: Int) -> Int {
  pulses.count(pulse => pulse.board == board and pulse.channel == channel)
}
