// Finds the channels that have too many pulses.

part noise_rules

import ./blocks { Channel, board_count, channel_count }
import ./pulses { Pulse }
import ./setups { ChannelId }

pub type PulseLimit = Int where 0 <= it <= 1_000_000_000

pub data NoisyChannel { id: ChannelId, pulse_count: Int }

// Returns the channels that have more than `limit` pulses, by board and channel.
pub fn find(pulses: [Pulse], limit: PulseLimit) -> List<NoisyChannel> {
  claim are_the_noisy_channels(result, pulses, limit)

  counts = count_by_channel(pulses)
  var noisy = List<NoisyChannel>()
  for board in 0..board_count {
    for channel in 0..channel_count {
      invariant are_noisy_before(noisy, pulses, limit, rank(board, channel))

      pulse_count = counts[board][channel]
      if pulse_count > limit {
        id = ChannelId { board: u8(board), channel: Channel(channel) }
        noisy.push(NoisyChannel { id, pulse_count })
      }
    }
  }

  noisy
}

fn count_by_channel(pulses: [Pulse]) -> List<List<Int>> {
  claim are_counts_of(result, pulses)

  var counts = List.filled(board_count, List.filled(channel_count, 0))
  for at, pulse in pulses {
    invariant are_counts_of(counts, pulses[..at])

    counts[pulse.board][pulse.channel] += 1
  }

  counts
}
