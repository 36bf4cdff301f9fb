// Finds the channels that have too many pulses.

import ./blocks { Channel, board_count, channel_count }
import ./pulses { Pulse }
import ./setups { Place, Setup }

pub type PulseLimit = Int where 0 <= it <= 1_000_000_000

pub data NoisyChannel { board: u8, channel: Channel, pulse_count: Int }

pub fn NoisyChannel.place(self) -> Place { Place { board: @board, channel: @channel } }

// Returns the channels that have more than `limit` pulses and no mask yet, by board and channel.
pub fn channels_to_mask(pulses: [Pulse], given: Setup, limit: PulseLimit) -> List<NoisyChannel> {
  counts = count_by_channel(pulses)
  var noisy = List<NoisyChannel>()
  for board in 0..board_count {
    for channel in 0..channel_count {
      pulse_count = counts[board][channel]
      if pulse_count > limit and not given.is_masked(u8(board), Channel(channel)) {
        noisy.push(NoisyChannel { board: u8(board), channel: Channel(channel), pulse_count })
      }
    }
  }

  noisy
}

fn count_by_channel(pulses: [Pulse]) -> List<List<Int>> {
  var counts = List.filled(board_count, List.filled(channel_count, 0))
  for pulse in pulses { counts[pulse.board][pulse.channel] += 1 }

  counts
}
