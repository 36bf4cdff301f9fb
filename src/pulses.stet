// Rejoins the runs in one board's blocks into whole pulses.

import ./blocks { Channel, channel_count }
import ./spans { Span }

// One channel's samples from one quiet tick to the next.
pub data Pulse {
  board: u8,
  channel: Channel,
  tick: Int,  // of the first sample
  samples: List<u16>,
  pieces: Int = 1,  // how many runs it was made from
  // it touches a break or an end of the recording, so there may be more of it
  is_cut: Bool = false,
}

pub fn Pulse.end(self) -> Int { @tick + @samples.size }

// Returns the pulses in order of tick, and then of channel.
pub fn rejoin(spans: [Span]) -> List<Pulse> {
  var pulses = List<Pulse>()
  var latest_on_channel: [Int?; channel_count] = [none; channel_count]
  for index, span in spans {
    if not span.is_continuation { latest_on_channel = [none; channel_count] }
    is_continued = spans.get(index + 1) is some(next) and next.is_continuation

    for run in span.block.runs {
      tick = span.start + run.offset
      is_cut = (tick == span.start and not span.is_continuation)
        or (tick + run.samples.size == span.end() and not is_continued)

      if latest_on_channel[run.channel] is some(latest) and pulses[latest].end() == tick {
        edit pulse = pulses[latest]
        pulse.samples.extend(run.samples)
        pulse.pieces += 1
        if is_cut { pulse.is_cut = true }
      } else {
        latest_on_channel[run.channel] = pulses.size
        board = span.block.board
        pulses.push(Pulse { board, channel: run.channel, tick, samples: run.samples, is_cut })
      }
    }
  }

  pulses.sort_by(pulse => (pulse.tick, pulse.channel))
  pulses
}
