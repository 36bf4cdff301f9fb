// Rejoins the runs in one board's blocks into whole pulses.

part pulse_rules

import ./blocks { Channel, Run, channel_count }
import ./spans { Span, is_orderly }

// One channel's samples from one quiet tick to the next.
pub data Pulse {
  board: u8,
  channel: Channel,
  tick: Int,  // of the first sample
  samples: List<u16>,
  pieces: Int = 1,  // how many runs it was made from
  // it touches a break or an end of the recording, so there may be more of it
  is_cut: Bool = false,
}

pub fn Pulse.end(self) -> Int { @tick + @samples.size }

// Returns the pulses in order of tick, and then of channel.
pub fn rejoin(spans: [Span]) -> List<Pulse> {
  proved require is_orderly(spans)
  claim are_rejoined_from(result, spans)
  claim every pulse in result {
    any span in spans { span.block.board == pulse.board }
  }

  var pulses = List<Pulse>()
  var latest_on_channel: [Int?; channel_count] = [none; channel_count]
  spec var stretch_start = 0  // where the recording began, or last resumed after a break
  for index, span in spans {
    invariant every sample: Sample {
      times_held(pulses, sample) == times_decoded(spans[..index], sample)
    }

    invariant are_whole(pulses, spans)
    invariant every pulse in pulses { respects_breaks(pulse, spans) }
    invariant if index > 0 {
      is_stretch(spans, stretch_start, end_of_span(spans[index - 1]))
        and tracks_latest(latest_on_channel, pulses, stretch_start)
    }

    spec stretch_start = if span.is_continuation { stretch_start } else { span.start }
    if not span.is_continuation { latest_on_channel = [none; channel_count] }
    is_continued = spans.get(index + 1) is some(next) and next.is_continuation

    for at, run in span.block.runs {
      invariant every sample: Sample {
        times_held(pulses, sample)
          == times_decoded(spans[..index], sample)
            + times_in_runs(span.block.runs[..at], span.start, sample)
      }

      invariant every pulse in pulses { respects_breaks(pulse, spans) }
      invariant every pulse in pulses {
        any each in spans { each.block.board == pulse.board }
      }

      invariant tracks_latest(latest_on_channel, pulses, stretch_start)
      invariant every pulse in pulses {
        end_of(pulse) <= end_of_span(span) and every i in at..span.block.runs.size {
          if span.block.runs[i].channel == pulse.channel {
            end_of(pulse) <= span.start + span.block.runs[i].offset
          }
        }
      }

      tick = span.start + run.offset
      is_cut = (tick == span.start and not span.is_continuation)
        or (tick + run.samples.size == span.end() and not is_continued)

      if latest_on_channel[run.channel] is some(latest) and pulses[latest].end() == tick {
        edit pulse = pulses[latest]
        pulse.samples.extend(run.samples)
        pulse.pieces += 1
        if is_cut { pulse.is_cut = true }
      } else {
        latest_on_channel[run.channel] = pulses.size
        board = span.block.board
        pulses.push(Pulse { board, channel: run.channel, tick, samples: run.samples, is_cut })
      }
    }
  }

  pulses.sort_by(pulse => (pulse.tick, pulse.channel))
  pulses
}
