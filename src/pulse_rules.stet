// What rejoining promises. Only proofs use this.

part of pulses

pub spec fn are_rejoined_from(pulses: [Pulse], spans: [Span]) -> Bool {
  has_each_sample_once(pulses, spans)
    and are_whole(pulses, spans)
    and every pulse in pulses { respects_breaks(pulse, spans) }
}

// One reading of one of a board's channels.
spec data Sample { channel: Channel, tick: Int, value: u16 }

// Whether a channel's samples from the tick `start` on include this one.
spec fn includes(channel: Channel, start: Int, samples: [u16], sample: Sample) -> Bool {
  sample.channel == channel
    and 0 <= sample.tick - start < samples.size
    and samples[sample.tick - start] == sample.value
}

spec fn times_held(pulses: [Pulse], sample: Sample) -> Int {
  pulses.count(pulse => includes(pulse.channel, pulse.tick, pulse.samples, sample))
}

spec fn times_in_runs(runs: [Run], start: Int, sample: Sample) -> Int {
  runs.count(run => includes(run.channel, start + run.offset, run.samples, sample))
}

spec fn times_decoded(spans: [Span], sample: Sample) -> Int {
  spans.sum(span => times_in_runs(span.block.runs, span.start, sample))
}

// No sample is lost, repeated, moved or made up.
spec fn has_each_sample_once(pulses: [Pulse], spans: [Span]) -> Bool {
  every sample: Sample { times_held(pulses, sample) == times_decoded(spans, sample) }
}

spec fn end_of(pulse: Pulse) -> Int { pulse.tick + pulse.samples.size }
spec fn end_of_span(span: Span) -> Int { span.start + span.block.ticks }

// The recording begins at this tick, or resumes there after a break.
spec fn opens_at(spans: [Span], tick: Int) -> Bool {
  any span in spans { span.start == tick and not span.is_continuation }
}

// The recording ends just before this tick, or breaks off there.
spec fn closes_at(spans: [Span], tick: Int) -> Bool {
  any i, span in spans {
    end_of_span(span) == tick and (i + 1 == spans.size or not spans[i + 1].is_continuation)
  }
}

// Two pulses on a channel never overlap, and have a quiet tick or a break between them.
spec fn are_whole(pulses: [Pulse], spans: [Span]) -> Bool {
  every j in 0..pulses.size {
    every i in 0..j { are_apart(pulses[i], pulses[j], spans) }
  }
}

spec fn are_apart(a: Pulse, b: Pulse, spans: [Span]) -> Bool {
  a.channel != b.channel or is_clear_of(a, b.tick, spans) or is_clear_of(b, a.tick, spans)
}

spec fn is_clear_of(pulse: Pulse, tick: Int, spans: [Span]) -> Bool {
  end_of(pulse) < tick or (end_of(pulse) == tick and opens_at(spans, tick))
}

// The pulse has samples, never crosses a break, and is marked as cut just if it touches one.
spec fn respects_breaks(pulse: Pulse, spans: [Span]) -> Bool {
  pulse.samples.size > 0
    and is_unbroken(spans, pulse.tick, end_of(pulse))
    and pulse.is_cut == (opens_at(spans, pulse.tick) or closes_at(spans, end_of(pulse)))
}

spec fn is_unbroken(spans: [Span], start: Int, end: Int) -> Bool {
  every tick: Int {
    if start < tick < end { not opens_at(spans, tick) and not closes_at(spans, tick) }
  }
}

spec fn is_stretch(spans: [Span], start: Int, end: Int) -> Bool {
  start < end and opens_at(spans, start) and is_unbroken(spans, start, end)
}

// `latest` names each channel's last pulse, if that came since `start`.
spec fn tracks_latest(latest: [Int?; channel_count], pulses: [Pulse], start: Int) -> Bool {
  (every channel in 0..channel_count {
    if latest[channel] is some(i) {
      0 <= i < pulses.size and pulses[i].channel == channel and start <= pulses[i].tick
    }
  })
    and every j, pulse in pulses {
      match latest[pulse.channel] {
        some(i) => i == j or (0 <= i < pulses.size and end_of(pulse) <= pulses[i].tick)
        none => end_of(pulse) <= start
      }
    }
}
