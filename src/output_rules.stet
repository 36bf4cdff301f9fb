// What the printed lines promise. Only proofs use this.

part of output

// A line for each event, then one for each unmatched pulse, and nothing else.
pub spec fn is_listing_of(out: [u8], readout: Readout) -> Bool {
  any texts: Texts { are_texts_of(texts, readout) and out == texts.joined() }
}

spec data Texts { events: List<Text>, unmatched: List<Text> }

spec fn Texts.joined(self) -> [u8] {
  @events.flat_map(text => text.bytes) + @unmatched.flat_map(text => text.bytes)
}

spec fn are_texts_of(texts: Texts, readout: Readout) -> Bool {
  texts.events.size == readout.events.size
    and texts.unmatched.size == readout.unmatched.size
    and (every i, event in readout.events { is_event_text(texts.events[i], readout.pulses, event) })
    and every i, each in readout.unmatched {
      is_unmatched_text(texts.unmatched[i], readout.pulses, each)
    }
}

spec fn is_event_text(text: [u8], all_pulses: [Pulse], event: Event) -> Bool {
  any line: Line {
    is_text_of(text, line) and shows_event(line, all_pulses, event)
  }
}

spec fn is_unmatched_text(text: [u8], all_pulses: [Pulse], unmatched: Unmatched) -> Bool {
  any line: Line {
    is_text_of(text, line) and shows_unmatched(line, all_pulses, unmatched)
  }
}

spec fn is_text_of(text: [u8], line: Line) -> Bool {
  text.last() == '\n' and json.spells(text[..text.size - 1], line)
}

spec fn shows_event(line: Line, all_pulses: [Pulse], event: Event) -> Bool {
  :event(shown) = line else return false
  event.hits.first()?.time == shown.time
    and shown.pulses.size == event.hits.size
    and every i, hit in event.hits {
      shows_pulse(shown.pulses[i], all_pulses, hit.pulse_id) and shown.pulses[i].time == hit.time
    }
}

spec fn shows_unmatched(line: Line, all_pulses: [Pulse], unmatched: Unmatched) -> Bool {
  :unmatched(shown) = line else return false
  shows_pulse(shown.pulse, all_pulses, unmatched.pulse_id) and match unmatched.placement {
    :at(time) if unmatched.is_masked => shown.reason == "masked" and shown.pulse.time == time
    :at(time) => shown.reason == "alone" and shown.pulse.time == time
    :lost(loss) => shown.reason == loss.name and shown.pulse.time is none
  }
}

spec fn shows_pulse(shown: PulseEntry, all_pulses: [Pulse], id: Int) -> Bool {
  pulse = all_pulses.get(id) else return false
  shown.board == pulse.board
    and shown.channel == pulse.channel
    and shown.tick == pulse.tick
    and shown.is_cut == pulse.is_cut
    and shown.samples == pulse.samples
}
