// Writes the events and the unmatched list as JSON, one to a line, or else a new setup.

part output_rules

import io
import json { Json }
import ./events { Event }
import ./pulses { Pulse }
import ./readout { Readout, Unmatched }

type Line = event(EventLine) | unmatched(UnmatchedLine)
Line is Json { tag = :member("type") }

data EventLine is Json { time: Int, pulses: List<PulseEntry> }
data UnmatchedLine is Json { reason: Text, pulse: PulseEntry }

data PulseEntry is Json {
  board: u8,
  channel: u8,
  time: Int?,
  tick: Int,
  is_cut: Bool,
  samples: List<u16>,
}

fn entry(pulse: Pulse, time: Int?) -> PulseEntry {
  Pulse { board, channel, tick, is_cut, samples, .. } = pulse
  PulseEntry { board, channel, time, tick, is_cut, samples }
}

fn event_line(all_pulses: [Pulse], event: Event) -> Line {
  claim shows_event(result, all_pulses, event)

  pulses = event.hits.map(hit => entry(all_pulses[hit.pulse_id], hit.time))
  :event(EventLine { time: event.hits[0].time, pulses })
}

fn unmatched_line(all_pulses: [Pulse], unmatched: Unmatched) -> Line {
  claim shows_unmatched(result, all_pulses, unmatched)

  pulse = all_pulses[unmatched.pulse_id]
  :unmatched(match unmatched.placement {
    :at(time) if unmatched.is_masked => UnmatchedLine {
      reason: "masked",
      pulse: entry(pulse, time),
    }
    :at(time) => UnmatchedLine { reason: "alone", pulse: entry(pulse, time) }
    :lost(loss) => UnmatchedLine { reason: loss.name, pulse: entry(pulse, none) }
  })
}

fn Line.text(self) -> Text {
  claim is_text_of(result, self)

  json.encode(self) + "\n"
}

fn event_text(all_pulses: [Pulse], event: Event) -> Text {
  claim is_event_text(result, all_pulses, event)

  event_line(all_pulses, event).text()
}

fn unmatched_text(all_pulses: [Pulse], unmatched: Unmatched) -> Text {
  claim is_unmatched_text(result, all_pulses, unmatched)

  unmatched_line(all_pulses, unmatched).text()
}

pub fn print(readout: Readout) fails io.Error {
  claim if succeeds { io.printed() is some(out) and is_listing_of(out, readout) }

  print_events(readout.pulses, readout.events)
  print_unmatched(readout.pulses, readout.unmatched)
  spec texts = Texts {
    events: readout.events.map(event => event_text(readout.pulses, event)),
    unmatched: readout.unmatched.map(each => unmatched_text(readout.pulses, each)),
  }

  prove are_texts_of(texts, readout)
  prove texts.events.flat_map(text => text.bytes)
    == readout.events.flat_map(event => event_text(readout.pulses, event).bytes)
  prove texts.unmatched.flat_map(text => text.bytes)
    == readout.unmatched.flat_map(each => unmatched_text(readout.pulses, each).bytes)
}

pub fn print_setup(file: [u8]) fails io.Error {
  claim if succeeds { io.printed() == file }

  io.with_stdout(add => add(file))
}

fn print_events(all_pulses: [Pulse], events: [Event]) fails io.Error {
  claim if succeeds {
    io.printed() == events.flat_map(event => event_text(all_pulses, event).bytes)
  }

  claim if succeeds {
    every event in events { event_text(all_pulses, event) returns _ }
  }

  io.with_stdout(add => for event in events { add(event_text(all_pulses, event)) })
}

fn print_unmatched(all_pulses: [Pulse], unmatched: [Unmatched]) fails io.Error {
  claim if succeeds {
    io.printed() == unmatched.flat_map(each => unmatched_text(all_pulses, each).bytes)
  }

  claim if succeeds {
    every each in unmatched { unmatched_text(all_pulses, each) returns _ }
  }

  io.with_stdout(add => for each in unmatched { add(unmatched_text(all_pulses, each)) })
}
