// Writes the events and the unmatched list as JSON, one to a line.

import json { Json }
import ./pulses { Pulse }
import ./readout { Readout }

type Line = event(EventLine) | unmatched(UnmatchedLine)
Line is Json { tag = :member("type") }

data EventLine is Json { time: Int, pulses: List<PulseEntry> }
data UnmatchedLine is Json { reason: Text, pulse: PulseEntry }

data PulseEntry is Json {
  board: u8,
  channel: u8,
  time: Int?,
  tick: Int,
  is_cut: Bool,
  samples: List<u16>,
}

fn entry(pulse: Pulse, time: Int?) -> PulseEntry {
  Pulse { board, channel, tick, is_cut, samples, .. } = pulse
  PulseEntry { board, channel, time, tick, is_cut, samples }
}

fn Line.text(self) -> Text { json.encode(self) + "\n" }

pub fn write<E>(readout: Readout, add: fn([u8]) fails E) {
  for event in readout.events {
    pulses = event.hits.map(hit => entry(readout.pulses[hit.pulse_id], hit.time))
    add(Line.event(EventLine { time: event.hits[0].time, pulses }).text())
  }

  for unmatched in readout.unmatched {
    pulse = readout.pulses[unmatched.pulse_id]
    line = match unmatched.placement {
      :at(time) => UnmatchedLine { reason: "alone", pulse: entry(pulse, time) }
      :lost(loss) => UnmatchedLine { reason: loss.name, pulse: entry(pulse, none) }
    }

    add(Line.unmatched(line).text())
  }
}
