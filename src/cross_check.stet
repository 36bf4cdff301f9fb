// Checks the rejoined pulses against the old reader, sample by sample.

import ./blocks { Channel, board_count, channel_count }
import ./old_reader { Batch, OldFile }
import ./pulses { Pulse }

pub data Sample { clock: u32, value: u16 }

// The first place where the readers differ. A none means that a reader had no more samples.
pub data Disagreement { board: u8, channel: Channel, old_sample: Sample?, new_sample: Sample? }

// One channel's pulses, as positions in the list of all pulses, and how far they've been matched.
type Track { pulse_ids: List<Int> = [], matched_pulses: Int = 0, matched_samples: Int = 0 }

type Comparison { pulses: [Pulse], tracks: List<Track>, sample_count: Int = 0 }

// Fails unless both readers find the same samples, at the same clock readings and in the same
// order, on every channel of every board. Returns how many there are.
pub fn check(files: [List<u8>], pulses: [Pulse]) -> Int {
  var comparison = Comparison.new(pulses)
  for file in files {
    var old_file = OldFile.open(file)
    while old_file.next_batch() is some(batch) { comparison.add(batch) }
  }

  comparison.finish()
}

fn track_index(board: u8, channel: Channel) -> Int { Int(board) * channel_count + channel }

fn Comparison.new(pulses: [Pulse]) -> Comparison {
  var tracks = List.filled(board_count * channel_count, Track {})
  for id, pulse in pulses {
    tracks[track_index(pulse.board, pulse.channel)].pulse_ids.push(id)
  }

  Comparison { pulses, tracks }
}

fn Track.next_sample(edit self, pulses: [Pulse]) -> Sample? {
  pulse = pulses[try @pulse_ids.get(@matched_pulses)]
  sample = Sample {
    clock: u32.wrap(pulse.tick + @matched_samples),
    value: pulse.samples[@matched_samples],
  }

  @matched_samples += 1
  if @matched_samples == pulse.samples.size {
    @matched_pulses += 1
    @matched_samples = 0
  }

  sample
}

fn Comparison.add(edit self, batch: Batch) {
  for i, channel in batch.channels {
    old_sample = Sample { clock: batch.clocks[i], value: batch.values[i] }
    @match_next(batch.board, channel, old_sample)
  }

  @sample_count += batch.values.size
}

fn Comparison.match_next(edit self, board: u8, channel: Channel, old_sample: Sample?) {
  new_sample = @tracks[track_index(board, channel)].next_sample(@pulses)
  if new_sample != old_sample { fail Disagreement { board, channel, old_sample, new_sample } }
}

fn Comparison.finish(edit self) -> Int {
  for board in 0..board_count {
    for channel in 0..channel_count { @match_next(u8(board), Channel(channel), none) }
  }

  @sample_count
}
