// Plays boards at the laboratory's own scale, whose clocks each keep one rate, so that a test can
// spoil a run in one known way.

import ./old_writer { Channel, WriterSettings }
import ./recording { Input, record }

pub const marker_period = 1_000_000

pub type Drift = Int where -100_000 <= it <= 100_000
type Phase = Int where 0 <= it < 1_000_000_000

pub data BoardClock {
  start: u32,
  drift: Drift,  // in parts per billion
  phase: Phase,  // how far into its first tick it starts, in billionths
}

pub type BoardClocks = List<BoardClock> where 2 <= it.size <= 4

fn BoardClock.tick_at(self, true_time: Int) -> Int {
  true_time + (true_time * @drift + @phase).floor_div(1_000_000_000)
}

pub data Marker {
  true_time: Int,
  reading: Int,
  slipped: Int = 0,  // how many ticks the board's clock has gained by then, apart from drift
}

pub fn regular_markers(count: Size) -> List<Marker> {
  List.filled_by(count, i => Marker { true_time: i * marker_period, reading: i * marker_period })
}

pub data TrueHit { time: Int, channel: Channel }

// Returns the blocks of a board that gets these markers and hits, and stops after the last.
pub fn BoardClock.blocks(
  self,
  board: Int,
  markers: [Marker],
  hits: [TrueHit] = [],
) -> List<List<u8>> {
  settings = WriterSettings { board: u8(board), clock: @start, block_ticks: marker_period / 4 }
  signals = markers.map(
    marker => (@tick_at(marker.true_time) + marker.slipped, Input.marker(marker.reading))
  )
  record(settings, signals + hits.map(hit => (@tick_at(hit.time), Input.pulse(hit.channel, [1]))))
}
