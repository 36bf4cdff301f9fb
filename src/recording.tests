// Helpers that make test input with the old C writer.

import ./old_writer { Channel, MarkerTime, WriterSettings, Writer }

pub type Input = pulse(Channel, List<u16>) | marker(MarkerTime) | unlock

type Step = sample(Channel, u16) | marker(MarkerTime) | unlock

// Returns the blocks of a board that gets each input at the given tick, and stops after the last.
pub fn record(settings: WriterSettings, inputs: [(Int, Input)]) -> List<List<u8>> {
  var steps = List<(Int, Step)>()
  for (tick, input) in inputs {
    match input {
      :pulse(channel, values) => for i, value in values {
        steps.push((tick + i, :sample(channel, value)))
      }
      :marker(time) => steps.push((tick, :marker(time)))
      :unlock => steps.push((tick, :unlock))
    }
  }

  steps.sort_by_int(step => step.0)

  var writer = Writer.open(settings), now = 0
  for (tick, step) in steps {
    writer.advance(u32(tick - now))
    now = tick
    match step {
      :sample(channel, value) => writer.sample(channel, value)
      :marker(time) => writer.marker(time)
      :unlock => writer.unlock()
    }
  }

  writer.finish()
}

pub fn joined(blocks: [List<u8>]) -> List<u8> { blocks.flat_map(block => block) }

// Each pick names the board whose block comes next. What's left follows, last board first.
pub fn interleaved(take boards: List<List<List<u8>>>, picks: [u8]) -> List<u8> {
  var file = List<u8>()
  for pick in picks {
    edit waiting = boards[Int(pick) % boards.size]
    if not waiting.is_empty() { file.append(waiting.remove(0)) }
  }

  file + joined(boards.reversed().flat_map(waiting => waiting))
}
