import crc
import ./cross_check
import ./old_writer { WriterSettings }
import ./recording { Input, interleaved, joined, record }

const rules = Rules { window: 2, tolerance: Tolerance { holdover: 1000, max_drift: 0 } }

fn read_out(file: [u8]) -> Readout { build(blocks.decode(file).blocks, rules) }

test "boards whose clocks differ and wrap agree on an event" {
  first = record(WriterSettings { board: 1, clock: 0xfffffff0, block_ticks: 21 }, [
    (0, :marker(500)),
    (20, :pulse(0, [1, 2])),
    (40, :pulse(0, [3])),
  ])

  second = record(WriterSettings { board: 2, clock: 77 }, [
    (1, :pulse(0, [4])),
    (5, :marker(500)),
    (26, :pulse(9, [5])),
  ])

  readout = read_out(joined(second + first))
  expect readout.pulses.map(pulse => pulse.samples) == [[1, 2], [3], [4], [5]]

  hits = [Hit { time: 520, board: 1, pulse_id: 0 }, Hit { time: 521, board: 2, pulse_id: 3 }]
  expect readout.events == [Event { hits }]
  expect readout.unmatched == [
    Unmatched { pulse_id: 1, placement: :at(540) },
    Unmatched { pulse_id: 2, placement: :lost(:no_marker_yet) },
  ]
}

// A generated run is a series of slots, 10 ticks apart, with one block from each board in each.
type Fate = quiet | hit | unlock | dropped | damaged
data Slot { has_marker: Bool, fates: [Fate; 3] }
type Slots = List<Slot> where it.size <= 12

// Returns what arrives from one board. Within a slot, the marker comes first, then any unlock,
// and then any pulse.
fn arriving_blocks(slots: [Slot], board: u8, clock: u32) -> List<List<u8>> {
  var inputs = List<(Int, Input)>()
  for index, slot in slots {
    start = 10 * index
    if slot.has_marker { inputs.push((start, :marker(start))) }
    if slot.fates[board] is :unlock { inputs.push((start + 1, :unlock)) }
    level = if slot.fates[board] is :quiet { u16(0) } else { u16(index + 1) }
    inputs.push((start + 4 + board, :pulse(0, [level, level, 0])))
  }

  var recorded = record(WriterSettings { board, clock, block_ticks: 10 }, inputs)
  for index, slot in reverse slots {
    if slot.fates[board] is :damaged { recorded[index][9] ^= 1 }
    if slot.fates[board] is :dropped { _ = recorded.remove(index) }
  }

  recorded
}

// Works out the time and board of each event's hits from what happened, without any blocks.
fn true_events(slots: [Slot]) -> List<List<(Int, u8)>> {
  var is_synchronized = [false; 3], expected = List<List<(Int, u8)>>()
  for index, slot in slots {
    var hits = List<(Int, u8)>()
    for board, fate in slot.fates {
      if slot.has_marker { is_synchronized[board] = true }
      if fate is :unlock | :dropped | :damaged { is_synchronized[board] = false }
      if is_synchronized[board] and fate is not :quiet {
        hits.push((10 * index + 4 + board, u8(board)))
      }
    }

    if hits.size >= 2 { expected.push(hits) }
  }

  expected
}

test "faulty boards give the true events in any interleaving, and no pulse is lost" (
  slots: Slots,
  clock_starts: [u32; 3],
  picks: List<u8>,
) {
  boards = List.filled_by(3, board => arriving_blocks(slots, u8(board), clock_starts[board]))
  file = interleaved(boards, picks)
  readout = read_out(file)

  expect readout == read_out(joined(boards.flat_map(board => board)))
  expect readout.events.map(event => event.hits.map(hit => (hit.time, hit.board)))
    == true_events(slots)

  arrived = slots.sum(slot => slot.fates.count(fate => fate is :hit | :unlock))
  ids = readout.events.flat_map(event => event.hits.map(hit => hit.pulse_id))
    + readout.unmatched.map(unmatched => unmatched.pulse_id)
  expect ids.sorted() == List.filled_by(arrived, id => id)
  expect cross_check.check([file], readout.pulses) == 2 * arrived
}

test "the readers agree on a block with any byte changed and its checksum mended" {
  recorded = record(WriterSettings { block_ticks: 8 }, [
    (0, :marker(0)),
    (1, :pulse(1, [1])),
    (3, :marker(3)),
    (4, :pulse(1, [1, 2, 3, 4, 5])),
    (6, :unlock),
    (9, :marker(9)),
  ])

  checked_size = recorded[0].size - 5
  for at in 0..checked_size {
    for byte in [0, 1, 2, 3, 4, 7, 8, 15, 16, 255] {
      var block = copy recorded[0][..checked_size]
      block[at] = u8(byte)
      block.put_le32(crc.crc32(0, block))
      file = concat([block, [0xe0], recorded[1]])
      expect cross_check.check([file], read_out(file).pulses) >= 1
    }
  }
}
