// Reads and decodes the files of one run, and logs what's wrong with each.

import cli
import io
import ./blocks { Block, Damage }

pub data RunFiles {
  contents: List<List<u8>>,  // each file's bytes, for the old reader
  blocks: List<Block>,
  integrity: Integrity,
}

pub data Integrity { damaged_bytes: Int = 0, empty_files: Int = 0 }

pub fn Integrity.is_intact(self) -> Bool { @damaged_bytes == 0 and @empty_files == 0 }

pub fn read(files: [cli.File]) -> RunFiles {
  // Every file is read, and every block that's decoded from them is kept, in order.
  claim if succeeds {
    result.contents.size == files.size
      and result.blocks == result.contents.flat_map(bytes => blocks.decode(bytes).blocks)
  }

  // Files with any damage, or an empty one among them, never pass for intact.
  claim if succeeds { blocks.decode.calls.size == files.size }
  claim if succeeds {
    result.integrity.is_intact() == every blocks.decode(_) returned decoded { decoded.is_intact() }
  }

  var contents = List<List<u8>>(), all_blocks = List<Block>(), integrity = Integrity {}
  for file in files {
    invariant integrity.damaged_bytes >= 0 and integrity.empty_files >= 0
    invariant integrity.is_intact() == every blocks.decode(_) returned done { done.is_intact() }
    invariant all_blocks == contents.flat_map(bytes => blocks.decode(bytes).blocks)

    bytes = io.reader(file.path()).read_all()
    if bytes.is_empty() {
      Log.line("readout: {file}: empty file")
      integrity.empty_files += 1
    }

    decoded = blocks.decode(bytes)
    integrity.damaged_bytes += log_damage(file, decoded.damage)
    all_blocks.append(take decoded.blocks)
    contents.push(bytes)
  }

  RunFiles { contents, blocks: all_blocks, integrity }
}

// Returns how many bytes were damaged.
fn log_damage(file: cli.File, damage: [Damage]) -> Int {
  for each in damage {
    Log.line("readout: {file}: skipped {each.size} damaged bytes at offset {each.at}")
  }

  damage.sum(each => each.size)
}
