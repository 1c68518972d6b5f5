// A law that involves both writing and reading. This file has no "pub module" line, so the
// package's users can't import it.
import big { Nat }
import ./blocks { Blocks }

// From any state, any number below its count is written as a block that reads back as that number,
// and that leaves the reader in the writer's state.
pub fn block_reads_back(blocks: Blocks, state: Size, number: Nat) -> Bool {
  claim result

  if state >= blocks.machine.state_count() or number.compare(blocks.count(state)) >= 0 {
    return true
  }

  var digits = number.limbs, block = List<u8>()
  writer_state = blocks.write(state, edit digits, edit block)
  reader_state = blocks.read(state, block, edit digits) catch _ { return false }
  reader_state == writer_state and Nat.from_limbs(digits).compare(number) == 0
}
