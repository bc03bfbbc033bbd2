// Why a batch's blocks hold its events in order.

part of recorder

// Whether the blocks have so many events, and each is full before the next has any.
spec fn are_filled(blocks: [Packed], block_events: Int, held: Int) -> Bool {
  held <= blocks.size * block_events and every i, block in blocks {
    block.size == max(0, min(held - i * block_events, block_events))
  }
}

proof fn empty_blocks_hold_nothing(blocks: [Packed]) {
  require every block in blocks { block.size == 0 }
  claim contents_of(blocks) == []
}

proof fn later_blocks_are_empty(blocks: [Packed], block_events: Int, held: Int, count: Int) {
  require block_events > 0, are_filled(blocks, block_events, held)
  require 0 <= count <= blocks.size, held <= count * block_events
  claim every i in count..blocks.size { blocks[i].size == 0 }
  claim contents_of(blocks) == contents_of(blocks[..count])
}

proof fn open_block_is_extended(
  before: [Packed],
  after: [Packed],
  block_events: Int,
  held: Int,
  piece: [Event],
) {
  spec open = held / block_events

  require block_events > 0, held >= 0, are_filled(before, block_events, held), open < before.size
  require held % block_events + piece.size <= block_events
  require after.size == before.size, after == before.with_item_at(open, after[open])
  require after[open].contents == before[open].contents + piece

  claim are_filled(after, block_events, held + piece.size)
  claim contents_of(after) == contents_of(before) + piece

  later_blocks_are_empty(before, block_events, held, open + 1)
  later_blocks_are_empty(after, block_events, held + piece.size, open + 1)
  prove before[..open + 1] == before[..open] + [before[open]]
  prove after[..open + 1] == before[..open] + [after[open]]
}
