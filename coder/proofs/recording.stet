// Why the events of a list of blocks join up in order.

part of recording

proof fn held_blocks_come_first(held: [Packed], parts: [[Event]]) {
  spec first = held.map(packed => packed.contents)

  claim joined(first + parts) == contents_of(held) + joined(parts)

  flat_map_same(first, part => part, held, packed => packed.contents)
}

proof fn events_follow_blocks(blocks: [[u8]], i: Int) {
  require 0 <= i < blocks.size
  claim events_of_all(blocks[..i + 1])
    == events_of_all(blocks[..i]) + meaning.block_events(blocks[i])
  claim events_of_all(blocks[..i + 1]).size <= events_of_all(blocks).size
}

pub proof fn parts_have_the_events(parts: [[u8]], blocks: [Found]) {
  require parts.size == blocks.size, every i, found in blocks { parts[i] == found.block.bytes }
  claim parts.flat_map(bytes => meaning.block_events(bytes)) == events_of(blocks)
}
