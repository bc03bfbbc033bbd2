// How blocks are told apart, and how they join up to make a recording.

part of meaning

proof fn blocks_come_first(blocks: [u8], from: u32, to: u32, rest: [u8], end: u32) {
  require leads_to(blocks, from, to)
  decreases blocks.size
  claim finishes(blocks + rest, from) == finishes(rest, to)
  claim leads_to(blocks + rest, from, end) == leads_to(rest, to, end)
  claim events_in(blocks + rest) == events_in(blocks) + events_in(rest)

  if starts_with_block(blocks) {
    (first, others) = (blocks[..size_of(blocks)], blocks[size_of(blocks)..])
    blocks_come_first(others, seal_after(from, first), to, rest, end)
  }
}

pub proof fn rest_follows(bytes: [u8], seal: u32, events: [Event], rest: [u8]) {
  require begins(bytes, seal, events)
  claim is_recording(bytes + rest) == finishes(rest, seal)
  claim events_in(bytes + rest) == events + events_in(rest)

  blocks_come_first(bytes, 0, seal, rest, seal)
}

pub proof fn block_follows(bytes: [u8], seal: u32, events: [Event], block: [u8]) {
  spec next = seal_after(seal, block)

  require begins(bytes, seal, events), is_block(block)

  claim begins(bytes + block, next, events + block_events(block))

  blocks_come_first(bytes, 0, seal, block, next)
}

pub proof fn only_the_whole_finishes(bytes: [u8], seal: u32, size: Int) {
  require finishes(bytes, seal), 0 <= size < bytes.size
  decreases bytes.size
  claim not finishes(bytes[..size], seal)

  if starts_with_block(bytes[..size]) {
    end = size_of(bytes[..size])
    only_the_whole_finishes(bytes[end..], seal_after(seal, bytes[..end]), size - end)
  }
}

pub proof fn only_the_whole_is_sealed(bytes: [u8], seal: u32, size: Int) {
  require is_sealed(bytes, seal), 0 <= size < bytes.size
  decreases bytes.size
  claim not is_sealed(bytes[..size], seal)

  if starts_with_block(bytes[..size]) {
    end = size_of(bytes[..size])
    only_the_whole_is_sealed(bytes[end..], seal_after(seal, bytes[..end]), size - end)
  }
}
