// How blocks are told apart, and how they join up to make a recording.

part of meaning

pub proof fn header_is_kept(bytes: [u8], size: Int) {
  require 15 <= size <= bytes.size
  claim size_of(bytes[..size]) == size_of(bytes) and shares_of(bytes[..size]) == shares_of(bytes)
  claim event_count_of(bytes[..size]) == event_count_of(bytes)
}

pub proof fn more_bytes_keep_the_header(bytes: [u8], longer: [u8]) {
  require bytes.size >= 15, bytes.is_prefix_of(longer)
  claim starts_with_block(longer) == starts_with_block(bytes)
    or (size_of(bytes) > bytes.size and has_sound_header(bytes))

  prove longer[..bytes.size] == bytes

  header_is_kept(longer, bytes.size)
  if 19 <= size_of(bytes) <= longer.size { header_is_kept(longer, size_of(bytes)) }
  prove if size_of(bytes) <= bytes.size { longer[..size_of(bytes)] == bytes[..size_of(bytes)] }
}

pub proof fn sole_event_fills_the_block(bytes: [u8], shares: Shares, events: [Event]) {
  require is_well_formed(bytes), shares_of(bytes) == shares, event_count_of(bytes) == events.size
  require shares.sole_event() is not none, every event in events { shares.slots[Int(event)] > 0 }
  claim is_block(bytes) by { unfold is_block(bytes) }
  claim block_events(bytes) == events by { unfold block_events(bytes) }

  prove every i, event in events { event_of(bytes, i) == event }
}

pub proof fn stream_fills_the_block(bytes: [u8], shares: Shares, events: [Event]) {
  require is_well_formed(bytes), shares_of(bytes) == shares, event_count_of(bytes) == events.size
  require shares.sole_event() is none, stream_of(bytes, shares).ends_at(events.size)
  require stream_of(bytes, shares).has_events(0, events)
  claim is_block(bytes) by { unfold is_block(bytes) }
  claim block_events(bytes) == events by { unfold block_events(bytes) }

  prove every i, event in events { event_of(bytes, i) == event }
}

pub proof fn block_comes_first(block: [u8], rest: [u8], seal: u32) {
  spec bytes = block + rest

  require is_well_formed(block)

  claim starts_with_block(bytes) and size_of(bytes) == block.size
  claim finishes(bytes, seal) == (is_block(block) and finishes(rest, seal_after(seal, block)))
  claim events_in(bytes) == block_events(block) + events_in(rest)

  prove bytes[..block.size] == block and bytes[block.size..] == rest
  header_is_kept(bytes, block.size)
  unfold finishes(bytes, seal)
  unfold events_in(bytes)
}

pub proof fn end_mark_comes_last(bytes: [u8], seal: u32) {
  require not starts_with_block(bytes)
  claim finishes(bytes, seal) == (bytes.size == 5 and starts_with_end_mark(bytes, seal))
  claim events_in(bytes) == []

  unfold finishes(bytes, seal)
  unfold events_in(bytes)
}

proof fn blocks_come_first(blocks: [u8], from: u32, to: u32, rest: [u8], end: u32) {
  require leads_to(blocks, from, to)
  decreases blocks.size
  claim finishes(blocks + rest, from) == finishes(rest, to)
  claim leads_to(blocks + rest, from, end) == leads_to(rest, to, end)
  claim events_in(blocks + rest) == events_in(blocks) + events_in(rest)

  unfold leads_to(blocks, from, to)
  unfold events_in(blocks)
  if starts_with_block(blocks) {
    (first, others) = (blocks[..size_of(blocks)], blocks[size_of(blocks)..])
    prove blocks + rest == first + (others + rest)
    block_comes_first(first, others + rest, from)
    blocks_come_first(others, seal_after(from, first), to, rest, end)
    prove (blocks + rest)[..first.size] == first and (blocks + rest)[first.size..] == others + rest
    unfold leads_to(blocks + rest, from, end)
  } else {
    prove blocks + rest == rest
  }
}

pub proof fn nothing_begins() {
  claim begins([], 0, []) by { unfold begins([], 0, []) }

  unfold leads_to([], 0, 0)
  unfold events_in([])
}

pub proof fn rest_follows(bytes: [u8], seal: u32, events: [Event], rest: [u8]) {
  require begins(bytes, seal, events)
  claim is_recording(bytes + rest) == finishes(rest, seal)
  claim events_in(bytes + rest) == events + events_in(rest)

  unfold begins(bytes, seal, events)
  blocks_come_first(bytes, 0, seal, rest, seal)
}

pub proof fn block_follows(bytes: [u8], seal: u32, events: [Event], block: [u8]) {
  spec next = seal_after(seal, block)

  require begins(bytes, seal, events), is_block(block)

  claim begins(bytes + block, next, events + block_events(block)) by {
    unfold begins(bytes + block, next, events + block_events(block))
  }

  unfold begins(bytes, seal, events)
  unfold is_block(block)
  blocks_come_first(bytes, 0, seal, block, next)
  prove block[..block.size] == block and block[block.size..] == []
  unfold leads_to(block, seal, next)
  unfold leads_to([], next, next)
  unfold events_in(block)
  unfold events_in([])
}

pub proof fn only_the_whole_finishes(bytes: [u8], seal: u32, size: Int) {
  require finishes(bytes, seal), 0 <= size < bytes.size
  decreases bytes.size
  claim not finishes(bytes[..size], seal)

  unfold finishes(bytes, seal)
  unfold finishes(bytes[..size], seal)
  if starts_with_block(bytes[..size]) {
    end = size_of(bytes[..size])
    more_bytes_keep_the_header(bytes[..size], bytes)
    header_is_kept(bytes, size)
    prove bytes[..size][..end] == bytes[..end]
      and bytes[..size][end..] == bytes[end..][..size - end]
    only_the_whole_finishes(bytes[end..], seal_after(seal, bytes[..end]), size - end)
  }
}
