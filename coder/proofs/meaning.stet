// How blocks are told apart, and how they join up to make a recording.

part of meaning

proof fn blocks_come_first(blocks: [u8], from: u32, to: u32, rest: [u8], end: u32) {
  require leads_to(blocks, from, to)
  decreases blocks.size
  claim finishes(blocks + rest, from) == finishes(rest, to)
  claim leads_to(blocks + rest, from, end) == leads_to(rest, to, end)
  claim events_in(blocks + rest) == events_in(blocks) + events_in(rest)

  if starts_with_block(blocks) {
    (first, others) = (blocks[..size_of(blocks)], blocks[size_of(blocks)..])
    blocks_come_first(others, seal_after(from, first), to, rest, end)
  }
}

pub proof fn rest_follows(bytes: [u8], seal: u32, events: [Event], rest: [u8]) {
  require begins(bytes, seal, events)
  claim is_recording(bytes + rest) == finishes(rest, seal)
  claim events_in(bytes + rest) == events + events_in(rest)

  blocks_come_first(bytes, 0, seal, rest, seal)
}

pub proof fn block_follows(bytes: [u8], seal: u32, events: [Event], block: [u8]) {
  spec next = seal_after(seal, block)

  require begins(bytes, seal, events), is_block(block)

  claim begins(bytes + block, next, events + block_events(block))

  blocks_come_first(bytes, 0, seal, block, next)
}

pub proof fn only_the_whole_finishes(bytes: [u8], seal: u32, size: Int) {
  require finishes(bytes, seal), 0 <= size < bytes.size
  decreases bytes.size
  claim not finishes(bytes[..size], seal)

  if starts_with_block(bytes[..size]) {
    end = size_of(bytes[..size])
    only_the_whole_finishes(bytes[end..], seal_after(seal, bytes[..end]), size - end)
  }
}

pub proof fn only_the_whole_is_sealed(bytes: [u8], seal: u32, size: Int) {
  require is_sealed(bytes, seal), 0 <= size < bytes.size
  decreases bytes.size
  claim not is_sealed(bytes[..size], seal)

  if starts_with_block(bytes[..size]) {
    end = size_of(bytes[..size])
    only_the_whole_is_sealed(bytes[end..], seal_after(seal, bytes[..end]), size - end)
  }
}

pub proof fn a_recording_is_its_blocks(bytes: [u8], seal: u32) {
  decreases bytes.size
  claim finishes(bytes, seal) == (is_sealed(bytes, seal) and are_all_blocks(blocks_in(bytes)))
  claim events_in(bytes) == events_of_all(blocks_in(bytes))

  if starts_with_block(bytes) {
    (first, others) = (bytes[..size_of(bytes)], bytes[size_of(bytes)..])
    a_recording_is_its_blocks(others, seal_after(seal, first))
  }
}

// Whatever follows some blocks, they're found as they are.
pub proof fn blocks_are_found(blocks: [[u8]], rest: [u8]) {
  require every block in blocks { is_well_formed(block) }
  decreases blocks.size
  claim is_sealed(joined(blocks) + rest, 0) == is_sealed(rest, seal_of(blocks))
  claim blocks_in(joined(blocks) + rest) == blocks + blocks_in(rest)

  if blocks.last() is some(last) {
    earlier = blocks[..blocks.size - 1]
    blocks_are_found(earlier, last + rest)
    a_block_is_found(last, rest, seal_of(earlier))
  }
}

proof fn a_block_is_found(block: [u8], rest: [u8], seal: u32) {
  require is_well_formed(block)
  claim is_sealed(block + rest, seal) == is_sealed(rest, seal_after(seal, block))
  claim blocks_in(block + rest) == [block] + blocks_in(rest)
}

// A photon block's photons have just its events, and are as many as its header says.
pub proof fn photons_fill_the_block(bytes: [u8]) {
  require is_photon_block(bytes)
  claim is_block(bytes) and is_well_formed(bytes) and has_ends(bytes)
  claim block_photons(bytes).size == photon_count_of(bytes)
  claim joined(block_photons(bytes)) == block_events(bytes)

  unfold is_photon_block(bytes)
  if marking_of(ends_of(bytes)) is some(marking) {
    events = block_events(bytes)
    bounds = cutting.bounds_of(marking.marks(events))
    cutting.marks_give_bounds(marking.marks(events))
    cutting.photons_join_up(events, bounds, 0, bounds.size - 1)
  }
}

pub proof fn no_photon_is_empty(bytes: [u8]) {
  claim every photon in block_photons(bytes) { photon.size >= 1 }

  unfold block_photons(bytes)
  if marking_of(ends_of(bytes)) is some(marking) {
    cutting.marks_give_bounds(marking.marks(block_events(bytes)))
  }
}

// A photon recording is a recording of its photons' events.
pub proof fn photons_fill_the_recording(bytes: [u8]) {
  require is_photon_recording(bytes)
  claim is_recording(bytes) and joined(photons_in(bytes)) == events_in(bytes)
  claim photons_in(bytes).size <= events_in(bytes).size

  a_recording_is_its_blocks(bytes, 0)
  photons_fill_the_blocks(blocks_in(bytes))
}

proof fn photons_fill_the_blocks(blocks: [[u8]]) {
  require are_photon_blocks(blocks)
  decreases blocks.size
  claim are_all_blocks(blocks) and joined(photons_of_all(blocks)) == events_of_all(blocks)
  claim photons_of_all(blocks).size <= events_of_all(blocks).size

  if blocks.last() is some(last) {
    photons_fill_the_blocks(blocks[..blocks.size - 1])
    photons_fill_the_block(last)
  }
}

// Sealed bytes are their blocks, and then five bytes of end mark.
pub proof fn blocks_fill_the_recording(bytes: [u8], seal: u32) {
  require is_sealed(bytes, seal)
  decreases bytes.size
  claim bytes.size >= 5 and joined(blocks_in(bytes)) == bytes[..bytes.size - 5]
  claim every block in blocks_in(bytes) { is_well_formed(block) }

  if starts_with_block(bytes) {
    (first, others) = (bytes[..size_of(bytes)], bytes[size_of(bytes)..])
    blocks_fill_the_recording(others, seal_after(seal, first))
  }
}

// A join has just its parts' blocks, so it has their events and their photons.
pub proof fn a_join_is_its_parts(parts: [[u8]]) {
  spec whole = join_of(parts)

  require are_sealed(parts)

  claim is_sealed(whole, 0) and blocks_in(whole) == blocks_of_all(parts)
  claim is_recording(whole) == every part in parts { is_recording(part) }
  claim is_photon_recording(whole) == every part in parts { is_photon_recording(part) }
  claim events_in(whole) == parts.flat_map(part => events_in(part))
  claim photons_in(whole) == parts.flat_map(part => photons_in(part))

  parts_are_their_blocks(parts)
  blocks_are_found(blocks_of_all(parts), end_mark_of(seal_of(blocks_of_all(parts))))
  a_recording_is_its_blocks(whole, 0)
}

pub proof fn parts_are_their_blocks(parts: [[u8]]) {
  spec blocks = blocks_of_all(parts)

  require are_sealed(parts)
  decreases parts.size

  claim every block in blocks { is_well_formed(block) }
  claim joined(blocks) == parts.flat_map(part => between(part, 0, part.size - 5))
  claim are_all_blocks(blocks) == every part in parts { is_recording(part) }
  claim are_photon_blocks(blocks) == every part in parts { is_photon_recording(part) }
  claim events_of_all(blocks) == parts.flat_map(part => events_in(part))
  claim photons_of_all(blocks) == parts.flat_map(part => photons_in(part))

  if parts.last() is some(last) {
    parts_are_their_blocks(parts[..parts.size - 1])
    blocks_fill_the_recording(last, 0)
    a_recording_is_its_blocks(last, 0)
    prove blocks == blocks_of_all(parts[..parts.size - 1]) + blocks_in(last)
  }
}

// What's left after a cut has just the blocks that fit before it.
pub proof fn a_cut_leaves_whole_blocks(bytes: [u8], size: Int) {
  spec kept = blocks_in(bytes[..size])

  require 0 <= size <= bytes.size
  decreases bytes.size

  claim kept.is_prefix_of(blocks_in(bytes)) and joined(kept).size <= size
  claim if blocks_in(bytes).get(kept.size) is some(next) { joined(kept).size + next.size > size }

  if starts_with_block(bytes[..size]) {
    a_cut_leaves_whole_blocks(bytes[size_of(bytes)..], size - size_of(bytes))
  }
}

// Giving some bytes' blocks an end mark makes a recording of those, and changes no sealed one.
pub proof fn blocks_are_kept(bytes: [u8]) {
  spec blocks = blocks_in(bytes)
  spec rescued = joined(blocks) + end_mark_of(seal_of(blocks))

  claim join_of([bytes]) == rescued and events_in(bytes) == events_of_all(blocks)
  claim if every block in blocks { is_well_formed(block) } {
    is_sealed(rescued, 0)
      and blocks_in(rescued) == blocks
      and events_in(rescued) == events_in(bytes)
  }

  claim if is_sealed(bytes, 0) { rescued == bytes }
  claim every whole: List<u8> {
    if is_sealed(bytes, 0) and is_sealed(whole, 0) and bytes.is_prefix_of(whole) { whole == bytes }
  } by {
    if is_sealed(whole, 0) and bytes.size < whole.size {
      only_the_whole_is_sealed(whole, 0, bytes.size)
    }
  }

  a_recording_is_its_blocks(bytes, 0)
  a_recording_is_its_blocks(rescued, 0)
  if every block in blocks { is_well_formed(block) } {
    blocks_are_found(blocks, end_mark_of(seal_of(blocks)))
  }

  if is_sealed(bytes, 0) {
    blocks_fill_the_recording(bytes, 0)
    blocks_are_found(blocks, bytes[bytes.size - 5..])
  }
}
