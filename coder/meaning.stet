// Says which bytes are a block or a recording, and what their events are. It's only here for
// claims, and follows the descriptions in block.stet and recording.stet.

part proofs/meaning

import crc
import ./cutting { between, joined, photons_of }
import ./events { Event }
import ./marking { are_possible_ends, ends_size, marking_of }
import ./shares { Shares }
import ./stream { Coding, is_possible_size }

// Whether the bytes are exactly one block.
pub spec fn is_block(bytes: [u8]) -> Bool {
  opaque
  is_well_formed(bytes)
    and coding_of(bytes) is some(coding)
    and coding.has_exactly(event_count_of(bytes))
}

pub spec fn block_events(bytes: [u8]) -> [Event] {
  opaque

  claim result.size == event_count_of(bytes)

  coding = coding_of(bytes) else return range_list(0, event_count_of(bytes)).map(_ => Event.scatter)
  coding.events(event_count_of(bytes))
}

// Whether the bytes are exactly one block, which has sound ends.
pub spec fn is_photon_block(bytes: [u8]) -> Bool {
  opaque
  is_block(bytes)
    and marking_of(ends_of(bytes)) is some(marking)
    and marking.fits(block_events(bytes))
}

pub spec fn block_photons(bytes: [u8]) -> [[Event]] {
  opaque
  marking = marking_of(ends_of(bytes)) else return []
  photons_of(block_events(bytes), marking.marks(block_events(bytes)))
}

// Whether they'd be a block if their bit stream were right.
pub spec fn is_well_formed(bytes: [u8]) -> Bool { is_intact(bytes) and has_sound_header(bytes) }

pub spec fn has_sound_header(bytes: [u8]) -> Bool {
  (bytes.first() == 'B'
      or (has_ends(bytes) and are_possible_ends(bytes[15..], event_count_of(bytes))))
    and event_count_of(bytes) <= 1 << 24
    and size_of(bytes) <= 25_165_850
    and shares_of(bytes) is some(shares)
    and is_possible_size(size_of(bytes) - stream_start(bytes) - 4, shares, event_count_of(bytes))
}

// Whether the bytes have the size and the checksum that they say they have.
pub spec fn is_intact(bytes: [u8]) -> Bool {
  end = bytes.size - 4
  end >= 15
    and size_of(bytes) == bytes.size
    and bytes.load_le32(end) == crc.crc32_of(0, bytes[..end])
}

// These read the header of the block that some bytes start with.
pub spec fn size_of(bytes: [u8]) -> Int {
  if bytes.size < 15 { 0 } else { bytes.load_le32(1) }
}

pub spec fn event_count_of(bytes: [u8]) -> Int {
  if bytes.size < 15 { 0 } else { bytes.load_le32(5) }
}

pub spec fn shares_of(bytes: [u8]) -> Shares? {
  if bytes.size < 15 { return none }
  Shares.of(bytes.load_le16(9), bytes.load_le16(11), bytes.load_le16(13))
}

pub spec fn has_ends(bytes: [u8]) -> Bool { bytes.size >= 37 and bytes[0] == 'P' }

pub spec fn photon_count_of(bytes: [u8]) -> Int {
  if has_ends(bytes) { bytes.load_le32(15) } else { 0 }
}

pub spec fn stream_start(bytes: [u8]) -> Int {
  if has_ends(bytes) { 15 + ends_size(bytes[15..]) } else { 15 }
}

// These two take exactly one block.
pub spec fn ends_of(bytes: [u8]) -> [u8] { between(bytes, 15, stream_start(bytes)) }

pub spec fn coding_of(bytes: [u8]) -> Coding? {
  Coding {
    shares: try shares_of(bytes),
    stream: between(bytes, stream_start(bytes), bytes.size - 4),
  }
}

pub spec fn is_recording(bytes: [u8]) -> Bool { finishes(bytes, 0) }

pub spec fn is_photon_recording(bytes: [u8]) -> Bool {
  is_sealed(bytes, 0) and are_photon_blocks(blocks_in(bytes))
}

pub spec fn photons_in(bytes: [u8]) -> [[Event]] { photons_of_all(blocks_in(bytes)) }

pub spec fn are_photon_blocks(blocks: [[u8]]) -> Bool {
  every block in blocks { is_photon_block(block) }
}

pub spec fn photons_of_all(blocks: [[u8]]) -> [[Event]] {
  blocks.flat_map(block => block_photons(block))
}

pub spec fn are_all_blocks(blocks: [[u8]]) -> Bool {
  every block in blocks { is_block(block) }
}

pub spec fn events_of_all(blocks: [[u8]]) -> [Event] {
  blocks.flat_map(block => block_events(block))
}

// Whether the bytes are the rest of a recording whose earlier blocks gave this seal.
pub spec fn finishes(bytes: [u8], seal: u32) -> Bool {
  opaque

  decreases bytes.size

  if not starts_with_block(bytes) { return bytes.size == 5 and starts_with_end_mark(bytes, seal) }
  first = bytes[..size_of(bytes)]
  is_block(first) and finishes(bytes[first.size..], seal_after(seal, first))
}

// Whether they'd be the rest of a recording if their blocks' bit streams were right.
pub spec fn is_sealed(bytes: [u8], seal: u32) -> Bool {
  opaque

  decreases bytes.size

  if not starts_with_block(bytes) { return bytes.size == 5 and starts_with_end_mark(bytes, seal) }
  first = bytes[..size_of(bytes)]
  is_sealed(bytes[first.size..], seal_after(seal, first))
}

// The events of the blocks that some bytes start with.
pub spec fn events_in(bytes: [u8]) -> [Event] {
  opaque

  decreases bytes.size

  if not starts_with_block(bytes) { return [] }
  block_events(bytes[..size_of(bytes)]) + events_in(bytes[size_of(bytes)..])
}

// The blocks that some bytes start with, whether or not their bit streams are right.
pub spec fn blocks_in(bytes: [u8]) -> [[u8]] {
  opaque

  decreases bytes.size

  if not starts_with_block(bytes) { return [] }
  [bytes[..size_of(bytes)]] + blocks_in(bytes[size_of(bytes)..])
}

// Whether the bytes are whole blocks and nothing else, and have precisely these events or photons.
pub spec fn are_blocks_of_events(bytes: [u8], events: [Event]) -> Bool {
  joined(blocks_in(bytes)) == bytes
    and are_all_blocks(blocks_in(bytes))
    and events_in(bytes) == events
}

pub spec fn are_blocks_of_photons(bytes: [u8], photons: [[Event]]) -> Bool {
  joined(blocks_in(bytes)) == bytes
    and are_photon_blocks(blocks_in(bytes))
    and photons_in(bytes) == photons
}

// Every block of each part, in order, and then one end mark for them all.
pub spec fn join_of(parts: [[u8]]) -> [u8] {
  joined(blocks_of_all(parts)) + end_mark_of(seal_of(blocks_of_all(parts)))
}

pub spec fn blocks_of_all(parts: [[u8]]) -> [[u8]] { parts.flat_map(part => blocks_in(part)) }

pub spec fn are_sealed(parts: [[u8]]) -> Bool {
  every part in parts { is_sealed(part, 0) }
}

pub spec fn end_mark_of(seal: u32) -> [u8] { [u8('E')] + seal.le_bytes() }

pub spec fn seal_of(blocks: [[u8]]) -> u32 {
  last = blocks.last() else return 0
  seal_after(seal_of(blocks[..blocks.size - 1]), last)
}

pub spec fn starts_with_block(bytes: [u8]) -> Bool {
  19 <= size_of(bytes) <= bytes.size and is_well_formed(bytes[..size_of(bytes)])
}

pub spec fn starts_with_end_mark(bytes: [u8], seal: u32) -> Bool {
  bytes.size >= 5 and bytes[0] == 'E' and bytes.load_le32(1) == seal
}

pub spec fn seal_after(seal: u32, block: [u8]) -> u32 {
  crc.crc32_of(seal, block[max(block.size - 4, 0)..])
}

// Whether the bytes are whole blocks that a recording may start with, and have this seal and these
// events.
pub spec fn begins(bytes: [u8], seal: u32, events: [Event]) -> Bool {
  opaque
  leads_to(bytes, 0, seal) and events_in(bytes) == events
}

spec fn leads_to(bytes: [u8], from: u32, to: u32) -> Bool {
  opaque

  decreases bytes.size

  if not starts_with_block(bytes) { return bytes.size == 0 and from == to }
  first = bytes[..size_of(bytes)]
  is_block(first) and leads_to(bytes[first.size..], seal_after(from, first), to)
}
