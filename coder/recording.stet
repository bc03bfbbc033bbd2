// A recording is any number of blocks, one after another, and then an end mark:
//
//   1 byte   the letter E
//   4 bytes  the seal: the CRC-32 of all the blocks' checksums in order, little-endian
//
// Blocks stand alone, so it's only the mark that shows if whole ones are missing or out of order.
// block_writer.stet makes a recording, and block_reader.stet goes through one.

import crc
import ./block
import ./events { max_block_events }
import ./meaning { seal_after, starts_with_end_mark }

pub const end_tag: u8 = 'E'
pub const end_size = 5

// An offset is a Size, so a recording can be read up to this many bytes, which is 72 petabytes.
pub const max_size = 1 << 56

pub type BlockEvents = Int where 1 <= it <= max_block_events

// At this size, building a block's tables takes about 5% of its time.
pub const default_block_events = 1 << 20

// A CRC of whole blocks wouldn't do, since each block's own CRC would cancel out its contents.
pub fn sealed(seal: u32, bytes: [u8]) -> u32 {
  claim result == seal_after(seal, bytes)

  crc.crc32(seal, bytes.last_items(block.checksum_size))
}

pub fn end_mark(seal: u32) -> List<u8> {
  claim result == meaning.end_mark_of(seal) and result.size == 5
  claim starts_with_end_mark(result, seal)

  concat([[end_tag], seal.le_bytes()])
}
