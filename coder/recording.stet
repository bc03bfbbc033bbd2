// A recording is any number of blocks, one after another, and then an end mark:
//
//   1 byte   the letter E
//   4 bytes  the seal: the CRC-32 of all the blocks' checksums in order, little-endian
//
// Blocks stand alone, so it's only the mark that shows if whole ones are missing or out of order.

import crc
import parallel
import ./block { Block, Problem }
import ./events as counting { Event, max_block_events }
import ./packed { Packed }

const end_tag: u8 = 'E'
const end_size = 5

pub type BlockEvents = Int where 1 <= it <= max_block_events

// At this size, building a block's tables takes about 5% of its time.
pub const default_block_events = 1 << 20

// A stream is coded a batch at a time, which is this many blocks, or fewer if they're large.
pub const batch_blocks = 16
pub const max_batch_events = 1 << 24

// The offset is where the refused block, the end mark or the extra data starts.
pub data Damaged { offset: Size, problem: Problem }

Damaged is Shown {
  fn text(self) -> Text { "{@problem}, at byte {@offset}" }
}

pub data TooManyEvents { max_events: Size }

TooManyEvents is Shown {
  fn text(self) -> Text {
    "the recording has more events than max_events, which is {@max_events}"
  }
}

pub fn encode(events: [Event], block_events: BlockEvents) -> List<u8> {
  var writer = Writer()
  blocks = writer.blocks(events.chunks(block_events).list())
  blocks + writer.end_mark()
}

pub fn decode(input: [u8], max_events: Size) -> List<Event> fails Damaged | TooManyEvents {
  claim if succeeds { result.size <= max_events }

  blocks = read_all(input)
  if event_count(blocks) > max_events { fail TooManyEvents { max_events } }
  var events = List.filled(event_count(blocks), Event.scatter)
  decode_into(blocks, edit events)
  events
}

pub fn split(input: [u8]) -> List<[u8]> fails Damaged {
  read_all(input).map(found => input[found.offset..found.offset + found.block.size])
}

fn read_all(input: [u8]) -> List<Found> fails Damaged {
  var reader = Reader(), blocks = List<Found>()
  while reader.next(input[reader.offset..]) is some(found) { blocks.push(found) }
  if reader.offset < input.size {
    fail Damaged { offset: reader.offset, problem: :trailing_bytes }
  }

  blocks
}

// Gives the bytes of a recording in order.
pub type Writer { seal: u32 }

pub fn Writer.new() -> Writer { Writer { seal: 0 } }

// Encodes each part as a block, on all cores.
pub fn Writer.blocks(edit self, parts: [[Event]]) -> List<u8> {
  var held = List<Packed>()
  @held_and_blocks(edit held, parts)
}

// The same, after some blocks that are already packed. Those are left empty, to be used again.
pub fn Writer.held_and_blocks(edit self, edit held: [Packed], parts: [[Event]]) -> List<u8> {
  claim every packed in held { packed.size == 0 }

  held_count = held.size
  var blocks = List.filled(held_count + parts.size, List<u8>())
  parallel.each_index(blocks.size, i => {
    blocks[i] = if i < held_count {
      block.encode_packed(replace(edit held[i], Packed()))
    } else {
      block.encode(parts[i - held_count])
    }
  })

  for bytes in blocks { @seal = sealed(@seal, bytes) }
  joined = blocks.flatten()
  for i, edit packed in held { packed = Packed.in_buffer(blocks[i].take()) }
  joined
}

pub fn Writer.end_mark(self) -> List<u8> { concat([[end_tag], @seal.le_bytes()]) }

// Goes through a recording in order. The offset is how many of its bytes have been accepted.
pub type Reader { pub readonly offset: Size, seal: u32 }
pub data Found { offset: Size, block: Block }

pub fn Reader.new() -> Reader { Reader { offset: 0, seal: 0 } }

// Takes the recording from the offset on, and accepts its next block. If the end mark is next, it
// accepts that and returns none.
pub fn Reader.next(edit self, rest: [u8]) -> Found? fails Damaged {
  // So a caller that was told :cut_short can try again with more.
  claim if fails { identical(self, old self) }
  claim if fails Damaged { problem: :cut_short, .. } { rest.size < block.max_size }
  claim if succeeds { old @offset < @offset <= old @offset + rest.size }

  offset = @offset
  if rest.first() == end_tag {
    seal = rest.le32(1) else fail Damaged { offset, problem: :cut_short }
    if seal != @seal { fail Damaged { offset, problem: :wrong_blocks } }
    @offset += end_size
    return none
  }

  next = block.read(rest) catch problem { fail Damaged { offset, problem } }
  @seal = sealed(@seal, rest[..next.size])
  @offset += next.size
  Found { offset, block: next }
}

// A CRC of whole blocks wouldn't do, since each block's own CRC would cancel out its contents.
fn sealed(seal: u32, bytes: [u8]) -> u32 { crc.crc32(seal, bytes.last_items(block.checksum_size)) }

pub fn event_count(blocks: [Found]) -> Int { blocks.sum(found => Int(found.block.event_count)) }

// Decodes blocks on all cores.
fn decode_into(blocks: [Found], edit events: [Event]) fails Damaged {
  require events.size == event_count(blocks)

  var bounds: List<Int> = [0]
  for i, found in blocks { bounds.push(bounds[i] + found.block.event_count) }
  parallel.parts(edit events, bounds, (i, edit part) => {
    var done = 0
    blocks[i].block.decode(tile => {
      part[done..done + tile.size].copy_from(tile)
      done += tile.size
    }) catch problem {
      fail Damaged { offset: blocks[i].offset, problem }
    }
  })
}
