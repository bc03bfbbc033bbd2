// Finds a recording's blocks, and checks all but their bit streams (see recording.stet).

import ./block { Block }
import ./meaning { seal_after, starts_with_block, starts_with_end_mark }
import ./recording { end_size, end_tag, max_size, sealed }
import ./refusals { Damaged }

// Goes through a recording in order. The offset is how many of its bytes have been accepted.
pub type BlockReader { pub readonly offset: Size, pub readonly seal: u32 }

// A block that has been checked, and where it was. It has its own copy of its bit streams, so it
// can wait to be decoded after the input is gone. Claims speak of it by its bytes.
pub data Found { offset: Size, block: Block }

pub spec fn bytes_of(blocks: [Found]) -> [[u8]] { blocks.map(found => found.block.bytes) }

pub fn BlockReader.new() -> BlockReader { BlockReader { offset: 0, seal: 0 } }

// Takes the recording from the offset on, and accepts its next block. If the end mark is next, it
// accepts that and returns none.
pub fn BlockReader.next(edit self, rest: [u8]) -> Found? fails Damaged {
  require @offset + rest.size <= max_size

  // So a caller that was told :cut_short can try again with more.
  claim if fails Damaged(damaged) { identical(self, old self) and damaged.offset == @offset }
  claim if fails Damaged { problem: :cut_short, .. } { rest.size < block.max_size }
  claim if succeeds { old @offset < @offset <= old @offset + rest.size }
  claim succeeds == has_next(rest, old @seal)
  claim if fails and not fails Damaged { problem: :cut_short, .. } { never_has_next(rest, @seal) }
  claim if succeeds {
    if result is some(found) {
      starts_with_block(rest)
        and found.block.bytes == rest[..meaning.size_of(rest)]
        and (found.offset, found.offset + found.block.size) == (old @offset, @offset)
        and @seal == seal_after(old @seal, found.block.bytes)
    } else {
      starts_with_end_mark(rest, @seal) and @offset == old @offset + 5 and @seal == old @seal
    }
  }

  claim never panics

  offset = @offset
  if rest.first() == end_tag {
    seal = rest.le32(1) else fail Damaged { offset, problem: :cut_short }

    if seal != @seal { fail Damaged { offset, problem: :wrong_blocks } }
    @offset += end_size
    return none
  }

  next = block.read(rest) catch problem { fail Damaged { offset, problem } }
  @seal = sealed(@seal, rest[..next.size])
  @offset += next.size
  Found { offset, block: next }
}

// Takes the whole recording once its end mark has been accepted, and checks that nothing follows.
pub fn BlockReader.check_end(self, input: [u8]) fails Damaged {
  if @offset < input.size { fail Damaged { offset: @offset, problem: :trailing_bytes } }
}

pub spec fn has_next(rest: [u8], seal: u32) -> Bool {
  starts_with_block(rest) or starts_with_end_mark(rest, seal)
}

// Whether more bytes wouldn't help.
pub spec fn never_has_next(rest: [u8], seal: u32) -> Bool {
  every longer: List<u8> { not (rest.is_prefix_of(longer) and has_next(longer, seal)) }
}
