// Takes blocks from a recording that comes in pieces, and checks all but their bit streams.
//
// Call `next` until it gives the end mark, and then `finish`. If either refuses the recording, the
// source `has_stopped_at` that damage. It may not have seen all of its bytes by then, so the lemma
// `refusals_stand` shows that no later ones could have made the refusal wrong.

part proofs/source

import ./block
import ./block_reader { BlockReader, Found, has_next, never_has_next }
import ./cutting { joined }
import ./meaning {
  blocks_in, events_of_all, is_photon_recording, is_recording, is_sealed, is_well_formed, seal_of,
  starts_with_end_mark,
}
import ./recording
import ./refusals { Damaged }

pub type Source {
  buffer: Buffer,

  // All that the caller's closure has given, and the blocks that have been taken from that. They're
  // only kept for the proof, and the closure has to be called through next_piece.
  pub readonly bytes: ProofOnly<List<u8>> = proof_only([]),
  pub readonly has_ended: ProofOnly<Bool> = proof_only(false),
  pub readonly blocks: ProofOnly<List<List<u8>>> = proof_only([]),
}
  claim joined(@blocks).is_prefix_of(@bytes) and every bytes in @blocks { is_well_formed(bytes) }
  claim @buffer.event_count == events_of_all(@blocks).size

// A refusal isn't a failure here, so that it can't be mistaken for one of the closure's.
pub type Next = block(Found) | end_mark | refused(Damaged)

// Whether these could be all of its bytes, from what it has seen so far.
pub spec fn Source.could_be(self, whole: [u8]) -> Bool {
  @bytes.is_prefix_of(whole) and (whole.size == @bytes.size or not @has_ended)
}

// Whether its bytes can't be of some kind, such as a photon recording, however they go on.
pub spec fn Source.rules_out(self, is_of_kind: fn([u8]) -> Bool) -> Bool {
  opaque
  every whole: List<u8> { not (@could_be(whole) and is_of_kind(whole)) }
}

// Whether its blocks are all that come before this damage. Only a cut can be the start of a
// recording.
pub spec fn Source.has_stopped_at(self, damaged: Damaged) -> Bool {
  opaque
  if @bytes.size > recording.max_size { return true }
  if blocks_in(@bytes) != @blocks or is_sealed(@bytes, 0) { return false }
  if damaged.problem is :cut_short { return @has_ended and damaged.offset == joined(@blocks).size }
  every whole: List<u8> {
    if @bytes.is_prefix_of(whole) { blocks_in(whole) == @blocks and not is_sealed(whole, 0) }
  }
}

// Whether it has accepted just its blocks.
pub spec fn Source.is_before_end_mark(self) -> Bool { @has_reached(joined(@blocks).size) }

// Whether it has accepted just its blocks, and then the right end mark for them.
pub spec fn Source.is_after_end_mark(self) -> Bool {
  start = joined(@blocks).size
  @has_reached(start + 5) and starts_with_end_mark(@bytes[start..], seal_of(@blocks))
}

// Whether the buffer has all of its bytes from this offset on, and the seal of its blocks.
spec fn Source.has_reached(self, offset: Int) -> Bool {
  @buffer.reader.offset == offset
    and 0 <= offset <= @bytes.size
    and @bytes[offset..] == @buffer.rest()
    and @buffer.reader.seal == seal_of(@blocks)
}

pub fn Source.new() -> Source {
  claim result.is_before_end_mark() and result.blocks == [] and result.bytes == []

  Source { buffer: Buffer { reader: BlockReader() } }
}

// Asks for pieces until it can tell what's next.
pub fn Source.next<E>(edit self, next_piece: fn() -> List<u8>? fails E) -> Next fails E {
  proved require @is_before_end_mark()
  claim if succeeds {
    match result {
      :block(found) => @is_before_end_mark()
        and @blocks == old @blocks + [found.block.bytes]
        and @last_block(found) == found.block.bytes
      :end_mark => @is_after_end_mark() and @blocks == old @blocks
      :refused(damaged) => @has_stopped_at(damaged) and @blocks == old @blocks
    }
  }

  loop {
    invariant @is_before_end_mark() and @blocks == old @blocks

    spec rest = @buffer.rest()
    next = @buffer.next() catch damaged {
      if damaged.problem is :cut_short
          and @next_piece(next_piece) is some(piece)
          and @buffer.can_add(piece) {
        @buffer.refill(piece)
        continue
      }

      proof refusal_is_right(self, rest, damaged)
      return :refused(damaged)
    }

    found = next else return :end_mark
    @blocks = proof_only(@blocks + [found.block.bytes])
    return :block(found)
  }
}

// Returns the bytes of the block that `next` has just given. They're `found.block.bytes`, but that
// field only exists in proofs, so that a block which waits to be decoded needn't keep them.
pub fn Source.last_block(self, found: Found) -> [u8] {
  @buffer.accepted().last_items(found.block.size)
}

// Returns how many events its blocks have had so far.
pub fn Source.event_count(self) -> i128 {
  claim result == events_of_all(@blocks).size

  @buffer.event_count
}

// Checks that nothing follows the end mark.
pub fn Source.finish<E>(edit self, next_piece: fn() -> List<u8>? fails E) fails Damaged | E {
  proved require @is_after_end_mark()
  claim @blocks == old @blocks
  claim if succeeds {
    @has_ended and is_sealed(@bytes, 0) and blocks_in(@bytes) == @blocks
  }

  claim if fails Damaged(damaged) { @has_stopped_at(damaged) }

  trailing = Damaged { offset: @buffer.reader.offset, problem: :trailing_bytes }
  proof nothing_may_follow(self, trailing)
  if not @buffer.rest().is_empty() { fail trailing }
  while @next_piece(next_piece) is some(piece) {
    invariant @bytes == old @bytes and @blocks == old @blocks

    proof nothing_may_follow(self, trailing)
    if not piece.is_empty() { fail trailing }
  }

  // The end mark was the last thing in it, so it's a sealed recording of just these blocks.
  proof nothing_may_follow(self, trailing)
}

inline fn Source.next_piece<E>(edit self, next_piece: fn() -> List<u8>? fails E) -> List<u8>?
    fails E {
  piece = next_piece()
  @bytes = proof_only(@bytes + (piece else []))
  @has_ended = proof_only(piece is none)
  piece
}

// What has been read of the recording from an offset on, and how far a BlockReader has got through
// that. The indexes are all in its methods, since a user's release has to prove those of generic
// code again, without the help of claims.
type Buffer {
  reader: BlockReader,
  event_count: i128 = 0,
  offset: Size = 0,
  bytes: List<u8> = [],
  last_piece_size: ProofOnly<Size> = proof_only(0),
}
  // However long the recording is, it has less than a block besides the latest piece.
  claim @bytes.size - @last_piece_size < block.max_size <= 25_200_000
  claim @offset <= @reader.offset <= @offset + @bytes.size <= recording.max_size
  claim 0 <= @event_count <= @reader.offset * (1 << 24)

// The bytes that have been accepted since the latest piece came.
fn Buffer.accepted(self) -> [u8] { @bytes[..@reader.offset - @offset] }

// The bytes that haven't been accepted yet.
fn Buffer.rest(self) -> [u8] { @bytes[@reader.offset - @offset..] }

fn Buffer.next(edit self) -> Found? fails Damaged {
  found = try @reader.next(@bytes[@reader.offset - @offset..])
  @event_count += found.block.event_count
  found
}

fn Buffer.can_add(self, piece: [u8]) -> Bool {
  piece.size <= recording.max_size - @offset - @bytes.size
}

// Drops the bytes that have been accepted, and adds a piece.
fn Buffer.refill(edit self, take piece: List<u8>) {
  proved require @rest().size < block.max_size, @can_add(piece)
  claim @reader == old @reader and @rest() == (old self).rest() + piece

  @bytes.remove_range(0, @reader.offset - @offset)
  @offset = @reader.offset
  @last_piece_size = proof_only(piece.size)
  @bytes.append(piece)
}
