// Plays back a recording that comes in pieces.

import ./block { Problem }
import ./events { Event }
import ./packed { Packed }
import ./recording { Damaged, Found, Reader, batch_blocks, max_batch_events }

pub fn play<E>(next_piece: fn() -> List<u8>? fails E, visit: fn([Event]) fails E)
    fails Damaged | E {
  var reader = Reader(), buffer = Buffer {}, batch = Batch {}
  loop {
    invariant buffer.offset <= reader.offset <= buffer.offset + buffer.bytes.size

    next = reader.next(buffer.rest(reader.offset)) catch damaged {
      if damaged.problem is :cut_short and next_piece() is some(piece) and buffer.can_add(piece) {
        buffer.refill(reader.offset, piece)
        continue
      }

      batch.play(visit)
      fail damaged
    }

    found = next else break
    if not batch.has_room_for(found) { batch.play(visit) }
    batch.blocks.push(found)
  }

  batch.play(visit)
  trailing = Damaged { offset: reader.offset, problem: :trailing_bytes }
  if not buffer.rest(reader.offset).is_empty() { fail trailing }
  while next_piece() is some(piece) {
    if not piece.is_empty() { fail trailing }
  }
}

// What has been read of the recording, from an offset on.
type Buffer {
  offset: Size = 0,
  bytes: List<u8> = [],
  last_piece_size: ProofOnly<Size> = proof_only(0),
}
  // However long the recording is, it has less than a block besides the latest piece.
  claim @bytes.size - @last_piece_size < block.max_size <= 25_200_000
  claim @offset + @bytes.size <= recording.max_size

fn Buffer.rest(self, offset: Size) -> [u8] {
  require @offset <= offset <= @offset + @bytes.size

  @bytes[offset - @offset..]
}

fn Buffer.can_add(self, piece: [u8]) -> Bool {
  piece.size <= recording.max_size - @offset - @bytes.size
}

// Drops the bytes before an offset, and adds a piece.
fn Buffer.refill(edit self, offset: Size, take piece: List<u8>) {
  require @offset <= offset <= @offset + @bytes.size
  proved require @offset + @bytes.size - offset < block.max_size, @can_add(piece)

  @bytes.remove_range(0, offset - @offset)
  @offset = offset
  @last_piece_size = proof_only(piece.size)
  @bytes.append(piece)
}

// Blocks that are waiting to be decoded together. Each is then unpacked into the one list of
// events, just before it's visited, so that the visitor finds them in its own core's cache.
type Batch { blocks: List<Found> = [], outcomes: List<Outcome> = [], events: List<Event> = [] }
  // Its memory doesn't grow with the length of the recording.
  claim @blocks.size <= 16 and @blocks.sum(found => Int(found.block.event_count)) <= 1 << 24
  claim @outcomes.size <= 16 and @events.size <= 1 << 24

fn Batch.has_room_for(self, found: Found) -> Bool {
  @blocks.size < batch_blocks
    and @blocks.sum(each => Int(each.block.event_count)) + found.block.event_count
      <= max_batch_events
}

fn Batch.play<E>(edit self, visit: fn([Event]) fails E) fails Damaged | E {
  claim @blocks.is_empty()

  // The last batch's storage is used again for blocks of the same size. Any more is made on this
  // thread, or each of the others would hold on to its own.
  blocks = @blocks.take()
  @outcomes.truncate(blocks.size)
  @outcomes.grow_to(blocks.size, Outcome { packed: Packed() })
  for i, edit outcome in @outcomes {
    size = blocks[i].block.event_count
    if outcome.packed.size != size { outcome.packed = Packed(size) }
  }

  @outcomes.parallel_each((i, edit outcome) => {
    blocks[i].block.decode_packed(edit outcome.packed) catch problem { outcome.refusal = problem }
  })

  for i, outcome in @outcomes {
    if outcome.refusal is some(problem) { fail Damaged { offset: blocks[i].offset, problem } }
    size = outcome.packed.size
    @events.grow_to(size, :scatter)
    outcome.packed.unpack_into(edit @events[..size])
    visit(@events[..size])
  }
}

// A refusal is kept until its turn, so that the blocks before it can still be played.
type Outcome { packed: Packed, refusal: Problem? = none }
