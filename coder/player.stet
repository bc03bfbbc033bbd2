// Plays back a recording that comes in pieces.

import ./block { Problem }
import ./events { Event }
import ./packed { Packed }
import ./recording { Damaged, Found, Reader, batch_blocks, max_batch_events }

pub fn play<E>(next_piece: fn() -> List<u8>? fails E, visit: fn([Event]) fails E)
    fails Damaged | E {
  var reader = Reader(), batch = Batch {}
  var buffer = List<u8>(), buffer_offset = 0  // The buffer holds the recording from this offset on.
  loop {
    next = reader.next(buffer[reader.offset - buffer_offset..]) catch damaged {
      if damaged.problem is :cut_short and next_piece() is some(piece) {
        buffer.remove_range(0, reader.offset - buffer_offset)
        buffer_offset = reader.offset
        buffer.append(piece)
        continue
      }

      batch.play(visit)
      fail damaged
    }

    found = next else break
    if not batch.has_room_for(found) { batch.play(visit) }
    batch.blocks.push(found)
  }

  batch.play(visit)
  trailing = Damaged { offset: reader.offset, problem: :trailing_bytes }
  if reader.offset < buffer_offset + buffer.size { fail trailing }
  while next_piece() is some(piece) {
    if not piece.is_empty() { fail trailing }
  }
}

// Blocks that are waiting to be decoded together. Each is then unpacked into the one list of
// events, just before it's visited, so that the visitor finds them in its own core's cache.
type Batch { blocks: List<Found> = [], outcomes: List<Outcome> = [], events: List<Event> = [] }

fn Batch.has_room_for(self, found: Found) -> Bool {
  @blocks.size < batch_blocks
    and recording.event_count(@blocks) + found.block.event_count <= max_batch_events
}

fn Batch.play<E>(edit self, visit: fn([Event]) fails E) fails Damaged | E {
  // The last batch's storage is used again for blocks of the same size. Any more is made on this
  // thread, or each of the others would hold on to its own.
  blocks = @blocks.take()
  @outcomes.truncate(blocks.size)
  @outcomes.grow_to(blocks.size, Outcome { packed: Packed() })
  for i, edit outcome in @outcomes {
    size = blocks[i].block.event_count
    if outcome.packed.size == size { outcome.packed.clear() } else { outcome.packed = Packed(size) }
  }

  @outcomes.parallel_each((i, edit outcome) => {
    blocks[i].block.decode(tile => outcome.packed.extend(tile)) catch problem {
      outcome.refusal = problem
    }
  })

  for i, outcome in @outcomes {
    if outcome.refusal is some(problem) { fail Damaged { offset: blocks[i].offset, problem } }
    size = outcome.packed.size
    @events.grow_to(size, :scatter)
    outcome.packed.unpack_into(edit @events[..size])
    visit(@events[..size])
  }
}

// A refusal is kept until its turn, so that the blocks before it can still be played.
type Outcome { packed: Packed, refusal: Problem? = none }
