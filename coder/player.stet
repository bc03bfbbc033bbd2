// Plays back a recording that comes in pieces.

import ./events { Event }
import ./recording { Damaged, Found, Reader, batch_blocks, max_batch_events }

pub fn play<E>(next_piece: fn() -> List<u8>? fails E, visit: fn([Event]) fails E)
    fails Damaged | E {
  var reader = Reader(), batch = Batch {}
  var buffer = List<u8>(), buffer_offset = 0  // The buffer holds the recording from this offset on.
  loop {
    next = reader.next(buffer[reader.offset - buffer_offset..]) catch damaged {
      if damaged.problem is :cut_short and next_piece() is some(piece) {
        buffer.remove_range(0, reader.offset - buffer_offset)
        buffer_offset = reader.offset
        buffer.append(piece)
        continue
      }

      batch.play(visit)
      fail damaged
    }

    found = next else break
    if not batch.has_room_for(found) { batch.play(visit) }
    batch.blocks.push(found)
  }

  batch.play(visit)
  trailing = Damaged { offset: reader.offset, problem: :trailing_bytes }
  if reader.offset < buffer_offset + buffer.size { fail trailing }
  while next_piece() is some(piece) {
    if not piece.is_empty() { fail trailing }
  }
}

// Blocks that are waiting to be decoded together. Every batch reuses the one list of events.
type Batch { blocks: List<Found> = [], events: List<Event> = [] }

fn Batch.has_room_for(self, found: Found) -> Bool {
  @blocks.size < batch_blocks
    and recording.event_count(@blocks) + found.block.event_count <= max_batch_events
}

fn Batch.play<E>(edit self, visit: fn([Event]) fails E) fails Damaged | E {
  blocks = @blocks.take()
  size = recording.event_count(blocks)
  @events.grow_to(size, :scatter)

  // If a block fails, those before it have still been decoded.
  var failure: Damaged? = none
  recording.decode_into(blocks, edit @events[..size]) catch damaged { failure = damaged }

  var start = 0
  for found in blocks {
    if failure is some(damaged) and damaged.offset == found.offset { fail damaged }
    visit(@events[start..start + found.block.event_count])
    start += found.block.event_count
  }
}
