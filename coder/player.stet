// Plays back a recording that comes in pieces.

part proofs/player

import ./block { Problem }
import ./events { Event }
import ./meaning { begins, block_events, events_in, is_block, is_recording, seal_after }
import ./packed { Packed }
import ./recording { Damaged, Found, Reader, are_blocks, batch_blocks, events_of, max_batch_events }

pub fn play<E>(next_piece: fn() -> List<u8>? fails E, visit: fn([Event]) fails E)
    fails Damaged | E {
  var history = History {}
  play_noting(edit history, next_piece, visit)
}

// All that the caller's closures have given and been given. It's only kept for the proof, and they
// have to be called through it.
type History {
  bytes: ProofOnly<List<u8>> = proof_only([]),
  has_ended: ProofOnly<Bool> = proof_only(false),
  events: ProofOnly<List<Event>> = proof_only([]),
}

inline fn History.next<E>(edit self, next_piece: fn() -> List<u8>? fails E) -> List<u8>? fails E {
  piece = next_piece()
  @bytes = proof_only(@bytes + (piece else []))
  @has_ended = proof_only(piece is none)
  piece
}

inline fn History.visit<E>(edit self, events: [Event], visit: fn([Event]) fails E) fails E {
  @events = proof_only(@events + events)
  visit(events)
}

// Whether no recording starts with these bytes.
spec fn is_hopeless(bytes: [u8]) -> Bool {
  opaque
  every whole: List<u8> { not (bytes.is_prefix_of(whole) and is_recording(whole)) }
}

fn play_noting<E>(
  edit history: History,
  next_piece: fn() -> List<u8>? fails E,
  visit: fn([Event]) fails E,
) fails Damaged | E {
  proved require history.bytes == [], history.events == []

  // If it succeeds, it has read a whole recording, and visited precisely its events, in order.
  claim if succeeds {
    history.has_ended and is_recording(history.bytes) and history.events == events_in(history.bytes)
  }

  // It never refuses a recording.
  claim if fails Damaged(_) {
    is_hopeless(history.bytes) or (history.has_ended and not is_recording(history.bytes))
  }

  var buffer = Buffer { reader: Reader() }, batch = Batch {}
  spec var accepted: [u8] = []
  loop {
    invariant accepted.size == buffer.reader.offset and history.bytes == accepted + buffer.rest()
    invariant is_under_way(accepted, buffer.reader.seal, history.events, batch.blocks)

    spec (rest, seal) = (buffer.rest(), buffer.reader.seal)
    next = buffer.next() catch damaged {
      if damaged.problem is :cut_short
          and history.next(next_piece) is some(piece)
          and buffer.can_add(piece) {
        buffer.refill(piece)
        continue
      }

      proof stays_hopeless(accepted, history.bytes)
      batch.play(edit history, visit)
      proof refusal_is_right(accepted, seal, history.events, rest, history.bytes)
      fail damaged
    }

    proof stays_hopeless(accepted, history.bytes)
    found = next else break
    if not batch.has_room_for(found) { batch.play(edit history, visit) }
    proof block_is_accepted(accepted, seal, history.events, batch.blocks, found)
    spec accepted = accepted + found.block.bytes
    batch.blocks.push(found)
  }

  batch.play(edit history, visit)
  spec (ended, events) = (history.bytes[..buffer.reader.offset], history.events)
  proof end_is_reached(accepted, buffer.reader.seal, events, ended)
  trailing = Damaged { offset: buffer.reader.offset, problem: :trailing_bytes }
  if not buffer.rest().is_empty() { fail trailing }
  while history.next(next_piece) is some(piece) {
    invariant history.bytes == ended and history.events == events

    proof nothing_may_follow(accepted, buffer.reader.seal, events, history.bytes)
    if not piece.is_empty() { fail trailing }
  }
}

// What has been read of the recording from an offset on, and how far a Reader has got through that.
// The indexes are all in its methods, since a user's release has to prove those of generic code
// again, without the help of claims.
type Buffer {
  reader: Reader,
  offset: Size = 0,
  bytes: List<u8> = [],
  last_piece_size: ProofOnly<Size> = proof_only(0),
}
  // However long the recording is, it has less than a block besides the latest piece.
  claim @bytes.size - @last_piece_size < block.max_size <= 25_200_000
  claim @offset <= @reader.offset <= @offset + @bytes.size <= recording.max_size

// The bytes that haven't been accepted yet.
fn Buffer.rest(self) -> [u8] { @bytes[@reader.offset - @offset..] }

fn Buffer.next(edit self) -> Found? fails Damaged {
  @reader.next(@bytes[@reader.offset - @offset..])
}

fn Buffer.can_add(self, piece: [u8]) -> Bool {
  piece.size <= recording.max_size - @offset - @bytes.size
}

// Drops the bytes that have been accepted, and adds a piece.
fn Buffer.refill(edit self, take piece: List<u8>) {
  proved require @rest().size < block.max_size, @can_add(piece)
  claim @reader == old @reader and @rest() == (old self).rest() + piece

  @bytes.remove_range(0, @reader.offset - @offset)
  @offset = @reader.offset
  @last_piece_size = proof_only(piece.size)
  @bytes.append(piece)
}

// Blocks that are waiting to be decoded together. Each is then unpacked into the one list of
// events, just before it's visited, so that the visitor finds them in its own core's cache.
type Batch { blocks: List<Found> = [], outcomes: List<Outcome> = [], events: List<Event> = [] }
  // Its memory doesn't grow with the length of the recording.
  claim @blocks.size <= 16 and @blocks.sum(found => Int(found.block.event_count)) <= 1 << 24
  claim @outcomes.size <= 16 and @events.size <= 1 << 24

fn Batch.has_room_for(self, found: Found) -> Bool {
  @blocks.size < batch_blocks
    and @blocks.sum(each => Int(each.block.event_count)) + found.block.event_count
      <= max_batch_events
}

fn Batch.play<E>(edit self, edit history: History, visit: fn([Event]) fails E) fails Damaged | E {
  claim @blocks.is_empty()
  claim history.bytes == old history.bytes and history.has_ended == old history.has_ended
  claim if fails Damaged(_) { not are_blocks(old @blocks) }
  claim if succeeds {
    are_blocks(old @blocks) and history.events == old history.events + events_of(old @blocks)
  }

  // The last batch's storage is used again for blocks of the same size. Any more is made on this
  // thread, or each of the others would hold on to its own.
  blocks = @blocks.take()
  @outcomes.truncate(blocks.size)
  @outcomes.grow_to(blocks.size, Outcome { packed: Packed() })
  for i, edit outcome in @outcomes {
    size = blocks[i].block.event_count
    if outcome.packed.size != size { outcome.packed = Packed(size) }
  }

  @outcomes.parallel_each((i, edit outcome) => {
    invariant every k in 0..i { @outcomes[k].is_for(blocks[k]) }

    outcome.decode(blocks[i])
  })

  for i, outcome in @outcomes {
    // The blocks so far were sound, and just their events have been visited.
    invariant are_blocks(blocks[..i])
      and history.events == old history.events + events_of(blocks[..i])

    if outcome.refusal is some(problem) { fail Damaged { offset: blocks[i].offset, problem } }
    size = outcome.packed.size
    @events.grow_to(size, :scatter)
    outcome.packed.unpack_into(edit @events[..size])
    history.visit(@events[..size], visit)
  }
}

// A refusal is kept until its turn, so that the blocks before it can still be played.
type Outcome { packed: Packed, refusal: Problem? = none }

fn Outcome.decode(edit self, found: Found) {
  claim @is_for(found)

  @refusal = none
  found.block.decode_packed(edit @packed) catch problem { @refusal = problem }
}

spec fn Outcome.is_for(self, found: Found) -> Bool {
  if is_block(found.block.bytes) {
    @refusal is none and @packed.contents == block_events(found.block.bytes)
  } else {
    @refusal is not none
  }
}
