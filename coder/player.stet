// Plays back a recording that comes in pieces.

import ./batches { has_room_for }
import ./block { Problem }
import ./block_reader { Found, bytes_of }
import ./events { Event }
import ./meaning { are_all_blocks, block_events, events_in, events_of_all, is_block, is_recording }
import ./packed { Packed }
import ./refusals { Damaged }
import ./source { Source, refusals_stand }

pub fn play<E>(next_piece: fn() -> List<u8>? fails E, visit: fn([Event]) fails E)
    fails Damaged | E {
  var source = Source(), history = History {}
  play_noting(edit source, edit history, next_piece, visit)
}

// All that the visitor has been given. It's only kept for the proof, and the visitor has to be
// called through it.
type History { events: ProofOnly<List<Event>> = proof_only([]) }

inline fn History.visit<E>(edit self, events: [Event], visit: fn([Event]) fails E) fails E {
  @events = proof_only(@events + events)
  visit(events)
}

fn play_noting<E>(
  edit source: Source,
  edit history: History,
  next_piece: fn() -> List<u8>? fails E,
  visit: fn([Event]) fails E,
) fails Damaged | E {
  proved require source.has_accepted(0), source.blocks == [], history.events == []

  // If it succeeds, it has read a whole recording, and visited precisely its events, in order.
  claim if succeeds {
    source.has_ended and is_recording(source.bytes) and history.events == events_in(source.bytes)
  }

  // It never refuses a recording.
  claim if fails Damaged(_) { source.is_no_recording() }

  var batch = Batch {}
  spec var played: [[u8]] = []
  loop {
    invariant source.has_accepted(0) and source.blocks == played + bytes_of(batch.blocks)
    invariant are_all_blocks(played) and history.events == events_of_all(played)

    next = source.next(next_piece)
    proof refusals_stand(source)
    prove every i, found in batch.blocks { source.blocks[played.size + i] == found.block.bytes }
    match take next {
      :block(found) => {
        if not has_room_for(batch.blocks, found) {
          spec played = played + bytes_of(batch.blocks)
          batch.play(edit history, visit)
        }

        batch.blocks.push(found)
      }
      :end_mark => break
      :refused(damaged) => {
        batch.play(edit history, visit)
        fail damaged
      }
    }
  }

  batch.play(edit history, visit)
  source.finish(next_piece)
  proof meaning.a_recording_is_its_blocks(source.bytes, 0)
}

// Blocks that are waiting to be decoded together. Each is then unpacked into the one list of
// events, just before it's visited, so that the visitor finds them in its own core's cache.
type Batch { blocks: List<Found> = [], outcomes: List<Outcome> = [], events: List<Event> = [] }
  // Its memory doesn't grow with the length of the recording.
  claim @blocks.size <= 16 and @blocks.sum(found => Int(found.block.event_count)) <= 1 << 24
  claim @outcomes.size <= 16 and @events.size <= 1 << 24

fn Batch.play<E>(edit self, edit history: History, visit: fn([Event]) fails E) fails Damaged | E {
  claim @blocks.is_empty()
  claim if fails Damaged(_) { not are_all_blocks(bytes_of(old @blocks)) }
  claim if succeeds {
    are_all_blocks(bytes_of(old @blocks))
      and history.events == old history.events + events_of_all(bytes_of(old @blocks))
  }

  // The last batch's storage is used again for blocks of the same size. Any more is made on this
  // thread, or each of the others would hold on to its own.
  blocks = @blocks.take()
  @outcomes.truncate(blocks.size)
  @outcomes.grow_to(blocks.size, Outcome { packed: Packed() })
  for i, edit outcome in @outcomes {
    size = blocks[i].block.event_count
    if outcome.packed.size != size { outcome.packed = Packed(size) }
  }

  @outcomes.parallel_each((i, edit outcome) => {
    invariant every k in 0..i { @outcomes[k].is_for(blocks[k]) }

    outcome.decode(blocks[i])
  })

  for i, outcome in @outcomes {
    // The blocks so far were sound, and just their events have been visited.
    invariant are_all_blocks(bytes_of(blocks[..i]))
      and history.events == old history.events + events_of_all(bytes_of(blocks[..i]))

    if outcome.refusal is some(problem) { fail Damaged { offset: blocks[i].offset, problem } }
    size = outcome.packed.size
    @events.grow_to(size, :scatter)
    outcome.packed.unpack_into(edit @events[..size])
    history.visit(@events[..size], visit)
  }
}

// A refusal is kept until its turn, so that the blocks before it can still be played.
type Outcome { packed: Packed, refusal: Problem? = none }

fn Outcome.decode(edit self, found: Found) {
  claim @is_for(found)

  @refusal = none
  found.block.decode_packed(edit @packed) catch problem { @refusal = problem }
}

spec fn Outcome.is_for(self, found: Found) -> Bool {
  if is_block(found.block.bytes) {
    @refusal is none and @packed.contents == block_events(found.block.bytes)
  } else {
    @refusal is not none
  }
}
