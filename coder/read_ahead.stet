// Reads a recording that comes in pieces a batch of blocks at a time, for either player.

import ./batches { batch_blocks, max_batch_events }
import ./block_reader { Found, bytes_of }
import ./events { EventCount }
import ./meaning { blocks_in, is_sealed }
import ./refusals { Damaged }
import ./source { Source }

// Decodes a batch of blocks, and gives a visitor the events or the photons of each in turn.
pub trait Player {
  type Visited

  // Whether these blocks are all sound, and whether its visitor has been given just what they have.
  // Each player keeps its own log of that, since the prover can't follow a generic one that holds
  // lists.
  spec can_play(blocks: [[u8]]) -> Bool
  spec has_played(self, blocks: [[u8]]) -> Bool

  // Each player also claims what this adds to its log.
  play<E>(edit self, batch: [Found], visit: fn(Self.Visited) fails E) fails Damaged | E
    proved require batch.size <= 16
    claim if fails Damaged(_) { not Self.can_play(bytes_of(batch)) }
}

// Plays the whole recording. Damage is only refused once the blocks before it have been played, but
// a failure to read is passed on at once.
pub fn play_all<P: Player, E>(
  edit source: Source,
  edit player: P,
  next_piece: fn() -> List<u8>? fails E,
  visit: fn(P.Visited) fails E,
) fails Damaged | E {
  proved require source.is_before_end_mark(), source.blocks == [], player.has_played([])
  claim if succeeds {
    source.has_ended and is_sealed(source.bytes, 0) and player.has_played(blocks_in(source.bytes))
  }

  claim if fails Damaged(damaged) {
    source.has_stopped_at(damaged) or not P.can_play(source.blocks)
  }

  var batch = Batch {}
  spec var played: [[u8]] = []
  loop {
    invariant source.is_before_end_mark() and source.blocks == played + bytes_of(batch.blocks)
    invariant player.has_played(played)

    next = source.next(next_piece)
    if not (next is :block(found) and batch.has_room_for(found)) {
      spec played = played + bytes_of(batch.blocks)
      player.play(replace(edit batch, Batch {}).blocks, visit)
    }

    match take next {
      :block(found) => batch.add(found)
      :end_mark => break
      :refused(damaged) => fail damaged
    }
  }

  source.finish(next_piece)
}

// Blocks that are waiting to be decoded together.
type Batch { blocks: List<Found> = [], event_count: EventCount = 0 }
  // Its memory doesn't grow with the length of the recording.
  claim @blocks.size <= 16
    and @blocks.sum(found => Int(found.block.event_count)) == @event_count <= 1 << 24

fn Batch.has_room_for(self, found: Found) -> Bool {
  @blocks.size < batch_blocks and @event_count + found.block.event_count <= max_batch_events
}

fn Batch.add(edit self, take found: Found) {
  proved require @has_room_for(found)

  @event_count += found.block.event_count
  @blocks.push(found)
}
