// Plays back the events of a recording that comes in pieces.

import ./block_reader { Found, bytes_of }
import ./decoded { Decoded, has_events_of, replace_events }
import ./events { Event }
import ./meaning { are_all_blocks, events_in, events_of_all, is_recording }
import ./packed { Packed }
import ./read_ahead { Player, play_all }
import ./refusals { Damaged }
import ./source { Source, refusals_stand }

pub fn play<E>(next_piece: fn() -> List<u8>? fails E, visit: fn([Event]) fails E)
    fails Damaged | E {
  var source = Source(), player = EventPlayer {}
  play_noting(edit source, edit player, next_piece, visit)
}

// This is only here for its claims, which say what those of play_all mean for this player.
fn play_noting<E>(
  edit source: Source,
  edit player: EventPlayer,
  next_piece: fn() -> List<u8>? fails E,
  visit: fn([Event]) fails E,
) fails Damaged | E {
  proved require source.is_before_end_mark(), source.blocks == [], player.visited == []

  // If it succeeds, it has read a whole recording, and visited precisely its events, in order.
  claim if succeeds {
    source.has_ended and is_recording(source.bytes) and player.visited == events_in(source.bytes)
  }

  // It never refuses a recording.
  claim if fails Damaged(_) { source.rules_out(is_recording) } by { refusals_stand(source) }

  play_all(edit source, edit player, next_piece, visit)
  proof meaning.a_recording_is_its_blocks(source.bytes, 0)
}

// Its storage is used again for each batch. Each block is only unpacked into the one list of events
// just before it's visited, so that the visitor finds them in its own core's cache.
type EventPlayer {
  decoded: List<Decoded<Packed>> = [],
  events: List<Event> = [],

  // All that the visitor has been given, for the proof. Each visit has to be added to it.
  visited: ProofOnly<List<Event>> = proof_only([]),
}
  // Its memory doesn't grow with the length of the recording.
  claim @decoded.size <= 16 and @events.size <= 1 << 24

EventPlayer is Player {
  Visited = [Event]

  spec fn can_play(blocks: [[u8]]) -> Bool { are_all_blocks(blocks) }

  spec fn has_played(self, blocks: [[u8]]) -> Bool {
    are_all_blocks(blocks) and @visited == events_of_all(blocks)
  }

  fn play<E>(edit self, batch: [Found], visit: fn([Event]) fails E) fails Damaged | E {
    spec blocks = bytes_of(batch)

    claim if succeeds {
      are_all_blocks(blocks) and @visited == old @visited + events_of_all(blocks)
    }

    decode_batch(batch, edit @decoded)
    for i, each in @decoded {
      // The blocks so far were sound, and just their events have been visited.
      invariant are_all_blocks(blocks[..i])
        and @visited == old @visited + events_of_all(blocks[..i])

      packed = each.contents()
      @events.grow_to(packed.size, :scatter)
      packed.unpack_into(edit @events[..packed.size])
      unpacked = @events[..packed.size]
      @visited = proof_only(@visited + unpacked)
      visit(unpacked)
    }
  }
}

// Decodes on all cores, in place of the last batch. That one's storage is used again for blocks of
// the same size. Any more is made on this thread, or each of the others would hold on to its own.
fn decode_batch(batch: [Found], edit decoded: List<Decoded<Packed>>) {
  claim decoded.size == batch.size
    and every i, found in batch { has_events_of(decoded[i], found.block.bytes) }

  decoded.truncate(batch.size)
  decoded.grow_to(batch.size, :sound(Packed()))
  for i, edit each in decoded {
    size = batch[i].block.event_count
    if not (each is :sound(packed) and packed.size == size) { each = :sound(Packed(size)) }
  }

  decoded.parallel_each((i, edit each) => {
    invariant every k in 0..i { has_events_of(decoded[k], batch[k].block.bytes) }

    replace_events(edit each, batch[i])
  })
}
