// Plays back the photons of a recording that comes in pieces.

import parallel
import ./batches { has_room_for }
import ./block_reader { Found, bytes_of }
import ./decoded { Decoded, decode_marked }
import ./events { Event }
import ./marks { Room }
import ./meaning { are_photon_blocks, is_photon_recording, photons_in, photons_of_all }
import ./photon_list { Photons }
import ./refusals { Damaged }
import ./source { Source, refusals_stand }

pub fn play<E>(next_piece: fn() -> List<u8>? fails E, visit: fn(Photons) fails E)
    fails Damaged | E {
  var source = Source(), history = History {}
  play_noting(edit source, edit history, next_piece, visit)
}

// All that the visitor has been given. It's only kept for the proof, and the visitor has to be
// called through it.
type History { photons: ProofOnly<List<List<Event>>> = proof_only([]) }

inline fn History.visit<E>(edit self, photons: Photons, visit: fn(Photons) fails E) fails E {
  @photons = proof_only(@photons + photons.lists())
  visit(photons)
}

fn play_noting<E>(
  edit source: Source,
  edit history: History,
  next_piece: fn() -> List<u8>? fails E,
  visit: fn(Photons) fails E,
) fails Damaged | E {
  proved require source.has_accepted(0), source.blocks == [], history.photons == []

  // If it succeeds, it has read a whole photon recording, and visited precisely its photons.
  claim if succeeds {
    source.has_ended
      and is_photon_recording(source.bytes)
      and history.photons == photons_in(source.bytes)
  }

  // It never refuses a photon recording.
  claim if fails Damaged(_) { source.is_no_photon_recording() }

  var batch = Batch { photons: Photons() }
  spec var played: [[u8]] = []
  loop {
    invariant source.has_accepted(0) and source.blocks == played + bytes_of(batch.blocks)
    invariant are_photon_blocks(played) and history.photons == photons_of_all(played)

    next = source.next(next_piece)
    proof refusals_stand(source)
    match take next {
      :block(found) => {
        if not has_room_for(batch.blocks, found) {
          spec played = played + bytes_of(batch.blocks)
          batch.play(edit history, visit)
        }

        batch.blocks.push(found)
      }
      :end_mark => break
      :refused(damaged) => {
        batch.play(edit history, visit)
        fail damaged
      }
    }
  }

  batch.play(edit history, visit)
  source.finish(next_piece)
}

// Blocks that are waiting to be decoded together. Photons take ten times the room of marked events,
// so each block is only unpacked into the one list of them just before it's visited.
type Batch { blocks: List<Found> = [], photons: Photons }
  // Its memory doesn't grow with the length of the recording.
  claim @blocks.size <= 16 and @blocks.sum(found => Int(found.block.event_count)) <= 1 << 24

fn Batch.play<E>(edit self, edit history: History, visit: fn(Photons) fails E) fails Damaged | E {
  spec waiting = bytes_of(old @blocks)

  claim @blocks.is_empty()
  claim if fails Damaged(_) { not are_photon_blocks(waiting) }
  claim if succeeds {
    are_photon_blocks(waiting) and history.photons == old history.photons + photons_of_all(waiting)
  }

  blocks = @blocks.take()
  outcomes = decode_all(blocks)
  for i, outcome in outcomes {
    // The blocks so far were sound, and just their photons have been visited.
    invariant are_photon_blocks(waiting[..i])
      and history.photons == old history.photons + photons_of_all(waiting[..i])

    prove outcome.is_for(waiting[i])
    outcome.unpack(edit @photons)
    history.visit(@photons, visit)
  }
}

// Decodes on all cores. The storage is made on this thread, or each of the others would hold on to
// as much as it had ever used, and memory would creep up over a long recording.
fn decode_all(blocks: [Found]) -> List<Decoded> {
  claim result.size == blocks.size
    and every i, found in blocks { result[i].is_for(found.block.bytes) }

  var rooms = blocks.map(found => Room(found.block.event_count))
  one_each = List.filled_by(blocks.size + 1, i => Int(i))
  parallel.map_parts(edit rooms, one_each, (i, edit part) => {
    decode_marked(blocks[i], replace(edit part[0], Room(0)))
  })
}
