// Plays back the photons of a recording that comes in pieces.

import parallel
import ./photon_list { Photons }
import ./recording { Damaged, Found, has_room_for }
import ./source { Source }

pub fn play<E>(next_piece: fn() -> List<u8>? fails E, visit: fn(Photons) fails E)
    fails Damaged | E {
  var source = Source(), batch = Batch { photons: Photons() }
  loop {
    match source.next(next_piece) {
      :block(found) => {
        if not has_room_for(batch.blocks, found) { batch.play(visit) }
        batch.blocks.push(found)
      }
      :end_mark => break
      :refused(damaged) => {
        batch.play(visit)
        fail damaged
      }
    }
  }

  batch.play(visit)
  source.finish(next_piece)
}

// Blocks that are waiting to be decoded together. Photons take ten times the room of marked events,
// so each block is only unpacked into the one list of them just before it's visited.
type Batch { blocks: List<Found> = [], photons: Photons }

fn Batch.play<E>(edit self, visit: fn(Photons) fails E) fails Damaged | E {
  blocks = @blocks.take()
  outcomes = parallel.map(blocks, found => found.decode_marked())
  for outcome in outcomes {
    outcome.unpack(edit @photons)
    visit(@photons)
  }
}
