// Plays back the photons of a recording that comes in pieces.

import parallel
import ./block_reader { Found, bytes_of }
import ./decoded { Decoded, photons_or_refusal, has_photons_of }
import ./events { Event }
import ./marks { Marked, Room }
import ./meaning { are_photon_blocks, is_photon_recording, photons_in, photons_of_all }
import ./photon_list { Photons }
import ./read_ahead { Player, play_all }
import ./refusals { Damaged }
import ./source { Source, refusals_stand }

pub fn play<E>(next_piece: fn() -> List<u8>? fails E, visit: fn(Photons) fails E)
    fails Damaged | E {
  var source = Source(), player = PhotonPlayer { photons: Photons() }
  play_noting(edit source, edit player, next_piece, visit)
}

// This is only here for its claims, which say what those of play_all mean for this player.
fn play_noting<E>(
  edit source: Source,
  edit player: PhotonPlayer,
  next_piece: fn() -> List<u8>? fails E,
  visit: fn(Photons) fails E,
) fails Damaged | E {
  proved require source.is_before_end_mark(), source.blocks == [], player.visited == []

  // If it succeeds, it has read a whole photon recording, and visited precisely its photons.
  claim if succeeds {
    source.has_ended
      and is_photon_recording(source.bytes)
      and player.visited == photons_in(source.bytes)
  }

  // It never refuses a photon recording.
  claim if fails Damaged(_) { source.rules_out(is_photon_recording) } by { refusals_stand(source) }

  play_all(edit source, edit player, next_piece, visit)
}

// Photons take ten times the room of marked events, so each block is only unpacked into the one
// list of them just before it's visited.
type PhotonPlayer {
  photons: Photons,

  // All that the visitor has been given, for the proof. Each visit has to be added to it.
  visited: ProofOnly<List<List<Event>>> = proof_only([]),
}

PhotonPlayer is Player {
  Visited = Photons

  spec fn can_play(blocks: [[u8]]) -> Bool { are_photon_blocks(blocks) }

  spec fn has_played(self, blocks: [[u8]]) -> Bool {
    are_photon_blocks(blocks) and @visited == photons_of_all(blocks)
  }

  fn play<E>(edit self, batch: [Found], visit: fn(Photons) fails E) fails Damaged | E {
    spec blocks = bytes_of(batch)

    claim if succeeds {
      are_photon_blocks(blocks) and @visited == old @visited + photons_of_all(blocks)
    }

    decoded = decode_batch(batch)
    for i, each in decoded {
      // The blocks so far were sound, and just their photons have been visited.
      invariant are_photon_blocks(blocks[..i])
        and @visited == old @visited + photons_of_all(blocks[..i])

      prove has_photons_of(each, blocks[i])
      each.contents().unpack(edit @photons)
      @visited = proof_only(@visited + @photons.lists())
      visit(@photons)
    }
  }
}

// Decodes on all cores. The storage is made on this thread, or each of the others would hold on to
// as much as it had ever used, and memory would creep up over a long recording.
fn decode_batch(batch: [Found]) -> List<Decoded<Marked>> {
  claim result.size == batch.size
    and every i, found in batch { has_photons_of(result[i], found.block.bytes) }

  var rooms = batch.map(found => Room(found.block.event_count))
  one_each = List.filled_by(batch.size + 1, i => Int(i))
  parallel.map_parts(edit rooms, one_each, (i, edit own) => {
    photons_or_refusal(batch[i], replace(edit own[0], Room(0)))
  })
}
