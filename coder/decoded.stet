// A block that has been decoded ahead of its turn.

import ./block_reader { Found }
import ./marks { Marked, Room }
import ./meaning
import ./photon_list { Photons }
import ./refusals { Damaged }

// What came of decoding a block for its photons. A refusal is kept until its turn, so that the
// blocks before it can still be played.
pub type Decoded = sound(Marked) | refused(Damaged)

pub spec fn Decoded.is_for(self, bytes: [u8]) -> Bool {
  match self {
    :sound(marked) =>
      meaning.is_photon_block(bytes) and marked.photons() == meaning.block_photons(bytes)
    :refused(_) => not meaning.is_photon_block(bytes)
  }
}

pub fn decode_marked(found: Found, take room: Room) -> Decoded {
  claim result.is_for(found.block.bytes)

  marked = found.block.decode_marked(room) catch problem {
    return :refused(Damaged { offset: found.offset, problem })
  }

  :sound(marked)
}

// Replaces the photons with the block's.
pub fn Decoded.unpack(self, edit photons: Photons) fails Damaged {
  match self {
    :sound(marked) => marked.unpack(edit photons)
    :refused(damaged) => fail damaged
  }
}
