// Blocks are decoded on all cores, and then used in order. So a block's refusal is kept until its
// turn, and the blocks before it can still be played.

import ./block_reader { Found }
import ./marks { Marked, Room }
import ./meaning { block_events, block_photons, is_block, is_photon_block }
import ./packed { Packed }
import ./refusals { Damaged }

pub type Decoded<Contents> = sound(Contents) | refused(Damaged)

pub fn Decoded.contents(self) -> read Contents fails Damaged {
  match self {
    :sound(contents) => contents
    :refused(damaged) => fail damaged
  }
}

// These two decode a block into storage that they're given, which another thread may have made.
// The first takes that of an earlier block, and puts this one in its place.
pub fn replace_events(edit decoded: Decoded<Packed>, found: Found) {
  proved require decoded is :sound(_)
  claim has_events_of(decoded, found.block.bytes)

  if edit decoded is :sound(packed) {
    found.block.decode_packed(edit packed) catch problem {
      decoded = :refused(Damaged { offset: found.offset, problem })
    }
  }
}

pub fn photons_or_refusal(found: Found, take room: Room) -> Decoded<Marked> {
  claim has_photons_of(result, found.block.bytes)

  marked = found.block.decode_marked(room) catch problem {
    return :refused(Damaged { offset: found.offset, problem })
  }

  :sound(marked)
}

pub spec fn has_events_of(decoded: Decoded<Packed>, bytes: [u8]) -> Bool {
  match decoded {
    :sound(packed) => is_block(bytes) and packed.contents == block_events(bytes)
    :refused(_) => not is_block(bytes)
  }
}

pub spec fn has_photons_of(decoded: Decoded<Marked>, bytes: [u8]) -> Bool {
  match decoded {
    :sound(marked) => is_photon_block(bytes) and marked.photons() == block_photons(bytes)
    :refused(_) => not is_photon_block(bytes)
  }
}
