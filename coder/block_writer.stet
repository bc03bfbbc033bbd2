// Encodes blocks on all cores, and keeps the seal for their end mark (see recording.stet).

import parallel
import ./block
import ./cutting { joined }
import ./events { Event, max_block_events }
import ./marks { Marked }
import ./meaning {
  are_photon_blocks, begins, blocks_in, events_in, is_block, is_recording, is_sealed,
  photons_of_all,
}
import ./packed { Packed }
import ./recording { end_mark, sealed }

// Gives the bytes of a recording in order.
pub type BlockWriter {
  seal: u32,

  // All the bytes that it has given, the same as blocks, and all the events that it has taken.
  pub readonly bytes: ProofOnly<List<u8>> = proof_only([]),
  pub readonly written: ProofOnly<List<List<u8>>> = proof_only([]),
  pub readonly events: ProofOnly<List<Event>> = proof_only([]),
}
  claim begins(@bytes, @seal, @events)
  claim @bytes == joined(@written) and every bytes in @written { is_block(bytes) }

pub proof fn bytes_are_its_blocks(writer: BlockWriter) {
  claim blocks_in(writer.bytes) == writer.written and events_in(writer.bytes) == writer.events

  meaning.blocks_are_found(writer.written, [])
}

pub fn BlockWriter.new() -> BlockWriter {
  claim result.bytes == [] and result.written == [] and result.events == []

  BlockWriter { seal: 0 }
}

// Encodes each list of events as a block, on all cores.
pub fn BlockWriter.blocks(edit self, unpacked: [[Event]]) -> List<u8> {
  proved require every events in unpacked { events.size <= max_block_events }
  claim @bytes == old @bytes + result and @events == old @events + joined(unpacked)

  var held = List<Packed>()
  @held_and_blocks(edit held, unpacked)
}

// The same, after some blocks that are already packed. Those are left empty, to be used again.
pub fn BlockWriter.held_and_blocks(
  edit self,
  edit held: [Packed],
  unpacked: [[Event]],
) -> List<u8> {
  proved require every events in unpacked { events.size <= max_block_events }
  claim every packed in held { packed.size == 0 }
  claim @bytes == old @bytes + result
  claim @events == old @events + contents_of(old held) + joined(unpacked)

  held_count = held.size
  spec wanted = held.map(packed => packed.contents) + unpacked
  var blocks = List.filled(held_count + unpacked.size, List<u8>())
  parallel.each_index(blocks.size, i => {
    invariant every k in 0..i {
      is_block(blocks[k]) and meaning.block_events(blocks[k]) == wanted[k]
    }

    invariant every k in i..held_count { held[k].contents == wanted[k] }

    blocks[i] = if i < held_count {
      block.encode_packed(replace(edit held[i], Packed()))
    } else {
      block.encode(unpacked[i - held_count])
    }
  })

  for i, bytes in blocks {
    invariant @bytes == old @bytes + joined(blocks[..i])
    invariant @events == old @events + joined(wanted[..i])

    @add(bytes)
  }

  proof held_blocks_come_first(old held, unpacked)
  all_bytes = blocks.flatten()
  for i, edit packed in held { packed = Packed.in_buffer(blocks[i].take()) }
  all_bytes
}

pub spec fn contents_of(blocks: [Packed]) -> [Event] { blocks.flat_map(packed => packed.contents) }

proof fn held_blocks_come_first(held: [Packed], unpacked: [[Event]]) {
  spec first = held.map(packed => packed.contents)

  claim joined(first + unpacked) == contents_of(held) + joined(unpacked)

  flat_map_same(first, events => events, held, packed => packed.contents)
}

// Encodes photon blocks, on all cores.
pub fn BlockWriter.photon_blocks(edit self, batch: [Marked]) -> List<u8> {
  spec wanted = batch.flat_map(marked => marked.photons())

  proved require are_photon_blocks(@written)
  claim @bytes == old @bytes + result and are_photon_blocks(@written)
  claim photons_of_all(@written) == photons_of_all(old @written) + wanted

  blocks = parallel.map(batch, marked => block.encode_marked(marked))
  proof flat_map_same(
    blocks,
    bytes => meaning.block_photons(bytes),
    batch,
    marked => marked.photons(),
  )
  for i, bytes in blocks {
    invariant @written == old @written + blocks[..i]

    proof meaning.photons_fill_the_block(bytes)
    @add(bytes)
  }

  blocks.flatten()
}

fn BlockWriter.add(edit self, bytes: [u8]) {
  proved require is_block(bytes)
  claim @written == old @written + [bytes]
  claim @bytes == old @bytes + bytes and @events == old @events + meaning.block_events(bytes)

  proof meaning.block_follows(@bytes, @seal, @events, bytes)
  @seal = sealed(@seal, bytes)
  @bytes = proof_only(@bytes + bytes)
  @written = proof_only(@written + [bytes])
  @events = proof_only(@events + meaning.block_events(bytes))
}

pub fn BlockWriter.end_mark(self) -> List<u8> {
  claim is_recording(@bytes + result) and events_in(@bytes + result) == @events
  claim is_sealed(@bytes + result, 0) and blocks_in(@bytes + result) == @written

  mark = end_mark(@seal)
  proof meaning.rest_follows(@bytes, @seal, @events, mark)
  proof meaning.blocks_are_found(@written, mark)
  proof meaning.a_recording_is_its_blocks(@bytes + mark, 0)
  mark
}
