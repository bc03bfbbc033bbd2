// Why the wanted photons of each block join up to make the range.

part of ranges

proof fn one_more_block(blocks: [[u8]], block: [u8], first: Size, count: Size) {
  spec earlier = photons_of_all(blocks)
  spec start = first - earlier.size
  spec before = between(earlier, first, first + count)
  spec more = between(block_photons(block), start, start + count)
  spec after = between(photons_of_all(blocks + [block]), first, first + count)

  claim are_photon_blocks(blocks + [block])
    == (are_photon_blocks(blocks) and is_photon_block(block))
  claim events_of_all(blocks + [block]).size
    == events_of_all(blocks).size + meaning.event_count_of(block)
  claim photons_of_all(blocks + [block]) == earlier + block_photons(block)
  claim after == before + more
  claim joined(after).size == joined(before).size + joined(more).size
  claim if is_photon_block(block) { joined(more).size >= more.size }
  claim if is_photon_block(block) {
    has_ends(block)
      and block_photons(block).size == photon_count_of(block)
      and joined(block_photons(block)).size == meaning.event_count_of(block)
  }

  if is_photon_block(block) {
    meaning.photons_fill_the_block(block)
    meaning.no_photon_is_empty(block)
    each_has_an_event(more)
  }
}

proof fn each_has_an_event(photons: [[Event]]) {
  require every photon in photons { photon.size >= 1 }
  decreases photons.size
  claim joined(photons).size >= photons.size

  if photons.size > 0 { each_has_an_event(photons[..photons.size - 1]) }
}

proof fn first_blocks_can_be_counted(blocks: [[u8]], bytes: [u8]) {
  require blocks.is_prefix_of(blocks_in(bytes))
  claim if can_be_counted(blocks_in(bytes)) { can_be_counted(blocks) }
}

proof fn later_blocks_are_not_wanted(blocks: [[u8]], bytes: [u8], first: Size, count: Size) {
  require blocks.is_prefix_of(blocks_in(bytes))
  claim if is_photon_recording(bytes) { are_photon_blocks(blocks) }
  claim if photons_of_all(blocks).size >= first + count {
    between(photons_in(bytes), first, first + count)
      == between(photons_of_all(blocks), first, first + count)
  }

  prove blocks_in(bytes) == blocks + blocks_in(bytes)[blocks.size..]
}
