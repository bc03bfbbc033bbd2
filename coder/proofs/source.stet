// Why taking blocks from pieces accepts just what reading the whole recording would.

part of source

// However it goes on, its blocks are the first.
proof fn blocks_come_first(source: Source, whole: [u8]) {
  spec rest = whole[joined(source.blocks).size..]

  require source.bytes.is_prefix_of(whole)

  claim is_sealed(whole, 0) == is_sealed(rest, seal_of(source.blocks))
  claim blocks_in(whole) == source.blocks + blocks_in(rest)

  meaning.blocks_are_found(source.blocks, rest)
}

// The BlockReader has refused the rest, which follows the blocks, for this damage.
proof fn refusal_is_right(source: Source, rest: [u8], damaged: Damaged) {
  spec start = joined(source.blocks).size
  spec seal = seal_of(source.blocks)

  require rest.is_prefix_of(source.bytes[start..]), not has_next(rest, seal)
  require damaged.offset == start
  require if damaged.problem is :cut_short {
    (source.has_ended and source.bytes.size == start + rest.size)
      or source.bytes.size > recording.max_size
  } else {
    never_has_next(rest, seal)
  }

  claim source.has_stopped_at(damaged)

  blocks_come_first(source, source.bytes)
  prove every whole: List<u8> {
    if damaged.problem is not :cut_short and source.bytes.is_prefix_of(whole) {
      blocks_in(whole) == source.blocks and not is_sealed(whole, 0)
    }
  } by {
    blocks_come_first(source, whole)
  }
}

// After the end mark, it's a whole recording unless there's more.
proof fn nothing_may_follow(source: Source, trailing: Damaged) {
  spec start = joined(source.blocks).size
  spec seal = seal_of(source.blocks)

  require starts_with_end_mark(source.bytes[start..], seal), trailing.problem is :trailing_bytes

  claim if source.bytes.size == start + 5 {
    is_sealed(source.bytes, 0) and blocks_in(source.bytes) == source.blocks
  } else {
    source.has_stopped_at(trailing)
  }

  blocks_come_first(source, source.bytes)
  prove every whole: List<u8> {
    if source.bytes.is_prefix_of(whole) and whole.size > start + 5 {
      blocks_in(whole) == source.blocks and not is_sealed(whole, 0)
    }
  } by {
    blocks_come_first(source, whole)
  }
}

// Whatever follows damage or a bad block, it's no recording.
pub proof fn refusals_stand(source: Source) {
  claim if not meaning.are_all_blocks(source.blocks) { source.rules_out(is_recording) }
  claim if not meaning.are_photon_blocks(source.blocks) { source.rules_out(is_photon_recording) }
  claim every damaged: Damaged {
    if source.has_stopped_at(damaged) {
      source.rules_out(is_recording) and source.rules_out(is_photon_recording)
    }
  }

  prove every whole: List<u8> {
    if source.could_be(whole) and is_recording(whole) {
      is_sealed(whole, 0) and meaning.are_all_blocks(source.blocks)
    }
  } by {
    blocks_come_first(source, whole)
    meaning.a_recording_is_its_blocks(whole, 0)
  }

  prove every whole: List<u8> {
    if source.could_be(whole) and is_photon_recording(whole) {
      meaning.are_photon_blocks(source.blocks)
    }
  }
}
