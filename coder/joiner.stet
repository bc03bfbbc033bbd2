// Joins recordings into one, by copying their blocks and giving them a new end mark.
//
// A part's own end mark is all that shows if it has lost blocks. So each part is checked to its end
// before that mark is dropped, or joining would make a damaged recording look sound.

part rescuer

import ./block_reader { BlockReader }
import ./cutting { joined }
import ./meaning {
  are_sealed, blocks_in, blocks_of_all, events_in, is_recording, is_sealed, is_well_formed, join_of,
  photons_in, seal_of,
}
import ./recording { end_mark, sealed }
import ./refusals { Damaged }
import ./source { Source, refusals_stand }

// Parts are numbered from 0, and the damage's offset is within its part.
pub data DamagedPart { part: Size, damaged: Damaged }

DamagedPart is Shown {
  fn text(self) -> Text { "{@damaged} of part {@part}" }
}

pub fn join(parts: [[u8]]) -> List<u8> fails DamagedPart {
  claim succeeds == are_sealed(parts)
  claim if succeeds { result == join_of(parts) }

  // It names the first part that's damaged.
  claim if fails DamagedPart(refusal) {
    refusal.part < parts.size
      and are_sealed(parts[..refusal.part])
      and not is_sealed(parts[refusal.part], 0)
  }

  var seal = Seal {}, kept = List<[u8]>()
  for part, bytes in parts {
    invariant are_sealed(parts[..part]) and seal.blocks == blocks_of_all(parts[..part])
    invariant joined(kept) == joined(seal.blocks)

    size = seal.add_recording(bytes) catch damaged { fail DamagedPart { part, damaged } }
    kept.push(bytes[..size])
  }

  mark = end_mark(seal.value)
  proof concat_joins(kept)
  concat(kept + [mark[..]])
}

proof fn concat_joins(parts: [[u8]]) {
  decreases parts.size
  claim joined_end_to_end(parts) == joined(parts)

  if not parts.is_empty() { concat_joins(parts[..parts.size - 1]) }
}

// The seal of the blocks that have been joined so far.
type Seal { value: u32 = 0, blocks: ProofOnly<List<List<u8>>> = proof_only([]) }
  claim @value == seal_of(@blocks) and every block in @blocks { is_well_formed(block) }

  // Until the end mark comes, they aren't a recording.
  claim not is_sealed(joined(@blocks), 0)

fn Seal.add(edit self, block: [u8]) {
  proved require is_well_formed(block)
  claim @blocks == old @blocks + [block]

  proof meaning.blocks_are_found(@blocks + [block], [])
  @value = sealed(@value, block)
  @blocks = proof_only(@blocks + [block])
}

// Checks a recording, adds its blocks, and returns how many bytes they take.
fn Seal.add_recording(edit self, input: [u8]) -> Size fails Damaged {
  claim succeeds == is_sealed(input, 0)
  claim if succeeds {
    @blocks == old @blocks + blocks_in(input)
      and result <= input.size
      and input[..result] == joined(blocks_in(input))
  }

  var reader = BlockReader(), size: Size = 0
  spec var added: [[u8]] = []
  loop {
    invariant size == reader.offset <= input.size and input[..size] == joined(added)
    invariant is_sealed(input, 0) == is_sealed(input[size..], reader.seal)
    invariant blocks_in(input) == added + blocks_in(input[size..])
      and @blocks == old @blocks + added
    decreases input.size - size

    if reader.next(input[size..]) is none { break }
    @add(input[size..reader.offset])
    spec added = added + [input[size..reader.offset]]
    size = reader.offset
  }

  reader.check_end(input)
  size
}

pub fn join_pieces<E>(
  part_count: Size,
  next_piece: fn(Size) -> List<u8>? fails E,
  write: fn([u8]) fails E,
) fails DamagedPart | E {
  var source = Source(), history = History {}
  join_noting(edit source, edit history, part_count, next_piece, write)
}

// The parts that have been read to their ends, and all that `write` has taken. It's only kept for
// the proof, and `write` has to be called through it.
type History {
  parts: ProofOnly<List<List<u8>>> = proof_only([]),
  written: ProofOnly<List<u8>> = proof_only([]),
}

inline fn History.write<E>(edit self, bytes: [u8], write: fn([u8]) fails E) fails E {
  write(bytes)
  @written = proof_only(@written + bytes)
}

// The source is that of the latest part.
fn join_noting<E>(
  edit source: Source,
  edit history: History,
  part_count: Size,
  next_piece: fn(Size) -> List<u8>? fails E,
  write: fn([u8]) fails E,
) fails DamagedPart | E {
  proved require history.parts == [], history.written == []

  // If it succeeds, it has read each part to its end, and written just what join would return.
  claim if succeeds {
    history.parts.size == part_count
      and are_sealed(history.parts)
      and history.written == join_of(history.parts)
  }

  // It never refuses a recording.
  claim if fails DamagedPart(refusal) {
    refusal.part == history.parts.size and source.rules_out(is_recording)
  } by {
    refusals_stand(source)
  }

  // Whatever stops it, what it has written can't be taken for a whole recording.
  claim if fails { not is_sealed(history.written, 0) }

  var seal = Seal {}
  for part in 0..part_count {
    invariant seal.blocks == blocks_of_all(history.parts) and history.written == joined(seal.blocks)

    source = Source()
    copy_blocks(
      edit source,
      edit history,
      edit seal,
      () => next_piece(part),
      write,
    ) catch Damaged(damaged) {
      fail DamagedPart { part, damaged }
    }

    history.parts = proof_only(history.parts + [source.bytes])
  }

  history.write(end_mark(seal.value), write)
}

// Reads a recording to its end, writes its blocks and adds them to the seal.
fn copy_blocks<E>(
  edit source: Source,
  edit history: History,
  edit seal: Seal,
  next_piece: fn() -> List<u8>? fails E,
  write: fn([u8]) fails E,
) fails Damaged | E {
  proved require source.is_before_end_mark(), source.blocks == []
  proved require history.written == joined(seal.blocks)
  claim history.parts == old history.parts and history.written == joined(seal.blocks)
  claim if fails Damaged(damaged) {
    source.has_stopped_at(damaged) and seal.blocks == old seal.blocks + source.blocks
  }

  claim if succeeds {
    source.has_ended
      and is_sealed(source.bytes, 0)
      and blocks_in(source.bytes) == source.blocks
      and seal.blocks == old seal.blocks + source.blocks
  }

  loop {
    invariant source.is_before_end_mark() and seal.blocks == old seal.blocks + source.blocks
    invariant history.parts == old history.parts and history.written == joined(seal.blocks)

    match source.next(next_piece) {
      :block(found) => {
        bytes = source.last_block(found)
        history.write(bytes, write)
        seal.add(bytes)
      }
      :end_mark => break
      :refused(damaged) => fail damaged
    }
  }

  source.finish(next_piece)
}
