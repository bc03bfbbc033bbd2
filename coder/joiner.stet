// Joins recordings into one, by copying their blocks and giving them a new end mark.
//
// A part's own end mark is all that shows if it has lost blocks. So each part is checked to its end
// before that mark is dropped, or joining would make a damaged recording look sound.

import ./recording { Damaged, Reader, end_mark, sealed }
import ./source { Source }

// Parts are numbered from 0, and the damage's offset is within its part.
pub data DamagedPart { part: Size, damaged: Damaged }

DamagedPart is Shown {
  fn text(self) -> Text { "{@damaged} of part {@part}" }
}

pub fn join(parts: [[u8]]) -> List<u8> fails DamagedPart {
  var seal = u32(0), kept = List<[u8]>()
  for part, bytes in parts {
    size = seal_blocks(bytes, edit seal) catch damaged { fail DamagedPart { part, damaged } }
    kept.push(bytes[..size])
  }

  mark = end_mark(seal)
  concat(kept + [mark[..]])
}

// Checks a recording, adds its blocks to the seal, and returns how many bytes they take.
fn seal_blocks(input: [u8], edit seal: u32) -> Size fails Damaged {
  var reader = Reader(), size: Size = 0
  while reader.next(input[size..]) is not none {
    seal = sealed(seal, input[size..reader.offset])
    size = reader.offset
  }

  if reader.offset < input.size {
    fail Damaged { offset: reader.offset, problem: :trailing_bytes }
  }

  size
}

pub fn join_pieces<E>(
  part_count: Size,
  next_piece: fn(Size) -> List<u8>? fails E,
  write: fn([u8]) fails E,
) fails DamagedPart | E {
  var seal = u32(0)
  for part in 0..part_count {
    var source = Source()
    copy_blocks(edit source, edit seal, () => next_piece(part), write) catch Damaged(damaged) {
      fail DamagedPart { part, damaged }
    }
  }

  write(end_mark(seal))
}

// Reads a recording to its end, writes its blocks and adds them to the seal.
fn copy_blocks<E>(
  edit source: Source,
  edit seal: u32,
  next_piece: fn() -> List<u8>? fails E,
  write: fn([u8]) fails E,
) fails Damaged | E {
  loop {
    match source.next(next_piece) {
      :block(found) => {
        bytes = source.last_block(found)
        seal = sealed(seal, bytes)
        write(bytes)
      }
      :end_mark => break
      :refused(damaged) => fail damaged
    }
  }

  source.finish(next_piece)
}
