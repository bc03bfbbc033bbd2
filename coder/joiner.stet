// Joins recordings into one, by copying their blocks and giving them a new end mark.
//
// A part's own end mark is all that shows if it has lost blocks. So each part is checked to its end
// before that mark is dropped, or joining would make a damaged recording look sound.

import ./recording { Damaged, Reader, end_mark, sealed }

// Parts are numbered from 0, and the damage's offset is within its part.
pub data DamagedPart { part: Size, damaged: Damaged }

DamagedPart is Shown {
  fn text(self) -> Text { "{@damaged} of part {@part}" }
}

pub fn join(parts: [[u8]]) -> List<u8> fails DamagedPart {
  var seal = u32(0), kept = List<[u8]>()
  for part, bytes in parts {
    size = seal_blocks(bytes, edit seal) catch damaged { fail DamagedPart { part, damaged } }
    kept.push(bytes[..size])
  }

  mark = end_mark(seal)
  concat(kept + [mark[..]])
}

// Checks a recording, adds its blocks to the seal, and returns how many bytes they take.
fn seal_blocks(input: [u8], edit seal: u32) -> Size fails Damaged {
  var reader = Reader(), size: Size = 0
  while reader.next(input[size..]) is not none {
    seal = sealed(seal, input[size..reader.offset])
    size = reader.offset
  }

  if reader.offset < input.size {
    fail Damaged { offset: reader.offset, problem: :trailing_bytes }
  }

  size
}
