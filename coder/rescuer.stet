// Rescues a damaged recording. That's a join of one part, which ends at the part's damage.

part of joiner

// The count can't be a Size, since 2^56 bytes can stand for far more events than that.
pub data Rescued { event_count: i128, damage: Damaged? }

pub fn rescue<E>(next_piece: fn() -> List<u8>? fails E, write: fn([u8]) fails E) -> Rescued
    fails Damaged | E {
  var source = Source(), history = History {}
  rescue_noting(edit source, edit history, next_piece, write)
}

fn rescue_noting<E>(
  edit source: Source,
  edit history: History,
  next_piece: fn() -> List<u8>? fails E,
  write: fn([u8]) fails E,
) -> Rescued fails Damaged | E {
  proved require source.has_accepted(0), source.blocks == [], history.written == []

  var seal = Seal {}, damage: Damaged? = none
  copy_blocks(edit source, edit history, edit seal, next_piece, write) catch Damaged(damaged) {
    // Blocks may be lost or moved anywhere before a wrong end mark, and a new one would hide that.
    if damaged.problem is :wrong_blocks { fail damaged }
    damage = damaged
  }

  history.write(end_mark(seal.value), write)
  Rescued { event_count: source.event_count(), damage }
}
