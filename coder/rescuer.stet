// Rescues a damaged recording. That's a join of one part, which ends at the part's damage.

part of joiner

// The count can't be a Size, since 2^56 bytes can stand for far more events than that.
pub data Rescued { event_count: i128, damage: Damaged? }

pub fn rescue<E>(next_piece: fn() -> List<u8>? fails E, write: fn([u8]) fails E) -> Rescued
    fails Damaged | E {
  var source = Source(), history = History {}
  rescue_noting(edit source, edit history, next_piece, write)
}

fn rescue_noting<E>(
  edit source: Source,
  edit history: History,
  next_piece: fn() -> List<u8>? fails E,
  write: fn([u8]) fails E,
) -> Rescued fails Damaged | E {
  proved require source.is_before_end_mark(), source.blocks == [], history.written == []

  // It writes the blocks that its input starts with and an end mark for them, and counts their
  // events.
  claim if succeeds and source.bytes.size <= 1 << 56 {
    history.written == join_of([source.bytes])
      and is_sealed(history.written, 0)
      and events_in(history.written) == events_in(source.bytes)
      and photons_in(history.written) == photons_in(source.bytes)
      and result.event_count == events_in(source.bytes).size
  }

  // It stops at the first damage, and a recording that has none is unchanged.
  claim if succeeds {
    if result.damage is some(damaged) {
      source.has_stopped_at(damaged)
    } else {
      source.has_ended and history.written == source.bytes
    }
  }

  // A recording that's whole or cut anywhere is read to its end, and is only told of a cut if it
  // has one.
  claim every whole: List<u8> {
    if source.bytes.size <= 1 << 56 and is_sealed(whole, 0) and source.bytes.is_prefix_of(whole) {
      not fails Damaged(_)
        and if succeeds {
          source.has_ended
            and if result.damage is some(damaged) {
              source.bytes != whole
                and damaged.problem is :cut_short
                and damaged.offset == history.written.size - 5
            } else {
              source.bytes == whole
            }
        }
    }
  }

  // It only refuses a wrong end mark. Whatever stops it, what it has written isn't a recording.
  claim if fails Damaged(damaged) { damaged.problem is :wrong_blocks }
  claim if fails { not is_sealed(history.written, 0) }

  var seal = Seal {}, damage: Damaged? = none
  copy_blocks(edit source, edit history, edit seal, next_piece, write) catch Damaged(damaged) {
    // Blocks may be lost or moved anywhere before a wrong end mark, and a new one would hide that.
    if damaged.problem is :wrong_blocks { fail damaged }
    damage = damaged
  }

  prove source.bytes.size > 1 << 56 or blocks_in(source.bytes) == seal.blocks
  prove source.blocks == seal.blocks
  proof meaning.blocks_are_kept(source.bytes)
  history.write(end_mark(seal.value), write)
  Rescued { event_count: source.event_count(), damage }
}
