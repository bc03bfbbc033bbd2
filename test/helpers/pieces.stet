// Hands a recording that's in memory to the calls that take one in pieces. It isn't a .tests file,
// so that the programs in test/ can use it too.

import photons { Damaged, Event, Photons, Range, Rescued }
import system

pub type Pieces { left: [u8], piece_size: Size, has_gaps: Bool, is_gap_next: Bool }

pub fn Pieces.new(bytes: [u8], piece_size: Size) -> Pieces {
  Pieces { left: bytes, piece_size, has_gaps: false, is_gap_next: false }
}

// The same, with an empty piece first and another after each of the others.
pub fn Pieces.with_gaps(bytes: [u8], piece_size: Size) -> Pieces {
  Pieces { left: bytes, piece_size, has_gaps: true, is_gap_next: true }
}

pub fn Pieces.next(edit self) -> List<u8>? {
  if replace(edit @is_gap_next, false) { return [] }
  if @left.is_empty() { return none }
  piece = copy @left.first_items(@piece_size)
  @left = @left[piece.size..]
  @is_gap_next = @has_gaps
  piece
}

// All that a player visited, end to end, and its refusal if it made one.
pub data Played<T> { visited: T, refusal: Damaged? = none }

pub fn Pieces.play(take self) -> Played<List<Event>> {
  var visited = List<Event>()
  photons.play(() => @next(), events => visited.extend(events)) catch refusal {
    return Played { visited, refusal }
  }

  Played { visited }
}

pub fn Pieces.play_photons(take self) -> Played<Photons> {
  var visited = Photons()
  photons.play_photons(() => @next(), more => visited.extend(more, 0, more.count())) catch refusal {
    return Played { visited, refusal }
  }

  Played { visited }
}

pub fn Pieces.read_range(
  take self,
  first: Size,
  count: Size,
  max_events: Size = system.default_decode_limit,
) -> Range {
  photons.read_range(() => @next(), first, count, max_events)
}

// What a rescue wrote, and what it returned.
pub data Rescue { written: List<u8>, report: Rescued }

pub fn Pieces.rescue(take self) -> Rescue {
  var written = List<u8>()
  report = photons.rescue(() => @next(), more => written.extend(more))
  Rescue { written, report }
}

// What a rescue should give if it keeps just what this sound recording has.
pub fn Rescue.of(recording: [u8], damage: Damaged?) -> Rescue {
  Rescue {
    written: recording,
    report: Rescued { event_count: photons.decode(recording).size, damage },
  }
}
