// Finds photons by their numbers. Each block's header says how many it has, so only the blocks
// that hold wanted photons are decoded.

import parallel
import ./events { EventCount }
import ./photon_list { Photons }
import ./recording { Damaged, Found, Reader, TooManyEvents, batch_blocks }
import ./source { Source }

// The totals are Sizes, so they can go this far.
const max_total = 1 << 56

// The photons that were asked for, and how many photons and events the whole recording has.
pub data Range { photons: Photons, total_photons: Size, total_events: Size }

pub fn decode_all(input: [u8], max_events: Size) -> Photons fails Damaged | TooManyEvents {
  range = decode(input, 0, max_total, max_events)
  take range.photons
}

pub fn decode(input: [u8], first: Size, count: Size, max_events: Size) -> Range
    fails Damaged | TooManyEvents {
  var reader = Reader(), search = Search(first, count, max_events)
  while reader.next(input[reader.offset..]) is some(found) { search.add(found) }
  if reader.offset < input.size {
    fail Damaged { offset: reader.offset, problem: :trailing_bytes }
  }

  search.finish()
}

pub fn read<E>(
  next_piece: fn() -> List<u8>? fails E,
  first: Size,
  count: Size,
  max_events: Size,
) -> Range fails Damaged | TooManyEvents | E {
  var source = Source(), search = Search(first, count, max_events)
  loop {
    match source.next(next_piece) {
      :block(found) => search.add(found)
      :end_mark => break
      :refused(damaged) => fail damaged
    }
  }

  source.finish(next_piece)
  search.finish()
}

// Is given each of a recording's blocks in turn, and keeps those that it needs.
type Search {
  first: Size,
  count: Size,
  max_events: Size,
  total_photons: Size = 0,
  total_events: Size = 0,
  parts: List<Part> = [],

  // The events of the blocks that are wanted whole. Once those are too many, no more are kept.
  sure_events: Size = 0,
}

// The wanted photons of one block, by their numbers within it.
data Part { found: Found, start: EventCount, end: EventCount }

fn Search.new(first: Size, count: Size, max_events: Size) -> Search {
  Search { first, count, max_events }
}

fn Search.add(edit self, take found: Found) fails Damaged | TooManyEvents {
  photon_count = found.block.photon_count()
    else fail Damaged { offset: found.offset, problem: :no_photon_ends }
  event_count = found.block.event_count
  if event_count > max_total - @total_events { fail TooManyEvents { max_events: max_total } }

  start = max(@first - @total_photons, 0)
  end = min(@first + @count - @total_photons, photon_count)
  @total_photons += photon_count
  @total_events += event_count
  if end - start == photon_count { @sure_events += event_count }
  if start < end and @sure_events <= @max_events { @parts.push(Part { found, start, end }) }
}

fn Search.finish(self) -> Range fails Damaged | TooManyEvents {
  too_many = TooManyEvents { max_events: @max_events }
  if @sure_events > @max_events { fail too_many }

  var photons = Photons(), of_block = Photons()
  for batch in @parts.chunks(batch_blocks) {
    outcomes = parallel.map(batch, part => part.found.decode_marked())
    for i, part in batch {
      outcomes[i].unpack(edit of_block)
      photons.extend(of_block, part.start, part.end)
      if photons.events.size > @max_events { fail too_many }
    }
  }

  Range { photons, total_photons: @total_photons, total_events: @total_events }
}
