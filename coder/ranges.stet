// Finds photons by their numbers. Each block's header says how many it has, so only the blocks
// that hold wanted photons are decoded.

part proofs/ranges

import ./block_reader { BlockReader, Found }
import ./cutting { between, joined }
import ./events { Event, EventCount }
import ./gatherer { Gatherer, Selection }
import ./meaning {
  are_photon_blocks, block_photons, blocks_in, events_in, events_of_all, has_ends, is_photon_block,
  is_photon_recording, is_sealed, photon_count_of, photons_in, photons_of_all,
}
import ./photon_list { Photons }
import ./refusals { Damaged, TooManyEvents }
import ./source { Source, refusals_stand }

// The totals are Sizes, so they can go this far.
const max_total = 1 << 56

// A count that asks for every photon, since a recording that has more is refused.
const all_photons = max_total

// The photons that were asked for, and how many photons and events the whole recording has.
pub data Range { photons: Photons, total_photons: Size, total_events: Size }

pub spec fn Range.is_from(self, bytes: [u8], first: Int, count: Int) -> Bool {
  @photons.lists() == between(photons_in(bytes), first, first + count)
    and @total_photons == photons_in(bytes).size
    and @total_events == events_in(bytes).size
}

// Whether the recording's events can be counted, and those of the range are within the limit.
pub spec fn is_allowed(bytes: [u8], first: Int, count: Int, max_events: Int) -> Bool {
  events_in(bytes).size <= 1 << 56
    and joined(between(photons_in(bytes), first, first + count)).size <= max_events
}

// Whether they'd be a photon recording if their blocks' bit streams were right.
pub spec fn is_numbered(bytes: [u8]) -> Bool {
  is_sealed(bytes, 0) and every block in blocks_in(bytes) { has_ends(block) }
}

pub fn decode_all(input: [u8], max_events: Size) -> Photons fails Damaged | TooManyEvents {
  claim succeeds == (is_photon_recording(input) and events_in(input).size <= max_events)
  claim if succeeds {
    result.lists() == photons_in(input) and result.events.size <= max_events
  }

  proof if is_photon_recording(input) { meaning.photons_fill_the_recording(input) }
  range = decode(input, 0, all_photons, max_events)
  take range.photons
}

pub fn decode(input: [u8], first: Size, count: Size, max_events: Size) -> Range
    fails Damaged | TooManyEvents {
  claim if is_photon_recording(input) { succeeds == is_allowed(input, first, count, max_events) }
  claim if succeeds and is_photon_recording(input) { result.is_from(input, first, count) }
  claim if succeeds {
    is_numbered(input) and result.photons.events.size <= max_events
  }

  claim if succeeds and first == 0 and count == all_photons { is_photon_recording(input) }

  // Nothing is decoded until all the headers are known to be sound, and the range to be allowed.
  proof meaning.a_recording_is_its_blocks(input, 0)
  var reader = BlockReader()
  var search = Search(first, count, max_events)
  var start = Place { reader, search }
  loop {
    invariant search.is_at(reader, input) and search.is_for(first, count, max_events)
    invariant start.search.is_at(start.reader, input)
      and start.search.is_for(first, count, max_events)
    decreases input.size - reader.offset

    if search.total_photons <= first { start = Place { reader, search } }
    found = reader.next(input[reader.offset..]) else break
    proof first_blocks_can_be_counted(search.blocks + [found.block.bytes], input)
    _ = search.add(found)
  }

  reader.check_end(input)
  search.check_limit()
  search.range_of(gather(input, start))
}

// How far a recording in memory has been read.
data Place { reader: BlockReader, search: Search }

// Reads the wanted blocks again, from a place that's before them all.
fn gather(input: [u8], start: Place) -> Photons fails Damaged | TooManyEvents {
  spec first = start.search.first
  spec count = start.search.count

  proved require is_sealed(input, 0), start.search.is_at(start.reader, input)
  proved require start.search.total_photons <= first

  claim if can_be_counted(blocks_in(input)) {
    succeeds and result.lists() == between(photons_in(input), first, first + count)
  }

  claim if succeeds and start.search.wants_all() { is_photon_recording(input) }

  var reader = start.reader, search = start.search, gatherer = Gatherer()
  while search.total_photons <= search.first + search.count {
    invariant search.is_at(reader, input) and search.is_gathered_by(gatherer)
    invariant search.first == first and search.count == count
    decreases input.size - reader.offset

    found = reader.next(input[reader.offset..]) else break
    proof first_blocks_can_be_counted(search.blocks + [found.block.bytes], input)
    if search.add(found) is some(selection) { gatherer.add(selection) }
  }

  proof later_blocks_are_not_wanted(search.blocks, input, first, count)
  gatherer.finish()
}

pub fn read<E>(
  next_piece: fn() -> List<u8>? fails E,
  first: Size,
  count: Size,
  max_events: Size,
) -> Range fails Damaged | TooManyEvents | E {
  var source = Source()
  read_from(edit source, next_piece, first, count, max_events)
}

fn read_from<E>(
  edit source: Source,
  next_piece: fn() -> List<u8>? fails E,
  first: Size,
  count: Size,
  max_events: Size,
) -> Range fails Damaged | TooManyEvents | E {
  proved require source.is_before_end_mark(), source.blocks == []
  claim if succeeds {
    source.has_ended and is_numbered(source.bytes) and result.photons.events.size <= max_events
  }

  claim if succeeds and is_photon_recording(source.bytes) {
    result.is_from(source.bytes, first, count)
  }

  // It never takes a photon recording for a damaged one.
  claim if fails Damaged(_) { source.rules_out(is_photon_recording) } by { refusals_stand(source) }

  var search = Search(first, count, max_events), gatherer = Gatherer()
  loop {
    invariant source.is_before_end_mark() and search.blocks == source.blocks
    invariant search.is_over_limit() or search.is_gathered_by(gatherer)

    match source.next(next_piece) {
      :block(found) => {
        // Past the limit, it only reads on to see if there's damage.
        if search.add(found) is some(selection) and not search.is_over_limit() {
          gatherer.add(selection)
        }
      }
      :end_mark => break
      :refused(damaged) => fail damaged
    }
  }

  source.finish(next_piece)
  proof meaning.a_recording_is_its_blocks(source.bytes, 0)
  search.check_limit()
  search.range_of(gatherer.finish())
}

// Is given each of a recording's blocks in turn, and works out from its header what's wanted of it.
type Search {
  first: Size,
  count: Size,
  max_events: Size,
  total_photons: Size = 0,
  total_events: Size = 0,

  // The range has at least these: all the events of the blocks that are wanted whole, and one for
  // each other photon.
  sure_events: Size = 0,
  blocks: ProofOnly<List<List<u8>>> = proof_only([]),
}
  claim @blocks.size <= @total_photons <= @total_events and @sure_events <= @total_events
  claim every block in @blocks { has_ends(block) }
  claim if are_photon_blocks(@blocks) { @is_right() }

spec fn Search.is_for(self, first: Int, count: Int, max_events: Int) -> Bool {
  @first == first and @count == count and @max_events == max_events
}

// Whether it has been given just the blocks that the reader has accepted.
spec fn Search.is_at(self, reader: BlockReader, input: [u8]) -> Bool {
  reader.offset <= input.size
    and is_sealed(input, 0) == is_sealed(input[reader.offset..], reader.seal)
    and blocks_in(input) == @blocks + blocks_in(input[reader.offset..])
}

spec fn Search.wanted(self) -> [[Event]] {
  between(photons_of_all(@blocks), @first, @first + @count)
}

spec fn Search.wants_all(self) -> Bool { @first == 0 and @count == all_photons }

// Whether the gatherer has been given just what's wanted so far.
spec fn Search.is_gathered_by(self, gatherer: Gatherer) -> Bool {
  if are_photon_blocks(@blocks) {
    gatherer.is_sound() and gatherer.lists() == @wanted()
  } else {
    not (@wants_all() and gatherer.is_sound())
  }
}

spec fn Search.is_right(self) -> Bool {
  @total_photons == photons_of_all(@blocks).size
    and @total_events == events_of_all(@blocks).size
    and @sure_events <= joined(@wanted()).size
}

spec fn can_be_counted(blocks: [[u8]]) -> Bool {
  are_photon_blocks(blocks) and events_of_all(blocks).size <= 1 << 56
}

fn Search.new(first: Size, count: Size, max_events: Size) -> Search {
  Search { first, count, max_events }
}

// Returns the photons of the block that are wanted, if any are.
fn Search.add(edit self, take found: Found) -> Selection? fails Damaged | TooManyEvents {
  spec bytes = (old found).block.bytes

  claim @is_for(old @first, old @count, old @max_events) and @sure_events >= old @sure_events
  claim if succeeds {
    @blocks == old @blocks + [bytes]
      and are_photon_blocks(@blocks) == (are_photon_blocks(old @blocks) and is_photon_block(bytes))
  } else {
    not can_be_counted(old @blocks + [bytes])
  }

  claim if succeeds {
    if result is some(selection) {
      selection.found.block.bytes == bytes and selection.fits()
    } else {
      not @wants_all()
    }
  }

  claim if succeeds and are_photon_blocks(@blocks) {
    @wanted()
      == (old self).wanted() + if result is some(selection) { selection.photons() } else { [] }
  }

  proof one_more_block(@blocks, bytes, @first, @count)
  photon_count = found.block.photon_count()
    else fail Damaged { offset: found.offset, problem: :no_photon_ends }
  event_count = found.block.event_count
  if event_count > max_total - @total_events { fail TooManyEvents { max_events: max_total } }

  start = max(@first - @total_photons, 0)
  end = min(@first + @count - @total_photons, photon_count)
  @total_photons += photon_count
  @total_events += event_count
  @blocks = proof_only(@blocks + [bytes])
  if start >= end { return none }
  @sure_events += if end - start == photon_count { event_count } else { end - start }
  Selection { found, start, end }
}

fn Search.is_over_limit(self) -> Bool { @sure_events > @max_events }

fn Search.check_limit(self) fails TooManyEvents {
  if @is_over_limit() { fail TooManyEvents { max_events: @max_events } }
}

fn Search.range_of(self, take photons: Photons) -> Range fails TooManyEvents {
  claim succeeds == (joined((old photons).lists()).size <= @max_events)
  claim if succeeds {
    result.photons.lists() == (old photons).lists()
      and result.photons.events.size <= @max_events
      and result.total_photons == @total_photons
      and result.total_events == @total_events
  }

  // At most two blocks are wanted in part, so that's as far as this can go past the limit.
  proof cutting.photons_join_up(photons.events, photons.bounds, 0, photons.count())
  if photons.events.size > @max_events { fail TooManyEvents { max_events: @max_events } }
  Range { photons, total_photons: @total_photons, total_events: @total_events }
}
