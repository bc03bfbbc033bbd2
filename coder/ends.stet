// The part of a photon block that says where its photons end. Its numbers are little-endian.
//
//   4 bytes      how many photons the block has, from one up to its number of events
//   3 × 6 bytes  for each of scatter, absorb and reflect:
//                  2 bytes  the slots of a mark that ends a photon. The other mark has the rest.
//                  4 bytes  the size of the bit stream, which is 0 if one mark has every slot
//   any size     the three bit streams
//
// Each event has a mark, which says if it ends its photon. The marks of each kind of event are
// coded by themselves, in order, as events would be: an absorb for an end, and otherwise a scatter.
// So they cost their entropy given the kind, and a kind that settles the matter needs no stream.

import ./coded { Coded }
import ./events { Event, EventCount, Mark, are_marks, ends_here, goes_on }
import ./marking { Marking, are_possible_ends, ends_size, marking_of }
import ./marks { Marked }
import ./packed { Packed }
import ./places { as_index, each_place }
import ./shares { Shares, table_size }

const entries_at = 4
const entry_size = 6
pub const header_size = entries_at + 3 * entry_size

// The marks are in the order of Event's cases.
pub type Ends { pub readonly photon_count: EventCount, marks: [Coded; 3] }

pub spec fn Ends.marking(self) -> Marking {
  Marking {
    photon_count: @photon_count,
    scatter: @marks[0].coding(),
    absorb: @marks[1].coding(),
    reflect: @marks[2].coding(),
  }
}

// Returns the bytes of a block's ends.
pub fn encode(marked: Marked) -> List<u8> {
  spec wanted = marked.events.contents

  claim are_possible_ends(result, wanted.size) and result.size == ends_size(result)
  claim marking_of(result) is some(said)
    and said.fits(wanted)
    and said.marks(wanted) == marked.marks.contents
  claim 32 * (result.size - 43) <= 23 * wanted.size

  (events, marks, counts) = (marked.events.events(), marked.marks.events(), marked.events.counts())
  scatter = encode_kind(events, marks, :scatter, counts[0])
  absorb = encode_kind(events, marks, :absorb, counts[1])
  reflect = encode_kind(events, marks, :reflect, counts[2])
  ends = Ends { photon_count: marked.photon_count, marks: [scatter, absorb, reflect] }
  proof packed.kinds_add_up(events)
  prove ends.marking().marks(events) == marks
  ends.bytes(proof_only(events.size))
}

// Codes the marks of the events of one kind, of which there are so many.
fn encode_kind(events: [Event], marks: [Mark], kind: Event, count: EventCount) -> Coded {
  proved require marks.size == events.size, count == events.count_of(kind), are_marks(marks)
  claim result.coding().has_exactly(count) and fits_an_entry(result, count)
  claim every i, event in events {
    if event == kind {
      result.coding().event(events[..i].count_of(kind)) == marks[i]
    }
  }

  Coded.of(Packed.of(gather(events, marks, kind, count)))
}

spec fn fits_an_entry(marks: Coded, count: Int) -> Bool {
  marks.shares.slots[2] == 0
    and 32 * (marks.stream().size - 7) <= 23 * count
    and (marks.shares.sole_event() is none or marks.stream().is_empty())
}

// Puts the marks on a block's events. Returns none unless each event gets one, with none left over,
// and they make as many whole photons as the header says.
pub fn Ends.mark(self, take events: Packed, take room_for_marks: Packed) -> Marked? {
  spec said = @marking()
  spec wanted = (old events).contents

  claim (result is not none) == said.fits(wanted)
  claim if result is some(marked) {
    marked.events.contents == wanted and marked.marks.contents == said.marks(wanted)
  }

  (kinds, counts) = (events.events(), events.counts())
  var marks = List.filled(events.size, goes_on)

  // One list serves each kind in turn. With lists of all sizes, memory creeps up over a long run.
  var scratch = List.filled(events.size, goes_on)
  for done, kind in Event.all {
    invariant marks.size == kinds.size and scratch.size == kinds.size
    invariant every other: Event {
      Int(other) >= done or said.coding(other).has_exactly(kinds.count_of(other))
    }

    invariant every i, event in kinds { Int(event) >= done or marks[i] == said.mark(kinds, i) }

    prove Int(kind) == done and said.coding(kind) == @marks[done].coding()
    edit of_kind = scratch[..counts[done]]
    if not @marks[done].decode_into(edit of_kind) { return none }
    spread(of_kind, kinds, kind, edit marks)
  }

  prove marks == said.marks(kinds)
  Marked.of(events, marks, @photon_count, room_for_marks)
}

// Whether the events of a kind, up to the one of them that has this number, have its marks in turn.
spec fn are_paired(
  events: [Event],
  marks: [Mark],
  kind: Event,
  of_kind: [Mark],
  number: Int,
) -> Bool {
  marks.size == events.size and every i, event in events {
    rank = events[..i].count_of(kind)
    if event == kind and rank < number { of_kind.get(rank) == marks[i] }
  }
}

// Returns the marks of the events of one kind, of which there are so many.
simd fn gather(events: [Event], marks: [Mark], kind: Event, count: EventCount) -> List<Mark> {
  require marks.size == events.size
  proved require count == events.count_of(kind)
  claim result.size == count and if are_marks(marks) { are_marks(result) }
  claim every i, event in events {
    event != kind or result.get(events[..i].count_of(kind)) == marks[i]
  }

  proof places.numbers_differ(events, kind)
  var of_kind = List.filled(count, goes_on)
  each_place(events, kind, (number, at) => {
    invariant of_kind.size == count and are_paired(events, marks, kind, of_kind, number)

    of_kind[as_index(number, of_kind.size)] = marks[at]
  })

  of_kind
}

// Undoes gather.
simd fn spread(of_kind: [Mark], events: [Event], kind: Event, edit marks: [Mark]) {
  require marks.size == events.size
  proved require of_kind.size == events.count_of(kind)
  claim every i, event in events {
    event != kind or of_kind.get(events[..i].count_of(kind)) == marks[i]
  }

  claim every i, event in events { event == kind or marks[i] == (old marks)[i] }

  proof places.numbers_differ(events, kind)
  each_place(events, kind, (number, at) => {
    invariant are_paired(events, marks, kind, of_kind, number)

    marks[at] = of_kind[as_index(number, of_kind.size)]
  })
}

fn Ends.bytes(self, event_count: ProofOnly<Int>) -> List<u8> {
  proved require 1 <= @photon_count <= event_count <= 1 << 24
  proved require every kind in 0..3 { fits_an_entry(@marks[kind], event_count) }
  claim are_possible_ends(result, event_count) and result.size == ends_size(result)
  claim marking_of(result) == @marking()
  claim result.size
    == 22 + @marks[0].stream().size + @marks[1].stream().size + @marks[2].stream().size

  [scatter, absorb, reflect] = @marks
  header = Header {
    photon_count: @photon_count,
    entries: [Entry.of(scatter), Entry.of(absorb), Entry.of(reflect)],
  }

  var bytes = header.bytes()
  bytes.extend(scatter.stream())
  bytes.extend(absorb.stream())
  bytes.extend(reflect.stream())
  bytes
}

// All that comes before the bit streams.
pub type Header { photon_count: EventCount, entries: [Entry; 3] }
data Entry { shares: Shares, stream_size: u32 }

fn Entry.of(marks: Coded) -> Entry {
  proved require marks.stream().size < 1 << 32

  Entry { shares: marks.shares, stream_size: u32(marks.stream().size) }
}

spec fn Entry.is_in(self, bytes: [u8], kind: Int) -> Bool {
  marking.shares_for(bytes, kind) == @shares and marking.stream_size(bytes, kind) == @stream_size
}

pub spec fn Header.is_in(self, bytes: [u8]) -> Bool {
  bytes.size >= 22
    and bytes.load_le32(0) == @photon_count
    and @entries[0].is_in(bytes, 0)
    and @entries[1].is_in(bytes, 1)
    and @entries[2].is_in(bytes, 2)
}

fn Header.bytes(self) -> List<u8> {
  proved require every entry in @entries { entry.shares.slots[2] == 0 }
  claim result.size == 22 and @is_in(result)

  var bytes = List<u8>()
  bytes.put_le32(u32(@photon_count))
  for entry in @entries {
    bytes.put_le16(u16(entry.shares.slots[Int(ends_here)]))
    bytes.put_le32(entry.stream_size)
  }

  bytes
}

// Reads the header that some bytes start with. Returns none if it's impossible for so many events.
pub fn Header.read(bytes: [u8], event_count: EventCount) -> Header? {
  require bytes.size >= header_size
  claim (result is not none) == are_possible_ends(bytes, event_count)
  claim if result is some(header) { header.is_in(bytes) }

  photon_count = Int(bytes.load_le32(0))
  if photon_count < 1 or photon_count > event_count { return none }
  scatter = try read_entry(bytes, :scatter, event_count)
  absorb = try read_entry(bytes, :absorb, event_count)
  reflect = try read_entry(bytes, :reflect, event_count)
  Header { photon_count, entries: [scatter, absorb, reflect] }
}

fn read_entry(bytes: [u8], kind: Event, event_count: EventCount) -> Entry? {
  require bytes.size >= header_size
  claim (result is not none) == marking.is_possible_entry(bytes, Int(kind), event_count)
  claim if result is some(entry) { entry.is_in(bytes, Int(kind)) }

  at = entries_at + entry_size * Int(kind)
  (end_slots, stream_size) = (bytes.load_le16(at), bytes.load_le32(at + 2))
  shares = try Shares.of(try u16(table_size).checked_sub(end_slots), end_slots, 0)
  if stream_size > coded.max_stream_size(shares, event_count) { return none }
  Entry { shares, stream_size }
}

// How many bytes the ends take, with this header.
pub fn Header.ends_size(self) -> Size {
  [scatter, absorb, reflect] = @entries
  header_size + Int(scatter.stream_size) + Int(absorb.stream_size) + Int(reflect.stream_size)
}

// Takes the bytes that the header was read from, as far as the ends go.
pub fn Ends.read(header: Header, bytes: [u8]) -> Ends {
  require bytes.size == header.ends_size()
  proved require header.is_in(bytes)
  claim marking_of(bytes) == result.marking() and result.photon_count == bytes.load_le32(0)

  [scatter, absorb, reflect] = header.entries
  absorb_at = header_size + Int(scatter.stream_size)
  reflect_at = absorb_at + Int(absorb.stream_size)
  Ends {
    photon_count: header.photon_count,
    marks: [
      Coded(scatter.shares, bytes[header_size..absorb_at]),
      Coded(absorb.shares, bytes[absorb_at..reflect_at]),
      Coded(reflect.shares, bytes[reflect_at..]),
    ],
  }
}
