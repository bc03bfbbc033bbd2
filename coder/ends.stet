// The part of a photon block that says where its photons end. Its numbers are little-endian.
//
//   4 bytes      how many photons the block has, from one up to its number of events
//   3 × 6 bytes  for each of scatter, absorb and reflect:
//                  2 bytes  the slots of a mark that ends a photon. The other mark has the rest.
//                  4 bytes  the size of the bit stream, which is 0 if one mark has every slot
//   any size     the three bit streams
//
// Each event has a mark, which says if it ends its photon. The marks of each kind of event are
// coded by themselves, in order, as events would be: an absorb for an end, and otherwise a scatter.
// So they cost their entropy given the kind, and a kind that settles the matter needs no stream.

import arrays
import ./coded { Coded }
import ./events as counting { Event, EventCount, Mark, goes_on }
import ./marks as marking { Marked }
import ./packed { Packed }
import ./places { each_place }
import ./shares { Shares, table_size }

const entries_at = 4
const entry_size = 6
pub const header_size = entries_at + 3 * entry_size

// The marks are in the order of Event's cases.
pub type Ends { pub readonly photon_count: EventCount, marks: [Coded; 3] }

pub fn Ends.of(marked: Marked) -> Ends {
  (events, marks, counts) = (marked.events.events(), marked.marks.events(), marked.events.counts())
  Ends {
    photon_count: marked.photon_count,
    marks: arrays.map(Event.all, kind => {
      Coded.of(Packed.of(gather(events, marks, kind, counts[Int(kind)])))
    }),
  }
}

// Puts the marks on a block's events. Returns none unless each event gets one, with none left over,
// and they make as many whole photons as the header says.
pub fn Ends.mark(self, take events: Packed) -> Marked? {
  (kinds, counts) = (events.events(), events.counts())
  var marks = List.filled(events.size, goes_on)
  for kind in Event.all {
    var of_kind = List.filled(counts[Int(kind)], goes_on)
    if not @marks[Int(kind)].decode_into(edit of_kind) { return none }
    spread(of_kind, kinds, kind, edit marks)
  }

  Marked.of(events, marks, @photon_count)
}

// Returns the marks of the events of one kind, of which there are so many.
simd fn gather(events: [Event], marks: [Mark], kind: Event, count: EventCount) -> List<Mark> {
  require marks.size == events.size

  var of_kind = List.filled(count, goes_on)
  each_place(events, kind, (number, at) => { of_kind[number] = marks[at] })
  of_kind
}

// Undoes gather.
simd fn spread(of_kind: [Mark], events: [Event], kind: Event, edit marks: [Mark]) {
  require marks.size == events.size

  each_place(events, kind, (number, at) => { marks[at] = of_kind[number] })
}

pub fn Ends.bytes(self) -> List<u8> {
  var bytes = List<u8>()
  bytes.put_le32(u32(@photon_count))
  for coded in @marks {
    bytes.put_le16(u16(coded.shares.slots[Int(counting.ends_here)]))
    bytes.put_le32(u32(coded.stream().size))
  }

  for coded in @marks { bytes.extend(coded.stream()) }
  bytes
}

// All that comes before the bit streams.
pub type Header { photon_count: EventCount, entries: [Entry; 3] }
data Entry { shares: Shares, stream_size: u32 }

// Reads the header that some bytes start with. Returns none if it's impossible for so many events.
pub fn Header.read(bytes: [u8], event_count: EventCount) -> Header? {
  require bytes.size >= header_size

  photon_count = Int(bytes.load_le32(0))
  if photon_count < 1 or photon_count > event_count { return none }
  scatter = try read_entry(bytes, :scatter, event_count)
  absorb = try read_entry(bytes, :absorb, event_count)
  reflect = try read_entry(bytes, :reflect, event_count)
  Header { photon_count, entries: [scatter, absorb, reflect] }
}

fn read_entry(bytes: [u8], kind: Event, event_count: EventCount) -> Entry? {
  require bytes.size >= header_size

  at = entries_at + entry_size * Int(kind)
  (end_slots, stream_size) = (bytes.load_le16(at), bytes.load_le32(at + 2))
  shares = try Shares.of(try u16(table_size).checked_sub(end_slots), end_slots, 0)
  if stream_size > coded.max_stream_size(shares, event_count) { return none }
  Entry { shares, stream_size }
}

// How many bytes the ends take, with this header.
pub fn Header.ends_size(self) -> Size {
  [scatter, absorb, reflect] = @entries
  header_size + Int(scatter.stream_size) + Int(absorb.stream_size) + Int(reflect.stream_size)
}

// Takes the bytes that the header was read from, as far as the ends go.
pub fn Ends.read(header: Header, bytes: [u8]) -> Ends {
  require bytes.size == header.ends_size()

  [scatter, absorb, reflect] = header.entries
  absorb_at = header_size + Int(scatter.stream_size)
  reflect_at = absorb_at + Int(absorb.stream_size)
  Ends {
    photon_count: header.photon_count,
    marks: [
      Coded(scatter.shares, bytes[header_size..absorb_at]),
      Coded(absorb.shares, bytes[absorb_at..reflect_at]),
      Coded(reflect.shares, bytes[reflect_at..]),
    ],
  }
}
