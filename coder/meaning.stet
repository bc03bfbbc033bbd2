// Says which bytes are a block, and what its events are. It's only here for claims, and follows the
// description in block.stet.

import crc
import ./events { Event }
import ./shares { Shares }
import ./stream { Stream }
import ./tables

// Whether the bytes are exactly one block.
pub spec fn is_block(bytes: [u8]) -> Bool {
  opaque
  is_well_formed(bytes)
    and shares_of(bytes) is some(shares)
    and (shares.sole_event() is not none or stream_of(bytes, shares).ends_at(event_count_of(bytes)))
}

pub spec fn block_events(bytes: [u8]) -> [Event] {
  opaque

  claim result.size == event_count_of(bytes)

  range_list(0, event_count_of(bytes)).map(i => event_of(bytes, i))
}

pub spec fn event_of(bytes: [u8], i: Int) -> Event {
  if bytes.size < 19 { return :scatter }
  shares = shares_of(bytes) else return :scatter
  shares.sole_event() else stream_of(bytes, shares).event(i)
}

// Whether they'd be a block if their bit stream were right.
pub spec fn is_well_formed(bytes: [u8]) -> Bool {
  is_intact(bytes)
    and bytes[0] == 'B'
    and event_count_of(bytes) <= 1 << 24
    and shares_of(bytes) is some(shares)
    and if shares.sole_event() is none {
      8 * (bytes.size - 19) <= 12 * (event_count_of(bytes) + 4) + 8
    } else {
      bytes.size == 19
    }
}

// Whether the bytes have the size and the checksum that they say they have.
pub spec fn is_intact(bytes: [u8]) -> Bool {
  end = bytes.size - 4
  end >= 15
    and size_of(bytes) == bytes.size
    and bytes.load_le32(end) == crc.crc32_of(0, bytes[..end])
}

// These read the header of the block that some bytes start with.
pub spec fn size_of(bytes: [u8]) -> Int {
  if bytes.size < 15 { 0 } else { bytes.load_le32(1) }
}

pub spec fn event_count_of(bytes: [u8]) -> Int {
  if bytes.size < 15 { 0 } else { bytes.load_le32(5) }
}

pub spec fn shares_of(bytes: [u8]) -> Shares? {
  if bytes.size < 15 { return none }
  Shares.of(bytes.load_le16(9), bytes.load_le16(11), bytes.load_le16(13))
}

pub spec fn stream_of(bytes: [u8], shares: Shares) -> Stream {
  require bytes.size >= 19

  Stream { steps: tables.decoding(shares), bytes: bytes[15..bytes.size - 4] + [u8(0); 8] }
}

pub proof fn header_is_kept(bytes: [u8], size: Int) {
  require 15 <= size <= bytes.size
  claim size_of(bytes[..size]) == size_of(bytes) and shares_of(bytes[..size]) == shares_of(bytes)
  claim event_count_of(bytes[..size]) == event_count_of(bytes)
}

pub proof fn sole_event_fills_the_block(bytes: [u8], shares: Shares, events: [Event]) {
  require is_well_formed(bytes), shares_of(bytes) == shares, event_count_of(bytes) == events.size
  require shares.sole_event() is not none, every event in events { shares.slots[Int(event)] > 0 }
  claim is_block(bytes) by { unfold is_block(bytes) }
  claim block_events(bytes) == events by { unfold block_events(bytes) }

  prove every i, event in events { event_of(bytes, i) == event }
}

pub proof fn stream_fills_the_block(bytes: [u8], shares: Shares, events: [Event]) {
  require is_well_formed(bytes), shares_of(bytes) == shares, event_count_of(bytes) == events.size
  require shares.sole_event() is none, stream_of(bytes, shares).ends_at(events.size)
  require stream_of(bytes, shares).has_events(0, events)
  claim is_block(bytes) by { unfold is_block(bytes) }
  claim block_events(bytes) == events by { unfold block_events(bytes) }

  prove every i, event in events { event_of(bytes, i) == event }
}
