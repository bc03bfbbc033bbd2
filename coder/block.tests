import ./samples { Photon }

// Gives edited bytes a checksum that's right, as a forger would.
fn resealed(block: [u8], change: fn(edit List<u8>)) -> List<u8> {
  var bytes = copy block[..block.size - 4]
  change(edit bytes)
  samples.with_checksum(bytes)
}

// The checksums are from zlib.
test "the format, worked by hand" {
  expect encode([])
    == concat(["B", [19, 0, 0, 0], [0, 0, 0, 0], [0, 16, 0, 0, 0, 0], u32(0xcf9d473e).le_bytes()])
  expect encode([:absorb, :scatter]) == concat([
    "B",
    [26, 0, 0, 0],
    [2, 0, 0, 0],
    [0, 8, 0, 8, 0, 0],
    [0x60, 0, 0, 0, 0, 0, 0],
    u32(0x8cb4ab68).le_bytes(),
  ])
}

test "decoding undoes encoding" (events: List<Event>) { expect decode(encode(events)) == events }

test "every block of up to five events" {
  for size in 0..=5 {
    for number in 0..3.pow(size) {
      events = List.filled_by(size, i => Event.all[number / 3.pow(i) % 3])
      expect decode(encode(events)) == events
    }
  }
}

test "a block of one kind takes 19 bytes" {
  events = List.filled(each(1, 2, 3, 4, 10_001), each(Event.all))
  expect encode(events).size == 19
  expect decode(encode(events)) == events
}

test "an event survives however rare it is" {
  var events = List.filled(20_003, each(Event.all))
  events[each(0, 9_999, 20_002)] = each(Event.all)
  expect decode(encode(events)) == events
}

test "a block is within a hair of its entropy" {
  weights = each([96.0, 3.0, 1.0], [1.0, 998.0, 1.0], [5.0, 15.0, 80.0], [1.0, 1.0, 1.0])
  events = samples.made_up(40_000, weights)
  var bits = 0.0
  for kind in Event.all {
    count = F64(events.count(event => event == kind))
    bits -= count * (count / 40_000.0).log2()
  }

  // The header, the checksum and the first states take 26 bytes.
  expect F64(encode(events).size - 26) <= (bits + 0.001 * 40_000.0) / 8.0
}

test "a block that's cut short anywhere is refused" {
  block = encode(samples.foggy(each(0, 1, 301)))
  for size in 0..block.size { expect decode(block[..size]) fails :cut_short }
}

test "a block with any bit flipped is refused" {
  block = encode(samples.foggy(each(0, 1, 301)))
  for bit in 0..8 * block.size {
    var damaged = copy block
    damaged[bit / 8] ^= u8(1) << (bit % 8)
    if bit / 8 < header_size {
      expect decode(damaged) fails :bad_header | :cut_short | :bad_checksum
    } else {
      expect decode(damaged) fails :bad_checksum
    }
  }
}

test "bytes after a block are refused" {
  expect decode(encode(samples.foggy(301)) + [0]) fails :trailing_bytes
}

test "an impossible block is refused even if its checksum is right" {
  block = encode(samples.made_up(301, [1.0, 1.0, 1.0]))
  expect decode(resealed(block, (edit b) => { b[0] = 'C' })) fails :bad_header
  expect decode(resealed(block, (edit b) => b.store_le32(1, 18))) fails :bad_header
  expect decode(resealed(block, (edit b) => b.store_le32(1, 1 << 31))) fails :bad_header
  expect decode(resealed(block, (edit b) => b.store_le32(5, (1 << 24) + 1))) fails :bad_header
  expect decode(resealed(block, (edit b) => { b[9] ^= 1 })) fails :bad_header
  expect decode(resealed(block, (edit b) => b[9..15].copy_from([
    0, 0, 0, 16, 0, 0,
  ]))) fails :bad_header
  expect decode(resealed(block, (edit b) => b.store_le32(5, 302))) fails :bad_bit_stream
  expect decode(resealed(block, (edit b) => { b[15] = 0 })) fails :bad_bit_stream
}

test "a forged block is refused, or has as many events as it says" (at: u8, byte: u8) {
  block = encode(samples.foggy(2000))
  forged = resealed(block, (edit bytes) => { bytes[Int(at) % bytes.size] = byte })
  events = decode(forged) catch _ { return }
  expect events.size == forged.load_le32(5)
}

fn photon_block(lists: [List<Event>]) -> List<u8> { encode_marked(samples.marked(lists)) }

test "a photon block is a block of its events, with another letter and its ends" {
  lists = samples.photons_of_sizes([3, 1, 20, 2])
  (plain, ends) = (encode(lists.flatten()), ending.encode(samples.marked(lists)))
  size = u32(plain.size + ends.size)
  bytes = concat(["P", size.le_bytes(), plain[5..15], ends, plain[15..plain.size - 4]])
  expect photon_block(lists) == concat([bytes, crc.crc32(0, bytes).le_bytes()])
}

test "a photon block gives its photons, or just their events" (
  first: Photon,
  others: List<Photon>,
) {
  lists = samples.lists_of([first] + others)
  bytes = photon_block(lists)
  expect decode_photons(bytes) == Photons.of(lists)
  expect decode(bytes) == lists.flatten()
}

test "a block without ends has no photons to give, even if it's empty" {
  expect decode_photons(encode(samples.foggy(each(0, 1, 301)))) fails :no_photon_ends
}

test "a photon block that's cut, changed or followed by more is refused by both readers" {
  block = photon_block(samples.photons_of_sizes(List.filled(each(1, 20), each(1, 3))))
  expect decode_photons(block + [0]) fails :trailing_bytes
  for at in 0..block.size {
    expect decode_photons(block[..at]) fails :cut_short
    expect decode(block[..at]) fails :cut_short
  }

  for bit in 0..8 * block.size {
    var damaged = copy block
    damaged[bit / 8] ^= u8(1) << (bit % 8)
    if bit / 8 < header_size + ending.header_size {
      expect decode_photons(damaged) fails :bad_header | :cut_short | :bad_checksum
      expect decode(damaged) fails :bad_header | :cut_short | :bad_checksum
    } else {
      expect decode_photons(damaged) fails :bad_checksum
      expect decode(damaged) fails :bad_checksum
    }
  }
}

test "an impossible photon block is refused even if its checksum is right" {
  block = photon_block(samples.photons_of_sizes(List.filled(100, 3)))
  expect decode(resealed(block, (edit b) => b.store_le32(15, each(0, 301)))) fails :bad_header
  expect decode(resealed(block, (edit b) => b.store_le16(19, each(0, 4097)))) fails :bad_header
  expect decode(resealed(block, (edit b) => b.store_le32(21, each(400, 1 << 31)))) fails :bad_header
  expect decode_photons(resealed(block, (edit b) => b.store_le32(15, 99))) fails :bad_bit_stream
  expect decode_photons(resealed(block, (edit b) => { b[37] = 0 })) fails :bad_bit_stream
}

test "a forged photon block is refused, or has as many photons as it says" (at: u8, byte: u8) {
  block = photon_block(samples.photons_of_sizes(List.filled(50, 3)))
  forged = resealed(block, (edit bytes) => { bytes[Int(at) % bytes.size] = byte })
  photons = decode_photons(forged) catch _ { return }
  expect photons.count() == forged.load_le32(15) and photons.events == decode(forged)
}
