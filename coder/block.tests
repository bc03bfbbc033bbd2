import ./samples

// Gives edited bytes a checksum that's right, as a forger would.
fn resealed(block: [u8], change: fn(edit List<u8>)) -> List<u8> {
  var bytes = copy block[..block.size - 4]
  change(edit bytes)
  bytes.put_le32(crc.crc32(0, bytes))
  bytes
}

// The checksums are from zlib.
test "the format, worked by hand" {
  expect encode([])
    == concat(["B", [19, 0, 0, 0], [0, 0, 0, 0], [0, 16, 0, 0, 0, 0], u32(0xcf9d473e).le_bytes()])
  expect encode([:absorb, :scatter]) == concat([
    "B",
    [26, 0, 0, 0],
    [2, 0, 0, 0],
    [0, 8, 0, 8, 0, 0],
    [0x60, 0, 0, 0, 0, 0, 0],
    u32(0x8cb4ab68).le_bytes(),
  ])
}

test "decoding undoes encoding" (events: List<Event>) { expect decode(encode(events)) == events }

test "every block of up to five events" {
  for size in 0..=5 {
    for number in 0..3.pow(size) {
      events = List.filled_by(size, i => Event.all[number / 3.pow(i) % 3])
      expect decode(encode(events)) == events
    }
  }
}

test "a block of one kind takes 19 bytes" {
  events = List.filled(each(1, 2, 3, 4, 10_001), each(Event.all))
  expect encode(events).size == 19
  expect decode(encode(events)) == events
}

test "an event survives however rare it is" {
  var events = List.filled(20_003, each(Event.all))
  events[each(0, 9_999, 20_002)] = each(Event.all)
  expect decode(encode(events)) == events
}

test "a block is within a hair of its entropy" {
  weights = each([96.0, 3.0, 1.0], [1.0, 998.0, 1.0], [5.0, 15.0, 80.0], [1.0, 1.0, 1.0])
  events = samples.made_up(40_000, weights)
  var bits = 0.0
  for kind in Event.all {
    count = F64(events.count(event => event == kind))
    bits -= count * (count / 40_000.0).log2()
  }

  // The header, the checksum and the first states take 26 bytes.
  expect F64(encode(events).size - 26) <= (bits + 0.001 * 40_000.0) / 8.0
}

test "a block that's cut short anywhere is refused" {
  block = encode(samples.foggy(each(0, 1, 301)))
  for size in 0..block.size { expect decode(block[..size]) fails :cut_short }
}

test "a block with any bit flipped is refused" {
  block = encode(samples.foggy(each(0, 1, 301)))
  for bit in 0..8 * block.size {
    var damaged = copy block
    damaged[bit / 8] ^= u8(1) << (bit % 8)
    if bit / 8 < header_size {
      expect decode(damaged) fails :bad_header | :cut_short | :bad_checksum
    } else {
      expect decode(damaged) fails :bad_checksum
    }
  }
}

test "bytes after a block are refused" {
  expect decode(encode(samples.foggy(301)) + [0]) fails :trailing_bytes
}

test "an impossible block is refused even if its checksum is right" {
  block = encode(samples.made_up(301, [1.0, 1.0, 1.0]))
  expect decode(resealed(block, (edit b) => { b[0] = 'C' })) fails :bad_header
  expect decode(resealed(block, (edit b) => b.store_le32(1, 18))) fails :bad_header
  expect decode(resealed(block, (edit b) => b.store_le32(1, 1 << 31))) fails :bad_header
  expect decode(resealed(block, (edit b) => b.store_le32(5, (1 << 24) + 1))) fails :bad_header
  expect decode(resealed(block, (edit b) => { b[9] ^= 1 })) fails :bad_header
  expect decode(resealed(block, (edit b) => b[9..15].copy_from([
    0, 0, 0, 16, 0, 0,
  ]))) fails :bad_header
  expect decode(resealed(block, (edit b) => b.store_le32(5, 302))) fails :bad_bit_stream
  expect decode(resealed(block, (edit b) => { b[15] = 0 })) fails :bad_bit_stream
}

test "a forged block is refused, or has as many events as it says" (at: u8, byte: u8) {
  block = encode(samples.foggy(2000))
  forged = resealed(block, (edit bytes) => { bytes[Int(at) % bytes.size] = byte })
  events = decode(forged) catch _ { return }
  expect events.size == forged.load_le32(5)
}
