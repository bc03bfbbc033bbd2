import codec
import sim
import tasks
import ./coder/samples
import ./test/helpers/pieces { Pieces, Played, Rescue }

test "a block by itself" {
  events: List<Event> = [:scatter, :scatter, :reflect, :scatter, :absorb]
  bytes = encode_block(events)
  expect decode_block(bytes) == events
  expect decode_block(bytes[..bytes.size - 1]) fails :cut_short
}

test "a whole recording, and its blocks" {
  events: List<Event> = [:scatter, :scatter, :reflect, :scatter, :absorb]
  expect decode(encode(events)) == events
  expect decode(encode(events), max_events: 4) fails TooManyEvents { .. }
  bytes = encode(events, block_events: 3)
  expect split_blocks(bytes).map(decode_block) == [copy events[..3], copy events[3..]]
}

// No claim reaches the play that users call, so it's compared with decode, which is proved.
fn expect_same_refusal(bytes: [u8]) {
  by_play = Pieces(bytes, 7).play().refusal
  var by_decode: Damaged? = none
  _ = decode(bytes) catch Damaged(damaged) { by_decode = damaged }
  expect by_play is not none
  expect by_play == by_decode
}

test "play refuses a cut or changed recording just as decode does" {
  events = samples.foggy(120)
  bytes = encode(events, 40)
  expect Pieces(bytes, 7).play() == Played { visited: events }
  for at in 0..bytes.size {
    var changed = copy bytes
    changed[at] ^= u8(1) << (at % 8)
    expect_same_refusal(changed)
    expect_same_refusal(bytes[..at])
  }
}

test "play refuses a lost block, a forged one and extra bytes just as decode does" {
  bytes = encode(samples.foggy(300), 100)
  blocks = split_blocks(bytes)
  expect_same_refusal(bytes[blocks[0].size..])
  expect_same_refusal(samples.with_forged_block(blocks, 1))
  expect_same_refusal(bytes + bytes)
}

fn seven_photons() -> List<List<Event>> { samples.photons_of_sizes([3, 1, 2, 3, 6, 1, 1]) }

test "a block takes photons until the next wouldn't fit" {
  lists = seven_photons()
  bytes = encode_photons(Photons.of(lists), 4)
  expect split_blocks(bytes).map(decode_photon_block)
    == [lists[..2], lists[2..3], lists[3..4], lists[4..5], lists[5..]].map(held => Photons.of(held))
}

test "the bytes don't depend on how the photons were handed in" {
  lists = seven_photons()
  var singly = PhotonRecorder(4), single_bytes = List<u8>()
  for photon in lists { single_bytes.append(singly.add(photon)) }
  expect single_bytes + singly.finish() == encode_photons(Photons.of(lists), 4)

  var in_pieces = PhotonRecorder(4), piece_bytes = List<u8>()
  for piece in [lists[..2], lists[2..2], lists[2..]] {
    piece_bytes.append(in_pieces.add_all(Photons.of(piece)))
  }

  expect piece_bytes + in_pieces.finish() == encode_photons(Photons.of(lists), 4)
}

test "a photon that's empty or too long panics, however it's handed in" {
  sim.allow_panics(1)
  (size, way) = (each(0, max_block_events + 1), each(0..5))
  expect tasks.isolated(() => {
    var photons = Photons(), recorder = PhotonRecorder()
    photon = List.filled(size, Event.scatter)
    match way {
      0 => _ = Photons.of([photon])
      1 => photons.push(photon)
      2 => _ = Photons.from_bounds(photon, [0, size])
      3 => _ = recorder.add(photon)
      else => record_photons(_ => {}, step => step(:add(photon)))
    }
  }) fails tasks.StopReport { .. }
}

const four_photons: List<List<Event>> = [
  [:scatter, :scatter, :absorb],
  [:scatter],
  [:reflect, :scatter],
  [:absorb, :scatter, :absorb],
]

test "photons come back whole, and the readers of events give their events" {
  bytes = encode_photons(Photons.of(four_photons))
  expect decode_photons(bytes) == Photons.of(four_photons)
  expect Pieces(bytes, 1).play_photons() == Played { visited: Photons.of(four_photons) }
  expect decode_photons(bytes, max_events: 9) == Photons.of(four_photons)
  expect decode_photons(bytes, max_events: 8) fails TooManyEvents { max_events: 8 }
  expect decode(bytes) == four_photons.flatten()
  expect Pieces(bytes, 7).play() == Played { visited: four_photons.flatten() }
  expect split_blocks(bytes).map(decode_block) == [four_photons.flatten()]
}

test "photons aren't merged or split" {
  expect decode_photons(encode_photons(Photons.of([[:scatter], [:scatter]]))).count() == 2
  expect decode_photons(encode_photons(Photons.of([[:scatter, :scatter]]))).count() == 1
}

test "a range gives the photons that there are, and the totals" {
  lists = seven_photons()
  bytes = encode_photons(Photons.of(lists), 4)
  (first, count, end) = each((1, 3, 4), (5, 5, 7), (7, 1, 7), (0, 0, 0))
  range = Range { photons: Photons.of(lists[first..end]), total_photons: 7, total_events: 17 }
  expect decode_range(bytes, first, count) == range
  expect Pieces(bytes, 1).read_range(first, count) == range
}

test "a caller can limit the events of a range" {
  bytes = encode_photons(Photons.of(seven_photons()), 4)
  expect decode_range(bytes, 1, 3, max_events: 6)
    == Pieces(bytes, 1).read_range(1, 3, max_events: 6)
  expect decode_range(bytes, 1, 3, max_events: 5) fails TooManyEvents { max_events: 5 }
  expect Pieces(bytes, 1).read_range(1, 3, max_events: 5) fails TooManyEvents { max_events: 5 }
}

// Expects each way of asking a recording for photons to refuse it.
fn expect_no_photons(bytes: [u8], damaged: Damaged) {
  expect (decode_photons(bytes) fails Damaged(found)) and found == damaged
  expect Pieces(bytes, 1).play_photons().refusal == damaged
  for count in 0..2 {
    expect (Pieces(bytes, 1).read_range(0, count) fails Damaged(found)) and found == damaged
    expect (decode_range(bytes, 0, count) fails Damaged(found)) and found == damaged
  }
}

test "a range is refused for damage to a block that it doesn't need" {
  bytes = encode_photons(Photons.of(seven_photons()), 4)
  blocks = split_blocks(bytes)
  end_mark = bytes.size - 5
  lost = concat([blocks[0], bytes[blocks[0].size + blocks[1].size..]])
  expect_no_photons(lost, Damaged { offset: lost.size - 5, problem: :wrong_blocks })

  var flipped = copy bytes
  flipped[end_mark - 1] ^= 1
  expect_no_photons(flipped, Damaged { offset: end_mark - blocks[4].size, problem: :bad_checksum })
  expect_no_photons(bytes[..end_mark], Damaged { offset: end_mark, problem: :cut_short })
  expect_no_photons(bytes + [0], Damaged { offset: bytes.size, problem: :trailing_bytes })
}

test "every reader refuses a cut or changed photon recording just as decode does" {
  bytes = encode_photons(Photons.of(four_photons), 5)
  for at in 0..bytes.size {
    var changed = copy bytes
    changed[at] ^= u8(1) << (at % 8)
    for bad in [changed[..], bytes[..at]] {
      expect_same_refusal(bad)
      _ = decode(bad) catch Damaged(damaged) { expect_no_photons(bad, damaged) }
    }
  }
}

test "a recording of events has just these bytes, and no photons to give" {
  bytes = encode([:scatter, :scatter, :absorb])
  expect codec.hex(bytes) == "421a00000003000000ab0a55050000c0fffbbf010400323dd7534563cace6b"
  expect_no_photons(bytes, Damaged { offset: 0, problem: :no_photon_ends })
  expect decode_photon_block(split_blocks(bytes)[0]) fails :no_photon_ends
}

test "photons are refused at the first block without ends" {
  (with_ends, without) = (encode_photons(Photons.of(four_photons)), encode_block([:reflect]))
  first = split_blocks(with_ends)[0]
  mixed = samples.recording_of([first, without[..], first, without[..]])
  expect_no_photons(mixed, Damaged { offset: first.size, problem: :no_photon_ends })
  expect decode(mixed).size == 20
}

test "a recording of no photons is a recording of no events" {
  expect encode_photons(Photons()) == ['E', 0, 0, 0, 0]
  expect decode_photons(encode([])) == Photons()
  expect Pieces(encode([]), 1).play_photons() == Played { visited: Photons() }
  expect Pieces(encode([]), 1).read_range(0, 1)
    == Range { photons: Photons(), total_photons: 0, total_events: 0 }
}

test "joined recordings give their events in the order that was asked for" {
  (first, second) = (encode([:scatter, :scatter, :absorb]), encode([:reflect, :scatter]))
  whole = join([first, second])
  expect decode(whole) == [:scatter, :scatter, :absorb, :reflect, :scatter]
  expect split_blocks(whole).size == 2
  expect whole.size == first.size + second.size - 5
  expect decode(join([second, first])) == [:reflect, :scatter, :scatter, :scatter, :absorb]
}

test "parts that end with a full block join into the very bytes of one recording" {
  events: List<Event> = [:scatter, :absorb, :reflect, :scatter, :absorb, :absorb, :scatter]
  (first, second) = (encode(events[..4], 2), encode(events[4..], 2))
  expect join([first, second]) == encode(events, 2)

  var pieces = [first.chunks(1), second.chunks(1)], whole = List<u8>()
  join_pieces(2, part => copy (try pieces[part].next()), bytes => whole.extend(bytes))
  expect whole == encode(events, 2)
}

test "joined photons are numbered straight through" {
  whole = join([
    encode_photons(Photons.of(four_photons[..2]), 3),
    encode_photons(Photons.of(four_photons[2..])),
  ])

  expect split_blocks(whole).size == 3
  expect decode_photons(whole) == Photons.of(four_photons)
  expect Pieces(whole, 1).play_photons() == Played { visited: Photons.of(four_photons) }
  range = Range { photons: Photons.of(four_photons[1..3]), total_photons: 4, total_events: 9 }
  expect decode_range(whole, 1, 2) == range
  expect Pieces(whole, 1).read_range(1, 2) == range
}

test "empty recordings add nothing to a join, and one recording may be given twice" {
  (empty, one) = (encode([]), encode_photons(Photons.of(four_photons), 5))
  expect join([]) == ['E', 0, 0, 0, 0]
  expect join([empty, empty, empty]) == ['E', 0, 0, 0, 0]
  expect join([one]) == one
  expect join([empty, one, empty]) == one
  expect decode_photons(join([one, one])) == Photons.of(four_photons + four_photons)
}

test "a join of recordings with ends and without gives events, but no photons" {
  (with_ends, without) = (encode_photons(Photons.of([[:scatter]])), encode([:absorb]))
  whole = join([with_ends, without])
  expect (with_ends.size, without.size, whole.size) == (46, 24, 65)
  expect decode(whole) == [:scatter, :absorb]
  expect Pieces(whole, 7).play() == Played { visited: [:scatter, :absorb] }
  expect_no_photons(whole, Damaged { offset: 41, problem: :no_photon_ends })
}

test "recordings that are just put end to end are refused" {
  bytes = encode_photons(Photons.of([[:scatter]])) + encode([:absorb])
  trailing = Damaged { offset: 46, problem: :trailing_bytes }
  expect (decode(bytes) fails Damaged(found)) and found == trailing
  expect_same_refusal(bytes)
  expect_no_photons(bytes, trailing)
}

test "a flush gives what's been recorded, and recording carries on in a new block" {
  var recorder = Recorder()
  expect recorder.add([:scatter, :scatter, :absorb]) == []
  flushed = recorder.flush()
  expect flushed.size == 26 and flushed == encode_block([:scatter, :scatter, :absorb])
  expect recorder.flush() == []

  var pieces: List<List<u8>> = [flushed], visited = List<Event>()
  expect play(() => pieces.pop(), events => visited.extend(events)) fails Damaged {
    offset: 26,
    problem: :cut_short,
  }

  expect visited == [:scatter, :scatter, :absorb]

  more = recorder.add([:reflect, :scatter])
  whole = flushed + more + recorder.finish()
  expect whole.size == 57
  expect whole == join([encode([:scatter, :scatter, :absorb]), encode([:reflect, :scatter])])
}

// Returns a recording of so many of the four photons, at a block size of 3.
fn first_of_four(count: Size) -> List<u8> { encode_photons(Photons.of(four_photons[..count]), 3) }

test "a recording that's cut is rescued as its whole blocks" {
  (bytes, piece_size) = (first_of_four(4), each(1, 200))
  expect split_blocks(bytes).map(block => block.size) == [48, 48, 55] and bytes.size == 156
  expect Pieces(bytes, piece_size).rescue() == Rescue.of(first_of_four(4), none)
  for (offset, end, count) in [(0, 48, 0), (48, 96, 1), (96, 151, 3), (151, 156, 4)] {
    for size in offset..end {
      expect Pieces(bytes[..size], piece_size).rescue()
        == Rescue.of(first_of_four(count), Damaged { offset, problem: :cut_short })
    }
  }
}

test "a rescue stops at other damage too, but refuses a wrong end mark" {
  (bytes, piece_size) = (first_of_four(4), each(1, 5000))
  var flipped = copy bytes
  flipped[90] ^= 1
  expect Pieces(flipped, piece_size).rescue()
    == Rescue.of(first_of_four(1), Damaged { offset: 48, problem: :bad_checksum })
  expect Pieces(bytes[..96] + List.filled(4096, u8(0)), piece_size).rescue()
    == Rescue.of(first_of_four(3), Damaged { offset: 96, problem: :bad_header })
  expect Pieces(bytes + bytes, piece_size).rescue()
    == Rescue.of(first_of_four(4), Damaged { offset: 156, problem: :trailing_bytes })
  expect Pieces(bytes[..48] + bytes[96..], piece_size).rescue() fails Damaged {
    offset: 103,
    problem: :wrong_blocks,
  }
}

test "recording nothing gives the empty recording" {
  var bytes = List<u8>()
  record(more => bytes.extend(more), _ => {})
  expect bytes.take() == ['E', 0, 0, 0, 0]
  record_photons(more => bytes.extend(more), _ => {})
  expect bytes == ['E', 0, 0, 0, 0]
}

type FogLifted {}

test "if my code fails, what it flushed is left with no end mark" {
  var bytes = List<u8>()
  expect record_photons(
    more => bytes.extend(more),
    recorder => {
      recorder(:add([:scatter, :scatter, :absorb]))
      recorder(:flush)
      fail FogLifted {}
    },
  ) fails FogLifted {}

  expect bytes.size == 48
  expect_no_photons(bytes, Damaged { offset: 48, problem: :cut_short })
}

test "empty pieces change nothing, and hide no byte after the end mark" {
  bytes = first_of_four(4)
  range = Range { photons: Photons.of(four_photons[1..3]), total_photons: 4, total_events: 9 }
  expect Pieces.with_gaps(bytes, 1).read_range(1, 2) == range

  var pieces = Pieces.with_gaps(bytes, 1), counts = List<Int>()
  play_photons(() => pieces.next(), block => counts.push(block.count()))
  expect counts.take() == [1, 2, 1]

  longer = bytes + [0]
  trailing = Damaged { offset: 156, problem: :trailing_bytes }
  expect (Pieces.with_gaps(longer, 1).read_range(1, 2) fails Damaged(found)) and found == trailing
  pieces = Pieces.with_gaps(longer, 1)
  expect (play_photons(() => pieces.next(), block => counts.push(block.count())) fails found)
    and found == trailing
  expect counts == [1, 2, 1]
}

test "forged ends are only refused by a call that wants that block's photons" {
  bytes = samples.with_forged_block(split_blocks(first_of_four(4)), 2)
  (three, forged) =
    (Photons.of(four_photons[..3]), Damaged { offset: 96, problem: :bad_bit_stream })
  expect decode(bytes) == four_photons.flatten()
  expect Pieces(bytes, 1).play() == Played { visited: four_photons.flatten() }
  expect (decode_photons(bytes) fails Damaged(found)) and found == forged
  expect Pieces(bytes, 1).play_photons() == Played { visited: three, refusal: forged }
  expect decode_range(bytes, 0, 3).photons == three
  expect Pieces(bytes, 1).read_range(0, 3).photons == three
  expect (decode_range(bytes, 3, 1) fails Damaged(found)) and found == forged
  expect (Pieces(bytes, 1).read_range(3, 1) fails Damaged(found)) and found == forged
}

test "a rescue keeps blocks with ends and without, and then has events but no photons" {
  whole = first_of_four(4)
  blocks = split_blocks(whole)
  (empty, two) = (encode_block([]), encode_block([:reflect, :scatter]))
  bytes = samples.recording_of([blocks[0], empty[..], two[..], blocks[2]])
  expect (empty.size, two.size, bytes.size) == (19, 26, 153)

  Rescue { written, report } = Pieces(bytes[..120], 1).rescue()
  expect written.size == 98
  expect report == Rescued { event_count: 5, damage: Damaged { offset: 93, problem: :cut_short } }
  expect decode(written) == [:scatter, :scatter, :absorb, :reflect, :scatter]
  expect Pieces(written, 1).rescue() == Rescue.of(written, none)

  no_ends = Damaged { offset: 48, problem: :no_photon_ends }
  expect_no_photons(written, no_ends)
  expect (decode_photons(written, 0) fails Damaged(found)) and found == no_ends
  expect (decode_range(written, 0, 1, 0) fails Damaged(found)) and found == no_ends
  expect (Pieces(written, 1).read_range(0, 1, 0) fails Damaged(found)) and found == no_ends
}

test "text is rescued as an empty recording, unless it could be a wrong end mark" {
  expect Pieces("hello", 1).rescue()
    == Rescue.of(['E', 0, 0, 0, 0], Damaged { offset: 0, problem: :bad_header })
  expect Pieces("Err", 1).rescue()
    == Rescue.of(['E', 0, 0, 0, 0], Damaged { offset: 0, problem: :cut_short })

  var pieces = Pieces("Error: disk full", 1), writes = 0
  expect (rescue(() => pieces.next(), _ => { writes += 1 }) fails found)
    and found == Damaged { offset: 0, problem: :wrong_blocks }
  expect writes == 0
}

test "a flush of nothing writes nothing" {
  var sizes = List<Int>()
  nothing = Photons()
  record_photons(
    bytes => sizes.push(bytes.size),
    recorder => {
      recorder(:flush)
      recorder(:add_all(nothing))
      recorder(:flush)
      recorder(:add([:scatter, :scatter, :absorb]))
      recorder(:flush)
      recorder(:flush)
    },
  )

  expect sizes == [48, 5]
}
