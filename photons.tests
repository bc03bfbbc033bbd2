import sim
import tasks
import ./coder/samples

test "a block by itself" {
  events: List<Event> = [:scatter, :scatter, :reflect, :scatter, :absorb]
  bytes = encode_block(events)
  expect decode_block(bytes) == events
  expect decode_block(bytes[..bytes.size - 1]) fails :cut_short
}

test "a whole recording, and its blocks" {
  events: List<Event> = [:scatter, :scatter, :reflect, :scatter, :absorb]
  expect decode(encode(events)) == events
  expect decode(encode(events), max_events: 4) fails TooManyEvents { .. }
  bytes = encode(events, block_events: 3)
  expect split_blocks(bytes).map(decode_block) == [copy events[..3], copy events[3..]]
}

fn played(bytes: [u8]) -> List<Event> {
  var pieces = bytes.chunks(7), events = List<Event>()
  play(() => copy (try pieces.next()), visited => events.extend(visited))
  events
}

// No claim reaches the play that users call, so it's compared with decode, which is proved.
fn expect_same_refusal(bytes: [u8]) {
  var by_play: Damaged? = none, by_decode: Damaged? = none
  _ = played(bytes) catch damaged { by_play = damaged }
  _ = decode(bytes) catch Damaged(damaged) { by_decode = damaged }
  expect by_play is not none
  expect by_play == by_decode
}

test "play refuses a cut or changed recording just as decode does" {
  events = samples.foggy(120)
  bytes = encode(events, 40)
  expect played(bytes) == events
  for at in 0..bytes.size {
    var changed = copy bytes
    changed[at] ^= u8(1) << (at % 8)
    expect_same_refusal(changed)
    expect_same_refusal(bytes[..at])
  }
}

test "play refuses a lost block, a forged one and extra bytes just as decode does" {
  bytes = encode(samples.foggy(300), 100)
  blocks = split_blocks(bytes)
  expect_same_refusal(bytes[blocks[0].size..])
  expect_same_refusal(samples.with_forged_block(blocks, 1))
  expect_same_refusal(bytes + bytes)
}

fn seven_photons() -> List<List<Event>> { samples.photons_of_sizes([3, 1, 2, 3, 6, 1, 1]) }

test "a block takes photons until the next wouldn't fit" {
  lists = seven_photons()
  bytes = encode_photons(Photons.of(lists), 4)
  expect split_blocks(bytes).map(decode_photon_block)
    == [lists[..2], lists[2..3], lists[3..4], lists[4..5], lists[5..]].map(part => Photons.of(part))
}

test "the bytes don't depend on how the photons were handed in" {
  lists = seven_photons()
  var singly = PhotonRecorder(4), single_bytes = List<u8>()
  for photon in lists { single_bytes.append(singly.add(photon)) }
  expect single_bytes + singly.finish() == encode_photons(Photons.of(lists), 4)

  var in_pieces = PhotonRecorder(4), piece_bytes = List<u8>()
  for piece in [lists[..2], lists[2..2], lists[2..]] {
    piece_bytes.append(in_pieces.add_all(Photons.of(piece)))
  }

  expect piece_bytes + in_pieces.finish() == encode_photons(Photons.of(lists), 4)
}

test "a photon of no events panics, however it's handed in" {
  sim.allow_panics(1)
  way = each(0..3)
  expect tasks.isolated(() => {
    var photons = Photons(), recorder = PhotonRecorder()
    match way {
      0 => _ = Photons.of([[:scatter], []])
      1 => photons.push(samples.foggy(0))
      else => _ = recorder.add(samples.foggy(0))
    }
  }) fails tasks.StopReport { .. }
}
