import ./events { Event }
import ./photon_list { Photons }
import ./photon_recorder
import ./ranges
import ./samples { Photon }

type SmallBlock = Int where 1 <= it <= 12

// What one machine recorded.
data Run { photons: List<Photon>, block_events: SmallBlock, has_ends: Bool }

fn Run.lists(self) -> List<List<Event>> { samples.lists_of(@photons) }

fn Run.bytes(self) -> List<u8> {
  if @has_ends {
    photon_recorder.encode(Photons.of(@lists()), @block_events)
  } else {
    recording.encode(@lists().flatten(), @block_events)
  }
}

const no_limit = 1 << 40

test "the joined bytes are the parts' blocks under one end mark, and give their events" (
  runs: List<Run>,
) {
  parts = runs.map(run => run.bytes())
  whole = join(parts.map(part => part[..]))
  expect whole == samples.recording_of(parts.flat_map(part => recording.split(part)))
  expect recording.decode(whole, no_limit) == runs.flat_map(run => run.lists().flatten())
}

test "parts that all have ends give their photons" (runs: List<Run>) {
  parts = runs.map(run => Run { ..run, has_ends: true }.bytes())
  whole = join(parts.map(part => part[..]))
  expect ranges.decode_all(whole, no_limit) == Photons.of(runs.flat_map(run => run.lists()))
}

test "joining in two steps gives the same bytes as in one" (first: Run, second: Run, third: Run) {
  (a, b, c) = (first.bytes(), second.bytes(), third.bytes())
  expect join([join([a, b]), c]) == join([a, b, c])
  expect join([a, join([b, c])]) == join([a, b, c])
}

fn three_blocks(has_ends: Bool) -> List<u8> {
  photons = Photons.of(samples.photons_of_sizes([9, 8, 9]))
  if has_ends { photon_recorder.encode(photons, 9) } else { recording.encode(photons.events, 9) }
}

// Expects a bad part to be refused just as it would be by itself, wherever it comes.
fn expect_refused(bad: [u8], sound: [u8]) {
  var refusal: Damaged? = none
  _ = recording.split(bad) catch damaged { refusal = damaged }
  damaged = refusal else panic("the part isn't damaged")
  for part in 0..3 {
    var parts = [sound, sound, sound]
    parts[part] = bad
    expect (join(parts) fails found) and found == DamagedPart { part, damaged }
  }
}

test "a part that's cut short or has a changed byte is refused" {
  sound = three_blocks(each(false, true))
  for at in 0..sound.size {
    var changed = copy sound
    changed[at] ^= u8(1) << (at % 8)
    expect_refused(changed, sound)
    expect_refused(sound[..at], sound)
  }
}

test "a part whose blocks are lost, repeated or swapped is refused" {
  sound = three_blocks(each(false, true))
  blocks = recording.split(sound)
  orders: List<List<Int>> = [[], [0, 1], [0, 2], [1, 2], [0, 1, 1, 2], [1, 0, 2]]
  for order in orders {
    expect_refused(concat([order.flat_map(i => copy blocks[i]), sound.last_items(5)]), sound)
  }
}

test "a part with more after its end mark is refused" {
  sound = three_blocks(false)
  expect_refused(sound + [0], sound)
  expect_refused(sound + sound, sound)
}

test "a refusal names the first damaged part, and the place in it" {
  sound = recording.encode([:absorb], 1)
  expect (join([sound[..], sound[..20], sound[..0]]) fails refusal)
    and "{refusal}" == "the data is cut short, at byte 19 of part 1"
}

test "a forged bit stream isn't decoded, and is refused when the joined recording is read" {
  sound = three_blocks(false)
  whole = join([sound, samples.with_forged_block(recording.split(sound), 0)])
  expect (recording.decode(whole, no_limit) fails Damaged(damaged))
    and damaged == Damaged { offset: sound.size - 5, problem: :bad_bit_stream }
}
