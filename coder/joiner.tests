import ./calls { Calls, FailingCall, callers_failure }
import ./in_memory
import ./photon_list { Photons }
import ./ranges
import ./samples { PieceSize, Run, no_limit, three_blocks }

test "the joined bytes are the parts' blocks under one end mark, and give their events" (
  runs: List<Run>,
) {
  parts = runs.map(run => run.bytes())
  whole = join(parts.map(part => part[..]))
  expect whole == samples.recording_of(parts.flat_map(part => in_memory.split(part)))
  expect in_memory.decode(whole, no_limit) == runs.flat_map(run => run.lists().flatten())
}

test "parts that all have ends give their photons" (runs: List<Run>) {
  parts = runs.map(run => Run { ..run, has_ends: true }.bytes())
  whole = join(parts.map(part => part[..]))
  expect ranges.decode_all(whole, no_limit) == Photons.of(runs.flat_map(run => run.lists()))
}

test "joining in two steps gives the same bytes as in one" (first: Run, second: Run, third: Run) {
  (a, b, c) = (first.bytes(), second.bytes(), third.bytes())
  expect join([join([a, b]), c]) == join([a, b, c])
  expect join([a, join([b, c])]) == join([a, b, c])
}

data Joined { bytes: List<u8>, refusal: DamagedPart? }

// Each part has an empty piece at either end, and may only be asked for in its turn.
fn joined_from_pieces(parts: [[u8]], piece_size: PieceSize) -> Joined {
  var left = List<(Size, List<u8>?)>(), bytes = List<u8>()
  for part, whole in parts {
    for piece in [whole[..0]] + whole.chunks(piece_size).list() + [whole[..0]] {
      left.push((part, copy piece))
    }

    left.push((part, none))
  }

  left.reverse()
  join_pieces(
    parts.size,
    part => {
      (owner, piece) = left.pop() else panic("asked for a piece after the last")
      if part != owner { panic("asked for part {part} during part {owner}") }
      piece
    },
    more => bytes.extend(more),
  ) catch refusal {
    return Joined { bytes, refusal }
  }

  expect left.is_empty()
  Joined { bytes, refusal: none }
}

test "the bytes are the same from pieces of any size" (runs: List<Run>, piece_size: PieceSize) {
  owned = runs.map(run => run.bytes())
  parts = owned.map(part => part[..])
  expect joined_from_pieces(parts, piece_size) == Joined { bytes: join(parts), refusal: none }
}

// Expects a bad part to be refused just as it would be by itself, wherever it comes. What's
// written by then is the blocks before the damage, which no reader takes for a whole recording.
fn expect_refused(bad: [u8], sound: [u8]) {
  var refusal: Damaged? = none
  _ = in_memory.split(bad) catch damaged { refusal = damaged }
  damaged = refusal else panic("the part isn't damaged")
  for part in 0..3 {
    var parts = [sound, sound, sound]
    parts[part] = bad
    expect (join(parts) fails found) and found == DamagedPart { part, damaged }

    end = if damaged.problem == :trailing_bytes { damaged.offset - 5 } else { damaged.offset }
    bytes = concat(List.filled(part, sound[..sound.size - 5]) + [bad[..end]])
    expect in_memory.split(bytes) fails Damaged { problem: :cut_short, .. }
    for piece_size in [1, 300] {
      expect joined_from_pieces(parts, piece_size)
        == Joined { bytes, refusal: DamagedPart { part, damaged } }
    }
  }
}

test "a part that's cut short or has a changed byte is refused" {
  sound = three_blocks(each(false, true))
  for at in 0..sound.size {
    var changed = copy sound
    changed[at] ^= u8(1) << (at % 8)
    expect_refused(changed, sound)
    expect_refused(sound[..at], sound)
  }
}

test "a part whose blocks are lost, repeated or swapped is refused" {
  sound = three_blocks(each(false, true))
  blocks = in_memory.split(sound)
  orders: List<List<Int>> = [[], [0, 1], [0, 2], [1, 2], [0, 1, 1, 2], [1, 0, 2]]
  for order in orders {
    expect_refused(concat([order.flat_map(i => copy blocks[i]), sound.last_items(5)]), sound)
  }
}

test "a part with more after its end mark is refused" {
  sound = three_blocks(false)
  expect_refused(sound + [0], sound)
  expect_refused(sound + sound, sound)
}

test "a refusal names the first damaged part, and the place in it" {
  sound = in_memory.encode([:absorb], 1)
  expect (join([sound[..], sound[..20], sound[..0]]) fails refusal)
    and "{refusal}" == "the data is cut short, at byte 19 of part 1"
}

test "a forged bit stream isn't decoded, and is refused when the joined recording is read" {
  sound = three_blocks(false)
  whole = join([sound, samples.with_forged_block(in_memory.split(sound), 0)])
  expect (in_memory.decode(whole, no_limit) fails Damaged(damaged))
    and damaged == Damaged { offset: sound.size - 5, problem: :bad_bit_stream }
}

// Joins two parts, which each come as a block, a block, an end mark and none.
fn join_noting_calls() {
  bytes = in_memory.encode([:scatter, :absorb], 1)
  var parts = [bytes.chunks(19), bytes.chunks(19)]
  join_pieces(
    2,
    part => {
      if Calls.note("r") { fail callers_failure }
      copy (try parts[part].next())
    },
    _ => if Calls.note("w") { fail callers_failure },
  )
}

const all_calls = "rwrwrrrwrwrrw"

test "each block is written before more is read, and the end mark last of all" {
  var calls = FailingCall { number: -1 }
  with Calls = edit calls { join_noting_calls() }
  expect calls.letters == all_calls
}

test "a failure to read or to write is passed on as it is, and nothing is called after it" {
  var calls = FailingCall { number: each(0..all_calls.size) }
  with Calls = edit calls {
    expect (join_noting_calls() fails Damaged(found)) and found == callers_failure
  }

  expect calls.letters == all_calls[..calls.number + 1]
}
