import ./calls { Calls, FailingCall, callers_failure }
import ./in_memory
import ./joiner { Rescued, rescue }
import ./refusals { Damaged }
import ./samples { PieceSize, Run, three_blocks }
import /test/helpers/pieces { Pieces, Rescue }

test "a sound recording is rescued unchanged" (run: Run, piece_size: PieceSize) {
  expect Pieces.with_gaps(run.bytes(), piece_size).rescue() == Rescue {
    written: run.bytes(),
    report: Rescued { event_count: run.lists().flatten().size, damage: none },
  }
}

test "a recording that's cut anywhere is rescued as its whole blocks" (
  run: Run,
  cut: u16,
  piece_size: PieceSize,
) {
  bytes = run.bytes()
  size = Int(cut) % bytes.size
  var blocks = in_memory.split(bytes)
  while concat(blocks).size > size { _ = blocks.pop() }
  expect Pieces.with_gaps(bytes[..size], piece_size).rescue()
    == Rescue.of(samples.recording_of(blocks), Damaged {
      offset: concat(blocks).size,
      problem: :cut_short,
    })
}

test "a block with a changed byte is left out of a rescue, with all that follows it" {
  sound = three_blocks(each(false, true))
  blocks = in_memory.split(sound)
  for i, block in blocks {
    offset = concat(blocks[..i]).size
    for at in offset..offset + block.size {
      var changed = copy sound
      changed[at] ^= u8(1) << (at % 8)
      expect (in_memory.split(changed) fails damaged)
        and damaged.offset == offset
        and Pieces.with_gaps(changed, 7).rescue()
          == Rescue.of(samples.recording_of(blocks[..i]), damaged)
    }
  }
}

test "a rescue refuses lost, repeated or swapped blocks, and writes no end mark" {
  sound = three_blocks(each(false, true))
  blocks = in_memory.split(sound)
  orders: List<List<Int>> = [[], [0, 1], [0, 2], [1, 2], [0, 1, 1, 2], [1, 0, 2]]
  for order in orders {
    kept = order.flat_map(i => copy blocks[i])
    var left: List<List<u8>> = [kept + sound.last_items(5)], written = List<u8>()
    expect (rescue(() => left.pop(), more => written.extend(more)) fails damaged)
      and damaged == Damaged { offset: kept.size, problem: :wrong_blocks }
    expect written == kept
  }
}

test "a rescue doesn't decode a forged bit stream" {
  forged = samples.with_forged_block(in_memory.split(three_blocks(each(false, true))), 1)
  expect Pieces.with_gaps(forged, 300).rescue()
    == Rescue { written: forged, report: Rescued { event_count: 26, damage: none } }
}

// Rescues a recording that comes as a block, a block, an end mark if it's whole, and none.
fn rescue_noting_calls(is_whole: Bool) {
  bytes = in_memory.encode([:scatter, :absorb], 1)
  var pieces = bytes.first_items(if is_whole { 43 } else { 38 }).chunks(19)
  _ = rescue(
    () => {
      if Calls.note("r") { fail callers_failure }
      copy (try pieces.next())
    },
    _ => if Calls.note("w") { fail callers_failure },
  )
}

test "a rescue passes on a failure to read or write, and doesn't take it for damage" {
  (is_whole, letters) = each((true, "rwrwrrw"), (false, "rwrwrw"))
  var calls = FailingCall { number: each(0..letters.size) }
  with Calls = edit calls {
    expect (rescue_noting_calls(is_whole) fails Damaged(found)) and found == callers_failure
  }

  expect calls.letters == letters[..calls.number + 1]
}
