import ./in_memory
import ./joiner
import ./samples { SmallBlock }

type Sizes = List<u8> where it.size <= 6

fn check_pieces(sizes: [Int], block_events: BlockEvents) {
  events = samples.made_up(sizes.sum(), [1.0, 1.0, 1.0])
  var recorder = Recorder(block_events), bytes = List<u8>(), start = 0
  for size in sizes {
    bytes.append(recorder.add(events[start..start + size]))
    start += size
  }

  bytes.append(recorder.finish())
  expect bytes == in_memory.encode(events, block_events)
}

test "the recording doesn't depend on how events were handed in" (
  sizes: Sizes,
  block_events: SmallBlock,
) {
  check_pieces(sizes.map(size => Int(size)), block_events)
}

test "pieces that end around the edges of a block and a batch" {
  check_pieces([each(0, 1, 5, 79, 80, 81), each(0, 1, 4, 5, 75, 80, 163), 2], 5)
}

test "photons of a few events, through several trays and batches" {
  check_pieces(List.filled_by(7000, i => i % 7), each(600, 2 * tray_size))
}

test "pieces that end around the edge of the tray" {
  check_pieces([tray_size - each(0, 1, 4, 5), each(1, 4, 5), 3], 1000)
}

test "blocks come out as soon as there's a batch of them" {
  events = samples.foggy(160)
  var recorder = Recorder(10)
  for i in 0..159 { expect recorder.add([events[i]]) == [] }
  bytes = recorder.add([events[159]])
  end_mark = recorder.finish()
  expect end_mark.size == 5
  expect in_memory.decode(bytes + end_mark, 160) == events
}

// Each stretch has the sizes of the pieces that are handed in before a flush.
fn check_flushes(stretches: [List<Int>], block_events: BlockEvents) {
  var recorder = Recorder(block_events), bytes = List<u8>(), parts = List<List<u8>>()
  for sizes in stretches {
    var events = List<Event>()
    for size in sizes {
      piece = samples.made_up(size, [1.0, 1.0, 1.0], bytes.size + events.size)
      bytes.append(recorder.add(piece))
      events.extend(piece)
    }

    bytes.append(recorder.flush())
    parts.push(in_memory.encode(events, block_events))
    expect bytes == parts.flat_map(part => copy part[..part.size - 5])
  }

  expect bytes + recorder.finish() == joiner.join(parts.map(part => part[..]))
}

type EventsAtOnce = Int where 0 <= it <= 40
type Stretch = List<EventsAtOnce> where it.size <= 4
type Stretches = List<Stretch> where it.size <= 4

test "flushing gives the bytes of joining a recording of each stretch" (
  stretches: Stretches,
  block_events: SmallBlock,
) {
  check_flushes(stretches.map(sizes => sizes.map(size => Int(size))), block_events)
}

test "flushes around the edges of a block, a batch and the tray" {
  check_flushes([[each(4, 5, 79, 80, 81)], [], [1, each(3, 4, 78, 79, 80)], [2]], 5)
  check_flushes([[tray_size, 1], [3], [tray_size - 1, 4]], 1000)
}
