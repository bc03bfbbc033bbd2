// How much memory the readers take under a limit on events.

import tasks
import ./coder/samples
import ./photons { Range, TooManyEvents, decode, decode_photons, decode_range }

// Stops the call, and so fails the test, if it allocates more than so many bytes at once.
fn within_memory<T: Owned + Copy, E: Copy>(size: Int, call: concurrent fn() -> T fails E) -> T {
  tasks.isolated(limits: tasks.Limits { memory: size }, call)
}

fn range_from_pieces(bytes: [u8], first: Size, count: Size, max_events: Size) -> Range {
  var pieces = bytes.chunks(4096)
  photons.read_range(() => copy (try pieces.next()), first, count, max_events)
}

test "many small blocks take no memory to refuse" {
  block = photons.encode_block([:scatter])
  bytes = samples.recording_of(List.filled(50_000, block[..]))
  expect within_memory(1_000_000, () => decode(bytes, 0)) fails TooManyEvents { max_events: 0 }
}

test "many small blocks take little more memory than their photons" {
  block = samples.lone_scatters(1)
  bytes = samples.recording_of(List.filled(50_000, block[..]))
  expect within_memory(8_000_000, () => decode_photons(bytes, 50_000).count()) == 50_000
}

test "a range with more photons than its limit takes no memory to refuse" {
  block = samples.lone_scatters(1 << 24)
  (bytes, count) = (samples.recording_of([block, block]), 33_554_430)
  expect within_memory(1_000_000, () => decode_range(bytes, 1, count, 10)) fails TooManyEvents {
    max_events: 10,
  }

  expect within_memory(
    1_000_000,
    () => range_from_pieces(bytes, 1, count, 10),
  ) fails TooManyEvents { max_events: 10 }
}
