// Rescues what long runs left when they died, on real threads.

import photons { Damaged, PhotonRecorder, Photons, Rescued }
import /demo/fog { whole_photons }
import ./helpers/pieces { Pieces, Rescue }

fn main() {
  check_flushed_run()
  check_sixteen_blocks()
}

// Expects the bytes to be whole blocks of so many events, and returns them with an end mark.
fn checked_rescue(bytes: [u8], event_count: Size) -> List<u8> {
  Rescue { written, report } = Pieces(bytes, 65_536).rescue()
  damage = Damaged { offset: bytes.size, problem: :cut_short }
  if report != (Rescued { event_count, damage }) { panic("the rescue reported {report}") }
  written
}

// A run that was flushed and never finished loses nothing.
fn check_flushed_run() {
  var recorder = PhotonRecorder(), given = Photons(), bytes = List<u8>()
  for _ in 0..1_000_000 {
    given.push([:scatter, :absorb])
    bytes.append(recorder.add([:scatter, :absorb]))
  }

  bytes.append(recorder.flush())
  if bytes.size != 250_096 { panic("{bytes.size} bytes were flushed") }
  if checked_rescue(bytes, 2_000_000) != photons.encode_photons(given) {
    panic("other bytes were kept")
  }
}

// A first batch can only be joined or read by range once it's rescued.
fn check_sixteen_blocks() {
  var recorder = PhotonRecorder(), whole = List<u8>()
  for burst in whole_photons(20_000_000) { whole.append(recorder.add_all(burst)) }
  left = whole[..2_611_133]

  var refusals = List<Damaged>()
  _ = photons.join([left]) catch refusal { refusals.push(refusal.damaged) }
  _ = photons.decode_range(left, 0, 1) catch Damaged(damaged) { refusals.push(damaged) }
  cut = Damaged { offset: left.size, problem: :cut_short }
  if refusals != [cut, cut] { panic("the refusals were {refusals}") }

  bytes = checked_rescue(left, 16_777_201)
  range = photons.decode_range(bytes, 0, 1)
  joined = photons.decode_range(photons.join([bytes, bytes]), 0, 1)
  found = [bytes.size, range.total_photons, range.total_events, joined.total_photons]
  if found != [2_611_138, 8_641_150, 16_777_201, 17_282_300] { panic("the sizes were {found}") }
}
