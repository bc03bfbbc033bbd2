// Runs long photon recordings through the package, on real threads.

import photons { Event, PhotonRecorder, Photons, Range, Recorder }
import random
import /demo/fog { whole_photons }
import ./helpers/pieces { Pieces }

fn main() {
  check_steps()
  check_settled_ends()
  check_a_billion()
}

// Recording with no line that finishes gives the bytes of a recorder that's finished.
fn check_steps() {
  photon: [Event; 3] = [:scatter, :scatter, :absorb]
  var events = Recorder()
  var whole = PhotonRecorder()
  var without_ends = List<u8>()
  var with_ends = List<u8>()
  for _ in 0..1_000_000 {
    without_ends.append(events.add(photon))
    with_ends.append(whole.add(photon))
  }

  var bytes = List<u8>()
  photons.record(
    more => bytes.extend(more),
    recorder => {
      for _ in 0..1_000_000 { recorder(:add(photon)) }
    },
  )

  if bytes.take() != without_ends + events.finish() { panic("record differs from a Recorder") }
  photons.record_photons(
    more => bytes.extend(more),
    recorder => {
      for _ in 0..1_000_000 { recorder(:add(photon)) }
    },
  )

  if bytes != with_ends + whole.finish() { panic("record_photons differs from a PhotonRecorder") }
}

// If the kind settles whether a photon ends, the ends add at most 2%.
fn check_settled_ends() {
  var rng = random.new(1), drawn = Photons(), photon = List<Event>()
  while drawn.count() < 1_000_000 {
    roll = rng.below(100)
    photon.push(if roll < 96 { :scatter } else if roll < 99 { :absorb } else { :reflect })
    if roll >= 96 { drawn.push(photon.take()) }
  }

  (with_ends, without) = (photons.encode_photons(drawn), photons.encode(drawn.events))
  Log.line("{with_ends.size} bytes with ends, and {without.size} without")
  if 100 * with_ends.size > 102 * without.size { panic("settled ends aren't nearly free") }
  if photons.decode_photons(with_ends) != drawn { panic("other photons came back") }
}

// Every one of the demo's photons is played back, and a range has those that were played.
fn check_a_billion() {
  (total, first) = (1_000_000_000, 700_000_000)
  var recorder = PhotonRecorder(), bytes = List<u8>(), recorded = Digest {}
  for burst in whole_photons(total) {
    recorded.add(burst)
    bytes.append(recorder.add_all(burst))
  }

  bytes.append(recorder.finish())

  var pieces = bytes.chunks(65_536), played = Digest {}, ten = Photons()
  photons.play_photons(
    () => copy (try pieces.next()),
    block => {
      for number in first - played.photons..first - played.photons + 10 {
        if 0 <= number < block.count() { ten.push(block.at(number)) }
      }

      played.add(block)
    },
  )

  if played != recorded or ten.count() != 10 { panic("other photons were played") }

  range = Range { photons: ten, total_photons: total, total_events: played.events }
  if photons.decode_range(bytes, first, 10) != range { panic("decode_range differs from playing") }
  if Pieces(bytes, 65_536).read_range(first, 10) != range {
    panic("read_range differs from playing")
  }

  check_three_copies(bytes, ten)
}

// Three copies of the billion join into one run, whose photons are numbered straight through.
fn check_three_copies(bytes: [u8], ten: Photons) {
  whole = photons.join([bytes, bytes, bytes])
  if (bytes.size, whole.size) != (302_232_908, 906_698_714) { panic("other sizes were written") }

  var parts = List.filled(3, bytes.chunks(65_536)), written = 0
  photons.join_pieces(
    parts.size,
    part => copy (try parts[part].next()),
    more => {
      if not whole[written..].starts_with(more) { panic("join_pieces differs from join") }
      written += more.size
    },
  )

  if written != whole.size { panic("join_pieces stopped short") }

  range = Range { photons: ten, total_photons: 3_000_000_000, total_events: 5_825_448_441 }
  if photons.decode_range(whole, 2_700_000_000, 10) != range { panic("the third copy differs") }
}

// Sums up photons' sizes and last events in order, however they're grouped. billion.sh compares
// all of their events.
data Digest { photons: Size = 0, events: Size = 0, hash: u64 = 0 }

fn Digest.add(edit self, more: Photons) {
  var hash = @hash
  for end in more.bounds[1..] {
    hash = hash *% 5 +% u64(3 * (@events + end) + Int(more.events[end - 1]))
  }

  @hash = hash
  @photons += more.count()
  @events += more.events.size
}
