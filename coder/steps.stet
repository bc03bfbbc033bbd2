// Records the steps that a caller's code takes, and finishes the recording when that code returns.
//
// The caller never holds the recorder, so it can't forget to finish it or to write what it returns.
// Its steps are data because two closures couldn't share the recorder.

import ./events { Event, max_block_events }
import ./photon_list { Photons }
import ./photon_recorder { PhotonRecorder }
import ./recorder { Recorder }
import ./recording { BlockEvents }

pub type Step = add([Event]) | flush
pub type PhotonStep = add([Event]) | add_all(read Photons) | flush

pub fn record<E: Copy>(
  write: fn([u8]) fails E,
  block_events: BlockEvents,
  run: fn(fn(Step) fails E) fails E,
) fails E {
  var recorder = Recorder(block_events), output = Output<E> {}
  run(step => output.write(step.apply(edit recorder), write))
  output.write(recorder.finish(), write)
}

pub fn record_photons<E: Copy>(
  write: fn([u8]) fails E,
  block_events: BlockEvents,
  run: fn(fn(PhotonStep) fails E) fails E,
) fails E {
  var recorder = PhotonRecorder(block_events), output = Output<E> {}
  run(step => output.write(step.apply(edit recorder), write))
  output.write(recorder.finish(), write)
}

inline fn Step.apply(self, edit recorder: Recorder) -> List<u8> {
  match self {
    :add(events) => recorder.add(events)
    :flush => recorder.flush()
  }
}

inline fn PhotonStep.apply(self, edit recorder: PhotonRecorder) -> List<u8> {
  match self {
    :add(photon) if 1 <= photon.size <= max_block_events => recorder.add(photon)
    :add(_) => panic("a photon has from 1 to 16,777,216 events")
    :add_all(photons) => recorder.add_all(photons)
    :flush => recorder.flush()
  }
}

// Once a write has failed, so does every later one. Otherwise code that caught the failure would
// leave a gap in the recording, and then get an end mark.
type Output<E: Copy> { failure: E? = none }

inline fn Output.write(edit self, bytes: [u8], write: fn([u8]) fails E) fails E {
  if @failure is some(failure) { fail failure }
  if bytes.is_empty() { return }
  write(bytes) catch failure {
    @failure = failure
    fail failure
  }
}
