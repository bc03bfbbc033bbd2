import ./in_memory
import ./refusals { Damaged }
import ./samples { Photon, SmallBlock }

type Action = one(Photon) | several(List<Photon>) | flush
type Actions = List<Action> where it.size <= 8

fn Action.photons(self) -> Photons {
  match self {
    :one(photon) => Photons.of(samples.lists_of([photon]))
    :several(photons) => Photons.of(samples.lists_of(photons))
    :flush => Photons()
  }
}

test "steps give the bytes of a finished Recorder, in writes that aren't empty" (
  actions: Actions,
  block_events: SmallBlock,
) {
  var by_hand = Recorder(block_events), expected = List<List<u8>>(), writes = List<List<u8>>()
  for action in actions {
    expected.push(
      if action is :flush { by_hand.flush() } else { by_hand.add(action.photons().events) }
    )
  }

  expected.push(by_hand.finish())
  record(bytes => writes.push(bytes), block_events, recorder => {
    for action in actions {
      photons = action.photons()
      recorder(if action is :flush { :flush } else { :add(photons.events) })
    }
  })

  expect writes == expected.filter(bytes => not bytes.is_empty())
}

test "steps give the bytes of a finished PhotonRecorder, in writes that aren't empty" (
  actions: Actions,
  block_events: SmallBlock,
) {
  var by_hand = PhotonRecorder(block_events), expected = List<List<u8>>(), writes = List<List<u8>>()
  for action in actions {
    expected.push(
      if action is :flush { by_hand.flush() } else { by_hand.add_all(action.photons()) }
    )
  }

  expected.push(by_hand.finish())
  record_photons(bytes => writes.push(bytes), block_events, recorder => {
    for action in actions {
      photons = action.photons()
      match action {
        :one(_) => recorder(:add(photons.events))
        :several(_) => recorder(:add_all(photons))
        :flush => recorder(:flush)
      }
    }
  })

  expect writes == expected.filter(bytes => not bytes.is_empty())
}

type Failure = disk_full | own

// Records three photons, with a flush after each. The caller's code is given each flush's outcome.
fn record_three(has_ends: Bool, write: fn([u8]) fails Failure, after: fn(Failure?) fails Failure) {
  if has_ends {
    record_photons(
      write,
      9,
      recorder => for _ in 0..3 {
        after(failure_of(() => {
          recorder(:add([:scatter]))
          recorder(:flush)
        }))
      },
    )
  } else {
    record(
      write,
      9,
      recorder => for _ in 0..3 {
        after(failure_of(() => {
          recorder(:add([:scatter]))
          recorder(:flush)
        }))
      },
    )
  }
}

fn failure_of(call: fn() fails Failure) -> Failure? {
  call() catch failure { return failure }
  none
}

test "a failed write is passed on and is the last, even if the caller's code catches it" {
  (has_ends, is_caught, failing) = (each(false, true), each(false, true), each(0..4))
  var calls = 0, written = List<u8>()
  expect record_three(
    has_ends,
    bytes => {
      calls += 1
      if calls == failing + 1 { fail Failure.disk_full }
      written.extend(bytes)
    },
    outcome => if outcome is some(failure) and not is_caught { fail failure },
  ) fails :disk_full

  expect calls == failing + 1
  expect (in_memory.split(written) fails damaged)
    and damaged == Damaged { offset: written.size, problem: :cut_short }
}

test "the caller's own failure is passed on, and no end mark is written" {
  (has_ends, size) = each((false, 19), (true, 41))
  var written = List<u8>()
  expect record_three(has_ends, bytes => written.extend(bytes), _ => fail Failure.own) fails :own
  expect (in_memory.split(written) fails damaged)
    and damaged == Damaged { offset: size, problem: :cut_short }
}
