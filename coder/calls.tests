// Lets a test see the order of the calls of its closures, and make any one of them fail.

import ./refusals { Damaged }

// Closures that read and write note their calls here, as letters. It answers whether the call
// should fail.
pub port Calls {
  note(letter: Str) -> Bool
}

pub data FailingCall { number: Int, letters: Text = "" }

pub FailingCall is Calls {
  fn note(edit self, letter: Str) -> Bool {
    @letters.add(letter)
    @letters.size - 1 == @number
  }
}

// A caller's closure may fail with a Damaged of its own, if it reads some other recording.
pub const callers_failure = Damaged { offset: 12_345, problem: :bad_header }
