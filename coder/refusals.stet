// Why a recording was refused.

import ./block { Problem }

// The offset is where the refused block, the end mark or the extra data starts.
pub data Damaged { offset: Size, problem: Problem }

Damaged is Shown {
  fn text(self) -> Text { "{@problem}, at byte {@offset}" }
}

pub data TooManyEvents { max_events: Size }

TooManyEvents is Shown {
  fn text(self) -> Text {
    "the recording has more events than max_events, which is {@max_events}"
  }
}
