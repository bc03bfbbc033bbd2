import ./events { max_block_events }

fn slots_for(counts: Counts) -> [SlotCount; 3] { normalise(counts).slots }

test slots_for {
  [2, 1, 1]                    => [2048, 1024, 1024]
  [96, 3, 1]                   => [3932, 123, 41]
  [1, 96, 3]                   => [41, 3932, 123]
  [3, 1, 96]                   => [123, 41, 3932]
  [0, 0, 0]                    => [4096, 0, 0]
  [0, 7, 0]                    => [0, 4096, 0]
  [5, 5, 5]                    => [1366, 1365, 1365]
  [0, 9, 9]                    => [0, 2048, 2048]
  [max_block_events - 2, 1, 1] => [4094, 1, 1]
  [1, 0, max_block_events - 1] => [1, 0, 4095]
}

test "the table is full, and each kind that occurs has a slot" (counts: Counts) {
  slots = slots_for(counts)
  expect slots.sum() == 4096
  for kind in 0..3 {
    if counts[kind] > 0 { expect slots[kind] > 0 }
  }
}
