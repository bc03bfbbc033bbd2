// Why a decoder that reads a plan's bits goes through the plan's states.

part of plan

proof fn move_is_undone(plan: Plan, shares: Shares, i: Int) {
  require plan.suits(shares), 0 <= i < plan.events.size
  claim tables.decoding(shares).undoes(plan.move(i), plan.events[i], plan.state(i + 4))
  claim move_width(plan.move(i)) <= min(widest(shares.slots[Int(plan.events[i])]), 12)
}

proof fn padding_is_found(bytes: [u8], zeros: Int) {
  require 0 <= zeros < 8, bit_at(bytes, zeros) == 1, every p in 0..zeros { bit_at(bytes, p) == 0 }
  claim bytes.size > 0 and bytes[0] != 0 and bytes[0].trailing_zeros() == zeros
}

proof fn number_is_read(bytes: [u8], position: Int, number: u64, width: Int, rest: [Int]) {
  require 0 <= width <= 15, has_bits(bytes, position, bits_of(number, width) + rest)
  claim number_at(bytes, position, width) == number & low_mask(width)
  claim has_bits(bytes, position + width, rest)

  low_bits.field_is_number(number, bytes, position, 0, width)
}

proof fn bits_restore_the_state(base: u64, width: Int, next: u64) {
  require 0 <= width <= 12,
    base < 4096,
    base % (1 << width) == 0,
    base <= next < base + (1 << width)
  claim base | (next & low_mask(width)) == next
}

// Whether the decoder has the plan's states at event i, and has just the plan's bits left.
spec fn is_on_plan(stream: Stream, plan: Plan, i: Int) -> Bool {
  stream.position(i) + plan.bits_from(i).size == stream.end()
    and has_bits(stream.bytes, stream.position(i), plan.bits_from(i))
    and every k in i..i + 4 { stream.state(k) == plan.state(k) }
}

proof fn starts_on_plan(stream: Stream, plan: Plan) {
  spec start = stream.start()

  require has_bits(stream.bytes, start, plan.bits_from_lane(0))
  require start + plan.bits_from_lane(0).size == stream.end()

  claim is_on_plan(stream, plan, 0)

  starts_with_its_states(stream)
  number_is_read(stream.bytes, start, u64(plan.state(0)), 12, plan.bits_from_lane(1))
  number_is_read(stream.bytes, start + 12, u64(plan.state(1)), 12, plan.bits_from_lane(2))
  number_is_read(stream.bytes, start + 24, u64(plan.state(2)), 12, plan.bits_from_lane(3))
  number_is_read(stream.bytes, start + 36, u64(plan.state(3)), 12, plan.bits_from_lane(4))
}

proof fn stays_on_plan(stream: Stream, plan: Plan, shares: Shares, count: Int) {
  require plan.suits(shares), stream.steps == tables.decoding(shares)
  require is_on_plan(stream, plan, 0), 0 <= count <= plan.events.size
  decreases count
  claim is_on_plan(stream, plan, count)

  if count > 0 {
    stays_on_plan(stream, plan, shares, count - 1)
    step_stays_on_plan(stream, plan, count - 1)
  }
}

proof fn step_stays_on_plan(stream: Stream, plan: Plan, i: Int) {
  require 0 <= i < plan.events.size, is_on_plan(stream, plan, i)
  require stream.steps.undoes(plan.move(i), plan.events[i], plan.state(i + 4))
  claim is_on_plan(stream, plan, i + 1)

  (width, next) = (Int(move_width(plan.move(i))), u64(plan.state(i + 4)))
  number_is_read(stream.bytes, stream.position(i), next, width, plan.bits_from(i + 1))
  bits_restore_the_state(u64(stream.steps.base[plan.state(i)]), width, next)
}
