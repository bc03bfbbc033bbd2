// Why the events of a list of blocks join up in order.

part of recording

proof fn held_blocks_come_first(held: [Packed], parts: [[Event]]) {
  spec first = held.map(packed => packed.contents)

  claim joined(first + parts) == contents_of(held) + joined(parts)

  flat_map_join(first, parts, part => part)
  flat_map_same(first, part => part, held, packed => packed.contents)
}
