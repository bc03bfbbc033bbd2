import ./photon_list { Photons }
import ./plain
import ./samples { Photon }

fn bytes_of(lists: [List<Event>]) -> List<u8> { encode(samples.marked(lists)) }

fn photons_of(bytes: [u8], events: [Event]) -> Photons? {
  header = try Header.read(bytes, events.size)
  var photons = Photons()
  marked = try Ends.read(header, bytes).mark(Packed.of(events), Packed())
  marked.unpack(edit photons)
  photons
}

fn check(lists: [List<Event>]) {
  expect photons_of(bytes_of(lists), lists.flatten()) == Photons.of(lists)
}

test "the format, worked by hand" {
  // One scatter in four ends its photon, as does every absorb, and no reflect.
  stream = plain.encode([:scatter, :scatter, :scatter, :absorb], [3072, 1024, 0])
  expect bytes_of([[:scatter, :scatter, :absorb], [:scatter, :reflect, :scatter]]) == concat([
    [2, 0, 0, 0],
    [0, 4, u8(stream.size), 0, 0, 0],
    [0, 16, 0, 0, 0, 0],
    [0, 0, 0, 0, 0, 0],
    stream,
  ])
}

test "the ends come back" (first: Photon, others: List<Photon>) {
  check(samples.lists_of([first] + others))
}

test "every way to make photons of up to three events" {
  for size in 1..=3 {
    for number in 0..3.pow(size) * 2.pow(size - 1) {
      var lists = [List<Event>()] + List<List<Event>>(), digits = number
      for i in 0..size {
        lists[lists.size - 1].push(Event.all[digits % 3])
        if digits / 3 % 2 == 1 { lists.push([]) }
        digits /= 6
      }

      check(lists)
    }
  }
}

test "an end survives however rare it is, and so does the lack of one" {
  kind = each(Event.all)
  check([List.filled(20_000, kind), List.filled(3, kind)])
  check(List.filled_by(20_000, i => List.filled(1 + Int(i == 777), kind)))
}

test "photons of a lopsided fog" {
  check(samples.foggy(5000).chunks(each(1, 3, 70)).map(photon => copy photon))
}

test "ends that don't fit their header or their events are refused" {
  events: List<Event> = [:scatter, :scatter, :absorb, :scatter]
  bytes = bytes_of([copy events[..3], copy events[3..]])
  expect photons_of(bytes, events) is not none

  // These change the number of photons, the absorbs' slots and stream size, and the bit stream.
  for (at, byte) in [(0, 0), (0, 1), (0, 3), (0, 5), (10, 1), (12, 1), (header_size, 0)] {
    var changed = copy bytes
    changed[at] = u8(byte)
    expect photons_of(changed, events) is none
  }

  // The last of these events is in no photon.
  expect photons_of(bytes, events + [:reflect]) is none
}
