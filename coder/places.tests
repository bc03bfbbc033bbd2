import ./samples

test "it finds just the events of the kind, in and after the whole rows" {
  (events, kind) = (samples.foggy(each(0, 1, 63, 64, 65, 700)), each(Event.all))
  var places = List<Int>()
  each_place(events, kind, (number, at) => {
    expect number == places.size
    places.push(at)
  })

  expect places == List.filled_by(events.size, at => Int(at)).filter(at => events[at] == kind)
}
