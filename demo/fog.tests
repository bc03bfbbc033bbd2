fn all_events(photons: Size) -> List<Event> {
  var events = List<Event>()
  for burst in Fog(photons) { events.append(burst) }
  events
}

test "each photon has an event or a few, and nearly all of them are scatters" {
  expect all_events(0) == []
  expect all_events(1).size >= 1
  events = all_events(5000)
  expect 9000 < events.size < 10_500
  expect events.count(event => event == :scatter) > events.size * 95 / 100
  expect events.has(:absorb) and events.has(:reflect)
}
