fn all_events(photons: Size) -> List<Event> {
  var events = List<Event>()
  for burst in events_of(photons) { events.append(burst) }
  events
}

test "each photon has an event or a few, and nearly all of them are scatters" {
  expect all_events(0) == []
  expect all_events(1).size >= 1
  events = all_events(5000)
  expect 9000 < events.size < 10_500
  expect events.count(event => event == :scatter) > events.size * 95 / 100
  expect events.has(:absorb) and events.has(:reflect)
}

test "whole photons have the same events, and go no further than an absorb" {
  [burst] = whole_photons(5000).list() else panic("5,000 photons are one burst")
  expect burst.count() == 5000 and burst.events == all_events(5000)
  for number in 0..5000 {
    photon = burst.at(number)
    expect not photon[..photon.size - 1].has(:absorb)
  }
}
