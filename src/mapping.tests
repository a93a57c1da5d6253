import ./gestures { Direction, Sighting }

const long_puff = Gesture { shape: :long, direction: :puff }
const short_sip = Gesture { shape: :short, direction: :sip }

const bindings: List<Binding> = [
  Binding { button: "hold", gesture: long_puff },
  Binding { button: "latch", gesture: long_puff, until: short_sip },
]

fn breath(puff: Sighting, sip: Sighting = :nothing) -> Sightings {
  var sightings: Sightings = [:nothing; 6]
  sightings[Int(Direction.puff)] = puff
  sightings[Int(Direction.sip)] = sip
  sightings
}

test "a hold ends with its gesture, and a latch with the other gesture" {
  var mapper = Mapper.at_rest(bindings)
  expect mapper.step(0, breath(:began(:short))) == [none, none]
  expect mapper.step(10, breath(:began(:long))) == [10, 10]
  expect mapper.step(20, breath(:lasting)) == [10, 10]
  expect mapper.step(30, breath(:nothing, :began(:long))) == [none, 10]
  expect mapper.held_buttons() == ["latch"]
  expect mapper.step(40, breath(:nothing, :began(:short))) == [none, none]
}

test "repeating a latch's gesture is a new press" {
  var mapper = Mapper.at_rest(bindings)
  _ = mapper.step(10, breath(:began(:long)))
  expect mapper.step(20, breath(:began(:long))) == [20, 20]
}

test "a latch lets go if its release might have been missed" {
  var mapper = Mapper.at_rest(bindings)
  _ = mapper.step(10, breath(:began(:long)))
  expect mapper.step(20, breath(:lasting, :unknown)) == [10, none]
}

test "a gesture that lasts presses nothing after forgetting" {
  var mapper = Mapper.at_rest(bindings)
  _ = mapper.step(10, breath(:began(:long)))
  mapper.forget()
  expect mapper.step(20, breath(:lasting)) == [none, none]
}
