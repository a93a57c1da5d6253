// Sends the numbers up to 1,000 at time 0, and returns each arrival's time and number.
fn arrivals(link: Link, seed: Int = 1) -> List<(Time, Int)> {
  var network = Network.new<Int>(seed), arrived = List<(Time, Int)>()
  for message in 0..1000 { network.send(Envelope { from: 0, to: 1, message }, link, 0) }
  for now in 0..100 {
    while network.next_arrival(now) is some(envelope) { arrived.push((now, envelope.message)) }
  }

  expect network.sent == 1000 and network.lost == 1000 - arrived.size
  arrived
}

test "a steady link keeps its delay and its order" {
  expect arrivals(Link { delay_ms: 7 }) == List.filled_by(1000, message => (7, message))
}

test "jitter adds up to its limit, and so reorders messages" {
  arrived = arrivals(Link { delay_ms: 7, jitter_ms: 2 })
  expect Set.of(arrived.map(arrival => arrival.0)) == Set.of([7, 8, 9])
  expect not arrived.map(arrival => arrival.1).is_sorted()
}

test "a link loses its share of messages, and the seed decides which" {
  lossy = Link { delay_ms: 1, loss_percent: 30 }
  expect 650 < arrivals(lossy).size < 750
  expect arrivals(lossy) == arrivals(lossy) and arrivals(lossy) != arrivals(lossy, seed: 2)
  expect arrivals(Link { delay_ms: 1, loss_percent: 100 }) == []
}
