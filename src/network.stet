// The simulated network, which delays, reorders and loses messages.
import random
import ./layout { DeviceId, Link }
import ./signals { Time }

pub data Envelope<Message> { from: DeviceId, to: DeviceId, message: Message }

data InFlight<Message> { due_at: Time, number: Int, envelope: Envelope<Message> }

pub type Network<Message> {
  rng: random.Rng,
  in_flight: Heap<InFlight<Message>>,
  pub readonly sent: Int = 0,
  pub readonly lost: Int = 0,
}

pub fn Network.new<Message>(seed: Int) -> Network<Message> {
  Network { rng: random.new(seed), in_flight: Heap() }
}

fn comes_first<Message>(one: InFlight<Message>, other: InFlight<Message>) -> Bool {
  (one.due_at, one.number) < (other.due_at, other.number)
}

pub fn Network.send(edit self, take envelope: Envelope<Message>, link: Link, now: Time) {
  @sent += 1
  if @rng.below(100) < link.loss_percent {
    @lost += 1
    return
  }

  due_at = now + link.delay_ms + @rng.between(0, link.jitter_ms)
  @in_flight.push(InFlight { due_at, number: @sent, envelope }, comes_first)
}

pub fn Network.next_arrival(edit self, now: Time) -> Envelope<Message>? {
  if (try @in_flight.peek()).due_at > now { return none }
  @in_flight.pop(comes_first)?.envelope
}
