// The simulated network, which delays every packet and loses some.
import random
import ./faults { Fault, Percent }
import ./membership { PanelId }
import ./packets { Packet }

const min_delay = 1ms
const max_delay = 30ms

// A broadcast's copies share one packet.
pub data Delivery { at: Duration, to: PanelId, packet: Frozen<Packet> }

pub type Network {
  faults: List<Fault>,
  // What every link loses, apart from any fault.
  loss: Percent,
  rng: random.Rng,
  in_flight: Heap<Delivery>,
}

// Every packet in flight is one of these.
pub spec fn Network.holds_only(self, packets: [Packet]) -> Bool {
  every delivery in @in_flight.items() { packets.has(delivery.packet.value) }
}

pub fn Network.new(take faults: List<Fault>, loss: Percent, take rng: random.Rng) -> Network {
  Network { faults, loss, rng, in_flight: Heap() }
}

pub fn Network.send(edit self, now: Duration, to: PanelId, take packet: Frozen<Packet>) {
  if @loses(now, packet.from, to) { return }
  delay = 1us * @rng.between(min_delay.micros(), max_delay.micros())
  @in_flight.push(Delivery { at: now + delay, to, packet }, arrives_before)
}

// Takes out the next packet to arrive, if it does so by `deadline`.
pub fn Network.next_by(edit self, deadline: Duration) -> Delivery? {
  next = try @in_flight.peek()
  if next.at <= deadline { @in_flight.pop(arrives_before) } else { none }
}

fn arrives_before(a: Delivery, b: Delivery) -> Bool { a.at < b.at }

fn Network.loses(edit self, now: Duration, from: PanelId, to: PanelId) -> Bool {
  if from == to { return false }
  for fault in @faults {
    if fault.is_active(now) and happens(fault.loss(from, to), edit @rng) { return true }
  }

  happens(@loss, edit @rng)
}

fn happens(chance: Percent, edit rng: random.Rng) -> Bool { chance > 0 and rng.below(100) < chance }
