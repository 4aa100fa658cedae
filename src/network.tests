import ./faults { Trouble }
import ./layout { Place }

// Sends a thousand probes, and returns when each of those that got through arrived.
fn Network.arrivals(edit self, now: Duration, from: PanelId, to: PanelId) -> List<Duration> {
  for _ in 0..1000 {
    @send(now, to, Frozen.of(Packet { from, number: 1, body: :probe }))
  }

  expect @next_by(now) is none

  var times = List<Duration>()
  while @next_by(now + 30ms) is some(delivery) { times.push(delivery.at) }
  times
}

fn network_with(trouble: Trouble, loss: Percent = 0) -> Network {
  fault = Fault { trouble, place: Place { first: 4, last: 7 }, start: 10s, end: 20s }
  Network([fault], loss, random.new(1))
}

test "a sound link delivers everything, by time of arrival" {
  var network = network_with(:outage)
  times = network.arrivals(15s, 0, 1)
  expect times.size == 1000 and times.is_sorted()
}

test "an outage loses packets only while it lasts" {
  var network = network_with(:outage)
  expect network.arrivals(9s, 0, 4).size == 1000
  expect network.arrivals(10s, 0, 4).size == 0
  expect network.arrivals(20s, 0, 4).size == 1000
}

test "a flaky link's loss comes on top of the building's, but a panel always hears itself" {
  var network = network_with(:flaky(50), loss: 20)
  expect 750 <= network.arrivals(10s, 0, 1).size <= 850
  expect 350 <= network.arrivals(11s, 4, 1).size <= 450
  expect network.arrivals(12s, 4, 4).size == 1000
}
