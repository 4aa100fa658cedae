// What goes wrong with the simulated network or the power, where and when.
import time
import ./layout { Layout, Place }
import ./membership { PanelId }

pub type Percent = Int where 0 <= it <= 100

pub type Trouble =
  | outage          // The place's switch is dead, so its panels hear nobody. They keep running.
  | split           // The place is cut off from the rest, but its panels still hear each other.
  | flaky(Percent)  // Each of its panels' links loses this share of packets, in both directions.
  | power_cut       // Its panels are off, and start again afterwards. The network isn't affected.

pub data Fault { trouble: Trouble, place: Place, start: Duration, end: Duration? }

// Reads a fault with a loss after it, as in `3@5s:40%`.
pub fn parse_flaky(text: Str, layout: Layout) -> Fault? {
  (rest, loss) = text.cut(':')
  percent = try (try (try loss).strip_suffix("%")).parse_digits(10)
  parse_fault(rest, :flaky(try Percent.of(percent)), layout)
}

// Reads `PLACE@START` or `PLACE@START..END`, as in `7-9@10s..1m`.
pub fn parse_fault(text: Str, trouble: Trouble, layout: Layout) -> Fault? {
  (place_text, times) = text.cut('@')
  place = try layout.parse_place(place_text)
  (start_text, end_text) = (try times).cut_text("..")
  start = try parse_time(start_text)
  if end_text is none { return Fault { trouble, place, start, end: none } }

  end = try parse_time(try end_text)
  if start < end { Fault { trouble, place, start, end } } else { none }
}

fn parse_time(text: Str) -> Duration? {
  elapsed = try time.parse_duration(text)
  if elapsed >= 0s { elapsed } else { none }
}

pub fn Fault.is_active(self, now: Duration) -> Bool {
  @start <= now and not (@end is some(end) and end <= now)
}

// The share of packets between two different panels that this fault loses while it's active.
pub fn Fault.loss(self, from: PanelId, to: PanelId) -> Percent {
  match @trouble {
    :outage => if @place.has(from) or @place.has(to) { 100 } else { 0 }
    :split => if @place.has(from) != @place.has(to) { 100 } else { 0 }
    :flaky(percent) => if @place.has(from) or @place.has(to) { percent } else { 0 }
    :power_cut => 0
  }
}
