// Where each panel is in the high-rise. Panel 7.03 is the third on floor 7.
import ./membership { PanelId }

pub type Count = Int where it >= 1

pub data Layout { floors: Count, per_floor: Count }

// The panels from `first` to `last`, inclusive.
pub data Place { first: PanelId, last: PanelId } where first <= last

pub fn Place.has(self, panel: PanelId) -> Bool { @first <= panel <= @last }

pub fn Place.panels(self) -> List<PanelId> {
  List.filled_by(@last - @first + 1, offset => PanelId(@first + offset))
}

// Returns none if the count overflows.
pub fn Layout.panel_count(self) -> Size? { Size.of(try @floors.checked_mul(@per_floor)) }

// Reads a floor, a panel or a range of either, as in `7`, `7.03` or `7-9`.
pub fn Layout.parse_place(self, text: Str) -> Place? {
  (start, end) = text.cut('-')
  from = try @parse_one(start)
  to = try @parse_one(end else start)
  if from.first <= to.last { Place { first: from.first, last: to.last } } else { none }
}

fn Layout.parse_one(self, text: Str) -> Place? {
  (floor_text, door_text) = text.cut('.')
  first: PanelId = (try number_up_to(floor_text, @floors) - 1) * @per_floor
  if door_text is none { return Place { first, last: first + @per_floor - 1 } }

  panel: PanelId = first + try number_up_to(try door_text, @per_floor) - 1
  Place { first: panel, last: panel }
}

fn number_up_to(text: Str, limit: Count) -> Int? {
  number = try text.parse_digits(10)
  if 1 <= number <= limit { Int(number) } else { none }
}

// Names whole floors where it can, as in "floors 7-9, floor 12, panel 3.05". No panel may repeat.
pub fn Layout.describe(self, panels: [PanelId]) -> Text {
  sorted = panels.sorted()
  var runs = List<(Int, Int)>(), strays = List<Text>()
  for neighbors in sorted.chunks_by(panel => panel / @per_floor) {
    floor = neighbors[0] / @per_floor + 1
    if neighbors.size < @per_floor {
      for panel in neighbors {
        strays.push("{floor}.{(panel % @per_floor + 1).zero_pad(2)}")
      }
    } else if runs.last() is some((start, end)) and end == floor - 1 {
      runs[runs.size - 1] = (start, floor)
    } else {
      runs.push((floor, floor))
    }
  }

  var parts =
    runs.map(((start, end)) => if start == end { "floor {start}" } else { "floors {start}-{end}" })
  if not strays.is_empty() {
    parts.push("{if strays.size == 1 { "panel" } else { "panels" }} {strays.join(" ")}")
  }

  parts.join(", ")
}
