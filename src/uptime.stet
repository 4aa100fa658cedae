// Whether a panel stays on for long enough to be of use as an observer.

// Long enough to hear the standing reports, find a dead subject, and see its removal through.
const ticks_to_be_steady = 30

pub type Uptime {
  // How often it has started again since it last ran for that long. This is kept in flash.
  pub readonly starts: Size = 0,
  ticks: Size = 0,
}

pub fn Uptime.new() -> Uptime { Uptime {} }

pub fn Uptime.restarted(self) -> Uptime { Uptime { starts: @starts + 1 } }

// Call this once a tick.
pub fn Uptime.tick(edit self) {
  @ticks += 1
  if @ticks > ticks_to_be_steady { @starts = 0 }
}

// A single restart only sets an observer back by a few ticks.
pub fn Uptime.is_unsteady(self) -> Bool { @starts >= 2 }
