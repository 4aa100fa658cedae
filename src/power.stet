// When the power cuts switch each panel off and on.
import ./faults { Fault }
import ./membership { PanelId }

pub data Switching { at: Duration, panel: PanelId, is_on: Bool }

// Soonest first. A panel stays off for as long as any power cut covers it.
pub fn schedule(faults: [Fault]) -> List<Switching> {
  cuts = faults.filter(fault => fault.trouble is :power_cut)
  var switchings = List<Switching>()
  for cut in cuts {
    for panel in cut.place.panels() {
      switchings.push(Switching { at: cut.start, panel, is_on: false })
      at = cut.end else continue
      if not cuts.any(other => other.is_active(at) and other.place.has(panel)) {
        switchings.push(Switching { at, panel, is_on: true })
      }
    }
  }

  switchings.sorted_by(switching => switching.at)
}
