import cli
import ./faults { Fault, Percent, Trouble, parse_fault, parse_flaky }
import ./layout { Count, Layout }
import ./rejoin { max_wait_factor }
import ./simulation { Scenario }
import ./tally { Thresholds }
import ./timeline

// Long enough for the panels to deal with the last fault.
const default_aftermath = 1m

type Wait = Duration where it >= 1s, "has to be 1s or more"

// Simulates the panels of a high-rise through floor outages, flaky links and power cuts, and prints
// each change of membership. A PLACE is a floor (7), a panel (7.03) or a range (7-9). A TIME is
// when the fault starts (10s), or when it starts and ends (10s..1m).
data Options {
  outages: List<Text>,     // fail a place's switch, as in 7-9@10s
  splits: List<Text>,      // cut a place off from the rest, but not from itself
  flaky: List<Text>,       // make a place's links lose packets, as in 3@5s..1m:60%
  power_cuts: List<Text>,  // switch a place's panels off, as in 7-9@10s..12s
  loss: Percent = 0,       // the percentage of packets that every link loses
  floors: Count = 25,      // how many floors there are
  per_floor: Count = 12,   // how many panels each floor has
  observers: Count = 10,   // how many observers each panel has
  low: Count = 3,          // this many reports on a panel hold back every proposal
  high: Count = 9,         // this many reports on a panel get it proposed for removal
  rejoin: Wait?,           // let a removed panel back in once it has answered for this long
  duration: Duration?,     // how long to simulate (default: 1m + 8 x --rejoin past the last TIME)
  seed: Int = 1,           // picks the observers, the delays and the losses
} where low <= high <= observers, "--low can't be above --high, nor --high above --observers"

Options is cli.Cli {
  outages as "--outage PLACE@TIME",
  splits as "--split PLACE@TIME",
  flaky as "--flaky PLACE@TIME:LOSS%",
  power_cuts as "--power-cut PLACE@TIME",
  rejoin as "--rejoin TIME"
}

fn invalid(message: LogLine) -> cli.Error { cli.invalid("panels", message) }

fn read_fault(option: Literal, text: Str, trouble: Trouble, layout: Layout) -> Fault {
  parse_fault(text, trouble, layout)
    else fail invalid("{option} {text} isn't a place in the building and a time, as in 7-9@10s..1m")
}

fn Options.scenario(self, layout: Layout) -> Scenario {
  claim if succeeds {
    given = result.thresholds
    given.observers == @observers
      and given.low == @low
      and given.high == @high
      and result.rejoin == @rejoin
  }

  panel_count = layout.panel_count() else fail invalid("that's too many panels to count")
  if panel_count <= @observers {
    fail invalid("there have to be more panels than --observers")
  }

  var faults = List<Fault>()
  for text in @outages { faults.push(read_fault("--outage", text, :outage, layout)) }
  for text in @splits { faults.push(read_fault("--split", text, :split, layout)) }
  for text in @flaky {
    faults.push(
      parse_flaky(text, layout) else fail invalid(
        "--flaky {text} isn't a place in the building, a time and a loss, as in 3@5s:60%"
      )
    )
  }

  // These come last, so that their lines follow any other fault's at the same moment.
  for text in @power_cuts {
    faults.push(read_fault("--power-cut", text, :power_cut, layout))
  }

  thresholds = Thresholds { observers: @observers, low: @low, high: @high }
  Scenario { panel_count, thresholds, faults, loss: @loss, rejoin: @rejoin, seed: @seed }
}

fn run() {
  options = cli.read<Options>("panels")
  layout = Layout { floors: options.floors, per_floor: options.per_floor }
  scenario = options.scenario(layout)
  last_event = scenario.faults.map(fault => fault.end else fault.start).max() else 0s
  longest_wait = (scenario.rejoin else 0s) * max_wait_factor
  end = options.duration else (last_event + default_aftermath + longest_wait)
  if end <= 0s { fail invalid("--duration has to be above 0s") }

  timeline.narrate(scenario, layout, end, line => Console.print(line))
}

fn main() -> u8 {
  run() catch e { return cli.report(e) }
  0
}
