// Which panels aren't trusted as observers. A panel with a bad link reports all of its subjects,
// and a dead one reports nobody, so others stand in for them.
import ./membership { PanelId }
import ./reports { Board }
import ./tally { Thresholds }

pub fn find_suspects(board: Board, thresholds: Thresholds) -> Set<PanelId> {
  // While most of the ring works, some failed panel has a majority of working observers, but maybe
  // none has more. If that weren't enough, no stand-in would ever begin to look for the rest.
  board.reported_by(min(thresholds.low, thresholds.observers / 2 + 1))
}
