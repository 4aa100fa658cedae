// What a member tells all the others about some panels. Reports and vouches are the two kinds. They
// mean different things, but are sent, repeated and replaced in the same way.
import ./membership { PanelId }

// What one kind of notice says, apart from naming its subjects.
pub trait Remarks: Equal + Copy + Owned {
  // Those of a member that has nothing to say.
  const blank: Self

  // True if the members should hear of the difference at once, and not at the next repeat.
  is_urgent_after(self, earlier: Self) -> Bool
}

// A later version replaces an earlier one, so leaving a panel out withdraws what was said of it.
pub data Notice<T: Remarks> {
  membership_number: Size,
  // An author that restarts counts its versions afresh, in a later series.
  series: Size = 0,
  version: Size,
  subjects: List<PanelId>,
  remarks: T = T.blank,
}

pub fn Notice.is_newer_than(self, other: Notice<T>) -> Bool {
  claim result == (@series > other.series or (@series == other.series and @version > other.version))

  (@series, @version) > (other.series, other.version)
}
