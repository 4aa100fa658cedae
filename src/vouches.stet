// A sponsor's word that some removed panels work again.
import ./board { Board }
import ./notice { Notice, Remarks }

// Its subjects are all the panels that have answered its sponsor for their whole wait.
pub type Vouch = Notice<NoRemarks>

pub type VouchBoard = Board<NoRemarks>

pub data NoRemarks {}

pub NoRemarks is Remarks {
  blank = NoRemarks {}

  fn is_urgent_after(self, _earlier: NoRemarks) -> Bool { false }
}
