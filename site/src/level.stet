// A level of any kind: one of a tour, or a scramble that's dealt from a seed.
import ./goal { can_win_in }
import ./layout { Leg, set_out }

pub data Level { title: Text, advice: Text, par: Int, legs: List<Leg> }

// Par is the fewest moves that win.
pub spec fn Level.has_true_par(self) -> Bool {
  can_win_in(set_out(@legs), @par) and not can_win_in(set_out(@legs), @par - 1)
}
