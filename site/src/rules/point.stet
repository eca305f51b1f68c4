import json { Json }
import ./side { Side }

// An ace or a winner is hit by the side that wins the point, and the others by the side that loses.
pub table Ending | label: Str {
  ace            | "Ace"
  winner         | "Winner"
  error          | "Error"
  double_fault   | "Double fault"
}

// A point doesn't say who served it, since correcting an earlier point can change that.
pub data Point { winner: Side, had_fault: Bool = false, ending: Ending? = none }
pub Point is Json

pub table Ending.is_possible(self, server_won: Bool) -> Bool {
  :ace          | false => false
  :double_fault | true  => false
  _             | _     => true
}
