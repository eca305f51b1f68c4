// What a scorecard records: the points that were seen, and the gaps between them.
import json { Json }
import ./point { Point }
import ./scoreline { Scoreline }

// Unseen play that ends at a stated score. It keeps the fault that it cleared, for Undo.
pub data Gap { reached: Scoreline, had_fault: Bool = false }
pub Gap is Json

pub type Entry = point(Point) | gap(Gap)
pub Entry is Json

pub fn Entry.as_point(self) -> Point? {
  if self is :point(point) { point } else { none }
}

pub fn Entry.had_fault(self) -> Bool {
  match self {
    :point(point) => point.had_fault
    :gap(gap) => gap.had_fault
  }
}

// The number that the scorer sees on the point at this position. Gaps aren't numbered.
pub fn point_number(entries: [Entry], at: Size) -> Int {
  entries[..at].count(entry => entry is :point(_)) + 1
}
