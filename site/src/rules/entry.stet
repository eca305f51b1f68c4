// What a scorecard records: the points that were seen, the gaps between them, and any retirement.
import json { Json }
import ./point { Point }
import ./scoreline { Scoreline }
import ./side { Side }

// Unseen play that ends at a stated score. It keeps the fault that it cleared, for Undo.
pub data Gap { reached: Scoreline, had_fault: Bool = false }
pub Gap is Json

// `side` is the one who stopped. Like a gap, it keeps the fault that it cleared.
pub data Retirement { side: Side, had_fault: Bool = false }
pub Retirement is Json

pub type Entry = point(Point) | gap(Gap) | retirement(Retirement)
pub Entry is Json

pub spec fn Entry.as_point(self) -> Point? {
  if self is :point(point) { point } else { none }
}

pub fn Entry.had_fault(self) -> Bool {
  match self {
    :point(point) => point.had_fault
    :gap(gap) => gap.had_fault
    :retirement(retirement) => retirement.had_fault
  }
}

// The number that the scorer sees on the point at this position. Gaps aren't numbered.
pub fn point_number(entries: [Entry], at: Size) -> Int {
  entries[..at].count(entry => entry is :point(_)) + 1
}

// Such as "2 points, 1 gap and 1 retirement", with `prefix` before each noun.
pub fn entries_text(entries: [Entry], prefix: Str = "") -> Text {
  points = entries.count(entry => entry is :point(_))
  gaps = entries.count(entry => entry is :gap(_))
  var parts = [(points, "point"), (gaps, "gap"), (entries.size - points - gaps, "retirement")]
    .filter(((count, _)) => count > 0)
    .map(((count, noun)) => count.with_noun("{prefix}{noun}", "{prefix}{noun}s"))
  last = parts.pop() else return ""
  if parts.is_empty() { last } else { "{parts.join(", ")} and {last}" }
}

pub fn left_over_text(leftovers: [Entry]) -> Text {
  "{entries_text(leftovers)} {if leftovers.size == 1 { "is" } else { "are" }} left over"
}
