// How the player did on some points, against what the serve strengths would predict for them.
import ./figures { Rate, won_by }
import ./weights { Weighed, certain }

pub data Showing { won: Rate, expected: F64 }

pub fn showing_on(points: [Weighed]) -> Showing {
  Showing {
    won: won_by(:player, points.map(point => point.play)),
    expected: F64(points.sum(point => point.point_chance)) / F64(certain),
  }
}

pub fn Showing.verdict(self, name: Str) -> Text {
  if @won.out_of == 1 {
    return "{name} {if @won.count == 1 { "won" } else { "lost" }} the point with most at stake. "
      + "The serve strengths put {name}’s chance of winning it at {(@expected * 100.0).to_fixed(0)}%."
  }

  surplus = F64(@won.count) - @expected
  comparison = if surplus >= 1.0 {
    "more than"
  } else if surplus <= -1.0 {
    "fewer than"
  } else {
    "close to"
  }

  "{name} won {@won.count} of the {@won.out_of} points with most at stake, "
    + "{comparison} the {@expected.to_fixed(1)} that the serve strengths predict."
}
