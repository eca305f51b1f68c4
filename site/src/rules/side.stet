import json { Json }
import ./direction { isolated }

// The player is the one whom the scorer came to watch, and the report is told from their side.
pub type Side = player | opponent
pub Side is Json

pub table Side.other(self) -> Side {
  :player   => :opponent
  :opponent => :player
}

// One value for each side.
pub data Pair<T> { player: T, opponent: T }
pub Pair<T: Json> is Json

pub fn Pair.get(self, side: Side) -> read T {
  if side == :player { @player } else { @opponent }
}

pub fn Pair.set(edit self, side: Side, take value: T) {
  if side == :player { @player = value } else { @opponent = value }
}

// The fields are private, so that a name gets into a sentence as it was typed only by asking for
// that.
pub type Names { player: Text, opponent: Text }
pub Names is Json

pub fn Names.new(player: Str, opponent: Str) -> Names { Names { player, opponent } }

// The name to show, which leaves the words and figures around it in their order.
pub fn Names.as_shown(self, side: Side) -> Text { isolated(@as_typed(side)) }

pub fn Names.as_typed(self, side: Side) -> Str {
  if side == :player { @player } else { @opponent }
}

pub type Count = Int where it >= 0

// How many points, games or sets each side has won.
pub data Tally { player: Count = 0, opponent: Count = 0 }

pub fn Tally.get(self, side: Side) -> Count {
  if side == :player { @player } else { @opponent }
}

pub fn Tally.set(edit self, side: Side, count: Count) {
  if side == :player { @player = count } else { @opponent = count }
}

pub fn Tally.total(self) -> Count { @player + @opponent }

pub fn Tally.lead(self, side: Side) -> Int { @get(side) - @get(side.other()) }

pub fn Tally.leader(self) -> Side? { Side.all.first_where(side => @lead(side) > 0) }

pub fn Tally.plus_one(self, side: Side) -> Tally {
  claim result.get(side) == @get(side) + 1
  claim result.get(side.other()) == @get(side.other())

  match side {
    :player => Tally { player: @player + 1, opponent: @opponent }
    :opponent => Tally { player: @player, opponent: @opponent + 1 }
  }
}
