import json { Json }

// The player is the one whom the scorer came to watch, and the report is told from their side.
pub type Side = player | opponent
pub Side is Json

pub table Side.other(self) -> Side {
  :player   => :opponent
  :opponent => :player
}

// One value for each side.
pub data Pair<T> { player: T, opponent: T }
pub Pair<T: Json> is Json

pub fn Pair.get(self, side: Side) -> read T {
  if side == :player { @player } else { @opponent }
}

pub fn Pair.set(edit self, side: Side, take value: T) {
  if side == :player { @player = value } else { @opponent = value }
}

pub type Names = Pair<Text>

pub type Count = Int where it >= 0

// How many points, games or sets each side has won.
pub data Tally { player: Count = 0, opponent: Count = 0 }

pub fn Tally.get(self, side: Side) -> Count {
  if side == :player { @player } else { @opponent }
}

pub fn Tally.set(edit self, side: Side, count: Count) {
  if side == :player { @player = count } else { @opponent = count }
}

pub fn Tally.total(self) -> Count { @player + @opponent }

pub fn Tally.lead(self, side: Side) -> Int { @get(side) - @get(side.other()) }

pub fn Tally.leader(self) -> Side? { Side.all.first_where(side => @lead(side) > 0) }

pub fn Tally.plus_one(self, side: Side) -> Tally {
  claim result.get(side) == @get(side) + 1
  claim result.get(side.other()) == @get(side.other())

  match side {
    :player => Tally { player: @player + 1, opponent: @opponent }
    :opponent => Tally { player: @player, opponent: @opponent + 1 }
  }
}
