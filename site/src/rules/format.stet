import json { Json }
import ./side { Count }

// Every kind of game is a race to `target` points, which has to be won by `margin`.
pub table GameKind | target: Int | margin: Int | is_tiebreak: Bool {
  advantage        | 4           | 2           | false
  no_ad            | 4           | 1           | false
  short_tiebreak   | 5           | 1           | true
  tiebreak         | 7           | 2           | true
  long_tiebreak    | 10          | 2           | true
}

// How often the players have changed ends in an unfinished game, once this many points are played.
pub fn GameKind.changes_of_ends(self, played: Count) -> Int {
  match self {
    :advantage | :no_ad => 0
    :short_tiebreak => min(1, played / 4)
    :tiebreak | :long_tiebreak => played / 6
  }
}

// Whether they change just after this point of it, counting from 1.
pub fn GameKind.changes_ends_at(self, played: Count) -> Bool {
  require played > 0

  @changes_of_ends(played) > @changes_of_ends(played - 1)
}

pub table SetKind | games: Int | tiebreak_at: Int | tiebreak: GameKind {
  standard        | 6          | 6                | :tiebreak
  short           | 4          | 4                | :tiebreak
  fast4           | 4          | 3                | :short_tiebreak
  pro             | 8          | 8                | :tiebreak
}

// What's played when both sides are one set from the match.
pub type FinalSet = ordinary | with_long_tiebreak | tiebreak_to_10 | tiebreak_to_7

// The tiebreak that's played in place of the whole set, if there is one.
pub table FinalSet.match_tiebreak(self) -> GameKind? {
  :tiebreak_to_10                  => :long_tiebreak
  :tiebreak_to_7                   => :tiebreak
  :ordinary or :with_long_tiebreak => none
}

pub type SetsToWin = Int where 1 <= it <= 3

pub data Format {
  sets_to_win: SetsToWin = 2,
  set_kind: SetKind = :standard,
  final_set: FinalSet = :ordinary,
  is_no_ad: Bool = false,
}

pub Format is Json

pub table Preset | label: Str                      | format: Format {
  best_of_three  | "Best of three sets"            | Format {}
  match_tiebreak | "Two sets and a match tiebreak" | Format { final_set: :tiebreak_to_10 }
  short_sets     | "Short sets"                    | Format { set_kind: :short, final_set: :tiebreak_to_10 }
  fast4          | "Fast4"                         | Format { set_kind: :fast4, is_no_ad: true }
  one_set        | "One set"                       | Format { sets_to_win: 1 }
  pro_set        | "Pro set"                       | Format { sets_to_win: 1, set_kind: :pro }
  tiebreak_only  | "One tiebreak to 10"            | Format { sets_to_win: 1, final_set: :tiebreak_to_10 }
  grand_slam     | "Best of five sets"             | Format { sets_to_win: 3, final_set: :with_long_tiebreak }
}

pub fn Format.preset(self) -> Preset? { Preset.all.first_where(preset => preset.format == self) }

pub fn Format.label(self) -> Str { @preset()?.label else "Custom format" }

// Whether a tiebreak takes the place of this set, counting from 0.
pub fn Format.is_match_tiebreak(self, set_index: Int) -> Bool {
  set_index == @most_sets() - 1 and @final_set.match_tiebreak() is not none
}

pub fn Format.most_sets(self) -> Size { @sets_to_win * 2 - 1 }

pub fn Format.description(self) -> Text {
  if @sets_to_win == 1 and @final_set.match_tiebreak() is some(kind) {
    return "One tiebreak to {kind.target} points, won by two."
  }

  sets = if @sets_to_win == 1 { "One set" } else { "Best of {@sets_to_win * 2 - 1} sets" }
  long_target = GameKind.long_tiebreak.target
  is_only_long = @sets_to_win == 1 and @final_set == :with_long_tiebreak
  points = if is_only_long { long_target } else { @set_kind.tiebreak.target }
  tiebreak = "a tiebreak to {points} at {@set_kind.tiebreak_at}–{@set_kind.tiebreak_at}"
  final_set = if @final_set.match_tiebreak() is some(kind) {
    " A tiebreak to {kind.target} replaces the final set."
  } else if @final_set == :with_long_tiebreak and not is_only_long {
    " The final set’s tiebreak goes to {long_target}."
  } else {
    ""
  }

  deuce = if @is_no_ad { " One point decides a game at deuce." } else { "" }
  "{sets} to {@set_kind.games} games, with {tiebreak}.{final_set}{deuce}"
}
