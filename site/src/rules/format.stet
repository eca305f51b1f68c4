import json { Json }

// Every kind of game is a race to `target` points, which has to be won by `margin`.
pub table GameKind | target: Int | margin: Int | is_tiebreak: Bool {
  advantage        | 4           | 2           | false
  no_ad            | 4           | 1           | false
  short_tiebreak   | 5           | 1           | true
  tiebreak         | 7           | 2           | true
  long_tiebreak    | 10          | 2           | true
}

pub table SetKind | games: Int | tiebreak_at: Int | tiebreak: GameKind {
  standard        | 6          | 6                | :tiebreak
  short           | 4          | 4                | :tiebreak
  fast4           | 4          | 3                | :short_tiebreak
  pro             | 8          | 8                | :tiebreak
}

// What's played when both sides are one set from the match.
pub type FinalSet = ordinary | with_long_tiebreak | tiebreak_to_10 | tiebreak_to_7

pub type SetsToWin = Int where 1 <= it <= 3

pub data Format {
  sets_to_win: SetsToWin = 2,
  set_kind: SetKind = :standard,
  final_set: FinalSet = :ordinary,
  is_no_ad: Bool = false,
}

pub Format is Json
