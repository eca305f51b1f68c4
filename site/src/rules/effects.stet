// What a previewed correction would do, entry by entry and in words.
import ./calls { scoreline_text }
import ./correction { Correction, Role, roles }
import ./entry { Entry, left_over_text, point_number }
import ./scorecard { Preview, Scorecard }
import ./side { Names, Side }

// One entry, as a scorecard reads it. Only a point that was played has a server.
pub data Reading { entry: Entry, role: Role, server: Side? }

// The same entry before and after. One that's added has no `before`, and one that's removed no
// `after`.
pub data Comparison { before: Reading?, after: Reading? }

fn readings(card: Scorecard) -> List<Reading?> {
  (steps, found) = (card.timeline().steps, roles(card.setup, card.entries))
  List.filled_by(card.entries.size, i => {
    some(Reading {
      entry: card.entries[i],
      role: found[i],
      server: steps.get(i)?.as_play()?.server(),
    })
  })
}

fn compare(preview: Preview) -> List<Comparison> {
  var before = readings(preview.before), after = readings(preview.after)
  if preview.correction is :insert(at, _) { before.insert(at, none) }
  if preview.correction is :remove(at) | :take_back(at) { after.insert(at, none) }
  List.filled_by(before.size, i => Comparison { before: before[i], after: after[i] })
}

pub fn game_winner(reading: Reading?) -> Side? {
  if reading?.role is some(:wins(_, side)) { side } else { none }
}

fn ends_set(reading: Reading?) -> Bool { reading?.role is some(:wins(:set | :whole_match, _)) }

fn Comparison.moves_a_set(self) -> Bool {
  match (@before?.role, @after?.role) {
    (some(:unseen(sets, _)), some(:unseen(new_sets, _))) => sets != new_sets
    else => ends_set(@before) != ends_set(@after)
  }
}

fn Comparison.is_changed(self) -> Bool {
  @before?.entry != @after?.entry or @before?.role != @after?.role
}

// The entries from the start of the first game that's affected, to the end of the last.
pub fn affected_entries(preview: Preview) -> List<Comparison> {
  entries = compare(preview)
  first = entries.find_where(it => it.is_changed()) else return []
  earlier_end = entries[..first].find_last_where(it => game_winner(it.before) is not none)
  last = entries.find_last_where(it => it.is_changed()) else first
  later_end = entries[last + 1..].find_where(it => game_winner(it.before) is not none)
  end = later_end.map(offset => last + 1 + offset + 1) else entries.size
  entries[(earlier_end else -1) + 1..end]
}

pub fn describe(preview: Preview, names: Names) -> Text {
  entries = preview.before.entries
  match preview.correction {
    :change(at, :point(point)) =>
      "Give point {point_number(entries, at)} to {names.as_shown(point.winner)}?"
    :change(_, :gap(_)) => "Change the gap?"
    :insert(_, :point(point)) => "Add a missed point for {names.as_shown(point.winner)}?"
    :insert(at, :gap(_)) => "Add a gap before point {point_number(entries, at)}?"
    :insert(_, :retirement(_)) | :change(_, :retirement(_)) => "Record a retirement?"
    :take_back(at) if entries[at] is :gap(_) => "Take back the gap?"
    :take_back(at) if entries[at] is :retirement(_) => "Take back the retirement?"
    :take_back(_) => "Take back the last point?"
    :remove(at) if entries[at] is :gap(_) => "Remove the gap?"
    :remove(at) if entries[at] is :retirement(_) => "Remove the retirement?"
    :remove(at) => "Remove point {point_number(entries, at)}?"
    :set_up(setup) if setup.first_server == preview.before.setup.first_server =>
      "Change the format?"
    :set_up(_) => "Change the format and the first server?"
  }
}

pub fn consequences(preview: Preview, names: Names) -> List<Text> {
  entries = compare(preview)
  ends_lost =
    entries.count(it => game_winner(it.before) is not none and game_winner(it.after) is none)
  ends_added =
    entries.count(it => game_winner(it.before) is none and game_winner(it.after) is not none)
  reversed = entries.count(it => are_opposite(game_winner(it.before), game_winner(it.after)))
  new_servers = entries.count(it => are_opposite(it.before?.server, it.after?.server))
  revived = entries.count(it => it.before?.role == :left_over and it.after?.server is not none)
  moved_sets = entries.any(it => it.moves_a_set())
  leftovers = preview.after.leftovers()

  entries.filter_map(gap_change)
    + entries.filter_map(it => retirement_change(it, names))
    + [
      result_change(preview, names),
      if moved_sets and preview.correction is :set_up(_) {
        "The sets end in different places."
      } else {
        none
      },
      counted(
        ends_lost,
        "game no longer ends where it did.",
        "games no longer end where they did.",
      ),
      counted(ends_added, "game ends on a new point.", "games end on new points."),
      counted(reversed, "game goes to the other player.", "games go to the other player."),
      counted(new_servers, "point gets a different server.", "points get a different server."),
      counted(revived, "leftover point counts again.", "leftover points count again."),
      if leftovers.is_empty() { none } else { "{left_over_text(leftovers)}, and kept for review." },
    ].filter_map(sentence => sentence)
}

fn gap_end(reading: Reading?) -> Text? {
  if reading?.entry is some(:gap(gap)) { scoreline_text(gap.reached) } else { none }
}

fn gap_change(gap: Comparison) -> Text? {
  end = gap_end(gap.after) else return "The gap to {try gap_end(gap.before)} is removed."
  old_end = gap_end(gap.before) else return "A gap to {end} is added."
  (old_role, role) = (try gap.before?.role, try gap.after?.role)
  is_restored = role is :unseen(_, _) and old_role is not :unseen(_, _)
  if end != old_end {
    return "The gap to {old_end} becomes a gap to {end}{if is_restored { ", and counts again" } else { "" }}."
  }

  if is_restored { return "The gap to {end} will be restored, and count again." }
  if role != :struck_out or old_role == :struck_out { return none }
  "The gap to {end} won’t fit, and will be struck out."
}

fn retirement_change(compared: Comparison, names: Names) -> Text? {
  before = try compared.before
  :retirement(retirement) = before.entry else return none
  subject = "{names.as_shown(retirement.side)}’s retirement"
  role = compared.after?.role else return "{subject} is taken back."
  if role == before.role { return none }
  if role == :stops_play { return "{subject} counts again." }
  "{subject} won’t count, since the match ends before it."
}

fn result_change(preview: Preview, names: Names) -> Text? {
  (before, after) = (preview.before.timeline().standing, preview.after.timeline().standing)
  if before.decided_for() == after.decided_for() { return none }
  winner = after.decided_for() else return "The match is no longer finished."
  "{names.as_shown(winner)} wins the match."
}

fn are_opposite(a: Side?, b: Side?) -> Bool { a is some(side) and b == side.other() }

fn counted(count: Int, one: Str, several: Str) -> Text? {
  if count == 0 { none } else { count.with_noun(one, several) }
}
