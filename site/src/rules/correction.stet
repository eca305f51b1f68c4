// What a correction does to the record, and whether it moves the end of any game.
import ./entry { Entry }
import ./score { Prize, Score }
import ./side { Side, Tally }
import ./standing { Standing }
import ./timeline { Setup, advance, can_be_played, standing_after }

// `take_back` is Undo. It removes the last entry, and leaves any fault before it still standing.
pub type Correction =
  | change(Size, Entry)
  | insert(Size, Entry)
  | remove(Size)
  | take_back(Size)
  | set_up(Setup)

// The part that an entry plays in the match. A gap that counts is `unseen`, with the sets that each
// side has by its end, and any winner of the match.
pub type Role =
  | within_game
  | wins(Prize, Side)
  | unseen(Tally, Side?)
  | stops_play
  | struck_out
  | left_over

// Whether the record has the position that this correction names.
pub fn Correction.is_in_range(self, entries: [Entry]) -> Bool {
  match self {
    :change(at, _) | :remove(at) => at < entries.size
    :insert(at, _) => at <= entries.size
    :take_back(at) => at == entries.size - 1
    :set_up(_) => true
  }
}

// Where the entry that was at `index` ends up. That's none for the one that's removed.
pub fn Correction.new_index(self, index: Int) -> Int? {
  match self {
    :insert(at, _) if index >= at => index + 1
    :remove(at) | :take_back(at) if index == at => none
    :remove(at) | :take_back(at) if index > at => index - 1
    else => index
  }
}

pub spec fn corrected(entries: [Entry], correction: Correction) -> [Entry] {
  match correction {
    :change(at, entry) => entries[..at] + [entry] + entries[at + 1..]
    :insert(at, entry) => entries[..at] + [entry] + entries[at..]
    :remove(at) | :take_back(at) => entries[..at] + entries[at + 1..]
    :set_up(_) => entries
  }
}

pub fn Correction.apply(self, edit entries: List<Entry>) {
  require @is_in_range(entries)
  claim entries == corrected(old entries, self)

  match self {
    :change(at, entry) => entries[at] = entry
    :insert(at, entry) => entries.insert(at, entry)
    :remove(at) | :take_back(at) => _ = entries.remove(at)
    :set_up(_) => {}
  }
}

pub fn role_of(score: Score, winner: Side) -> Role {
  if score.is_won_on_court() { return :left_over }
  prize = score.prize_for(winner)
  if prize == :point { :within_game } else { :wins(prize, winner) }
}

fn entry_role(standing: Standing, entry: Entry) -> Role {
  claim (result == :left_over) == standing.is_decided()
  claim (result is :unseen(_, _)) == (entry is :gap(gap) and standing.can_reach(gap.reached))

  if standing.is_decided() { return :left_over }
  match entry {
    :point(point) => role_of(standing.score, point.winner)
    :gap(gap) => {
      after = standing.skipped_to(gap.reached) else return :struck_out
      :unseen(after.score.sets, after.score.winner_on_court())
    }
    :retirement(_) => :stops_play
  }
}

pub spec fn role_at(setup: Setup, entries: [Entry], index: Int) -> Role {
  entry_role(standing_after(setup, entries[..index]), entries[index])
}

pub fn roles(setup: Setup, entries: [Entry]) -> List<Role> {
  claim result.size == entries.size
  claim every i, role in result { role == role_at(setup, entries, i) }
  claim can_be_played(setup, entries)

  var standing = setup.start()
  var found = List<Role>()
  for done, entry in entries {
    invariant standing == standing_after(setup, entries[..done])
    invariant every i in 0..done {
      advance(standing_after(setup, entries[..i]), entries[i]) returns _
    }

    found.push(entry_role(standing, entry))
    standing = advance(standing, entry)
  }

  found
}

// A correction of a gap or a retirement is previewed even if it moves no boundary.
pub fn Correction.is_always_previewed(self, entries: [Entry]) -> Bool {
  match self {
    :insert(_, entry) | :change(_, entry) if entry is not :point(_) => true
    :change(at, _) | :remove(at) | :take_back(at) => entries[at] is not :point(_)
    else => false
  }
}

// `before` and `after` are the roles of all the entries, without and with this correction.
pub fn Correction.moves_a_boundary(self, before: [Role], after: [Role]) -> Bool {
  if self is :insert(at, _) and after[at] is :wins(_, _) { return true }
  for index, role in before {
    is_moved = match @new_index(index) {
      some(new_index) => after[new_index] != role
      none => role is :wins(_, _)
    }

    if is_moved { return true }
  }

  false
}
