// What Undo and each dialog save. The change was decided on while looking at `seen`, and is refused
// if another tab has changed that since. A correction that needs a preview returns one.
import widgets/toasts
import ./matches
import ./rules/correction { Correction }
import ./rules/scorecard { Preview, Scorecard }
import ./rules/scoreline { Scoreline }
import ./rules/side { Names, Side }
import ./rules/tennis_match { Match }
import ./rules/timeline { Setup }

fn warn_of_change() {
  toasts.show("The match changed in another tab, so nothing was corrected.", kind: :warning)
}

fn change_if(is_as_seen: fn(Match) -> Bool, make_change: fn(edit Match)) {
  matches.change_open(it => if is_as_seen(it) { make_change(edit it) } else { warn_of_change() })
}

fn change_seen_card(seen: Scorecard, make_change: fn(edit Scorecard)) {
  change_if(it => it.card == seen, it => make_change(edit it.card))
}

pub fn correct(seen: Scorecard, correction: Correction) -> Preview? {
  var preview: Preview? = none
  change_seen_card(seen, card => preview = card.correct(correction))
  preview
}

pub fn accept(preview: Preview) {
  matches.change_open(it => if not it.card.accept(preview) { warn_of_change() })
}

pub fn undo(seen: Scorecard) -> Preview? {
  if seen.is_second_serve {
    matches.change_open(it => it.card.take_back_fault())
    return none
  }

  if seen.can_undo() { correct(seen, :take_back(seen.entries.size - 1)) } else { none }
}

// The names are saved at once, even if the setup waits for a preview.
pub fn save_settings(seen: Match, names: Names, setup: Setup) -> Preview? {
  var preview: Preview? = none
  change_if(
    it => it.names == seen.names and it.card == seen.card,
    it => {
      it.names = names
      preview = it.card.correct(:set_up(setup))
    },
  )

  preview
}

pub fn set_score(seen: Scorecard, line: Scoreline, swaps_server: Bool) {
  change_seen_card(seen, card => {
    // A new first server never needs a preview.
    if swaps_server { _ = card.correct(:set_up(seen.setup.with_other_server())) }
    card.set_score(line)
  })
}

pub fn retire(seen: Scorecard, side: Side) { change_seen_card(seen, card => card.retire(side)) }

pub fn discard_leftovers(seen: Scorecard) {
  change_seen_card(seen, card => card.discard_leftovers())
}
