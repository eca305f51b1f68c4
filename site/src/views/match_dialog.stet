// The one dialog that's open over a match, if any.
import ../edits
import ../rules/correction { Correction }
import ../rules/scorecard { Preview, Scorecard }
import ../rules/side { Names }
import ../rules/tennis_match { Match }
import ./gap_editor { GapAdder, GapEditor }
import ./point_editor { PointEditor }
import ./preview_dialog { PreviewDialog }
import ./retirement { RetirementEditor, RetirementForm }
import ./score_form { ScoreForm }
import ./settings { Settings }

// A dialog keeps what it was opened on, since another tab may change the saved match.
pub type OpenDialog =
  | entry(Scorecard, Size)
  | new_gap(Scorecard, Size)
  | preview(Preview)
  | retirement(Scorecard)
  | settings(Match)
  | set_score(Scorecard)

pub helper match_dialogs() {
  pub var open: OpenDialog? = none

  pub fn show(dialog: OpenDialog) { @open = dialog }

  pub fn close() { @open = none }

  pub fn close_or_preview(preview: Preview?) { @open = preview.map(it => OpenDialog.preview(it)) }

  pub fn correct(seen: Scorecard, correction: Correction) {
    close_or_preview(edits.correct(seen, correction))
  }
}

pub view MatchDialog(dialogs: match_dialogs, names: Names) {
  match dialogs.open {
    some(:entry(seen, at)) => match seen.entries[at] {
      :point(point) => <PointEditor
        card={seen}
        at={at}
        point={point}
        names={names}
        on.correct={dialogs.correct(seen, value)}
        on.add_gap={dialogs.show(:new_gap(seen, at))}
        on.close={dialogs.close()}
      />
      :gap(gap) => <GapEditor
        card={seen}
        at={at}
        gap={gap}
        names={names}
        on.correct={dialogs.correct(seen, value)}
        on.close={dialogs.close()}
      />
      :retirement(retirement) => <RetirementEditor
        name={names.as_shown(retirement.side)}
        on.remove={dialogs.correct(seen, :remove(at))}
        on.close={dialogs.close()}
      />
    }
    some(:new_gap(seen, at)) => <GapAdder
      card={seen}
      at={at}
      names={names}
      on.correct={dialogs.correct(seen, value)}
      on.close={dialogs.close()}
    />
    some(:preview(preview)) => <PreviewDialog
      preview={preview}
      names={names}
      on.accept={
        edits.accept(preview)
        dialogs.close()
      }
      on.close={dialogs.close()}
    />
    some(:retirement(seen)) => <RetirementForm
      names={names}
      on.retire={
        edits.retire(seen, value)
        dialogs.close()
      }
      on.close={dialogs.close()}
    />
    some(:settings(seen)) => <Settings
      seen={seen}
      on.choose={dialogs.close_or_preview(edits.save_settings(seen, value.names, value.setup))}
      on.close={dialogs.close()}
    />
    some(:set_score(seen)) => <ScoreForm
      title="Set the score"
      before={seen.timeline().standing}
      initial={seen.timeline().standing.scoreline()}
      names={names}
      can_choose_server={seen.entries.is_empty()}
      on.save={
        edits.set_score(seen, value.line, value.swaps_server)
        dialogs.close()
      }
      on.close={dialogs.close()}
    />
    none => {}
  }
}
