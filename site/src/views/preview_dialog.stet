import widgets/dialog
import ../rules/effects { Reading }
import ../rules/scorecard { Preview }
import ../rules/side { Names }
import ./scoreboard { Scoreboard }

pub view PreviewDialog(preview: Preview, names: Names, on.accept, on.close) {
  live entries = effects.affected_entries(preview)

  <dialog.AlertDialog class="preview" aria-label="Preview of the correction" on.close={on.close()}>
    <div class="stack">
      <h2>{effects.describe(preview, names)}</h2>
      <div class="boards">
        <div class="night now">
          <h3>"Now"</h3>
          <Scoreboard standing={preview.before.timeline().standing} names={names}/>
        </div>
        <div class="night after">
          <h3>"After"</h3>
          <Scoreboard standing={preview.after.timeline().standing} names={names}/>
        </div>
      </div>
      <figure>
        <div class="strip" role="img" aria-label="Where the games end, now and after" tabindex="0">
          <div class="labels"><span>"Now"</span><span>"After"</span></div>
          for i, entry in @entries key i {
            <div><Mark reading={entry.before}/><Mark reading={entry.after}/></div>
          }
        </div>
        <figcaption>
          "Dots are points, and a bar ends a game."
          if @entries.any(it => (it.before else it.after)?.entry is some(:gap(_))) {
            " A box is a gap."
          }
          if @entries.any(it => it.before?.entry is some(:retirement(_))) {
            " A cross is the retirement."
          }
        </figcaption>
      </figure>
      <ul class="consequences">
        for sentence in effects.consequences(preview, names) { <li>{sentence}</li> }
      </ul>
      <div class="buttons">
        <button autofocus on.click={on.close()}>"Keep as it is"</button>
        <button class="primary" on.click={on.accept()}>"Apply correction"</button>
      </div>
    </div>
  </dialog.AlertDialog>
}

view Mark(reading: Reading?) {
  <span class="mark" class.ends-game={effects.game_winner(reading) is not none}>
    if reading?.entry is some(:point(point)) {
      <i class="side-{point.winner.name}" class.left-over={reading?.role == :left_over}></i>
    } else if reading?.entry is some(:retirement(retirement)) {
      <b class="cross side-{retirement.side.name}" class.left-over={reading?.role == :left_over}>
        "×"
      </b>
    } else if reading is some(gap) {
      <i
        class="gap"
        class.left-over={gap.role == :left_over}
        class.struck-out={gap.role == :struck_out}
      ></i>
    }
  </span>
}
