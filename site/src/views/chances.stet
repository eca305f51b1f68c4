import browser
import ../matches
import ../rules/odds { Odds, Strength }
import ../rules/side { Names, Pair, Side }
import ../rules/standing { Standing }
import ../rules/weights { as_percent, certain, chance_at, chance_for, percent_text }
import ./steady { keep_at, place_of }
import ./strength_slider { StrengthSlider }

pub view Chances(standing: Standing, odds: Odds, names: Names) {
  score = standing.score
  chance = match standing.decided_for() {
    some(:player) => certain
    some(:opponent) => 0
    none => chance_at(odds, score)
  }

  <div class="chances">
    for side in Side.all {
      <p class="side-{side.name}">
        <span class="one-line">"{names.as_shown(side)} "</span>
        <b>{percent_text(chance_for(side, chance))}</b>
      </p>
    }
    <div class="bar side-opponent">
      <div class="side-player" style.width="{as_percent(chance)}%"></div>
    </div>
  </div>
  if not standing.is_decided() {
    <p class="next-point">
      "The next point takes {names.as_shown(:player)} to "
      <b>{percent_text(chance_at(odds, score.after(:player)))}</b>
      " if it’s won, and "
      <b>{percent_text(chance_at(odds, score.after(:opponent)))}</b>
      " if it’s lost."
    </p>
  }
}

pub view Strengths(strengths: Pair<Strength>, names: Names) {
  var sliders: HTMLElement? = none
  var kept_at: F64? = none

  action set(side: Side, strength: Strength) {
    restart if running

    rows = @sliders else panic("a slider is set only once it's drawn")
    top = place_of(rows, @kept_at)
    @kept_at = top
    matches.change_open(it => it.strengths.set(side, strength))
    await next_draw()
    keep_at(rows, top)
  }

  <section class="panel">
    <h2>"Serve strengths"</h2>
    <p class="hint">
      "How often would you expect each to win a point on their own serve? Every chance here is an "
      "estimate from these two numbers. Many juniors are near 50%, and professionals near 60–65%."
    </p>
    <div class="strengths steady" on.mount={@sliders = element}>
      for side in Side.all {
        <div class="strength side-{side.name}">
          <span class="one-line">{names.as_shown(side)}</span>
          <StrengthSlider
            label="{names.as_typed(side)}’s serve strength"
            strength={strengths.get(side)}
            on.set={set(side, value)}
          />
          <b>"{strengths.get(side)}%"</b>
        </div>
      }
    </div>
  </section>
}
