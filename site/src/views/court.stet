// The court from above, measured in feet from the middle of the net.
import icons { Icon }
import ../matches
import ../rules/side { Side }
import ../rules/tennis_match { Match }
import ../rules/timeline { Timeline }

pub view Court(current: Match, timeline: Timeline) {
  (score, names) = (timeline.standing.score, current.names)
  on_left: Side = if timeline.are_ends_swapped() == current.is_court_flipped {
    :player
  } else {
    :opponent
  }

  is_deuce_court = score.points.total() % 2 == 0

  <div class="court">
    <svg
      viewBox="-50 -19 100 38"
      role="img"
      aria-label="{names.as_typed(on_left)} is on the left, and {names.as_typed(on_left.other())} is on the right"
    >
      <rect class="surface" x="-39" y="-18" width="78" height="36"/>
      if not score.is_deciding_point() {
        (across, down) = corner(score.server() != on_left, is_deuce_court)
        <rect
          class="target"
          x={min(0.0, across * 21.0)}
          y={min(0.0, down * 13.5)}
          width="21"
          height="13.5"
        />
      }
      <path
        class="lines"
        d="M-39-18h78v36h-78zM-39-13.5h78M-39 13.5h78M-21-13.5v27M21-13.5v27M-21 0h42M-39 0h1M38 0h1"
      />
      <path class="net" d="M0-19v38"/>
      for side in Side.all {
        (across, down) = corner(side == on_left, is_deuce_court)
        <g class="figure side-{side.name}" style.translate="{across * 42.0}px {down * 7.0}px">
          <circle r="4.6"/>
          <text>{initial(names.as_typed(side))}</text>
          if score.server() == side { <circle class="ball" cx={across * -4.0} cy="-4" r="1.8"/> }
        </g>
      }
    </svg>
    <button
      class="ghost icon"
      aria-label="Flip the court to match your view"
      data-tip="Flip the court to match your view"
      on.click={matches.change_open(it => it.is_court_flipped = not it.is_court_flipped)}
    >
      <Icon name={icons.arrow_left_right}/>
    </button>
  </div>
}

// Which way from the middle someone stands. The deuce court is on their right as they face the net.
table corner(is_on_left: Bool, is_deuce_court: Bool) -> (F64, F64) {
  true  | true  => (-1.0, 1.0)
  true  | false => (-1.0, -1.0)
  false | true  => (1.0, -1.0)
  false | false => (1.0, 1.0)
}

fn initial(name: Str) -> Text {
  for letter in name.chars { return "{letter}" }
  ""
}
