// The player's chance after every point, above a bar for how much each point mattered. In both
// drawings a point is one unit wide, and the height runs from 0 at the top to 100.
import ../rules/calls
import ../rules/side { Names, Side }
import ../rules/story { swing_text }
import ../rules/weights { Weighed, as_percent, percent_text }

// Markers are kept this far apart, in percent of the width, which is enough on a small phone.
const marker_gap = 8.0

fn depth(chance: Int) -> F64 { ((100.0 - as_percent(chance)) * 10.0).round() / 10.0 }

fn percent_across(position: Int, points: [Weighed]) -> F64 {
  F64(position) * 100.0 / F64(points.size)
}

fn line_through(points: [Weighed]) -> Text {
  first = points.first() else return ""
  "0,{depth(first.before)} " + points.map(it => "{it.play.index + 1},{depth(it.after)}").join(" ")
}

// The points in `numbered` get a marker each.
pub view Chart(points: [Weighed], numbered: [Weighed], names: Names) {
  var pointed_at: Int? = none

  fn point_at(event: PointerEvent) {
    @pointed_at = (event.x / event.width * F64(points.size)).to_int_clamped(0, points.size - 1)
  }

  if points.is_empty() { return }

  chosen = points.get(@pointed_at else -1)

  <figure class="chart">
    <div class="plot" on.pointerdown={point_at(event)} on.pointermove={point_at(event)}>
      <div class="halves">
        for side in Side.all {
          <Half side={side} points={points} name={names.get(side)}/>
        }
        for percent in [100, 50, 0] {
          <span class="tick" aria-hidden="true" style.bottom="{percent}%">"{percent}%"</span>
        }
        <Markers points={points} numbered={numbered}/>
      </div>
      <Stakes points={points}/>
      <SetLabels points={points}/>
      if chosen is some(point) {
        <span
          class="cursor"
          style.left="{percent_across(point.play.index, points)}%"
          style.width="{percent_across(1, points)}%"
        ></span>
      }
    </div>
    <input
      class="sr-only"
      type="range"
      aria-label="Point to inspect"
      min="1"
      max={points.size}
      value={(@pointed_at else 0) + 1}
      on.input={@pointed_at = value - 1}
    />
    <figcaption aria-live="polite">
      if chosen is some(point) {
        <b>"{calls.situation(point.play.before, names)}. "</b>
        "{names.get(point.play.point.winner)} won it: {swing_text(point)}, "
        "with {percent_text(point.stake)} at stake."
      } else {
        "The line is {names.player}’s chance of winning. Tap a bar to see how much its point mattered."
      }
    </figcaption>
  </figure>
}

// Each side draws the whole line in its own color, and shows just the half where it's the favorite.
view Half(side: Side, points: [Weighed], name: Str) {
  live line = line_through(points)

  <div class="half side-{side.name}">
    <svg
      viewBox="0 {if side == :player { 0 } else { 50 }} {points.size} 50"
      preserveAspectRatio="none"
      aria-hidden="true"
    >
      <polygon points="0,50 {@line} {points.size},50"/>
      <polyline points={@line}/>
    </svg>
    <span>"{name} favored"</span>
  </div>
}

// Pushes crowded markers to the right, but never so far that the last ones run off the chart.
fn spread(wanted: [F64]) -> List<F64> {
  var placed = List<F64>()
  for i, across in wanted {
    leftmost = placed.last().map(previous => previous + marker_gap) else 0.0
    rightmost = 100.0 - F64(wanted.size - 1 - i) * marker_gap
    placed.push(min(max(across, leftmost), rightmost))
  }

  placed
}

expect spread([10.0, 11.0, 50.0, 99.0, 100.0]) == [10.0, 18.0, 50.0, 92.0, 100.0]

// Turning points come in bunches, so their numbers go above the chart, each with a line to its dot.
view Markers(points: [Weighed], numbered: [Weighed]) {
  dots = numbered.map(point => percent_across(point.play.index + 1, points))
  labels = spread(dots)

  <svg class="leaders" aria-hidden="true">
    for i, point in numbered key i {
      <line x1="{labels[i]}%" y1="-6" x2="{dots[i]}%" y2="{depth(point.after)}%"/>
      <circle
        class="side-{point.play.point.winner.name}"
        cx="{dots[i]}%"
        cy="{depth(point.after)}%"
        r="4"
      />
    }
  </svg>
  for i, point in numbered key i {
    <span
      class="marker side-{point.play.point.winner.name}"
      aria-hidden="true"
      style.left="{labels[i]}%"
    >
      "{i + 1}"
    </span>
  }
}

view Stakes(points: [Weighed]) {
  live tallest = max(1, points.map(point => point.importance).max() else 0)

  <svg class="stakes" viewBox="0 0 {points.size} 100" preserveAspectRatio="none" aria-hidden="true">
    for i, point in points key i {
      height = (point.importance * 100).ceil_div(@tallest)
      <rect
        class="side-{point.play.point.winner.name}"
        x={F64(i) + 0.15}
        y={100 - height}
        width="0.7"
        height={height}
      />
    }
  </svg>
}

view SetLabels(points: [Weighed]) {
  for i, point in points key i {
    score = point.play.before
    if score.games.total() + score.points.total() == 0 {
      <span class="set" style.left="{percent_across(i, points)}%">
        "Set {score.sets.total() + 1}"
      </span>
    }
  }
}
