// The player's chance after every point, above a bar for how much each point mattered. In both
// drawings a point is one unit wide, and the height runs from 0 at the top to 100.
import ../rules/calls
import ../rules/side { Names, Side }
import ../rules/story { swing_text }
import ../rules/weights { Weighed, as_percent, percent_text }

// Markers are kept this far apart, in percent of the width, which is enough on a small phone.
const marker_gap = 8.0

fn depth(chance: Int) -> F64 { ((100.0 - as_percent(chance)) * 10.0).round() / 10.0 }

// Where things go across the chart. `gaps` has the number of points before each gap.
data Layout { points: Int, gaps: List<Size> }

// In a long match a gap is wider than a point, so that it can still be seen.
fn Layout.gap_width(self) -> Int { @points.ceil_div(30) }

fn Layout.left_of(self, index: Int) -> Int {
  index + @gap_width() * @gaps.count(gap => gap <= index)
}

fn Layout.width(self) -> Int { @left_of(@points) }

fn Layout.percent(self, units: Int) -> F64 { F64(units) * 100.0 / F64(@width()) }

// The runs of points that have no gap in them.
fn Layout.runs(self) -> List<(Int, Int)> {
  List
    .filled_by(@gaps.size + 1, i => (Int(@gaps.get(i - 1) else 0), Int(@gaps.get(i) else @points)))
    .filter(((from, to)) => from < to)
}

fn line_through(run: [Weighed], left: Int) -> Text {
  "{left},{depth(run[0].before)} "
    + List.filled_by(run.size, i => "{left + i + 1},{depth(run[i].after)}").join(" ")
}

// The points in `numbered` get a marker each.
pub view Chart(points: [Weighed], gaps: [Size], numbered: [Weighed], names: Names) {
  var pointed_at: Int? = none
  live layout = Layout { points: points.size, gaps }

  fn point_at(event: PointerEvent) {
    across = event.x / event.width * F64(@layout.width())
    @pointed_at = points.find_last_where(it => F64(@layout.left_of(it.play.index)) <= across) else 0
  }

  if points.is_empty() { return }

  chosen = points.get(@pointed_at else -1)

  <figure class="chart">
    <div class="plot" on.pointerdown={point_at(event)} on.pointermove={point_at(event)}>
      <div class="halves">
        for side in Side.all {
          <Half side={side} points={points} layout={@layout} name={names.as_shown(side)}/>
        }
        for gap in gaps {
          <div
            class="unseen"
            style.right="{100.0 - @layout.percent(@layout.left_of(gap))}%"
            style.width="{@layout.percent(@layout.gap_width())}%"
          ></div>
        }
        for percent in [100, 50, 0] {
          <span class="tick" aria-hidden="true" style.bottom="{percent}%">"{percent}%"</span>
        }
        <Markers layout={@layout} numbered={numbered}/>
      </div>
      <Stakes points={points} layout={@layout}/>
      <SetLabels points={points} layout={@layout}/>
      if chosen is some(point) {
        <span
          class="cursor"
          style.left="{@layout.percent(@layout.left_of(point.play.index))}%"
          style.width="{@layout.percent(1)}%"
        ></span>
      }
    </div>
    <input
      class="sr-only"
      type="range"
      aria-label="Point to inspect"
      min="1"
      max={points.size}
      value={(@pointed_at else 0) + 1}
      on.input={@pointed_at = value - 1}
    />
    <figcaption aria-live="polite">
      if chosen is some(point) {
        <b>"{calls.situation(point.play.before, names)}. "</b>
        "{names.as_shown(point.play.point.winner)} won it: {swing_text(point)}, "
        "with {percent_text(point.stake)} at stake."
      } else {
        "The line is {names.as_shown(:player)}’s chance of winning. Tap a bar to see how much its point mattered."
        if not gaps.is_empty() { " The line breaks where play wasn’t seen." }
      }
    </figcaption>
  </figure>
}

// Each side draws the whole line in its own color, and shows just the half where it's the favorite.
view Half(side: Side, points: [Weighed], layout: Layout, name: Str) {
  <div class="half side-{side.name}">
    <svg
      viewBox="0 {if side == :player { 0 } else { 50 }} {layout.width()} 50"
      preserveAspectRatio="none"
      aria-hidden="true"
    >
      for (from, to) in layout.runs() key from {
        left = layout.left_of(from)
        line = line_through(points[from..to], left)
        <polygon points="{left},50 {line} {left + to - from},50"/>
        <polyline points={line}/>
      }
    </svg>
    <span>"{name} favored"</span>
  </div>
}

// Pushes crowded markers to the right, but never so far that the last ones run off the chart.
fn spread(wanted: [F64]) -> List<F64> {
  var placed = List<F64>()
  for i, across in wanted {
    leftmost = placed.last().map(previous => previous + marker_gap) else 0.0
    rightmost = 100.0 - F64(wanted.size - 1 - i) * marker_gap
    placed.push(min(max(across, leftmost), rightmost))
  }

  placed
}

expect spread([10.0, 11.0, 50.0, 99.0, 100.0]) == [10.0, 18.0, 50.0, 92.0, 100.0]

// Turning points come in bunches, so their numbers go above the chart, each with a line to its dot.
view Markers(layout: Layout, numbered: [Weighed]) {
  dots = numbered.map(point => layout.percent(layout.left_of(point.play.index) + 1))
  labels = spread(dots)

  <svg class="leaders" aria-hidden="true">
    for i, point in numbered key i {
      <line x1="{labels[i]}%" y1="-6" x2="{dots[i]}%" y2="{depth(point.after)}%"/>
      <circle
        class="side-{point.play.point.winner.name}"
        cx="{dots[i]}%"
        cy="{depth(point.after)}%"
        r="4"
      />
    }
  </svg>
  for i, point in numbered key i {
    <span
      class="marker side-{point.play.point.winner.name}"
      aria-hidden="true"
      style.left="{labels[i]}%"
    >
      "{i + 1}"
    </span>
  }
}

view Stakes(points: [Weighed], layout: Layout) {
  live tallest = max(1, points.map(point => point.relative_stake).max() else 0)

  <svg
    class="stakes"
    viewBox="0 0 {layout.width()} 100"
    preserveAspectRatio="none"
    aria-hidden="true"
  >
    for i, point in points key i {
      height = (point.relative_stake * 100).ceil_div(@tallest)
      <rect
        class="side-{point.play.point.winner.name}"
        x={F64(layout.left_of(i)) + 0.15}
        y={100 - height}
        width="0.7"
        height={height}
      />
    }
  </svg>
}

// Each set is marked from its first recorded point, and its label stops where the next begins.
view SetLabels(points: [Weighed], layout: Layout) {
  live firsts =
    points.filter(it => points.get(it.play.index - 1)?.play.before.sets != it.play.before.sets)

  for i, first in @firsts key i {
    end = layout.left_of(@firsts.get(i + 1)?.play.index else points.size)
    <span
      class="set"
      style.left="{layout.percent(layout.left_of(first.play.index))}%"
      style.right="{100.0 - layout.percent(end)}%"
    >
      "Set {first.play.before.sets.total() + 1}"
    </span>
  }
}
