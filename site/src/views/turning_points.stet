import ../rules/calls
import ../rules/odds { Odds }
import ../rules/side { Names }
import ../rules/story
import ../rules/timeline { Timeline }
import ../rules/weights { Weighed, turning_points }
import ./chart { Chart }

pub view TurningPoints(timeline: Timeline, points: [Weighed], odds: Odds, names: Names) {
  live turns = turning_points(points)

  <section class="story night">
    <header>
      <h2>{story.headline(timeline.standing, names)}</h2>
      if story.unseen_note(timeline) is some(sentence) { <p>{sentence}</p> }
      if story.comeback(timeline, points, odds, names) is some(sentence) { <p>{sentence}</p> }
    </header>
    <Chart points={points} gaps={timeline.unseen_stretches()} numbered={@turns} names={names}/>
    <h3>
      if timeline.standing.is_decided() { "Where it turned" } else { "Where it has turned so far" }
    </h3>
    <p class="key">"These points did most for the chances of whoever won them."</p>
    <ol class="turns">
      for i, point in @turns key i {
        <li class="side-{point.play.point.winner.name}">
          <span class="marker" aria-hidden="true">"{i + 1}"</span>
          <b>{story.swing_text(point)}</b>
          <p>{story.what_happened(point.play, names)}</p>
          <small>{calls.situation(point.play.before, names)}</small>
        </li>
      }
    </ol>
  </section>
}
