import ../rules/odds { Odds }
import ../rules/story
import ../rules/tennis_match { Match }
import ../rules/timeline { Timeline }
import ../rules/weights { Weighed }
import ./big_points { BigPoints }
import ./break_chances { BreakChances }
import ./chances { Strengths }
import ./figures_table { FiguresTable }
import ./turning_points { TurningPoints }

pub view Report(current: Match, timeline: Timeline, points: [Weighed], odds: Odds) {
  names = current.names

  if timeline.plays.is_empty() {
    is_all_seen = timeline.unseen_stretches().is_empty()
    if is_all_seen and not timeline.standing.is_decided() {
      <p class="panel muted">"The report begins with the first point."</p>
    } else {
      <section class="panel">
        <h2>{story.headline(timeline.standing, names)}</h2>
        if is_all_seen {
          <p>"No point was recorded."</p>
        } else {
          <p>"Part of the match wasn’t seen, and no point has been recorded."</p>
        }
      </section>
    }
  } else {
    <div class="column">
      <TurningPoints timeline={timeline} points={points} odds={odds} names={names}/>
      <div class="two-columns">
        <div class="column">
          <BigPoints points={points} names={names}/>
          <Strengths strengths={current.strengths} names={names}/>
        </div>
        <div class="column">
          <BreakChances timeline={timeline} names={names}/>
          <FiguresTable plays={timeline.plays} names={names}/>
        </div>
      </div>
    </div>
  }
}
