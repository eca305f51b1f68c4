import ../rules/tennis_match { Match }
import ../rules/timeline { Timeline }
import ../rules/weights { Weighed }
import ./big_points { BigPoints }
import ./break_chances { BreakChances }
import ./chances { Strengths }
import ./figures_table { FiguresTable }
import ./turning_points { TurningPoints }

pub view Report(current: Match, timeline: Timeline, points: [Weighed]) {
  names = current.names

  if timeline.plays.is_empty() {
    <p class="panel muted">"The report begins with the first point."</p>
  } else {
    <div class="column">
      <TurningPoints timeline={timeline} points={points} names={names}/>
      <div class="two-columns">
        <div class="column">
          <BigPoints points={points} names={names}/>
          <Strengths strengths={current.strengths} names={names}/>
        </div>
        <div class="column">
          <BreakChances timeline={timeline} names={names}/>
          <FiguresTable plays={timeline.plays} names={names}/>
        </div>
      </div>
    </div>
  }
}
