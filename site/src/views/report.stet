import ../rules/tennis_match { Match }
import ../rules/timeline { Timeline }
import ./break_chances { BreakChances }
import ./figures_table { FiguresTable }

pub view Report(current: Match, timeline: Timeline) {
  names = current.names

  if timeline.plays.is_empty() {
    <p class="panel muted">"The report begins with the first point."</p>
  } else {
    <div class="two-columns">
      <FiguresTable plays={timeline.plays} names={names}/>
      <BreakChances plays={timeline.plays} names={names}/>
    </div>
  }
}
