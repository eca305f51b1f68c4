import fields
import extra/data_table
import ../rules/calls
import ../rules/figures { Rate }
import ../rules/showing { showing_on }
import ../rules/side { Names, Side }
import ../rules/story
import ../rules/weights { Weighed, biggest, percent_text }

data BigPoint {
  number: Int,
  winner: Side,
  deed: Text,
  situation: Text,
  stake: Int,
  relative_stake: Int,
}

pub BigPoint is fields.Fields

fn row_for(point: Weighed, names: Names) -> BigPoint {
  BigPoint {
    number: point.play.index + 1,
    winner: point.play.point.winner,
    deed: story.what_happened(point.play, names),
    situation: calls.situation(point.play.before, names),
    stake: point.stake,
    relative_stake: point.relative_stake,
  }
}

pub view BigPoints(points: [Weighed], names: Names) {
  live big = biggest(points)
  live on_big = showing_on(@big)
  live on_others = showing_on(points.filter(point => not @big.has(point)))
  live rows = @big.map(point => row_for(point, names))
  live columns = [
    data_table.column("number", "Point"),
    data_table.column("deed", "What happened", sortable: false),
    data_table.column("relative_stake", "Stake", numeric: true),
  ]
  live table = data_table.table(@rows, row => "{row.number}", @columns)

  <section class="panel big-points">
    <h2>"The biggest points"</h2>
    <p class="verdict">{@on_big.verdict(names.as_shown(:player))}</p>
    <dl class="side-player">
      <Share label="Won on the biggest" rate={@on_big.won}/>
      <Share label="Won on the rest" rate={@on_others.won}/>
    </dl>
    <data_table.Table table={@table} label="The biggest points" cards={false}>
      view cell(row, field) {
        match field {
          "number" => "{row.number}"
          "relative_stake" => <b>{percent_text(row.stake)}</b>
          else => <p class="deed side-{row.winner.name}">
            "{row.deed} "<small>{row.situation}</small>
          </p>
        }
      }
    </data_table.Table>
    <p class="hint">
      "A point’s stake is the gap between the chance of taking the match after winning it and after "
      "losing it. These few points describe one match, and are too few to judge anyone’s nerve."
    </p>
  </section>
}

view Share(label: Str, rate: Rate) {
  percent = rate.percent() else return

  <div>
    <dt>{label}</dt>
    <dd>"{percent}% "<small>"{rate.count}/{rate.out_of}"</small></dd>
  </div>
}
