import fields
import extra/data_table
import ../rules/figures { Figure, Measure }
import ../rules/side { Names, Side }
import ../rules/timeline { Play }

data FigureRow { measure: Measure }
pub FigureRow is fields.Fields

pub view FiguresTable(plays: [Play], names: Names) {
  live known = Measure.all.filter(it => it.is_known(plays)).map(measure => FigureRow { measure })
  live columns = [
    data_table.column("measure", "Figure", sortable: false),
    data_table.column("player", names.as_shown(:player), sortable: false, has_data: false),
    data_table.column("opponent", names.as_shown(:opponent), sortable: false, has_data: false),
  ]
  live table = data_table.table(@known, row => row.measure.name, @columns)

  <section class="panel figures-panel">
    <h2>"Serve and return"</h2>
    <data_table.Table table={@table} label="Match figures" cards={false}>
      view cell(row, field) {
        if Side.from_name(field) is some(side) {
          <FigureCell side={side} figure={row.measure.figure(side, plays)}/>
        } else {
          <span class="measure">{row.measure.label}</span>
        }
      }
    </data_table.Table>
    <p class="hint">
      if @known.any(row => row.measure.needs != :nothing) {
        "Faults, aces, winners and errors count only where you noted them. "
      }
      if @known.size < Measure.all.size {
        "Note faults, winners and errors as you score, and you’ll get more figures here."
      }
    </p>
  </section>
}

view FigureCell(side: Side, figure: Figure) {
  <div class="figure side-{side.name}">
    match figure {
      :total(total) => <b>"{total}"</b>
      :rate(rate) => if rate.percent() is some(percent) {
        <b>"{percent}% "</b>
        <small>"{rate.count}/{rate.out_of}"</small>
        <span class="track"><span style.width="{percent}%"></span></span>
      } else {
        <small>"None played"</small>
      }
    }
  </div>
}
